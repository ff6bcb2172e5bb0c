// Logs that are simple enough to work out by hand.
import ./bark { Bark, Direction, Slice, mm_per_cm, unit }

// A square log, 40 cm on a side. Each slice is shifted to the right by that many centimeters.
pub fn square_bark(shifts: [Int]) -> Bark {
  directions: List<Direction> = [
    Direction { x: unit, y: 0 },
    Direction { x: 0, y: unit },
    Direction { x: -unit, y: 0 },
    Direction { x: 0, y: -unit },
  ]

  slices = shifts.map(shift => Slice {
    reaches: [20 + shift, 20, 20 - shift, 20].map(reach => reach * mm_per_cm * unit),
  })

  Bark { directions, slices }
}
