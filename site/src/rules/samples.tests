// Logs, boards and orders that are simple enough to work out by hand.
import /site/src/testing/sawyer { full_plan }
import /site/src/wood/tree { Tree }
import ./bark { Bark, Direction, Slice, mm_per_cm, unit }
import ./board { Board, Side }
import ./grades { Grade }
import ./lumber { Piece }
import ./orders { Bonus, Count, Length, Order }

// A square log, 40 cm on a side. Each slice is shifted to the right by that many centimeters.
pub fn square_bark(shifts: [Int]) -> Bark {
  directions: List<Direction> = [
    Direction { x: unit, y: 0 },
    Direction { x: 0, y: unit },
    Direction { x: -unit, y: 0 },
    Direction { x: 0, y: -unit },
  ]

  slices = shifts.map(shift => Slice {
    reaches: [20 + shift, 20, 20 - shift, 20].map(reach => reach * mm_per_cm * unit),
  })

  Bark { directions, slices }
}

// The 13 boards of the full plan, from the first log.
pub fn sample_pieces() -> List<Piece> {
  trunk = Tree(1).rolled(0)
  full_plan.map(((left, top, width, height)) => trunk.cut(Board { left, top, width, height }))
}

pub fn order_of(
  count: Count,
  thickness: Side,
  least_width: Side,
  least_length: Length,
  worst_grade: Grade,
  bonus: Bonus,
) -> Order {
  Order { purpose: "Shelves", count, thickness, least_width, least_length, worst_grade, bonus }
}
