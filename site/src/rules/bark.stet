// Where the wood ends and the bark begins.
//
// The log is a stack of slices, each a centimeter thick. A slice is a polygon, known by how far
// its wood reaches in each of several directions, as calipers would measure it. Rolling the log
// turns the directions, and leaves the measurements as they are.
import ./board { Board }
import ./runs { Run, longest_run }

pub const mm_per_cm = 10

// The length of a Direction. It's large, so that whole numbers are precise enough.
pub const unit = 10_000

pub type Component = Int where -unit <= it <= unit
pub data Direction { x: Component, y: Component }

// `reaches[side]` is how far the wood goes along `directions[side]`, in millimeters times `unit`.
pub data Slice { reaches: List<Int> }

pub data Bark { directions: List<Direction>, slices: List<Slice> }
  where slices.all(slice => slice.reaches.size == directions.size)

// Whether a point, in millimeters, is inside the bark at `depth` centimeters from the butt.
pub spec fn Bark.has_wood_at(self, x: Int, y: Int, depth: Int) -> Bool {
  every side, direction in @directions {
    direction.x * x + direction.y * y <= @slices[depth].reaches[side]
  }
}

// Whether every point of the board's outline, and every point within it, is wood at that depth.
pub spec fn Bark.encloses(self, board: Board, depth: Int) -> Bool {
  every x in board.left * mm_per_cm..=(board.left + board.width) * mm_per_cm {
    every y in board.top * mm_per_cm..=(board.top + board.height) * mm_per_cm {
      @has_wood_at(x, y, depth)
    }
  }
}

// The corner of the board that's farthest along a direction, in millimeters.
fn leading_corner(board: Board, direction: Direction) -> (Int, Int) {
  x = if direction.x < 0 { board.left } else { board.right() }
  y = if direction.y < 0 { board.top } else { board.bottom() }
  (x * mm_per_cm, y * mm_per_cm)
}

fn reach_of(board: Board, direction: Direction) -> Int {
  (x, y) = leading_corner(board, direction)
  direction.x * x + direction.y * y
}

fn Slice.covers(self, needed: [Int]) -> Bool {
  proved require needed.size == @reaches.size
  claim result == every side, reach in needed { reach <= @reaches[side] }

  for side, reach in needed {
    if reach > @reaches[side] { return false }
  }

  true
}

// Says for each slice whether the board is wholly inside the bark there.
pub fn Bark.fits(self, board: Board) -> List<Bool> {
  claim result.size == @slices.size
  claim every depth in 0..result.size { result[depth] == @encloses(board, depth) }

  needed = @directions.map(direction => reach_of(board, direction))
  @slices.map(slice => slice.covers(needed))
}

// The board's longest unbroken run inside the bark.
pub fn Bark.usable_run(self, board: Board) -> Run {
  spec length = result.end - result.start
  claim result.end <= @slices.size
  claim every depth in result.start..result.end { @encloses(board, depth) }

  // Any stretch that's a centimeter longer meets the bark somewhere.
  claim every start in 0..@slices.size - length {
    any depth in start..=start + length { not @encloses(board, depth) }
  }

  // So does any that's just as long, but starts nearer the butt.
  claim every start in 0..result.start {
    any depth in start..start + length { not @encloses(board, depth) }
  }

  longest_run(@fits(board))
}
