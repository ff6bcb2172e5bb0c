// A knot is a branch that the trunk grew around. Its shape is a string of overlapping balls.
import ./bark { mm_per_cm }
import ./board { Board }
import ./runs { Run }

pub type Millimeters = Int where -100_000 <= it <= 100_000

// z is the distance from the butt.
pub data Ball { x: Millimeters, y: Millimeters, z: Millimeters, radius: Millimeters }

// A sound knot grew with the tree. A dead one is loose, and may drop out of a board.
pub data Knot { balls: List<Ball>, is_dead: Bool = false }

spec fn Ball.contains(self, x: Int, y: Int, z: Int) -> Bool {
  (x - @x) * (x - @x) + (y - @y) * (y - @y) + (z - @z) * (z - @z) < @radius * @radius
}

// Whether some point of the board, once it's trimmed to `run`, is inside the ball.
pub spec fn Ball.shares_a_point(self, board: Board, run: Run) -> Bool {
  any x in board.left * mm_per_cm..=(board.left + board.width) * mm_per_cm {
    any y in board.top * mm_per_cm..=(board.top + board.height) * mm_per_cm {
      any z in run.start * mm_per_cm..=run.end * mm_per_cm { @contains(x, y, z) }
    }
  }
}

// The point of a span of centimeters that's nearest to `to`, in millimeters.
fn nearest(to: Int, start: Int, end: Int) -> Int {
  proved require start <= end
  claim start * mm_per_cm <= result <= end * mm_per_cm
  claim every other in start * mm_per_cm..=end * mm_per_cm {
    (result - to) * (result - to) <= (other - to) * (other - to)
  }

  to.clamp(start * mm_per_cm, end * mm_per_cm)
}

pub fn Ball.meets(self, board: Board, run: Run) -> Bool {
  claim result == @shares_a_point(board, run)

  x = nearest(@x, board.left, board.right())
  y = nearest(@y, board.top, board.bottom())
  z = nearest(@z, run.start, run.end)
  is_inside = (x - @x) * (x - @x) + (y - @y) * (y - @y) + (z - @z) * (z - @z) < @radius * @radius
  prove is_inside == @contains(x, y, z)
  is_inside
}

// What "really passes through" means. A board with no length has nothing to pass through.
pub spec fn Knot.is_in(self, board: Board, run: Run) -> Bool {
  run.start < run.end and any ball in @balls { ball.shares_a_point(board, run) }
}

pub fn Knot.passes_through(self, board: Board, run: Run) -> Bool {
  claim result == @is_in(board, run)

  run.length() > 0 and @balls.any(ball => ball.meets(board, run))
}
