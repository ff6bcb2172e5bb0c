// What comes out of the log where a board is chalked.
import ./bark { Bark }
import ./board { Board }
import ./grades { Grade, deserved_grade, grade_for }
import ./knots { Ball, Knot }
import ./prices { firewood_under, price_of }
import ./runs { Run }

// The log as it lies on the carriage, after any rolling.
pub data Trunk { bark: Bark, knots: List<Knot> }

// A board that's been trimmed to its usable run, with the knots that are left in it.
pub data Piece { board: Board, run: Run, knots: List<Knot>, grade: Grade, dollars: Int }

pub fn Trunk.cut(self, board: Board) -> Piece {
  claim result.board == board and result.run == @bark.usable_run(board)
  claim result.knots == @knots.filter(knot => knot.is_in(board, result.run))
  claim result.grade == deserved_grade(result.knots)
  claim result.dollars == price_of(board, result.run.end - result.run.start, result.grade)

  // Nobody buys a knot in a Clear board, and no board is marked down for a knot that it hasn't got.
  claim (result.grade == :clear) == every knot in @knots { not knot.is_in(board, result.run) }

  run = @bark.usable_run(board)
  knots = @knots.filter(knot => knot.passes_through(board, run))
  grade = grade_for(knots)
  Piece { board, run, knots, grade, dollars: price_of(board, run.length(), grade) }
}

pub fn Piece.is_firewood(self) -> Bool { @run.length() < firewood_under }

pub fn Piece.cubic_cm(self) -> Int { @board.width * @board.height * @run.length() }

// The ball that's halfway through the piece, for one of its own knots.
pub fn Piece.crossing_of(self, knot: Knot) -> Ball {
  claim knot.balls.has(result) and result.shares_a_point(@board, @run)

  inside = knot.balls.filter(ball => ball.meets(@board, @run))
  inside[inside.size / 2]
}

pub fn total_dollars(pieces: [Piece]) -> Int { pieces.sum(piece => piece.dollars) }
