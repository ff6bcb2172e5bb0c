// What a customer wants from a log, and whether a board will do.
import ./board { Side }
import ./grades { Grade }
import ./lumber { Piece }

pub type Count = Int where 1 <= it <= 4
pub type Bonus = Int where 30 <= it <= 90
pub type Length = Int where it >= 100

// The sizes are in centimeters, and the bonus is in dollars.
pub data Order {
  purpose: Text,
  count: Count,
  thickness: Side,
  least_width: Side,
  least_length: Length,
  worst_grade: Grade,
  bonus: Bonus,
}

pub table Fault | words: Str {
  narrow        | "too narrow"
  short         | "too short"
  knotty        | "too knotty"
}

// All that's wrong with a board, apart from its thickness.
pub fn Order.faults_in(self, piece: Piece) -> List<Fault> {
  claim result.has(:narrow) == (max(piece.board.width, piece.board.height) < @least_width)
  claim result.has(:short) == (piece.run.end - piece.run.start < @least_length)
  claim result.has(:knotty) == (Int(piece.grade) > Int(@worst_grade))

  var faults = List<Fault>()
  if piece.board.breadth() < @least_width { faults.push(:narrow) }
  if piece.run.length() < @least_length { faults.push(:short) }
  if Int(piece.grade) > Int(@worst_grade) { faults.push(:knotty) }
  faults
}

pub fn Order.accepts(self, piece: Piece) -> Bool {
  claim result
    == (min(piece.board.width, piece.board.height) == @thickness
      and max(piece.board.width, piece.board.height) >= @least_width
      and piece.run.end - piece.run.start >= @least_length
      and Int(piece.grade) <= Int(@worst_grade))

  // No customer is sent firewood, or a knot when they asked for Clear.
  claim if result {
    not piece.is_firewood() and (@worst_grade != :clear or piece.grade == :clear)
  }

  piece.board.thickness() == @thickness and @faults_in(piece).is_empty()
}
