// What the yard pays. Thin stock is only worth much when it's clear, but a beam can carry its
// knots, so it pays to put a beam through the knotty heart.
import ./board { Board }
import ./grades { Grade }

pub const firewood_under = 100
pub const short_under = 250

// The prices are in dollars for a cubic meter.
pub table Kind | label: Str   | clear: Size | select: Size | common: Size | rustic: Size {
  wide_plank   | "Wide plank" | 2000        | 1400         | 700          | 300
  plank        | "Plank"      | 1500        | 1000         | 550          | 250
  beam         | "Beam"       | 1100        | 900          | 750          | 550
  batten       | "Batten"     | 700         | 450          | 250          | 100
}

pub fn kind_of(board: Board) -> Kind {
  if board.thickness() >= 8 { return :beam }
  if board.breadth() >= 25 { return :wide_plank }
  if board.breadth() >= 12 { :plank } else { :batten }
}

pub fn Kind.rate(self, grade: Grade) -> Size {
  match grade {
    :clear => @clear
    :select => @select
    :common => @common
    :rustic => @rustic
  }
}

// The price list as the page's help gives it.
spec fn deserved_price(board: Board, length: Int, grade: Grade) -> Int {
  (thickness, breadth) = (min(board.width, board.height), max(board.width, board.height))
  rates = if thickness >= 8 {
    [1100, 900, 750, 550]
  } else if breadth >= 25 {
    [2000, 1400, 700, 300]
  } else if breadth >= 12 {
    [1500, 1000, 550, 250]
  } else {
    [700, 450, 250, 100]
  }

  millionths = board.width * board.height * length * rates[Int(grade)]
  if length < 100 {
    0
  } else if length < 250 {
    millionths / 2_000_000
  } else {
    millionths / 1_000_000
  }
}

// A board's price in whole dollars, rounded down. A short board gets half.
pub fn price_of(board: Board, length: Size, grade: Grade) -> Int {
  claim result >= 0
  claim length >= 100 or result == 0
  claim result == deserved_price(board, length, grade)

  if length < firewood_under { return 0 }
  cubic_cm: Int = board.width * board.height * length
  full_price = cubic_cm * kind_of(board).rate(grade) / 1_000_000
  if length < short_under { full_price / 2 } else { full_price }
}

// Nobody is paid less for a board because it's longer, or because it has fewer knots.
pub proof fn better_pays_more(
  board: Board,
  length: Size,
  longer: Size,
  grade: Grade,
  better: Grade,
) {
  require length <= longer <= 100_000 and Int(better) <= Int(grade)
  claim price_of(board, length, grade) <= price_of(board, longer, better)
}
