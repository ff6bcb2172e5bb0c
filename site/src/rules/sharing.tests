import ./board { Board }
import ./grades { Grade }
import ./orders { Count }
import ./runs { Run }
import ./samples { order_of, sample_pieces }

// The numbers of the boards that each order gets from the sample plan.
fn shares(orders: Orders) -> List<List<Int>> {
  takers = share_out(orders, sample_pieces())
  numbers = List.filled_by(takers.size, i => i + 1)
  List.filled_by(3, order => numbers.filter(number => takers[number - 1] == order))
}

test "an order that's a board short gets none" {
  (b, c) = (order_of(2, 5, 18, 100, :rustic, 30), order_of(1, 3, 10, 100, :rustic, 30))
  expect shares([order_of(3, 4, 25, 376, :select, 60), b, c]) == [[2, 3, 6], [10, 13], []]
  expect shares([order_of(3, 4, 25, 377, :select, 60), b, c]) == [[], [10, 13], []]
}

test "an order passes over a board that a later one can't do without" {
  (a, b) = (order_of(2, 4, 25, 300, :select, 50), order_of(1, 4, 20, 300, :clear, 40))
  expect shares([a, b, order_of(1, 18, 20, 400, :rustic, 30)]) == [[2, 6], [3], [1]]
}

test "two small bonuses beat a large one, but not if it's a tie" {
  (b, c) = (order_of(1, 4, 20, 300, :clear, 45), order_of(1, 4, 26, 400, :select, 45))
  expect shares([order_of(3, 4, 25, 300, :select, 80), b, c]) == [[], [3], [2]]
  expect shares([order_of(3, 4, 25, 300, :select, 90), b, c]) == [[2, 3, 6], [], []]
}

test "a tie that the first order has no part in goes to the second" {
  (beam, clear) = (order_of(1, 18, 20, 400, :rustic, 30), order_of(1, 4, 20, 300, :clear, 45))
  expect shares([beam, clear, clear]) == [[1], [3], []]
  expect shares([order_of(1, 3, 10, 100, :rustic, 90), clear, clear]) == [[], [3], []]
}

// There are few sizes and bonuses, so that orders often want the same boards, and often tie.
data Blank { is_wide: Bool, is_long: Bool, is_clear: Bool }
data Wanted { least: Blank, count: Count, pays_double: Bool }
type Blanks = List<Blank> where it.size <= 6

fn Blank.piece(self) -> Piece {
  Piece {
    board: Board { left: 0, top: 0, width: 4, height: if @is_wide { 20 } else { 10 } },
    run: Run { start: 0, end: if @is_long { 300 } else { 200 } },
    knots: [],
    grade: if @is_clear { Grade.clear } else { Grade.common },
    dollars: 0,
  }
}

fn Wanted.order(self) -> Order {
  piece = @least.piece()
  bonus = if @pays_double { 60 } else { 30 }
  order_of(@count, 4, piece.board.height, piece.run.length(), piece.grade, bonus)
}

// What a sharing pays and which orders it fills, or none if it isn't allowed. Greater is better.
fn merit(wanted: [Wanted], blanks: [Blank], takers: [Int?]) -> (Int, List<Bool>)? {
  var got = [0, 0, 0], dollars = 0
  for i, blank in blanks {
    order = takers[i] else continue
    least = wanted[order].least
    if least.is_wide > blank.is_wide or least.is_long > blank.is_long { return none }
    if least.is_clear > blank.is_clear { return none }
    got[order] += 1
  }

  filled = List.filled_by(3, order => got[order] >= wanted[order].count)
  for order in 0..3 {
    if filled[order] { dollars += wanted[order].order().bonus }
  }

  (dollars, filled)
}

test "the sharing is the best of all those that there are" (wanted: [Wanted; 3], blanks: Blanks) {
  set_time_limit(120s)
  merits = List.filled_by(4.pow(blanks.size), code => {
    digits = List.filled_by(blanks.size, i => code / 4.pow(i) % 4)
    merit(wanted, blanks, digits.map(digit => if digit < 3 { some(digit) } else { none }))
  })

  orders = [wanted[0].order(), wanted[1].order(), wanted[2].order()]
  chosen = share_out(orders, blanks.map(blank => blank.piece()))
  expect merit(wanted, blanks, chosen) == merits.filter_map(it => it).max()
}
