// What a plan fetches: its lumber, and how each order fares once the boards have been shared out.
import ./lumber { Piece, total_dollars }
import ./orders { Order }
import ./ranks { Rank, rank_for }
import ./sharing { Orders, bonuses_paid, fills, share_out }

// `boards` are the positions in the plan of those that the order gets. `taken` is how many of the
// boards that suit it have gone to other orders.
pub data Outcome { order: Order, boards: List<Int>, suiting: Int, taken: Int }

pub fn Outcome.is_filled(self) -> Bool { @boards.size == @order.count }

pub fn Outcome.bonus_paid(self) -> Int {
  if @is_filled() { @order.bonus } else { 0 }
}

pub data Takings { lumber: Int, outcomes: List<Outcome> }

pub fn Takings.bonuses(self) -> Int { @outcomes.sum(outcome => outcome.bonus_paid()) }

pub fn Takings.total(self) -> Int { @lumber + @bonuses() }

pub fn Takings.rank(self) -> Rank {
  claim (result == :master) == (@total() >= 575 and @outcomes.all(outcome => outcome.is_filled()))

  rank_for(@total(), @outcomes.any(outcome => not outcome.is_filled()))
}

// A log that was sawn before there were orders has none.
pub fn takings_of(pieces: [Piece], orders: Orders?) -> Takings {
  // Every board fetches its list price, whether or not an order takes it.
  claim result.lumber == pieces.sum(piece => piece.dollars)
  claim if orders is some(three) {
    result.outcomes == outcomes_of(three, pieces)
  } else {
    result.outcomes.is_empty() and result.total() == result.lumber
  }

  Takings {
    lumber: total_dollars(pieces),
    outcomes: if orders is some(three) { outcomes_of(three, pieces) } else { [] },
  }
}

fn outcomes_of(orders: Orders, pieces: [Piece]) -> List<Outcome> {
  takers = share_out(orders, pieces)
  List.filled_by(3, position => outcome_of(orders[position], position, pieces, takers))
}

fn outcome_of(order: Order, position: Int, pieces: [Piece], takers: [Int?]) -> Outcome {
  claim result.order == order and result.boards.size == takers.count(taker => taker == position)
  claim every board in result.boards { 0 <= board < takers.size and takers[board] == position }
  claim every i in 1..result.boards.size { result.boards[i - 1] < result.boards[i] }

  var boards = List<Int>(), suiting = 0, taken = 0
  for board, taker in takers {
    if taker == position { boards.push(board) }
    if order.accepts(pieces[board]) {
      suiting += 1
      if taker is some(other) and other != position { taken += 1 }
    }
  }

  Outcome { order, boards, suiting, taken }
}

// The bonuses are those of the sharing that `no_sharing_is_better` is about.
pub proof fn pays_for_the_best_sharing(pieces: [Piece], orders: Orders) {
  spec takings = takings_of(pieces, orders)
  spec chosen = share_out(orders, pieces)
  claim takings.outcomes.size == 3 and takings.bonuses() == bonuses_paid(orders, chosen)
  claim every i, outcome in takings.outcomes {
    outcome.order == orders[i] and outcome.is_filled() == fills(orders, chosen, i)
  }
}

// No customer is promised a board that doesn't suit, or one that's promised to another.
pub proof fn no_board_goes_astray(pieces: [Piece], orders: Orders, i: Int, j: Int, board: Int) {
  spec outcomes = takings_of(pieces, orders).outcomes

  require 0 <= i < 3 and 0 <= j < 3 and outcomes[i].boards.has(board)

  claim 0 <= board < pieces.size and orders[i].accepts(pieces[board])
  claim i == j or not outcomes[j].boards.has(board)
}
