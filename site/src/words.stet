// How a board, an order or a rank is described, wherever it's shown.
import ./rules/lumber { Piece }
import ./rules/orders { Order }
import ./rules/prices { firewood_under, kind_of, short_under }
import ./rules/ranks { next_rank }
import ./rules/takings { Outcome, Takings }
import ./wood/shape { log_length }

pub fn money(dollars: Int) -> Text { "${dollars.with_commas()}" }

pub fn name_of(piece: Piece) -> Text {
  "{kind_of(piece.board).label} {piece.board.width} × {piece.board.height}"
}

pub fn grade_label(piece: Piece) -> Text {
  if piece.is_firewood() { "Firewood" } else { piece.grade.label }
}

pub fn knot_words(piece: Piece) -> Text {
  dead = piece.knots.count(knot => knot.is_dead)
  sound = piece.knots.size - dead
  match (sound, dead) {
    (0, 0) => "no knots"
    (_, 0) => sound.with_noun("sound knot", "sound knots")
    (0, _) => dead.with_noun("dead knot", "dead knots")
    else => "{sound} sound and {dead.with_noun("dead knot", "dead knots")}"
  }
}

pub fn verdict(piece: Piece) -> Text {
  run = piece.run
  if run.length() == 0 { return "It's never wholly inside the bark." }
  if run.length() == log_length { return "It runs the whole length, with {knot_words(piece)}." }
  stretch = "It stays inside the bark from {run.start} to {run.end} cm, with {knot_words(piece)}."
  if piece.is_firewood() { return "{stretch} Under {firewood_under} cm is firewood." }
  if run.length() < short_under {
    "{stretch} Under {short_under} cm is half price."
  } else {
    stretch
  }
}

pub view GradeBadge(piece: Piece) {
  <span class="grade {piece.grade.name}" class.firewood={piece.is_firewood()}>
    {grade_label(piece)}
  </span>
}

// As in "2, 3 and 6".
fn listed(items: [Text]) -> Text {
  if items.size < 2 { return items.join("") }
  "{items[..items.size - 1].join(", ")} and {items[items.size - 1]}"
}

pub view Terms(order: Order) {
  grade = match order.worst_grade {
    :clear => "Clear"
    :rustic => "any grade"
    else => "{order.worst_grade.label} or better"
  }

  <span class="terms">
    <span>"{order.count.with_noun("board", "boards")}, {order.thickness} cm thick,"</span>
    " "
    <span>"{order.least_width}+ wide, {order.least_length}+ long,"</span>
    " "
    <span>{grade}</span>
  </span>
}

pub fn progress(outcome: Outcome) -> Text {
  if outcome.is_filled() {
    noun = if outcome.boards.size == 1 { "board" } else { "boards" }
    return "Filled by {noun} {listed(outcome.boards.map(board => "{board + 1}"))}"
  }

  suiting = "{outcome.suiting.with_noun("board suits", "boards suit")} it"
  if outcome.taken == 0 { suiting } else { "{suiting}; other orders took {outcome.taken}" }
}

// The position of the order that gets a board, if any does. `board` is a position in the plan.
fn taker_of(outcomes: [Outcome], board: Int) -> Int? {
  outcomes.find_where(outcome => outcome.boards.has(board))
}

pub fn destination(outcomes: [Outcome], board: Int) -> Text? {
  taker = try taker_of(outcomes, board)
  "It goes to {outcomes[taker].order.purpose}."
}

// Only a board of the order's thickness can have been meant for it.
pub fn misfit(order: Order, piece: Piece) -> Text? {
  if piece.board.thickness() != order.thickness or order.accepts(piece) { return none }
  "For {order.purpose}, it's {listed(order.faults_in(piece).map(fault => fault.words))}."
}

pub view OrderTag(position: Int, ...span) {
  <span class="order-tag" ...>{["A", "B", "C"][position]}</span>
}

pub view NumberDisk(number: Int) { <span class="disk">{number}</span> }

// The first cell of a board's row in a table. The children name the board, and are followed by the
// tag of the order that it goes to, if there is one.
pub view BoardCell(outcomes: [Outcome], board: Int, children: view()) {
  <span class="board-name">
    children()
    if taker_of(outcomes, board) is some(taker) {
      <OrderTag position={taker} role="img" aria-label="For {outcomes[taker].order.purpose}"/>
    }
  </span>
}

pub fn next_goal(takings: Takings) -> Text {
  if next_rank(takings.total()) is some(next) {
    "{money(next.dollars - takings.total())} short of {next.title}"
  } else if takings.rank() == :master {
    "There's no higher rank."
  } else {
    "Master sawyer needs all three orders."
  }
}
