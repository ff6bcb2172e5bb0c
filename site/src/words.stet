// How a board is described, wherever it's shown.
import ./rules/lumber { Piece }
import ./rules/prices { firewood_under, kind_of, short_under }
import ./wood/shape { log_length }

pub fn money(dollars: Int) -> Text { "${dollars.with_commas()}" }

pub fn name_of(piece: Piece) -> Text {
  "{kind_of(piece.board).label} {piece.board.width} × {piece.board.height}"
}

pub fn grade_label(piece: Piece) -> Text {
  if piece.is_firewood() { "Firewood" } else { piece.grade.label }
}

pub fn knot_words(piece: Piece) -> Text {
  dead = piece.knots.count(knot => knot.is_dead)
  sound = piece.knots.size - dead
  match (sound, dead) {
    (0, 0) => "no knots"
    (_, 0) => sound.with_noun("sound knot", "sound knots")
    (0, _) => dead.with_noun("dead knot", "dead knots")
    else => "{sound} sound and {dead.with_noun("dead knot", "dead knots")}"
  }
}

pub fn verdict(piece: Piece) -> Text {
  run = piece.run
  if run.length() == 0 { return "It's never wholly inside the bark." }
  if run.length() == log_length { return "It runs the whole length, with {knot_words(piece)}." }
  stretch = "It stays inside the bark from {run.start} to {run.end} cm, with {knot_words(piece)}."
  if piece.is_firewood() { return "{stretch} Under {firewood_under} cm is firewood." }
  if run.length() < short_under {
    "{stretch} Under {short_under} cm is half price."
  } else {
    stretch
  }
}

pub view GradeBadge(piece: Piece) {
  <span class="grade {piece.grade.name}" class.firewood={piece.is_firewood()}>
    {grade_label(piece)}
  </span>
}
