// The colors that the drawings share. style.css has the same ones for amber, knots and grades.
import /site/src/rules/grades { Grade }
import /site/src/rules/lumber { Piece }
import /site/src/wood/color { Color, rgb }

pub const amber = "#f0a94b"
pub const chalk_white = "#fff8e8"
pub const ink = "#1c1510"
pub const guide_line = "#6e5d4b"
pub const sound_knot = "#9a4a17"
pub const dead_knot = "#120a04"

pub const waste = rgb(0xf0574a)

table grade_color(grade: Grade) -> Int {
  :clear  => 0x6fdc9a
  :select => 0x74c4f5
  :common => 0xf7dc5c
  :rustic => 0xc9a0e8
}

pub fn color_of(piece: Piece) -> Color {
  if piece.is_firewood() { waste } else { rgb(grade_color(piece.grade)) }
}
