// The colors that stand for grades. The badges in style.css have the same ones.
import /site/src/rules/grades { Grade }
import /site/src/rules/lumber { Piece }
import /site/src/wood/color { Color, rgb }

pub const waste = rgb(0xf0574a)

table grade_color(grade: Grade) -> Int {
  :clear  => 0x6fdc9a
  :select => 0x74c4f5
  :common => 0xf7dc5c
  :rustic => 0xc9a0e8
}

pub fn color_of(piece: Piece) -> Color {
  if piece.is_firewood() { waste } else { rgb(grade_color(piece.grade)) }
}
