// The boards as they're marked on the end of the log.
import browser
import math { pi }
import /site/src/places { corners_of, middle_of, point_of }
import /site/src/rules/board { Board }
import /site/src/rules/lumber { Piece }
import /site/src/wood/point { Point }
import ./colors { chalk_white, color_of, ink, waste }
import ./pen { Pen, fill, stroke, trace_circle, trace_cone, trace_polygon, write }

fn trace_board(pen: Pen, board: Board) { trace_polygon(pen, corners_of(board).map(point_of)) }

pub fn paint_tints(pen: Pen, pieces: [Piece]) {
  for piece in pieces {
    trace_board(pen, piece.board)
    fill(pen, color_of(piece).css(0.66))
  }
}

// Hatches whatever part of a board is outside the core, and so meets the bark somewhere.
pub fn paint_overhangs(pen: Pen, pieces: [Piece], core: [Point]) {
  pen.save()
  pen.begin_path()
  for piece in pieces {
    pen.rect(piece.board.left, piece.board.top, piece.board.width, piece.board.height)
  }

  pen.clip()
  trace_polygon(pen, core)
  pen.rect(-50, -50, 100, 100)
  pen.clip(:evenodd)
  pen.begin_path()
  for x in -150..50 {
    pen.move_to(x, 50)
    pen.line_to(x + 100, -50)
  }

  stroke(pen, (waste * 0.8).css(), 0.2)
  pen.restore()
}

pub fn paint_outlines(pen: Pen, pieces: [Piece], selected: Piece?) {
  for index, piece in pieces {
    trace_board(pen, piece.board)
    stroke(pen, (color_of(piece) * 0.3).css(), 0.28)
    paint_label(pen, piece, index + 1)
  }

  board = selected?.board else return
  trace_board(pen, board)
  stroke(pen, ink, 0.7)
  stroke(pen, chalk_white, 0.36)
  for corner in corners_of(board) {
    trace_circle(pen, point_of(corner), 0.8)
    fill(pen, chalk_white)
    stroke(pen, ink, 0.2)
  }
}

// The number goes in a disk, with the size beside it if there's room. That's on a solid plate,
// which covers the knots' streaks and the dashed line.
fn paint_label(pen: Pen, piece: Piece, number: Int) {
  board = piece.board
  middle = middle_of(board)
  has_room = board.breadth() >= 13
  radius = min(1.4, 0.45 * F64(board.thickness()))
  pen.save()
  pen.translate(middle.x, middle.y)
  if has_room and board.width < 13 { pen.rotate(-pi / 2.0) }
  disk = Point { x: if has_room { -4.7 } else { 0.0 } }
  size = "{board.width} × {board.height}"
  if has_room {
    trace_cone(pen, disk, radius, Point { x: 6.3 - radius }, radius)
    fill(pen, color_of(piece).css())
  }

  trace_circle(pen, disk, radius)
  fill(pen, ink)
  write(pen, "{number}", disk, 1.3 * radius, chalk_white)
  if has_room { write(pen, size, Point { x: 1.6 }, 1.4 * radius, ink) }
  pen.restore()
}
