// One piece of lumber lying flat, with its end beside it. The pen works in centimeters.
import browser
import math { pi }
import /site/src/places { centimeters }
import /site/src/rules/lumber { Piece }
import /site/src/wood/point { Point }
import /site/src/wood/shape { log_length }
import ./colors { amber, dead_knot, guide_line }
import ./pen { Pen, fill, stroke, trace_polygon }

pub const row_span = 440

// The butt is this far from the left, which leaves room for the end of the board.
pub const row_start = 36

// Under the board are its edge and the marks for its knots.
pub const row_margin = 7

// The dashes show how much longer it would have been, but for the bark.
pub fn paint_face(pen: Pen, piece: Piece, image: OffscreenCanvas) {
  (left, length, breadth) = (row_start + piece.run.start, piece.run.length(), piece.board.breadth())
  pen.begin_path()
  pen.rect(F64(row_start) + 0.3, 0.3, F64(log_length) - 0.6, F64(breadth) - 0.6)
  stroke(pen, guide_line, 0.3, dash: 2.0)
  if length == 0 { return }

  // A dark copy, a little lower, gives the board an edge.
  pen.draw_image(image, left, 1.4, length, breadth)
  pen.fill_style = "rgb(20 8 0 / 0.55)"
  pen.fill_rect(left, 1.4, length, breadth)
  pen.draw_image(image, left, 0, length, breadth)
}

// The end is stood up to match the face, and shrunk if it's too thick to fit.
pub fn paint_end(pen: Pen, piece: Piece, image: OffscreenCanvas, is_turned: Bool) {
  if piece.run.length() == 0 { return }
  board = piece.board
  scale = min(1.0, F64(row_start - 6) / F64(board.thickness()))
  pen.save()
  pen.translate(
    F64(row_start - 5) - scale * F64(board.thickness()) / 2.0,
    F64(board.breadth()) / 2.0,
  )
  pen.scale(scale, scale)
  if board.width >= board.height { pen.rotate(pi / 2.0) }
  if is_turned { pen.rotate(pi) }
  (width, height) = (F64(board.width), F64(board.height))
  pen.draw_image(image, -width / 2.0, -height / 2.0, width, height)
  pen.restore()
}

// A knot may be buried in a board, or show only on another side, so each gets a mark.
pub fn paint_knot_marks(pen: Pen, piece: Piece) {
  for knot in piece.knots {
    x = F64(row_start) + centimeters(piece.crossing_of(knot).z)
    tip = Point { x, y: F64(piece.board.breadth()) + 2.4 }
    trace_polygon(pen, [tip, tip + Point { x: 1.7, y: 2.8 }, tip + Point { x: -1.7, y: 2.8 }])
    fill(pen, if knot.is_dead { dead_knot } else { amber })
    stroke(pen, amber, 0.4)
  }
}
