// Cuts through the grain, as pixels.
import /site/src/rules/board { Board }
import /site/src/rules/lumber { Piece }
import ./color { Color }
import ./grain { Grain }
import ./point { Point, whole }
import ./tree { turn_of }

// A picture of a slice reaches this many centimeters from the middle of the butt.
pub const slice_reach = 51.0

// The grain changes slowly along a board, so a face needs fewer pixels that way.
const face_pixels_along = 2.5
const face_pixels_across = 6

// There are four bytes for each pixel, which are red, green, blue and opacity.
pub type Picture {
  pub readonly width: Size,
  pub readonly height: Size,
  pub readonly bytes: List<u8>,
}

fn Picture.new(width: Size, height: Size) -> Picture {
  Picture { width, height, bytes: List.filled(width * height * 4, u8(0)) }
}

fn Picture.set(edit self, column: Int, row: Int, color: Color) {
  at = (row * @width + column) * 4
  @bytes[at] = u8(color.r.to_int_clamped(0, 255))
  @bytes[at + 1] = u8(color.g.to_int_clamped(0, 255))
  @bytes[at + 2] = u8(color.b.to_int_clamped(0, 255))
  @bytes[at + 3] = 255
}

// The log cut across at `z`, before any rolling, in a square that's `size` pixels wide.
pub fn slice_picture(grain: Grain, z: F64, size: Size) -> Picture {
  var picture = Picture(size, size)
  layer = grain.layer(z)
  step = 2.0 * slice_reach / F64(size)
  for row in 0..size {
    y = (F64(row) + 0.5) * step - slice_reach
    for column in 0..size {
      point = Point { x: (F64(column) + 0.5) * step - slice_reach, y }
      if grain.color_at(layer, point) is some(color) { picture.set(column, row, color) }
    }
  }

  picture
}

pub type Face = top | right | bottom | left

// The two corners of the board's end that a face runs back from. They go clockwise, so that the
// face is seen from outside, with the butt on the left, and the first corner is along its top.
pub fn face_edge(board: Board, face: Face) -> (Point, Point) {
  (left, right) = (F64(board.left), F64(board.right()))
  (top, bottom) = (F64(board.top), F64(board.bottom()))
  match face {
    :top => (Point { x: left, y: top }, Point { x: right, y: top })
    :right => (Point { x: right, y: top }, Point { x: right, y: bottom })
    :bottom => (Point { x: right, y: bottom }, Point { x: left, y: bottom })
    :left => (Point { x: left, y: bottom }, Point { x: left, y: top })
  }
}

// One face of a piece that was sawn from the log while it was rolled by `roll` degrees.
pub fn face_picture(grain: Grain, roll: Int, piece: Piece, face: Face) -> Picture {
  (first, second) = face_edge(piece.board, face)
  (from, to) = (first.turned(turn_of(-roll)), second.turned(turn_of(-roll)))
  length = F64(piece.run.length())
  width = max(1, whole(length * face_pixels_along))
  height = whole((second - first).length()) * face_pixels_across
  var picture = Picture(width, height)
  for column in 0..width {
    layer = grain.layer(F64(piece.run.start) + length * (F64(column) + 0.5) / F64(width))
    for row in 0..height {
      point = from + (to - from) * ((F64(row) + 0.5) / F64(height))
      if grain.color_at(layer, point) is some(color) { picture.set(column, row, color) }
    }
  }

  picture
}

// The end of the piece that was nearer the butt.
pub fn end_picture(grain: Grain, roll: Int, piece: Piece) -> Picture {
  board = piece.board
  var picture = Picture(board.width * face_pixels_across, board.height * face_pixels_across)
  (layer, unroll) = (grain.layer(F64(piece.run.start) + 0.5), turn_of(-roll))
  corner = Point { x: F64(board.left), y: F64(board.top) }
  for row in 0..picture.height {
    for column in 0..picture.width {
      offset = Point { x: F64(column) + 0.5, y: F64(row) + 0.5 } / F64(face_pixels_across)
      color = grain.color_at(layer, (corner + offset).turned(unroll)) else continue
      picture.set(column, row, color)
    }
  }

  picture
}
