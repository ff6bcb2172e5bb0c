// The log seen from its right side and a little above, with the butt on the left. There's no
// perspective, so a flat picture can be laid on any face.
import browser
import /site/src/rules/board { Board }
import /site/src/wood/point { Point, Point3 }
import ./pen { Pen, fresh_pen }

// The canvas shows this many centimeters across.
pub const long_span = 430.0

// How far the drawing moves for a centimeter along each of the log's axes.
const across = Point { x: 0.5, y: 0.2 }
const down = Point { x: 0.0, y: 0.97 }
const along = Point { x: 0.87, y: -0.115 }

// Where the middle of the butt is drawn.
const origin = Point { x: 40.0, y: 100.0 }

// The way to the eye, as it looks on the end of the log.
pub const eyeward = Point { x: 0.96, y: -0.27 }

// `margin` is how many more centimeters to leave above the log.
pub fn long_pen(canvas: HTMLCanvasElement, margin: F64 = 0.0) -> Pen? {
  pen = try fresh_pen(canvas, long_span, 160.0 + margin)
  pen.translate(0, margin)
  pen
}

pub fn project(place: Point3) -> Point {
  origin + across * place.x + down * place.y + along * place.z
}

// The distance from the butt of the slice whose middle is drawn at `x`.
pub fn depth_under(x: F64) -> F64 { (x - origin.x) / along.x }

// Lays an image on the parallelogram that has these three corners.
pub fn drape(
  pen: Pen,
  image: OffscreenCanvas,
  top_left: Point3,
  top_right: Point3,
  bottom_left: Point3,
) {
  corner = project(top_left)
  (rightward, downward) = (project(top_right) - corner, project(bottom_left) - corner)
  pen.save()
  pen.transform(rightward.x, rightward.y, downward.x, downward.y, corner.x, corner.y)
  pen.draw_image(image, 0, 0, 1, 1)
  pen.restore()
}

// The positions of the boards, in an order that paints each after all those that it covers.
// `spread` is how far they've drifted apart, as a share of each one's distance from the middle.
pub fn far_to_near(boards: [Board], spread: F64 = 0.0) -> List<Int> {
  var waiting = List.filled_by(boards.size, i => i), order = List<Int>()
  while not waiting.is_empty() {
    next = waiting.find_where(i => not waiting.any(j => covers(boards[i], boards[j], spread)))
      else panic("rectangles that don't overlap can't cover each other in a circle")
    order.push(waiting.remove(next))
  }

  order
}

fn covers(near: Board, far: Board, spread: F64) -> Bool {
  ((near_top, near_bottom), (far_top, far_bottom)) =
    (height_seen(near, spread), height_seen(far, spread))
  is_in_line = near_top < far_bottom and far_top < near_bottom
  is_in_line and (near.left >= far.right() or near.bottom() <= far.top)
}

// Where a board begins and ends, measured square to the line of sight.
fn height_seen(board: Board, spread: F64) -> (F64, F64) {
  top = eyeward.x * F64(board.top) - eyeward.y * F64(board.left)
  bottom = eyeward.x * F64(board.bottom()) - eyeward.y * F64(board.right())
  drift = spread * (top + bottom) / 2.0
  (top + drift, bottom + drift)
}
