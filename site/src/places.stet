// The rules keep boards and knots in whole numbers. This gives their places as points, in
// centimeters, for drags and drawings.
import ./rules/bark { mm_per_cm }
import ./rules/board { Board }
import ./rules/knots { Ball }
import ./wood/point { Point, Point3 }

pub fn corners_of(board: Board) -> List<(Int, Int)> {
  (left, top, right, bottom) = (Int(board.left), Int(board.top), board.right(), board.bottom())
  [(left, top), (right, top), (right, bottom), (left, bottom)]
}

pub fn point_of(corner: (Int, Int)) -> Point { Point { x: F64(corner.0), y: F64(corner.1) } }

pub fn middle_of(board: Board) -> Point {
  point_of((board.left + board.right(), board.top + board.bottom())) / 2.0
}

pub fn centimeters(millimeters: Int) -> F64 { F64(millimeters) / F64(mm_per_cm) }

pub fn middle_of_ball(ball: Ball) -> Point3 {
  Point3 { x: centimeters(ball.x), y: centimeters(ball.y), z: centimeters(ball.z) }
}
