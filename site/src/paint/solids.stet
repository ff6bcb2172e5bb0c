// The trunk and the boards as solid things, for the long views.
import browser
import /site/src/rules/bark { Bark }
import /site/src/rules/board { Board }
import /site/src/wood/color { Color }
import /site/src/wood/pictures { Face, face_edge, slice_reach }
import /site/src/wood/point { Point, Point3 }
import /site/src/wood/shape { log_length }
import /site/src/wood/tree { outline, turn_of }
import ./camera { drape, eyeward, project }
import ./pen { Pen, fill, stroke, trace_polygon }

const sunward = Point { x: 0.5, y: -0.86 }

// The outline of the log at one depth.
pub type Hoop = List<Point3>

pub fn hoop_at(bark: Bark, depth: Int) -> Hoop {
  outline(bark, min(depth, log_length - 1)).map(corner => corner.at_depth(F64(depth)))
}

// A hoop at `depth`, and then one every 10 cm to the far end.
pub fn hoops_from(bark: Bark, depth: Int) -> List<Hoop> {
  var hoops: List<Hoop> = [hoop_at(bark, depth)]
  for next in (depth / 10 + 1) * 10..=log_length by 10 { hoops.push(hoop_at(bark, next)) }
  hoops
}

fn outward(from: Point3, to: Point3) -> Point {
  edge = (to - from).across()
  Point { x: edge.y, y: -edge.x } / edge.length()
}

// Whether the side between two corners of a hoop is on the near half of the trunk.
pub fn faces_eye(from: Point3, to: Point3) -> Bool { outward(from, to).dot(eyeward) > 0.0 }

// Paints the half of the trunk that faces the eye, or else the half that's behind, as one long
// stave for each side of its outline.
pub fn paint_staves(pen: Pen, hoops: [Hoop], color: Color, is_near: Bool, opacity: F64 = 1.0) {
  corner_count = hoops[0].size
  for corner in 0..corner_count {
    next = (corner + 1) % corner_count
    (from, to) = (hoops[0][corner], hoops[0][next])
    if faces_eye(from, to) != is_near { continue }
    light = 0.85 + 0.5 * outward(from, to).dot(sunward) * (if is_near { 1.0 } else { -1.0 })
    there = hoops.map(hoop => project(hoop[corner]))
    back = hoops.map(hoop => project(hoop[next])).reversed()
    trace_polygon(pen, there + back)
    fill(pen, (color * light).css(opacity))

    // Without this, the background would show through the seams.
    if opacity == 1.0 { stroke(pen, (color * light).css(), 0.5) }
  }
}

// Lays the picture of a slice across the log at `z`.
pub fn drape_slice(pen: Pen, image: OffscreenCanvas, roll: Int, z: F64) {
  corners = [(-1.0, -1.0), (1.0, -1.0), (-1.0, 1.0)].map(((x, y)) => {
    (Point { x, y }.turned(turn_of(roll)) * slice_reach).at_depth(z)
  })

  drape(pen, image, corners[0], corners[1], corners[2])
}

// The corners of one long face of a board, clockwise from its top left.
pub fn face_corners(board: Board, face: Face, from: F64, to: F64) -> List<Point3> {
  (first, second) = face_edge(board, face)
  [first.at_depth(from), first.at_depth(to), second.at_depth(to), second.at_depth(from)]
}

pub fn end_corners(board: Board, z: F64) -> List<Point3> {
  Face.all.map(face => face_edge(board, face).0.at_depth(z))
}

pub fn paint_block(pen: Pen, board: Board, from: Int, to: Int, color: Color, opacity: F64) {
  if from == to { return }
  for (corners, light) in [
    (face_corners(board, :top, F64(from), F64(to)), 1.0),
    (face_corners(board, :right, F64(from), F64(to)), 0.76),
    (end_corners(board, F64(from)), 0.58),
  ] {
    trace_polygon(pen, corners.map(project))
    fill(pen, (color * light).css(opacity))
    stroke(pen, (color * 0.35).css(opacity), 0.3)
  }
}
