// A frame saw going down the log. It leaves the boards behind it, which then drift apart.
import browser
import math { tau }
import /site/src/places { middle_of }
import /site/src/rules/board { Board }
import /site/src/rules/lumber { Piece }
import /site/src/wood/color { Color }
import /site/src/wood/pictures { Face }
import /site/src/wood/point { Point, Point3 }
import ./camera { drape, project }
import ./pen { Pen, fill, stroke, trace_line, trace_polygon }
import ./solids { Hoop, end_corners, face_corners, paint_block, paint_staves }

const frame_reach = 44
const strokes_a_second = 5.0

// The three sides of a board that can be seen as it leaves the saw.
pub data Faces { top: OffscreenCanvas, right: OffscreenCanvas, end: OffscreenCanvas }

// A number from 0 to 1 that's always the same for `seed`, so that nothing flickers.
fn scatter(seed: Int) -> F64 { ((F64(seed) * 12.9898).sin() * 43758.5453).floor_mod(1.0) }

pub fn paint_uncut(pen: Pen, hoops: [Hoop], bark: Color) {
  paint_staves(pen, hoops, bark * 1.25, is_near: true)

  // The furrows are counted from the far end, so that they stay put as the log gets shorter.
  pen.begin_path()
  for i in 1..hoops.size {
    (near, far) = (hoops[i - 1], hoops[i])
    for corner in 0..near.size {
      next = (corner + 1) % near.size
      seed = (hoops.size - i) * near.size + corner
      if scatter(seed) > 0.45 or not solids.faces_eye(near[corner], near[next]) { continue }
      from = project(near[corner] + (near[next] - near[corner]) * scatter(seed + 1))
      to = project(far[corner] + (far[next] - far[corner]) * scatter(seed + 2))
      pen.move_to(from.x, from.y)
      pen.line_to(to.x, to.y)
    }
  }

  stroke(pen, (bark * 0.35).css(0.6), 0.7)
}

// There's a blade beside each board, and they all go up and down together.
pub fn paint_saw(pen: Pen, boards: [Board], z: F64, seconds: F64) {
  pen.save()
  pen.translate(0, 4.0 * (tau * strokes_a_second * seconds).sin())
  paths = Set.of(boards.flat_map(board => [board.left - 1, board.right()]))
  for x in -frame_reach..frame_reach {
    if paths.has(x) { paint_blade(pen, F64(x) + 0.5, z) }
  }

  // The frame's far post is left out, since the log would hide most of it.
  reach = F64(frame_reach)
  corners = [(-reach, -reach), (reach, -reach), (reach, reach), (-reach, reach)]
  trace_line(pen, corners.map(((x, y)) => project(Point3 { x, y, z: z - 3.0 })))
  stroke(pen, "#2b3238", 4.4)
  stroke(pen, "#66737d", 2.8)

  pen.restore()
}

fn paint_blade(pen: Pen, x: F64, z: F64) {
  reach = F64(frame_reach)
  var edge: List<Point3> = [Point3 { x, y: reach, z: z - 4.5 }, Point3 { x, y: -reach, z: z - 4.5 }]
  for y in -frame_reach..frame_reach by 4 {
    edge.extend([Point3 { x, y: F64(y), z: z - 1.5 }, Point3 { x, y: F64(y) + 4.0, z: z + 1.0 }])
  }

  trace_polygon(pen, edge.map(project))
  fill(pen, "rgb(195 204 211 / 0.8)")
  stroke(pen, "#5b656d", 0.25)
}

pub fn paint_sawdust(pen: Pen, z: F64, seconds: F64, color: Color) {
  for speck in 0..260 {
    age = (1.3 * seconds + scatter(speck)).floor_mod(1.0)
    start = project(Point3 {
      x: 60.0 * scatter(speck + 300) - 30.0,
      y: 50.0 * scatter(speck + 600) - 20.0,
      z,
    })

    speed = Point { x: -70.0 * scatter(speck + 900), y: -55.0 * scatter(speck + 1200) }
    at = start + speed * age + Point { y: 85.0 * age * age }
    pen.fill_style = color.css(1.0 - age)
    pen.fill_rect(at.x, at.y, 0.9, 0.7)
  }
}

// The part of a piece that has come through the saw at `z`. Until its pictures are ready, it's
// plain `color`. `spread` is how far it has drifted, as a share of its distance from the middle.
pub fn paint_sawn(pen: Pen, piece: Piece, faces: Faces?, color: Color, z: Int, spread: F64) {
  (board, start, end) = (piece.board, piece.run.start, min(piece.run.end, z))
  if end <= start { return }
  drift = project((middle_of(board) * spread).at_depth(0.0)) - project(Point3 {})
  pen.save()
  pen.translate(drift.x, drift.y)
  paint_block(pen, board, start, end, color, 1.0)
  if faces is some(seen) {
    (from, to, whole) = (F64(start), F64(end), F64(piece.run.end))
    for (face, image, shade) in [(Face.top, seen.top, 0.0), (Face.right, seen.right, 0.2)] {
      shown = face_corners(board, face, from, to)
      paint_face(pen, image, face_corners(board, face, from, whole), shown, shade)
    }

    paint_face(pen, seen.end, end_corners(board, from), end_corners(board, from), 0.32)
  }

  pen.restore()
}

fn paint_face(pen: Pen, image: OffscreenCanvas, whole: [Point3], shown: [Point3], shade: F64) {
  trace_polygon(pen, shown.map(project))
  pen.save()
  pen.clip()
  drape(pen, image, whole[0], whole[1], whole[3])
  pen.restore()
  fill(pen, "rgb(30 10 0 / {shade})")
  stroke(pen, "rgb(40 18 4 / 0.55)", 0.2)
}
