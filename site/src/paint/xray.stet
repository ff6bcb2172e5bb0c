// The log as if it were made of glass, to show how each board runs through it.
import browser
import /site/src/places { centimeters, middle_of_ball }
import /site/src/rules/lumber { Piece }
import /site/src/wood/branches { Branch }
import /site/src/wood/color { rgb }
import /site/src/wood/point { Point }
import /site/src/wood/shape { log_length }
import ./camera { far_to_near, project }
import ./colors { amber, chalk_white, color_of, dead_knot, guide_line, sound_knot, waste }
import ./pen { Pen, fill, stroke, trace_circle, trace_cone, trace_line, trace_polygon, write }
import ./solids { Hoop, end_corners, paint_block, paint_staves }

const glass = rgb(0xb98a55)

pub fn paint_ruler(pen: Pen) {
  foot = Point { x: 12.0, y: 43.0 }
  trace_line(pen, [project(foot.at_depth(0.0)), project(foot.at_depth(F64(log_length)))])
  stroke(pen, guide_line, 0.5)
  for depth in 0..=log_length by 100 {
    mark = project(foot.at_depth(F64(depth)))
    trace_line(pen, [mark, mark + Point { x: 3.0, y: 1.2 }])
    stroke(pen, "#a8957f", 0.6)
    write(pen, "{depth / 100} m", mark + Point { x: 5.0, y: 8.0 }, 8.5, "#a8957f")
  }
}

pub fn paint_far_wall(pen: Pen, hoops: [Hoop]) {
  paint_staves(pen, hoops, glass * 0.5, is_near: false)
}

pub fn paint_near_wall(pen: Pen, hoops: [Hoop]) {
  paint_staves(pen, hoops, glass, is_near: true, opacity: 0.2)
  for i in 0..hoops.size by 5 {
    trace_polygon(pen, hoops[i].map(project))
    stroke(pen, (glass * 1.3).css(if i == hoops.size - 1 { 0.7 } else { 0.28 }), 0.4)
  }
}

// Once a board is picked, the others fade, so that it shows even from the middle of the log. Until
// then, the colors of more than a few would run together, so they give way to their outlines.
pub fn paint_boards(pen: Pen, pieces: [Piece], has_pick: Bool) {
  for index in far_to_near(pieces.map(piece => piece.board)) {
    piece = pieces[index]
    opacity = if has_pick { 0.06 } else { min(0.7, 6.0 / F64(pieces.size * pieces.size)) }
    paint_block(pen, piece.board, piece.run.start, piece.run.end, color_of(piece), opacity)
    if not has_pick and piece.run.length() > 0 { paint_outline(pen, piece) }
  }
}

// A board's two ends, and the edge between them that's nearest to the eye.
fn paint_outline(pen: Pen, piece: Piece) {
  depths = [F64(piece.run.start), F64(piece.run.end)]
  for z in depths {
    trace_polygon(pen, end_corners(piece.board, z).map(project))
    stroke(pen, color_of(piece).css(), 0.45)
  }

  corner = Point { x: F64(piece.board.right()), y: F64(piece.board.top) }
  trace_line(pen, depths.map(z => project(corner.at_depth(z))))
  stroke(pen, color_of(piece).css(), 0.45)
}

pub fn paint_branches(pen: Pen, branches: [Branch]) {
  for branch in branches {
    trace_cone(
      pen,
      project(branch.start),
      branch.radius(0.0),
      project(branch.tip),
      branch.tip_radius,
    )
    fill(pen, if branch.is_dead { "rgb(12 6 2 / 0.8)" } else { "rgb(196 104 38 / 0.8)" })
    stroke(pen, "rgb(255 210 150 / 0.45)", 0.3)
  }
}

// What the bark takes from the picked board is red, and each knot that counts has a ring.
pub fn paint_pick(pen: Pen, piece: Piece) {
  paint_block(pen, piece.board, piece.run.end, log_length, waste, 0.45)
  paint_block(pen, piece.board, piece.run.start, piece.run.end, color_of(piece), 0.92)
  paint_block(pen, piece.board, 0, piece.run.start, waste, 0.45)
  for knot in piece.knots {
    ball = piece.crossing_of(knot)
    trace_circle(pen, project(middle_of_ball(ball)), 1.2 + centimeters(ball.radius))
    fill(pen, if knot.is_dead { dead_knot } else { sound_knot })
    stroke(pen, chalk_white, 0.7)
  }
}

pub fn paint_cursor(pen: Pen, hoop: Hoop) {
  trace_polygon(pen, hoop.map(project))
  stroke(pen, amber, 1.1)
}
