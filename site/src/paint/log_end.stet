// The log seen from its butt. The pen works in centimeters, from the middle of the butt.
import browser
import /site/src/rules/bark { Bark }
import /site/src/rules/lumber { Piece }
import /site/src/wood/branches { Branch }
import /site/src/wood/color { rgb }
import /site/src/wood/grain { bark_thickness }
import /site/src/wood/pictures { slice_reach }
import /site/src/wood/point { Point }
import /site/src/wood/shape { log_length }
import /site/src/wood/species { Species }
import /site/src/wood/tree { outline, turn_of }
import ./chalk
import ./colors { amber, chalk_white }
import ./pen { Pen, fill, fresh_pen, stroke, trace_circle, trace_cone, trace_line, trace_polygon }

// The canvas shows this many centimeters each way.
pub const end_span = 100.0

const dial_radius = 48.2

// `core` is the outline of the wood that runs the whole length. It and the branches have been
// rolled along with the bark.
pub data RolledLog {
  species: Species,
  roll: Int,
  bark: read Bark,
  branches: [Branch],
  core: [Point],
}

// The log cut across, `depth` centimeters from the butt. It has no image until one has been made.
pub data CrossCut { depth: Int, image: OffscreenCanvas? }

pub fn paint_end(
  canvas: HTMLCanvasElement,
  log: RolledLog,
  slice: CrossCut,
  pieces: [Piece],
  selected: Piece? = none,
) {
  pen = fresh_pen(canvas, end_span, end_span) else return
  pen.translate(end_span / 2.0, end_span / 2.0)
  paint_dial(pen, log.roll)
  paint_trunk_behind(pen, log.bark, log.species, slice.depth)
  if slice.image is some(image) { paint_slice(pen, image, log.roll) }
  chalk.paint_tints(pen, pieces)
  paint_knot_shadows(pen, log.branches)
  chalk.paint_overhangs(pen, pieces, log.core)
  paint_core(pen, log.core)
  chalk.paint_outlines(pen, pieces, selected)
}

// A ring of ticks that rolls with the log, with a knob to take hold of.
fn paint_dial(pen: Pen, roll: Int) {
  for degrees in 0..360 by 5 {
    outward = turn_of(degrees + roll)
    length = if degrees % 30 == 0 { 0.9 } else { 0.35 }
    trace_line(pen, [outward * (dial_radius - length), outward * (dial_radius + length)])
    stroke(pen, "#8a7660", 0.16)
  }

  knob = turn_of(roll - 90) * dial_radius
  trace_circle(pen, knob, 1.6)
  fill(pen, amber)
  for side in [-1.0, 1.0] {
    (ahead, outward) = (turn_of(roll) * side, turn_of(roll - 90))
    base = knob + ahead * 0.35
    trace_polygon(pen, [knob + ahead * 1.15, base + outward * 0.6, base - outward * 0.6])
    fill(pen, "#2b1c0c")
  }
}

// The part of the trunk that's farther off than `depth`, which shows wherever it bends outward.
fn paint_trunk_behind(pen: Pen, bark: Bark, species: Species, depth: Int) {
  for far in reverse depth..log_length by 12 {
    light = 1.15 - 0.8 * F64(far - depth) / F64(log_length)
    wood = outline(bark, far)
    trace_polygon(pen, wood.map(corner => corner * (1.0 + 0.7 * bark_thickness / corner.length())))
    fill(pen, (rgb(species.bark) * light).css())
  }
}

fn paint_slice(pen: Pen, image: OffscreenCanvas, roll: Int) {
  pen.save()
  pen.rotate(F64(roll).to_radians())
  pen.draw_image(image, -slice_reach, -slice_reach, 2.0 * slice_reach, 2.0 * slice_reach)
  pen.restore()
}

// The shadow of every knot in the log, however far along it is.
fn paint_knot_shadows(pen: Pen, branches: [Branch]) {
  for branch in branches {
    trace_cone(
      pen,
      branch.start.across(),
      branch.radius(0.0),
      branch.tip.across(),
      branch.tip_radius,
    )
    fill(pen, if branch.is_dead { "rgb(10 5 0 / 0.42)" } else { "rgb(95 35 0 / 0.26)" })
    stroke(pen, "rgb(255 235 200 / 0.4)", 0.14)
  }
}

// A board that stays inside this line runs the whole length of the log.
fn paint_core(pen: Pen, core: [Point]) {
  trace_polygon(pen, core)
  stroke(pen, "rgb(30 15 0 / 0.45)", 0.6, dash: 1.4)
  stroke(pen, chalk_white, 0.3, dash: 1.4)
}
