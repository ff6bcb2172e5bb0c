// Grows a log from its number. The same number always gives the same log, as numbers.tests checks.
// So this folder draws only by `below` and `float`, which Stet keeps the same in every release.
import math { tau }
import random
import /site/src/rules/bark { Bark, Direction, Slice, mm_per_cm, unit }
import /site/src/rules/lumber { Trunk }
import ./branches { Branch, grow_branches }
import ./point { Point, toward, whole }
import ./shape { Shape, log_length }

pub const side_count = 64

pub type Tree {
  pub readonly number: Int,
  pub readonly shape: Shape,
  pub readonly branches: List<Branch>,
  slices: List<Slice>,
}

pub fn Tree.new(number: Int) -> Tree {
  var rng = random.new(number)
  shape = Shape(edit rng)
  branches = grow_branches(edit rng, shape)
  Tree { number, shape, branches, slices: List.filled_by(log_length, cm => measure(shape, cm)) }
}

fn side_angle(side: Int) -> F64 { tau * F64(side) / F64(side_count) }

fn measure(shape: Shape, depth: Int) -> Slice {
  reaches = List.filled_by(side_count, side => {
    whole(shape.reach(side_angle(side), F64(depth) + 0.5) * F64(mm_per_cm * unit))
  })

  Slice { reaches }
}

pub fn turn_of(degrees: Int) -> Point { toward(F64(degrees).to_radians()) }

// The log as the rules see it, once it has been rolled clockwise about the middle of its butt.
pub fn Tree.rolled(self, degrees: Int) -> Trunk {
  turn = turn_of(degrees)
  directions = List.filled_by(side_count, side => {
    direction = toward(side_angle(side)).turned(turn) * F64(unit)
    Direction { x: whole(direction.x), y: whole(direction.y) }
  })

  knots = @rolled_branches(degrees).map(branch => branch.knot())
  Trunk { bark: Bark { directions, slices: @slices }, knots }
}

pub fn Tree.rolled_branches(self, degrees: Int) -> List<Branch> {
  turn = turn_of(degrees)
  @branches.map(branch => branch.turned(turn))
}

// The middle of the wood that runs the whole length. That's off center, since the log bends.
pub fn Tree.heart(self, degrees: Int) -> Point {
  (@shape.middle(200.0) / 2.0).turned(turn_of(degrees))
}

// All the wood inside the bark.
pub fn Tree.cubic_cm(self) -> F64 {
  bark = @rolled(0).bark
  math.sum(List.filled_by(log_length, depth => area(outline(bark, depth))))
}

fn area(polygon: [Point]) -> F64 {
  var twice = 0.0
  for i, from in polygon {
    to = polygon[(i + 1) % polygon.size]
    twice += from.x * to.y - to.x * from.y
  }

  twice / 2.0
}

// The corners of a slice. The pictures draw these, so that they show the bark where the rules
// have it. Corner i is where side i meets the next.
pub fn outline(bark: Bark, depth: Int) -> List<Point> {
  corners(bark.directions, bark.slices[depth].reaches)
}

// The outline of the wood that's inside the bark from one end of the log to the other.
pub fn core_outline(bark: Bark) -> List<Point> {
  var core = outline(bark, 0)
  for side, direction in bark.directions {
    least = bark.slices.map(slice => slice.reaches[side]).min() else panic("a log has slices")
    normal = Point { x: F64(direction.x), y: F64(direction.y) }
    core = trimmed(core, normal, F64(least) / F64(mm_per_cm))
  }

  core
}

fn corners(directions: [Direction], reaches: [Int]) -> List<Point> {
  List.filled_by(directions.size, side => {
    next = (side + 1) % directions.size
    (a, b) = (directions[side], directions[next])
    divisor = F64((a.x * b.y - a.y * b.x) * mm_per_cm)
    Point {
      x: F64(reaches[side] * b.y - reaches[next] * a.y) / divisor,
      y: F64(reaches[next] * a.x - reaches[side] * b.x) / divisor,
    }
  })
}

// Cuts off the part of a convex polygon that goes past `limit` along `normal`.
fn trimmed(polygon: [Point], normal: Point, limit: F64) -> List<Point> {
  var kept = List<Point>()
  for i, from in polygon {
    to = polygon[(i + 1) % polygon.size]
    (from_excess, to_excess) = (from.dot(normal) - limit, to.dot(normal) - limit)
    if from_excess <= 0.0 { kept.push(from) }
    if (from_excess <= 0.0) != (to_excess <= 0.0) {
      kept.push(from + (to - from) * (from_excess / (from_excess - to_excess)))
    }
  }

  kept
}
