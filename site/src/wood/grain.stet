// The color of the log at any point inside it. The end of the log and the face of every board are
// all pictures of this one solid, so their rings and knots line up.
import random
import ./branches { Branch }
import ./color { Color, ramp, rgb }
import ./noise { Noise }
import ./point { Point, Point3 }
import ./rings { Rings }
import ./shape { Shape }
import ./species { Species, species_of }
import ./tree { Tree }

pub const bark_thickness = 2.2

// A knot bends the rings for this many centimeters around it.
const swirl_reach = 7.0

// A knot is painted this much inside its cone, so that it never shows where the rules have none.
const knot_margin = 0.2

data Palette { spring: Color, summer: Color, sap: Color, bark: Color }

pub type Grain {
  species: Species,
  palette: Palette,
  shape: Shape,
  branches: List<Branch>,
  rings: Rings,
  noise: Noise,
}

pub fn Grain.new(tree: Tree) -> Grain {
  var rng = random.stream(tree.number, 1)
  species = species_of(tree.number)
  Grain {
    species,
    palette: Palette {
      spring: rgb(species.spring),
      summer: rgb(species.summer),
      sap: rgb(species.sap),
      bark: rgb(species.bark),
    },
    shape: tree.shape,
    branches: tree.branches,
    rings: Rings(edit rng, tree, species.rings),
    noise: Noise(edit rng),
  }
}

// What all the points at one distance from the butt have in common.
pub type Layer { z: F64, pith: Point, branches: List<Branch> }

pub fn Grain.layer(self, z: F64) -> Layer {
  branches = @branches.filter(branch => {
    branch.start.z - swirl_reach - 1.0 < z < branch.tip.z + swirl_reach + branch.tip_radius
  })

  Layer { z, pith: @shape.pith(z), branches }
}

// `gap` is the distance to the surface of the nearest knot, and is negative inside it.
data NearKnot { gap: F64 = swirl_reach, radius: F64 = 1.0, is_dead: Bool = false }

fn Layer.nearest_knot(self, point: Point) -> NearKnot {
  var nearest = NearKnot {}
  for branch in @branches {
    (axis, offset) = (branch.tip - branch.start, point.at_depth(@z) - branch.start)
    share = (offset.dot(axis) / axis.dot(axis)).clamp(0.0, 1.0)
    radius = branch.radius(share) - knot_margin
    gap = (offset - axis * share).length() - radius
    if gap < nearest.gap { nearest = NearKnot { gap, radius, is_dead: branch.is_dead } }
  }

  nearest
}

pub fn Layer.shows_knot(self, point: Point) -> Bool { @nearest_knot(point).gap < 0.0 }

// The point is in the log as it grew, before any rolling. It's none if that's outside the log.
pub fn Grain.color_at(self, layer: Layer, point: Point) -> Color? {
  from_pith = point - layer.pith
  (distance, angle) = (from_pith.length(), from_pith.angle())
  radius = @rings.radius(angle, layer.z)
  if distance > radius + bark_thickness { return none }
  place = point.at_depth(layer.z)
  knot = layer.nearest_knot(point)
  if knot.gap < 0.0 { return @knot_color(knot, place) }
  if distance > radius + 0.1 {
    return @bark_color(from_pith / distance, distance - radius, place)
  }

  @wood_color(distance / radius, knot, place)
}

fn Grain.wood_color(self, share: F64, knot: NearKnot, place: Point3) -> Color {
  nearness = 1.0 - knot.gap / swirl_reach
  swirl = nearness * nearness * nearness
  drift = @noise.at(place.x * 0.13, place.y * 0.13, place.z * 0.022)
  ripple = @noise.at(place.x * 0.9, place.y * 0.9, place.z * 0.11)
  fiber = @noise.at(place.x * 5.0, place.y * 5.0, place.z * 0.16)

  // The rings wander most halfway out, and keep to the pith and the bark at either extreme.
  wander = share * (1.0 - share) * (0.09 * drift + 0.012 * ripple)
  ring_share = (share + wander - 0.045 * knot.radius * swirl * share).clamp(0.0, 1.0)
  age = @rings.age(ring_share)
  season = age - age.floor()
  lateness = ramp(0.3, 0.86, season) * (1.0 - ramp(0.88, 1.0, season))

  sap = ramp(@species.heart - 0.03, @species.heart + 0.03, ring_share + 0.02 * drift)
  spring = @palette.spring.blend(@palette.sap, sap)
  darkness = lateness * (0.8 - 0.4 * sap) + 0.3 * swirl + 1.0 - ramp(0.008, 0.022, share)
  spring.blend(@palette.summer, darkness) * (1.0 + 0.05 * fiber + 0.025 * ripple + 0.04 * drift)
}

// A knot has small rings of its own, and a dead one has a black rim of old bark.
fn Grain.knot_color(self, knot: NearKnot, place: Point3) -> Color {
  depth = -knot.gap
  rings = (depth * 13.0 + 1.5 * @noise.at(place.x, place.y, place.z)).sin()
  (body, rim) = if knot.is_dead { (0.52, 0.16) } else { (0.8, 0.55) }
  @palette.summer * (rim + (body + 0.08 * rings - rim) * ramp(0.1, 0.35, depth))
}

fn Grain.bark_color(self, outward: Point, depth: F64, place: Point3) -> Color? {
  furrow = @noise.at(outward.x * 13.0, outward.y * 13.0, place.z * 0.05)
  flake = @noise.at(place.x * 2.2, place.y * 2.2, place.z * 0.3)
  if depth
      > bark_thickness * (0.8 - 0.6 * max(0.0, 0.35 - furrow.abs()) + 0.2 * furrow + 0.06 * flake) {
    return none
  }

  @palette.bark * (0.7 + 0.7 * ramp(0.1, 0.9, depth) + 0.25 * flake + 0.2 * furrow)
}
