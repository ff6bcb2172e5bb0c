// How a trunk bends, tapers and bulges.
import math { pi, tau }
import random { Rng }
import ./point { Point, mix, toward }

pub const log_length = 400

// A wave around the trunk, which keeps it from being round, and twists as it rises.
data Lobe { count: F64, height: F64, phase: F64, twist: F64 }

pub type Shape {
  butt_radius: F64,
  top_radius: F64,
  // The trunk bows one way along its whole length, and snakes from side to side across that.
  bow: Point,
  snake: Point,
  lobes: List<Lobe>,
  pith_offset: Point,
}

pub fn between(edit rng: Rng, low: F64, high: F64) -> F64 { mix(low, high, rng.float()) }

pub fn Shape.new(edit rng: Rng) -> Shape {
  lean = between(edit rng, 0.0, tau)

  // Lobes any higher than these could dent the outline, which calipers can't measure.
  var lobes = List<Lobe>()
  for (count, most) in [(2.0, 0.06), (3.0, 0.035), (5.0, 0.012)] {
    lobes.push(Lobe {
      count,
      height: between(edit rng, 0.5 * most, most),
      phase: between(edit rng, 0.0, tau),
      twist: between(edit rng, -1.5, 1.5),
    })
  }

  Shape {
    butt_radius: between(edit rng, 33.0, 35.0),
    top_radius: between(edit rng, 26.0, 29.0),
    bow: toward(lean) * between(edit rng, 10.5, 13.0),
    snake: toward(lean + pi / 2.0) * between(edit rng, 4.0, 6.5),
    lobes,
    pith_offset: toward(lean + between(edit rng, -1.0, 1.0)) * between(edit rng, 2.0, 5.0),
  }
}

pub fn Shape.middle(self, z: F64) -> Point {
  share = z / F64(log_length)
  @bow * ((pi * share).sin() - 0.45 * share) + @snake * (tau * share).sin()
}

// The first year's stem, which the rings grew around.
pub fn Shape.pith(self, z: F64) -> Point {
  @middle(z) + @pith_offset + Point { x: (z / 31.0).sin(), y: (z / 47.0).sin() } * 0.5
}

// How far the wood reaches from the origin, in the direction of `angle`.
pub fn Shape.reach(self, angle: F64, z: F64) -> F64 {
  share = z / F64(log_length)
  root_flare = 3.0 * (-z / 35.0).exp()
  radius = mix(@butt_radius, @top_radius, share) + root_flare
  var bulge = 1.0
  for lobe in @lobes {
    bulge += lobe.height * (lobe.count * angle + lobe.phase + lobe.twist * share).cos()
  }

  radius * bulge + @middle(z).dot(toward(angle))
}
