// The branches inside a trunk, which are its knots.
import math { tau }
import random { Rng }
import /site/src/rules/knots { Ball, Knot }
import ./point { Point, Point3, mix, toward, whole }
import ./shape { Shape, between }

const radius_at_pith = 0.5
const whorl_count = 5

// A cone with a rounded tip, which starts at the pith.
pub data Branch { start: Point3, tip: Point3, tip_radius: F64, is_dead: Bool }

// `share` runs from 0 at the pith to 1 at the tip.
pub fn Branch.middle(self, share: F64) -> Point3 { @start + (@tip - @start) * share }

pub fn Branch.radius(self, share: F64) -> F64 { mix(radius_at_pith, @tip_radius, share) }

pub fn Branch.turned(self, turn: Point) -> Branch {
  Branch {
    ..self,
    start: @start.across().turned(turn).at_depth(@start.z),
    tip: @tip.across().turned(turn).at_depth(@tip.z),
  }
}

// The balls are close enough that their surface is within a millimeter of the cone's.
pub fn Branch.knot(self) -> Knot {
  length = (@tip - @start).length()
  var balls = List<Ball>(), share = 0.0
  while share < 1.0 {
    balls.push(@ball(share))
    share += 0.4 * @radius(share) / length
  }

  balls.push(@ball(1.0))
  Knot { balls, is_dead: @is_dead }
}

fn Branch.ball(self, share: F64) -> Ball {
  mm = @middle(share) * 10.0
  Ball { x: whole(mm.x), y: whole(mm.y), z: whole(mm.z), radius: whole(@radius(share) * 10.0) }
}

// Branches come in whorls, and crowd toward the sun, so one side of the log is cleaner.
pub fn grow_branches(edit rng: Rng, shape: Shape) -> List<Branch> {
  sun = between(edit rng, 0.0, tau)
  var branches = List<Branch>()
  for whorl in 0..whorl_count {
    height = 40.0 + 72.0 * F64(whorl) + between(edit rng, -14.0, 14.0)
    count = 2 + rng.below(2)
    for i in 0..count {
      angle = sun + mix(-2.4, 2.4, (F64(i) + between(edit rng, 0.1, 0.9)) / F64(count))

      // The low branches were shaded out long ago.
      is_dead = rng.float() < 0.75 - 0.15 * F64(whorl)
      z = height + between(edit rng, -12.0, 12.0)
      branches.push(grow_branch(edit rng, shape, angle, z, is_dead))
    }
  }

  branches
}

// A dead branch is buried under later wood, and a sound one comes out through the bark.
fn grow_branch(edit rng: Rng, shape: Shape, angle: F64, z: F64, is_dead: Bool) -> Branch {
  pith = shape.pith(z)
  rise = between(edit rng, 0.25, 0.55)
  to_bark = shape.reach(angle, z + 30.0 * rise) - pith.dot(toward(angle))
  length = if is_dead { to_bark * between(edit rng, 0.45, 0.75) } else { to_bark + 3.0 }
  Branch {
    start: pith.at_depth(z),
    tip: (pith + toward(angle) * length).at_depth(z + length * rise),
    tip_radius: if is_dead { between(edit rng, 1.3, 2.0) } else { between(edit rng, 1.8, 2.8) },
    is_dead,
  }
}
