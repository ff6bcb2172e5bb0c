// The growth rings. Each year's ring is a smaller copy of the trunk's outline, around the pith.
import math { tau }
import random { Rng }
import ./point { Point, mix, toward }
import ./shape { between, log_length }
import ./tree { Tree, outline }

const spoke_count = 128
const section_spacing = 10
const steps_to_bark = 512

pub type Rings {
  // How far the bark is from the pith along each spoke, for a section every 10 cm.
  sections: List<List<F64>>,
  // How old the tree was when it laid down the wood at each step from the pith to the bark.
  ages: List<F64>,
}

pub fn Rings.new(edit rng: Rng, tree: Tree, count: Int) -> Rings {
  bark = tree.rolled(0).bark
  sections = List.filled_by(log_length / section_spacing + 1, section => {
    depth = min(section * section_spacing, log_length - 1)
    spokes(outline(bark, depth), tree.shape.pith(F64(depth)))
  })

  Rings { sections, ages: ages(edit rng, count) }
}

// The spokes start on the left, as angles do, and the last one repeats the first.
fn spokes(polygon: [Point], pith: Point) -> List<F64> {
  List.filled_by(spoke_count + 1, spoke => {
    direction = toward(tau * (F64(spoke) / F64(spoke_count) - 0.5))
    var nearest = F64.infinity()
    for i, from in polygon {
      edge = polygon[(i + 1) % polygon.size] - from
      outward = Point { x: edge.y, y: -edge.x }
      approach = direction.dot(outward)
      if approach > 0.0 {
        nearest = min(nearest, (from - pith).dot(outward) / approach)
      }
    }

    nearest
  })
}

// A young tree grows fastest, and good and bad years come in spells.
fn ages(edit rng: Rng, count: Int) -> List<F64> {
  var widths = List<F64>(), weather = 1.0
  for year in 0..count {
    weather = mix(weather, between(edit rng, 0.3, 1.7), 0.6)
    widths.push(weather * mix(1.4, 0.7, F64(year) / F64(count)))
  }

  total = math.sum(widths)
  var year = 0, grown = 0.0, found = List<F64>()
  for step in 0..=steps_to_bark {
    distance = total * F64(step) / F64(steps_to_bark)
    while year < count - 1 and grown + widths[year] < distance {
      grown += widths[year]
      year += 1
    }

    found.push(F64(year) + (distance - grown) / widths[year])
  }

  found
}

// Reads between a table's entries. `share` runs from 0 at its first to 1 at its last.
fn look_up(entries: [F64], share: F64) -> F64 {
  position = share * F64(entries.size - 1)
  at = position.to_int_clamped(0, entries.size - 2)
  mix(entries[at], entries[at + 1], position - F64(at))
}

// The distance from the pith to the bark, in the direction of `angle`, which is from -π to π.
pub fn Rings.radius(self, angle: F64, z: F64) -> F64 {
  position = z / F64(section_spacing)
  at = position.to_int_clamped(0, @sections.size - 2)
  around = angle / tau + 0.5
  mix(look_up(@sections[at], around), look_up(@sections[at + 1], around), position - F64(at))
}

// `share` runs from 0 at the pith to 1 at the bark. The fraction is how late in its year it grew.
pub fn Rings.age(self, share: F64) -> F64 { look_up(@ages, share) }
