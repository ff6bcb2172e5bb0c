import /site/src/rules/yard { LogNumber }
import ./tree { outline }

type Depth = Int where 0 <= it < 400

fn green_at(grain: Grain, layer: Layer, point: Point) -> F64 {
  grain.color_at(layer, point)?.g else 0.0
}

// A knot darkens the wood around it and bends the rings, so these tests keep away from that.
fn is_plain(layer: Layer, point: Point) -> Bool { layer.nearest_knot(point).gap >= swirl_reach }

// Sapwood is pale in every species, and bark is dark.
test "the bark is painted where the rules have it, to within three millimeters" (
  number: LogNumber,
  depth: Depth,
) {
  set_time_limit(120s)
  tree = Tree(number)
  grain = Grain(tree)
  layer = grain.layer(F64(depth) + 0.5)
  corners = outline(tree.rolled(0).bark, depth).filter(corner => is_plain(layer, corner))
  expect corners.size >= 32
  for corner in corners {
    outward = (corner - layer.pith) / (corner - layer.pith).length()
    expect green_at(grain, layer, corner - outward * 0.1) > 115.0
    expect 0.0 < green_at(grain, layer, corner + outward * 0.3) < 115.0
  }
}

// Counts the times that the wood darkens along a line, by more than `contrast` in green.
fn rings_between(grain: Grain, layer: Layer, from: Point, to: Point, contrast: F64 = 15.0) -> Int {
  var rings = 0, extreme = 0.0, is_darkening = false
  for step in 0..2000 {
    green = green_at(grain, layer, from + (to - from) * (F64(step) / 2000.0))
    if (green < extreme) == is_darkening {
      extreme = green
    } else if (green - extreme).abs() > contrast {
      is_darkening = not is_darkening
      if is_darkening { rings += 1 }
    }
  }

  rings
}

// Unlike the next test, this counts the first ring too, and asks for stronger ones.
test "a line from the pith to the bark crosses each of the larch's 34 rings" {
  tree = Tree(1)
  grain = Grain(tree)
  (pith, edge) = (tree.shape.pith(0.0), outline(tree.rolled(0).bark, 0)[0])
  expect rings_between(grain, grain.layer(0.0), pith, edge, contrast: 20.0) == 34
}

// The dark pith can swallow a narrow first ring, so the count starts in the second spring.
test "the rings follow the bend, so each species has all of its own at every depth" {
  (number, rings) = each((9996, 34), (9997, 30), (9998, 40), (9999, 32), (9995, 28))
  tree = Tree(number)
  (grain, bark) = (Grain(tree), tree.rolled(0).bark)
  shares = List.filled_by(500, step => F64(step) / 500.0)
  second_spring = shares.first_where(share => grain.rings.age(share) > 1.1) else panic("it's old")
  var counted = 0
  for depth in 0..400 by 19 {
    (layer, pith) = (grain.layer(F64(depth) + 0.5), tree.shape.pith(F64(depth) + 0.5))
    outward = outline(bark, depth)[3 * depth / 19] - pith
    if not shares.all(share => is_plain(layer, pith + outward * share)) { continue }
    expect 1 + rings_between(grain, layer, pith + outward * second_spring, pith + outward) == rings
    counted += 1
  }

  expect counted >= 10
}

test "a dead knot is painted darker than any sound one" {
  tree = Tree(each(9995..=9999))
  grain = Grain(tree)
  var dead = List<F64>(), sound = List<F64>()
  for branch in tree.branches {
    middle = branch.middle(0.7)
    green = green_at(grain, grain.layer(middle.z), middle.across())
    if branch.is_dead { dead.push(green) } else { sound.push(green) }
  }

  expect not dead.is_empty() and not sound.is_empty()
  expect dead.all(dark => sound.all(light => 0.0 < dark < light))
}
