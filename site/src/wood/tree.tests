import /site/src/rules/board { Board, saw_reach }
import /site/src/rules/yard { last_number }

// Whether a point is on the inner side of each edge, by at least `margin` centimeters.
fn is_within(polygon: [Point], point: Point, margin: F64) -> Bool {
  for i, from in polygon {
    edge = polygon[(i + 1) % polygon.size] - from
    inward = Point { x: -edge.y, y: edge.x }
    if (point - from).dot(inward) < margin * edge.length() { return false }
  }

  true
}

fn holds(polygon: [Point], board: Board, margin: F64) -> Bool {
  [board.left, board.right()].all(x => [board.top, board.bottom()].all(y => {
    is_within(polygon, Point { x: F64(x), y: F64(y) }, margin)
  }))
}

// At a dent, a side would run backward, and the outline would show wood where the rules have none.
fn has_no_dent(corners: [Point], directions: [Direction]) -> Bool {
  for side, direction in directions {
    edge = corners[side] - corners[(side + side_count - 1) % side_count]
    if edge.dot(Point { x: -F64(direction.y), y: F64(direction.x) }) <= 0.0 { return false }
  }

  true
}

test "every log is bent, tapered and knotty, and within the saw's reach" {
  set_time_limit(120s)
  thousand = each(0..=last_number / 1000)
  for number in max(1, 1000 * thousand)..=1000 * thousand + 999 {
    tree = Tree(number)
    bark = tree.rolled(0).bark
    expect tree.shape.middle(200.0).length() > 7.0 and tree.branches.size >= 10
    expect bark.slices[399].reaches.sum() < bark.slices[0].reaches.sum() * 85 / 100

    // These are cylinders with a radius of 29.5 and 32.5 cm.
    expect 1_090_000.0 < tree.cubic_cm() < 1_330_000.0
    for depth in 0..log_length by 10 {
      wood = outline(bark, depth)
      expect wood.all(corner => corner.length() < F64(saw_reach))
      expect has_no_dent(wood, bark.directions)
        and is_within(wood, tree.shape.pith(F64(depth)), 10.0)
    }

    // A dead branch is buried, and a sound one comes out through the bark.
    for branch in tree.branches {
      wood = outline(bark, whole(branch.tip.z))
      margin = if branch.is_dead { branch.tip_radius } else { 0.0 }
      expect is_within(wood, branch.tip.across(), margin) == branch.is_dead
    }
  }
}

test "the outlines that are drawn agree with the rules about where a board fits" {
  var rng = random.new(1)
  for number in 1..=6 {
    bark = Tree(number).rolled(rng.below(360)).bark
    core = core_outline(bark)
    for _ in 0..60 {
      (left, top) = (rng.between(-36, 20), rng.between(-36, 20))
      board = Board { left, top, width: rng.between(2, 24), height: rng.between(2, 24) }
      fits = bark.fits(board)
      depth = rng.below(log_length)
      for (polygon, does_fit) in [
        (outline(bark, depth), fits[depth]),
        (core, not fits.has(false)),
      ] {
        expect if does_fit { holds(polygon, board, -0.1) } else { not holds(polygon, board, 0.1) }
      }
    }
  }
}

test "rolling a quarter turn clockwise takes the bark and the knots along together" {
  tree = Tree(3)
  (before, after) = (tree.rolled(0), tree.rolled(90))
  for left in -36..=24 by 6 {
    for top in -36..=24 by 6 {
      was = before.cut(Board { left, top, width: 12, height: 4 })
      now = after.cut(Board { left: -top - 4, top: left, width: 4, height: 12 })
      expect (now.run, now.knots.size, now.grade) == (was.run, was.knots.size, was.grade)
    }
  }
}
