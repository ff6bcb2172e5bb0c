import /site/src/rules/board { Board, saw_reach }
import /site/src/rules/lumber { Piece }

// Whether a point is on the inner side of each edge, by at least `margin` centimeters.
fn is_within(polygon: [Point], point: Point, margin: F64) -> Bool {
  for i, from in polygon {
    edge = polygon[(i + 1) % polygon.size] - from
    inward = Point { x: -edge.y, y: edge.x }
    if (point - from).dot(inward) < margin * edge.length() { return false }
  }

  true
}

fn holds(polygon: [Point], board: Board, margin: F64) -> Bool {
  [board.left, board.right()].all(x => [board.top, board.bottom()].all(y => {
    is_within(polygon, Point { x: F64(x), y: F64(y) }, margin)
  }))
}

test "every log is bent, tapered and knotty, and within the saw's reach" {
  for number in 1..=25 {
    tree = Tree(number)
    bark = tree.rolled(0).bark
    expect tree.shape.middle(200.0).length() > 7.0 and tree.branches.size >= 10
    expect bark.slices[399].reaches.sum() < bark.slices[0].reaches.sum() * 85 / 100

    // These are cylinders with a radius of 29.5 and 32.5 cm.
    expect 1_090_000.0 < tree.cubic_cm() < 1_330_000.0
    for depth in 0..log_length by 10 {
      expect outline(bark, depth).all(corner => corner.length() < F64(saw_reach))
    }
  }
}

test "the outlines that are drawn agree with the rules about where a board fits" {
  var rng = random.new(1)
  for number in 1..=6 {
    bark = Tree(number).rolled(rng.below(360)).bark
    core = core_outline(bark)
    for _ in 0..60 {
      (left, top) = (rng.between(-36, 20), rng.between(-36, 20))
      board = Board { left, top, width: rng.between(2, 24), height: rng.between(2, 24) }
      fits = bark.fits(board)
      depth = rng.below(log_length)
      for (polygon, does_fit) in [
        (outline(bark, depth), fits[depth]),
        (core, not fits.has(false)),
      ] {
        expect if does_fit { holds(polygon, board, -0.1) } else { not holds(polygon, board, 0.1) }
      }
    }
  }
}

test "rolling a quarter turn clockwise takes the bark and the knots along together" {
  tree = Tree(3)
  (before, after) = (tree.rolled(0), tree.rolled(90))
  for left in -36..=24 by 6 {
    for top in -36..=24 by 6 {
      was = before.cut(Board { left, top, width: 12, height: 4 })
      now = after.cut(Board { left: -top - 4, top: left, width: 4, height: 12 })
      expect (now.run, now.knots.size, now.grade) == (was.run, was.knots.size, was.grade)
    }
  }
}

// The model works on the smooth tree as it grew, with no slices, sides or balls. It takes the board
// to be `margin` centimeters larger all round, so that two runs of it bracket the true answer.
fn modeled_length(tree: Tree, roll: Int, board: Board, margin: F64) -> Int {
  corners = [F64(board.left) - margin, F64(board.right()) + margin].flat_map(x => {
    [F64(board.top) - margin, F64(board.bottom()) + margin].map(y => Point { x, y })
  })

  var longest = 0, length = 0
  for depth in 0..400 {
    var is_inside = true
    for degrees in 0..360 by 4 {
      reach = tree.shape.reach(F64(degrees - roll).to_radians(), F64(depth) + 0.5)
      direction = toward(F64(degrees).to_radians())
      if corners.any(corner => corner.dot(direction) > reach) { is_inside = false }
    }

    length = if is_inside { length + 1 } else { 0 }
    longest = max(longest, length)
  }

  longest
}

fn modeled_knots(tree: Tree, roll: Int, piece: Piece, margin: F64) -> Int {
  if piece.run.length() == 0 { return 0 }
  (board, angle) = (piece.board, F64(roll).to_radians())
  tree.branches.count(branch => List.filled_by(401, i => F64(i) / 400.0).any(share => {
    grown = branch.middle(share)
    x = grown.x * angle.cos() - grown.y * angle.sin()
    y = grown.x * angle.sin() + grown.y * angle.cos()
    across = x - x.clamp(F64(board.left), F64(board.right()))
    down = y - y.clamp(F64(board.top), F64(board.bottom()))
    along = grown.z - grown.z.clamp(F64(piece.run.start), F64(piece.run.end))
    across.hypot(down).hypot(along) < branch.radius(share) + margin
  }))
}

test "lengths and knots are those of the smooth tree, to within two millimeters" {
  set_time_limit(120s)
  var rng = random.new(4)
  for number in 1..=5 {
    (tree, roll) = (Tree(number), rng.below(360))
    trunk = tree.rolled(roll)
    for _ in 0..12 {
      (left, top) = (rng.between(-32, 16), rng.between(-32, 16))
      board = Board { left, top, width: rng.between(2, 20), height: rng.between(2, 20) }
      piece = trunk.cut(board)
      expect modeled_length(tree, roll, board, 0.2) <= piece.run.length()
      expect modeled_length(tree, roll, board, -0.2) >= piece.run.length()
      expect modeled_knots(tree, roll, piece, -0.2) <= piece.knots.size
      expect modeled_knots(tree, roll, piece, 0.2) >= piece.knots.size
    }
  }
}
