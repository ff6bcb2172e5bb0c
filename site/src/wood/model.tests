// The model works on the smooth tree as it grew, with no slices, sides or balls. It takes the board
// to be `margin` centimeters larger all round, so that two runs of it bracket the true answer.
import random
import /site/src/rules/board { Board }
import /site/src/rules/knots { Ball }
import /site/src/rules/lumber { Piece }
import /site/src/rules/yard { Degrees, LogNumber }
import ./branches { Branch }
import ./point { Point, Point3, toward }
import ./tree { Tree }

const slack = 0.2

// Whether the board is inside the bark, for each centimeter from the butt.
fn modeled_fits(tree: Tree, roll: Int, board: Board, margin: F64) -> List<Bool> {
  corners = [F64(board.left) - margin, F64(board.right()) + margin].flat_map(x => {
    [F64(board.top) - margin, F64(board.bottom()) + margin].map(y => Point { x, y })
  })

  List.filled_by(400, depth => corners.all(corner => is_wood(tree, roll, corner, F64(depth) + 0.5)))
}

fn is_wood(tree: Tree, roll: Int, point: Point, z: F64) -> Bool {
  for degrees in 0..360 by 4 {
    reach = tree.shape.reach(F64(degrees - roll).to_radians(), z)
    if point.dot(toward(F64(degrees).to_radians())) > reach { return false }
  }

  true
}

fn longest(fits: [Bool]) -> Int {
  var most = 0, length = 0
  for does_fit in fits {
    length = if does_fit { length + 1 } else { 0 }
    most = max(most, length)
  }

  most
}

fn rolled(grown: Point3, roll: Int) -> Point3 {
  angle = F64(roll).to_radians()
  Point3 {
    x: grown.x * angle.cos() - grown.y * angle.sin(),
    y: grown.x * angle.sin() + grown.y * angle.cos(),
    z: grown.z,
  }
}

fn crosses(branch: Branch, roll: Int, piece: Piece, margin: F64) -> Bool {
  if piece.run.length() == 0 { return false }
  board = piece.board
  List.filled_by(401, i => F64(i) / 400.0).any(share => {
    middle = rolled(branch.middle(share), roll)
    across = middle.x - middle.x.clamp(F64(board.left), F64(board.right()))
    down = middle.y - middle.y.clamp(F64(board.top), F64(board.bottom()))
    along = middle.z - middle.z.clamp(F64(piece.run.start), F64(piece.run.end))
    across.hypot(down).hypot(along) < branch.radius(share) + margin
  })
}

fn is_at(ball: Ball, place: Point3) -> Bool {
  (Point3 { x: F64(ball.x), y: F64(ball.y), z: F64(ball.z) } / 10.0 - place).length() < 0.1
}

fn expect_modeled_run(tree: Tree, roll: Int, piece: Piece) {
  surely = modeled_fits(tree, roll, piece.board, slack)
  maybe = modeled_fits(tree, roll, piece.board, -slack)
  (start, end) = (piece.run.start, piece.run.end)
  expect longest(surely) <= end - start <= longest(maybe)

  // The run is in the wood all the way, and the bark or the end of the log stops it both ways.
  expect not maybe[start..end].has(false)
  expect (start == 0 or not surely[start - 1]) and (end == 400 or not surely[end])
}

fn expect_modeled_knots(tree: Tree, roll: Int, piece: Piece) {
  var matched = 0
  for branch in tree.branches {
    (root, tip) = (rolled(branch.start, roll), rolled(branch.tip, roll))
    own = piece.knots.filter(knot => {
      is_at(knot.balls[0], root) and is_at(knot.balls[knot.balls.size - 1], tip)
    })

    if own.is_empty() {
      expect not crosses(branch, roll, piece, -slack)
    } else {
      expect own.size == 1 and crosses(branch, roll, piece, slack)

      // The model goes by whether the trunk has grown over the branch, and not by its label.
      expect own[0].is_dead == is_wood(tree, roll, tip.across(), tip.z)
      matched += 1
    }
  }

  expect matched == piece.knots.size
}

fn checked_pieces(edit rng: random.Rng, number: Int, roll: Int, count: Int) -> List<Piece> {
  tree = Tree(number)
  trunk = tree.rolled(roll)
  var pieces = List<Piece>()
  for _ in 0..count {
    (left, top) = (rng.between(-32, 16), rng.between(-32, 16))
    piece = trunk.cut(Board { left, top, width: rng.between(2, 20), height: rng.between(2, 20) })
    expect_modeled_run(tree, roll, piece)
    expect_modeled_knots(tree, roll, piece)
    pieces.push(piece)
  }

  pieces
}

test "runs and knots are those of the smooth tree, to within two millimeters" {
  set_time_limit(120s)
  var rng = random.new(4), pieces = List<Piece>()
  for number in [1, 2, 3, 4, 5, 256, 1000, 4097, 8765, 9999] {
    roll = rng.below(360)
    pieces.extend(checked_pieces(edit rng, number, roll, 12))
  }

  // The sample has to hold each kind of board that could go wrong.
  expect pieces.count(piece => piece.run.start > 0) >= 10
  expect pieces.count(piece => 0 < piece.run.end < 400) >= 10
  expect pieces.any(piece => piece.run.length() == 0)
  for is_dead in [true, false] {
    expect pieces.count(piece => piece.knots.any(knot => knot.is_dead == is_dead)) >= 10
  }
}

test "any log agrees with the smooth tree at any roll" (
  number: LogNumber,
  roll: Degrees,
  seed: u32,
) {
  set_time_limit(120s)
  var rng = random.new(seed)
  _ = checked_pieces(edit rng, number, roll, 1)
}
