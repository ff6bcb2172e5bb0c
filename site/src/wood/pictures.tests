import random
import /site/src/rules/runs { Run }
import /site/src/rules/yard { Degrees, LogNumber }
import ./probe { wood_at }
import ./tree { Tree }

fn Picture.red(self, column: Int, row: Int) -> Int { @bytes[(row * @width + column) * 4] }

// A quarter turn clockwise brings what was on the left of the log to the top. Only this test has a
// face of the full length, and undoes the roll by hand.
test "a board's face has the rings that were at that place in the log before it was rolled" {
  tree = Tree(1)
  grain = Grain(tree)
  piece = tree.rolled(90).cut(Board { left: 2, top: -15, width: 10, height: 4 })
  face = face_picture(grain, 90, piece, :top)
  expect (face.width, face.height) == (1000, 60)
  for column in [0, 500, 999] {
    layer = grain.layer(0.4 * F64(column) + 0.2)
    for row in 0..60 {
      grown = grain.color_at(layer, Point { x: -15.0, y: -2.0 - (F64(row) + 0.5) / 6.0 })
      expect (F64(face.red(column, row)) - min(grown?.r else 0.0, 255.0)).abs() <= 1.0
    }
  }
}

test "no knot shows on a Clear board, and a knot that's counted does show in the wood" {
  set_time_limit(120s)
  var rng = random.new(2), clear_count = 0
  for number in 1..=4 {
    (tree, roll) = (Tree(number), rng.below(360))
    (grain, trunk, unroll) = (Grain(tree), tree.rolled(roll), turn_of(-roll))
    for knot in trunk.knots {
      for ball in knot.balls {
        middle = (Point { x: F64(ball.x), y: F64(ball.y) } / 10.0).turned(unroll)
        expect grain.layer(F64(ball.z) / 10.0).shows_knot(middle)
      }
    }

    for _ in 0..12 {
      (left, top) = (rng.between(-25, 15), rng.between(-25, 20))
      piece = trunk.cut(Board { left, top, width: 10, height: 3 })
      if piece.grade != :clear { continue }
      clear_count += 1
      for z in piece.run.start..=piece.run.end {
        layer = grain.layer(F64(z))
        for face in Face.all {
          (from, to) = face_edge(piece.board, face)
          for step in 0..20 {
            expect not layer.shows_knot((from + (to - from) * (F64(step) / 20.0)).turned(unroll))
          }
        }
      }
    }
  }

  expect clear_count >= 10
}

fn Picture.shows(self, column: Int, row: Int, wood: Color?) -> Bool {
  at = (row * @width + column) * 4
  color = wood else return @bytes[at + 3] == 0
  @bytes[at + 3] == 255
    and (F64(@bytes[at]) - color.r).abs() <= 1.0
    and (F64(@bytes[at + 1]) - color.g).abs() <= 1.0
    and (F64(@bytes[at + 2]) - color.b).abs() <= 1.0
}

// Tries pixels all over the end and the four faces. A face has the butt on its left, and is seen
// from outside the board.
fn expect_own_wood(number: LogNumber, roll: Degrees, board: Board, run: Run) {
  grain = Grain(Tree(number))
  piece = Piece { board, run, knots: [], grade: :clear, dollars: 0 }
  (left, top) = (F64(board.left), F64(board.top))
  (right, bottom) = (left + F64(board.width), top + F64(board.height))

  end = end_picture(grain, roll, piece)
  expect (end.width, end.height) == (6 * board.width, 6 * board.height)
  for row in 0..end.height by 5 {
    for column in 0..end.width by 5 {
      (x, y) = (left + (F64(column) + 0.5) / 6.0, top + (F64(row) + 0.5) / 6.0)
      expect end.shows(column, row, wood_at(grain, roll, x, y, F64(run.start) + 0.5))
    }
  }

  for face in Face.all {
    picture = face_picture(grain, roll, piece, face)
    expect picture.width == (5 * run.length() + 1) / 2
    expect picture.height == 6 * (if face is :top | :bottom { board.width } else { board.height })
    for column in 0..picture.width by 23 {
      z = F64(run.start) + F64(run.length()) * (F64(column) + 0.5) / F64(picture.width)
      for row in 0..picture.height by 5 {
        down = (F64(row) + 0.5) / 6.0
        (x, y) = match face {
          :top => (left + down, top)
          :right => (right, top + down)
          :bottom => (right - down, bottom)
          :left => (left, bottom - down)
        }

        expect picture.shows(column, row, wood_at(grain, roll, x, y, z))
      }
    }
  }
}

test "a board that starts partway along a rolled log has that wood on its end and every face" {
  set_time_limit(120s)
  board = Board { left: 0, top: -28, width: 22, height: 6 }
  expect_own_wood(9998, 125, board, Run { start: 58, end: 224 })
}

test "any board of any log has its own wood" (number: LogNumber, roll: Degrees, seed: u32) {
  set_time_limit(120s)
  var rng = random.new(seed)
  (left, top, start) = (rng.between(-30, 24), rng.between(-30, 24), rng.below(370))
  board = Board { left, top, width: rng.between(2, 6), height: rng.between(2, 6) }
  expect_own_wood(number, roll, board, Run { start, end: start + rng.between(1, 30) })
}

test "a slice has the wood that grew at that depth, and nothing outside the bark" {
  grain = Grain(Tree(9998))
  for z in [0.5, 104.5, 399.5] {
    // At this size, a pixel is a centimeter.
    picture = slice_picture(grain, z, 102)
    for row in 0..102 by 3 {
      for column in 0..102 by 3 {
        wood = wood_at(grain, 0, F64(column) - 50.5, F64(row) - 50.5, z)
        expect picture.shows(column, row, wood)
      }
    }
  }
}
