import random
import ./tree { Tree, outline }

fn Picture.red(self, column: Int, row: Int) -> Int { @bytes[(row * @width + column) * 4] }

test "a line from the pith to the bark crosses each of the larch's 34 rings" {
  tree = Tree(1)
  grain = Grain(tree)
  (pith, edge) = (tree.shape.pith(0.0), outline(tree.rolled(0).bark, 0)[0])
  layer = grain.layer(0.0)
  var rings = 0, extreme = 0.0, is_darkening = false
  for step in 0..2000 {
    green = grain.color_at(layer, pith + (edge - pith) * (F64(step) / 2000.0))?.g else 0.0
    if (green < extreme) == is_darkening {
      extreme = green
    } else if (green - extreme).abs() > 20.0 {
      is_darkening = not is_darkening
      if is_darkening { rings += 1 }
    }
  }

  expect rings == 34
}

// A quarter turn clockwise brings what was on the left of the log to the top.
test "a board's face has the rings that were at that place in the log before it was rolled" {
  tree = Tree(1)
  grain = Grain(tree)
  piece = tree.rolled(90).cut(Board { left: 2, top: -15, width: 10, height: 4 })
  face = face_picture(grain, 90, piece, :top)
  expect (face.width, face.height) == (1000, 60)
  for column in [0, 500, 999] {
    layer = grain.layer(0.4 * F64(column) + 0.2)
    for row in 0..60 {
      grown = grain.color_at(layer, Point { x: -15.0, y: -2.0 - (F64(row) + 0.5) / 6.0 })
      expect (F64(face.red(column, row)) - min(grown?.r else 0.0, 255.0)).abs() <= 1.0
    }
  }
}

test "no knot shows on a Clear board, and a knot that's counted does show in the wood" {
  set_time_limit(120s)
  var rng = random.new(2), clear_count = 0
  for number in 1..=4 {
    (tree, roll) = (Tree(number), rng.below(360))
    (grain, trunk, unroll) = (Grain(tree), tree.rolled(roll), turn_of(-roll))
    for knot in trunk.knots {
      for ball in knot.balls {
        middle = (Point { x: F64(ball.x), y: F64(ball.y) } / 10.0).turned(unroll)
        expect grain.layer(F64(ball.z) / 10.0).shows_knot(middle)
      }
    }

    for _ in 0..12 {
      (left, top) = (rng.between(-25, 15), rng.between(-25, 20))
      piece = trunk.cut(Board { left, top, width: 10, height: 3 })
      if piece.grade != :clear { continue }
      clear_count += 1
      for z in piece.run.start..=piece.run.end {
        layer = grain.layer(F64(z))
        for face in Face.all {
          (from, to) = face_edge(piece.board, face)
          for step in 0..20 {
            expect not layer.shows_knot((from + (to - from) * (F64(step) / 20.0)).turned(unroll))
          }
        }
      }
    }
  }

  expect clear_count >= 10
}
