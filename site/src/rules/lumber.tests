import ./samples { square_bark }

fn knot_at(z: Int, is_dead: Bool = false) -> Knot {
  Knot { balls: [Ball { x: -150, y: 20, z, radius: 15 }], is_dead }
}

const plank = Board { left: -20, top: 0, width: 20, height: 5 }

test "a sound knot is a point and a dead one is two" {
  for (sound, dead, grade) in [
    (0, 0, Grade.clear),
    (1, 0, Grade.select),
    (0, 1, Grade.select),
    (1, 1, Grade.common),
    (5, 0, Grade.common),
    (0, 3, Grade.rustic),
  ] {
    knots = List.filled_by(sound + dead, i => knot_at(100 * i, is_dead: i < dead))
    expect Trunk { bark: square_bark(List.filled(400, 0)), knots }.cut(plank).grade == grade
  }
}

test "a board that loses its knotty end to the bark is shorter, but Clear" {
  bark = square_bark(List.filled_by(400, depth => if depth < 300 { 0 } else { 1 }))
  piece = Trunk { bark, knots: [knot_at(3500)] }.cut(plank)
  expect piece.run == Run { start: 0, end: 300 }
  expect (piece.grade, piece.dollars) == (Grade.clear, 45)
}
