const plank = Board { left: 0, top: 0, width: 10, height: 4 }
const middle = Run { start: 100, end: 200 }

fn knot_at(x: Millimeters, y: Millimeters, z: Millimeters) -> Knot {
  Knot { balls: [Ball { x, y, z, radius: 10 }] }
}

test "a knot counts if it's buried in the board, or breaks any face of it" {
  expect knot_at(50, 20, 1500).passes_through(plank, middle)
  expect knot_at(109, 20, 1500).passes_through(plank, middle)
  expect knot_at(50, -9, 1500).passes_through(plank, middle)
  expect knot_at(50, 20, 991).passes_through(plank, middle)
}

test "a knot that only touches a face, or skirts a corner, doesn't count" {
  expect not knot_at(110, 20, 1500).passes_through(plank, middle)
  expect not knot_at(108, 48, 1500).passes_through(plank, middle)
  expect knot_at(107, 47, 1500).passes_through(plank, middle)
}

test "a knot in the part that's trimmed off doesn't count, though it lines up from the end" {
  expect not knot_at(50, 20, 500).passes_through(plank, middle)
  expect not knot_at(50, 20, 2010).passes_through(plank, middle)
  expect not knot_at(50, 20, 0).passes_through(plank, Run { start: 0, end: 0 })
}
