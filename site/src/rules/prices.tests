fn sized(width: Int, height: Int) -> Board { Board { left: -30, top: -30, width, height } }

test "a board's kind goes by its size, whichever way up it is" {
  for (thickness, breadth, kind) in [
    (7, 11, Kind.batten),
    (7, 12, Kind.plank),
    (2, 24, Kind.plank),
    (7, 25, Kind.wide_plank),
    (8, 8, Kind.beam),
    (8, 40, Kind.beam),
  ] {
    expect kind_of(sized(breadth, thickness)) == kind and kind_of(sized(thickness, breadth)) == kind
  }
}

// A 20 × 5 plank has a hundredth of a cubic meter in each meter.
test "a price goes by volume and grade, is halved for a short board, and is nothing for firewood" {
  plank = sized(20, 5)
  expect Grade.all.map(grade => price_of(plank, 400, grade)) == [60, 40, 22, 10]
  expect [250, 249, 100, 99].map(length => price_of(plank, length, :clear)) == [37, 18, 7, 0]
}
