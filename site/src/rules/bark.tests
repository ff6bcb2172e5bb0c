import ./samples { square_bark }

test "a board may come right up to the bark, but not cross it" {
  bark = square_bark([0, 0, 0])
  whole = Board { left: -20, top: -20, width: 40, height: 40 }
  expect bark.usable_run(whole) == Run { start: 0, end: 3 }
  for (left, top) in [(-21, -20), (-19, -20), (-20, -21), (-20, -19)] {
    expect bark.usable_run(Board { ..whole, left, top }).length() == 0
  }
}

test "a bend breaks a board in two, and only the longer piece counts" {
  bark = square_bark([0, 0, 3, 3, 0, 0, 0, 3])
  board = Board { left: -19, top: 0, width: 10, height: 5 }
  expect bark.usable_run(board) == Run { start: 4, end: 7 }
}

test "a board that misses the butt can still be cut from the outside of a bend" {
  bark = square_bark([0, 5, 9, 9, 5, 0])
  board = Board { left: 21, top: 0, width: 4, height: 5 }
  expect bark.usable_run(board) == Run { start: 1, end: 5 }
}
