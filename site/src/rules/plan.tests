import json
import ./board { board_at }

const plank = Board { left: 0, top: 0, width: 20, height: 4 }

test "a second board has to leave a centimeter for the blade, on every side" {
  var plan = Plan()
  expect plan.add(plank)
  for (left, top) in [(20, 0), (-20, 0), (0, 4), (0, -4), (20, 4), (5, 1)] {
    expect not plan.add(Board { ..plank, left, top })
  }

  for (left, top) in [(21, 0), (-21, 0), (0, 5), (0, -5)] {
    expect plan.add(Board { ..plank, left, top })
  }

  expect plan.boards.size == 5
}

test "a board can move onto its own old place, but not onto another's" {
  var plan = Plan()
  plan.add(plank)
  plan.add(Board { ..plank, top: 10 })
  expect plan.replace(0, Board { ..plank, top: 2 })
  expect not plan.replace(0, Board { ..plank, top: 6 })
  expect not plan.replace(2, Board { ..plank, top: 30 })
  plan.remove(1)
  expect plan.boards == [Board { ..plank, top: 2 }]
}

test "the forty-first board is refused" {
  var plan = Plan()
  for i in 0..=40 {
    expect plan.add(Board { left: i % 10 * 3, top: i / 10 * 3, width: 2, height: 2 }) == (i < 40)
  }
}

test "a board has to be a size that the saw can cut, and within its reach" {
  expect board_at(-48, 46, 60, 2) is not none
  expect board_at(0, 0, 1, 5) is none and board_at(-48, 0, 61, 5) is none
  expect board_at(-49, 0, 5, 5) is none and board_at(0, 44, 5, 5) is none
}

test "saved text can't smuggle in boards that touch, or half a centimeter" {
  first = `{"left":0,"top":0,"width":5,"height":5}`
  for (second, is_read) in [
    (`{"left":6,"top":0,"width":5,"height":5}`, true),
    (`{"left":5,"top":0,"width":5,"height":5}`, false),
    (`{"left":6,"top":0,"width":5.5,"height":5}`, false),
  ] {
    expect (json.try_decode<Plan>("\{\"boards\":[{first},{second}]}") is not none) == is_read
  }
}
