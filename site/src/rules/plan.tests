import json
import ./board { board_at }

const plank = Board { left: 0, top: 0, width: 20, height: 4 }

test "a second board has to leave a centimeter for the blade, on every side" {
  var plan = Plan()
  expect plan.add(plank)
  for (left, top) in [(20, 0), (-20, 0), (0, 4), (0, -4), (20, 4), (5, 1)] {
    expect not plan.add(Board { ..plank, left, top })
  }

  for (left, top) in [(21, 0), (-21, 0), (0, 5), (0, -5)] {
    expect plan.add(Board { ..plank, left, top })
  }

  expect plan.boards.size == 5
}

test "a board can move onto its own old place, but not onto another's" {
  var plan = Plan()
  plan.add(plank)
  plan.add(Board { ..plank, top: 10 })
  expect plan.replace(0, Board { ..plank, top: 2 })
  expect not plan.replace(0, Board { ..plank, top: 6 })
  expect not plan.replace(2, Board { ..plank, top: 30 })
  plan.remove(1)
  expect plan.boards == [Board { ..plank, top: 2 }]
}

test "the forty-first board is refused" {
  var plan = Plan()
  for i in 0..=40 {
    expect plan.add(Board { left: i % 10 * 3, top: i / 10 * 3, width: 2, height: 2 }) == (i < 40)
  }
}

fn board_of(sides: (Int, Int, Int, Int)) -> Board {
  Board { left: sides.0, top: sides.1, width: sides.2, height: sides.3 }
}

test "a split halves a board's thickness, and an even one loses its spare centimeter in the cut" {
  (whole, first, second) = each(
    ((9, -16, 9, 25), (9, -16, 4, 25), (14, -16, 4, 25)),
    ((-10, -28, 20, 9), (-10, -28, 20, 4), (-10, -23, 20, 4)),
    ((0, 0, 5, 5), (0, 0, 2, 5), (3, 0, 2, 5)),
    ((0, 0, 6, 5), (0, 0, 6, 2), (0, 3, 6, 2)),
    ((0, 0, 18, 14), (0, 0, 18, 6), (0, 8, 18, 6)),
    ((-12, -48, 60, 60), (-12, -48, 29, 60), (19, -48, 29, 60)),
  )

  var plan = Plan()
  plan.add(board_of(whole))
  expect plan.split(0)
  expect plan.boards == [board_of(first), board_of(second)]
}

test "a board that's too thin, or isn't there, isn't split" {
  var plan = Plan()
  plan.add(plank)
  expect not plan.split(each(-1, 0, 1))
  expect plan.boards == [plank]
}

test "a split can make the fortieth board among close neighbors, but not the forty-first" {
  var plan = Plan()
  for i in 0..39 {
    plan.add(Board { left: i % 8 * 6, top: i / 8 * 6, width: 5, height: 5 })
  }

  expect plan.split(9)
  expect not plan.split(10)
  expect plan.boards.size == 40 and plan.boards[10].width == 5
}

test "a board has to be a size that the saw can cut, and within its reach" {
  expect board_at(-48, 46, 60, 2) is not none
  expect board_at(0, 0, 1, 5) is none and board_at(-48, 0, 61, 5) is none
  expect board_at(-49, 0, 5, 5) is none and board_at(0, 44, 5, 5) is none
}

test "saved text can't smuggle in boards that touch, or half a centimeter" {
  first = `{"left":0,"top":0,"width":5,"height":5}`
  for (second, is_read) in [
    (`{"left":6,"top":0,"width":5,"height":5}`, true),
    (`{"left":5,"top":0,"width":5,"height":5}`, false),
    (`{"left":6,"top":0,"width":5.5,"height":5}`, false),
  ] {
    expect (json.try_decode<Plan>("\{\"boards\":[{first},{second}]}") is not none) == is_read
  }
}
