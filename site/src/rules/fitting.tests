import random

const beam = Board { left: 0, top: 0, width: 10, height: 10 }

fn plan_of(boards: [Board]) -> Plan {
  var plan = Plan()
  for board in boards { plan.add(board) }
  plan
}

test "a board that's dropped on another comes to rest a blade away, on the nearer side" {
  expect nearest_place(plan_of([beam]), Wish { left: 1, top: 7, width: 8, height: 4 })
    == Board { left: 1, top: 11, width: 8, height: 4 }
}

test "the nearest place is as near as any that a search of every place finds" {
  var rng = random.new(7)
  for _ in 0..30 {
    var plan = Plan()
    for _ in 0..25 {
      (left, top) = (rng.between(-48, 18), rng.between(-48, 18))
      plan.add(Board { left, top, width: rng.between(2, 30), height: rng.between(2, 30) })
    }

    (x, y) = (rng.between(-70, 70), rng.between(-70, 70))
    wish = wish_around(x, y, rng.between(2, 45), rng.between(2, 45))
    var free = List<Board>()
    for left in -48..48 {
      for top in -48..48 {
        board = board_at(left, top, wish.width, wish.height) else continue
        if plan.has_room_for(board) { free.push(board) }
      }
    }

    expect nearest_place(plan, wish).map(board => distance_from(wish, board))
      == free.map(board => distance_from(wish, board)).min()
  }
}

fn distance_from(wish: Wish, board: Board) -> Int {
  (board.left - wish.left).pow(2) + (board.top - wish.top).pow(2)
}

test "a stretch goes in any direction, and stops short of a neighbor or the largest size" {
  plan = plan_of([beam])
  expect stretched(plan, (-20, 2), (5, 6)) == Board { left: -20, top: 2, width: 19, height: 4 }
  expect stretched(plan, (20, 8), (0, 5)) == Board { left: 11, top: 5, width: 9, height: 3 }
  expect stretched(plan, (-40, 20), (45, 20)) == Board { left: -40, top: 20, width: 60, height: 2 }
  expect stretched(plan, (-2, 2), (5, 6)) is none
}

test "a board that's widened grows away from its neighbor, unless it's hemmed in" {
  left = Board { ..beam, left: -11 }
  expect resized(plan_of([left, beam]), 0, 14, 10) == Board { ..left, left: -15, width: 14 }
  expect resized(plan_of([left, beam, Board { ..beam, left: -22 }]), 0, 11, 10) is none
}
