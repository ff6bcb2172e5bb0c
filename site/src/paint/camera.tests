import random
import /site/src/rules/plan { Plan }

test "the eye is above and to the right, so those boards are painted last" {
  low = Board { left: 0, top: 10, width: 20, height: 4 }
  high = Board { ..low, top: 5 }
  beside = Board { left: 21, top: 0, width: 4, height: 14 }
  expect far_to_near([beside, high, low]) == [2, 1, 0]
}

test "every crowded plan has an order" {
  var rng = random.new(3)
  for _ in 0..200 {
    var plan = Plan()
    for _ in 0..150 {
      (left, top) = (rng.between(-30, 20), rng.between(-30, 20))
      plan.add(Board { left, top, width: rng.between(2, 20), height: rng.between(2, 20) })
    }

    for spread in [0.0, rng.float()] {
      expect far_to_near(plan.boards, spread).sorted() == List.filled_by(plan.boards.size, i => i)
    }
  }
}
