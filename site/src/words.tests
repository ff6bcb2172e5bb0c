import ./rules/grades { Grade }
import ./rules/samples { order_of, sample_pieces }
import ./rules/sharing { Orders }
import ./rules/takings { takings_of }

fn progress_of(orders: Orders) -> List<Text> {
  takings_of(sample_pieces(), orders).outcomes.map(progress)
}

test "a filled order names its boards, and an unfilled one counts those that suit it" {
  (b, c) = (order_of(2, 5, 18, 100, :rustic, 30), order_of(1, 3, 10, 100, :rustic, 30))
  expect progress_of([order_of(3, 4, 25, 376, :select, 60), b, c])
    == ["Filled by boards 2, 3 and 6", "Filled by boards 10 and 13", "0 boards suit it"]
  expect progress_of([order_of(3, 4, 25, 377, :select, 60), b, c])[0] == "2 boards suit it"
}

test "an order that's been outbid says that others took its boards" {
  (b, c) = (order_of(1, 4, 20, 300, :clear, 45), order_of(1, 4, 26, 400, :select, 45))
  expect progress_of([order_of(3, 4, 25, 300, :select, 80), b, c])
    == ["3 boards suit it; other orders took 2", "Filled by board 3", "Filled by board 2"]
}

test "only a board of the right thickness that doesn't suit is told what's wrong" {
  (order, pieces) = (order_of(3, 4, 25, 377, :select, 60), sample_pieces())
  expect misfit(order, pieces[5]) == "For Shelves, it's too short."
  expect misfit(order, pieces[8]) == "For Shelves, it's too narrow, too short and too knotty."
  expect misfit(order, pieces[1]) is none and misfit(order, pieces[12]) is none
}

test "the orders are named as what's missing just when there's money enough for Master sawyer" {
  (bonus, beams_grade, words) = each(
    (90, Grade.rustic, "There's no higher rank."),
    (90, Grade.common, "Master sawyer needs all three orders."),
    (78, Grade.common, "$1 short of Master sawyer"),
  )

  orders = [
    order_of(2, 4, 25, 300, :select, bonus),
    order_of(1, 4, 20, 300, :clear, bonus),
    order_of(1, 18, 20, 400, beams_grade, bonus),
  ]

  expect next_goal(takings_of(sample_pieces(), orders)) == words
}
