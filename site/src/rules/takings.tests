import ./grades { Grade }
import ./samples { order_of, sample_pieces }

fn takings(orders: Orders) -> Takings { takings_of(sample_pieces(), orders) }

test "only the orders that are filled add to the list prices" {
  (b, c) = (order_of(2, 5, 18, 100, :rustic, 30), order_of(1, 3, 10, 100, :rustic, 30))
  met = takings([order_of(3, 4, 25, 376, :select, 60), b, c])
  expect met.outcomes.map(outcome => outcome.boards) == [[1, 2, 5], [9, 12], []]
  expect (met.lumber, met.bonuses(), met.total()) == (418, 90, 508)
  expect met.outcomes[2].suiting == 0
  missed = takings([order_of(3, 4, 25, 377, :select, 60), b, c])
  expect (missed.outcomes[0].suiting, missed.outcomes[0].taken, missed.total()) == (2, 0, 448)
}

test "an order that loses its boards to others knows how many suit it, and how many went" {
  (b, c) = (order_of(1, 4, 20, 300, :clear, 45), order_of(1, 4, 26, 400, :select, 45))
  outbid = takings([order_of(3, 4, 25, 300, :select, 80), b, c])
  expect (outbid.outcomes[0].suiting, outbid.outcomes[0].taken, outbid.total()) == (3, 2, 508)
  tied = takings([order_of(3, 4, 25, 300, :select, 90), b, c])
  expect tied.outcomes.map(outcome => outcome.is_filled()) == [true, false, false]
  expect (tied.outcomes[1].suiting, tied.outcomes[1].taken, tied.total()) == (1, 1, 508)
}

test "the rank goes by the total, but Master sawyer also needs all three orders" {
  (bonuses, beams_grade, total, rank) = each(
    ([50, 40, 30], Grade.rustic, 538, Rank.sawyer),
    ([90, 90, 90], Grade.rustic, 688, Rank.master),
    ([90, 90, 90], Grade.common, 598, Rank.sawyer),
  )

  result = takings([
    order_of(2, 4, 25, 300, :select, bonuses[0]),
    order_of(1, 4, 20, 300, :clear, bonuses[1]),
    order_of(1, 18, 20, 400, beams_grade, bonuses[2]),
  ])

  expect (result.total(), result.rank()) == (total, rank)
}

test "a log with no orders fetches its lumber, and can still make a Master sawyer" {
  old_log = takings_of(sample_pieces(), none)
  expect (old_log.total(), old_log.rank()) == (418, Rank.journeyman)
  expect Takings { lumber: 575, outcomes: [] }.rank() == :master
}
