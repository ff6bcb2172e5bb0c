import ./samples { order_of, sample_pieces }

// The numbers of the boards that suit an order.
fn suiting(order: Order) -> List<Int> {
  pieces = sample_pieces()
  List.filled_by(pieces.size, i => i + 1).filter(number => order.accepts(pieces[number - 1]))
}

test "the sample plan has the lengths and grades that the orders' cases go by" {
  pieces = sample_pieces()
  expect pieces.map(piece => piece.run.length())
    == [400, 400, 400, 260, 388, 376, 375, 308, 323, 400, 400, 400, 111]
  expect pieces.map(piece => piece.grade.label).join(" ")
    == "Rustic Select Clear Clear Common Select Select Common Common Rustic Rustic Common Clear"
  expect pieces.sum(piece => piece.dollars) == 418
}

test "a board suits an order right up to each of its limits, whichever way up it stands" {
  expect suiting(order_of(3, 4, 25, 376, :select, 60)) == [2, 3, 6]
  expect suiting(order_of(3, 4, 25, 377, :select, 60)) == [2, 3]
  expect suiting(order_of(3, 4, 26, 376, :select, 60)) == [2]
  expect suiting(order_of(3, 4, 25, 376, :clear, 60)) == [3]
  expect suiting(order_of(3, 4, 25, 376, :rustic, 60)) == [2, 3, 5, 6, 11]
  expect suiting(order_of(2, 5, 18, 100, :rustic, 30)) == [10, 13]
}

test "the thickness has to be exact, and is the shorter side" {
  expect suiting(order_of(1, 3, 10, 100, :rustic, 30)) == []
  expect suiting(order_of(1, 18, 20, 400, :rustic, 30)) == [1]
  expect suiting(order_of(1, 20, 18, 400, :rustic, 30)) == []
}

test "all that's wrong with a board is given" {
  (order, pieces) = (order_of(3, 4, 25, 377, :select, 60), sample_pieces())
  expect order.faults_in(pieces[1]) == []
  expect order.faults_in(pieces[5]) == [:short]
  expect order.faults_in(pieces[8]) == [:narrow, :short, :knotty]
}
