import ./rules/sharing { share_out }
import ./rules/yard { last_number }
import ./wood/numbers { Fingerprint }

fn old_sawyers_pieces(tree: Tree, book: OrderBook) -> List<Piece> {
  trunk = tree.rolled(book.old_sawyers_setup.roll)
  book.old_sawyers_setup.plan.boards.map(board => trunk.cut(board))
}

fn Fingerprint.add_order(edit self, order: Order) {
  @add(order.purpose.bytes.map(byte => Int(byte)))
  @add([order.count, order.thickness, order.least_width, order.least_length])
  @add([Int(order.worst_grade), order.bonus])
}

// A sawn log's orders are made up again each time that it's shown. So if these don't match, don't
// take them again: keep the old orders for the old numbers. There's one for each thousand logs.
const fingerprints: List<Text> = [
  "58a24f5cf75d9f83",
  "c432cebe53431d8f",
  "a477f571fc854137",
  "88e73f11bd8ae29a",
  "27fd9694182c580a",
  "5becb2add5c0e2e5",
  "a5471495cf1843d7",
  "24ffc221c086a14e",
  "6c9474e3b08d6293",
  "6b55025ab5e1865e",
]

test "each of the 9999 logs has the orders that it always has, and they can all be filled at once" {
  set_time_limit(10m)
  thousand = each(0..=last_number / 1000)
  var fingerprint = Fingerprint {}
  for number in max(1, 1000 * thousand)..=1000 * thousand + 999 {
    tree = Tree(number)
    book = order_book_for(tree)
    takers = share_out(book.orders, old_sawyers_pieces(tree, book))
    for i, order in book.orders {
      expect takers.count(taker => taker == i) == order.count
      expect order.thickness <= order.least_width
      fingerprint.add_order(order)
    }

    expect book.orders.any(order => order.worst_grade is :clear | :select)
    expect book.orders.any(order => order.thickness >= 8)
    expect book.orders.any(order => order.thickness < 8 and order.least_width >= 12)
  }

  expect fingerprint.value.hex(16) == fingerprints[thousand]
}

test "the orders vary from log to log, and on many logs one board suits two of them" {
  set_time_limit(120s)
  var seen = Set<Orders>(), orders = List<Order>(), with_rivals = 0
  for number in 1..=200 {
    tree = Tree(number)
    book = order_book_for(tree)
    seen.add(book.orders)
    orders.extend(book.orders)
    pieces = old_sawyers_pieces(tree, book)
    if pieces.any(piece => book.orders.count(order => order.accepts(piece)) > 1) {
      with_rivals += 1
    }
  }

  expect seen.size == 200 and with_rivals > 200 / 3
  expect Set.of(orders.map(order => order.purpose)).size == Use.all.size
  expect Set.of(orders.map(order => order.count)).size == 4
  expect Set.of(orders.map(order => order.worst_grade)).size == 4
}
