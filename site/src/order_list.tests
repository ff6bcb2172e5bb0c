import test_tabs { BrowserTab, css, open_tab }
import ./testing/hands { Hand, spot_in, spot_on_end }
import ./testing/sawyer { open_with, plan_to_order, roll_to_order, saved_boards }

with test_tabs

fn standings(tab: BrowserTab) -> List<Text> { tab.texts(css(".orders .progress")) }

test "a log's orders are in sight, and another log has others" {
  set_time_limit(120s)
  tab = open_tab("/")
  expect tab.texts(css(".purpose")) == ["A Fence rails", "B Cabinet sides", "C Mantelpiece"]
  expect tab.texts(css(".bonus")) == ["$55", "$60", "$35"]
  expect tab.texts(css(".terms")) == [
    "2 boards, 3 cm thick, 15+ wide, 400+ long, Common or better",
    "1 board, 3 cm thick, 28+ wide, 180+ long, Clear",
    "1 board, 12 cm thick, 19+ wide, 400+ long, any grade",
  ]

  expect standings(tab) == List.filled(3, "0 boards suit it")
  tab.click("Next log")
  expect tab.texts(css(".purpose")) == ["A Wagon beds", "B Barn sills", "C Stair treads"]
}

// The four boards fetch $16, $9, $9 and $50.
test "the orders and the total follow a drag and a roll before they're let go" {
  set_time_limit(120s)
  tab = open_with(plan_to_order, roll: roll_to_order)
  all_filled: List<Text> = ["Filled by boards 2 and 3", "Filled by board 1", "Filled by board 4"]
  expect standings(tab) == all_filled and tab.texts(css("#total")) == ["$234"]
  Hand.mouse.hold(tab, spot_on_end(tab, -3.5, 0.0), spot_on_end(tab, -43.5, 0.0))
  expect standings(tab) == ["1 board suits it", "Filled by board 1", "Filled by board 4"]
  expect tab.texts(css("#total")) == ["$170"]
  tab.press("escape")
  tab.pointer_up()
  expect standings(tab) == all_filled
  Hand.mouse.hold(tab, spot_on_end(tab, 0.0, -48.0), spot_on_end(tab, 0.0, 48.0))
  expect standings(tab)[1] == "0 boards suit it"
}

// On log 2, this board would do for a wagon bed or a stair tread.
test "an order says so when another has taken a board that suits it" {
  set_time_limit(120s)
  tab = open_with([(15, -13, 4, 27)], number: 2, roll: 306)
  expect standings(tab)
    == ["1 board suits it; other orders took 1", "0 boards suit it", "Filled by board 1"]
}

test "clicking an order adds one board of its thickness and least width, which Undo removes" {
  set_time_limit(120s)
  tab = open_tab("/")
  tab.click(css(".orders button:first-of-type"))
  expect saved_boards(tab).map(board => (board.2, board.3)) == [(15, 3)]
  tab.click("Undo")
  expect saved_boards(tab) == []
}

test "an order that's dragged onto the log lands under the pointer, once" {
  set_time_limit(120s)
  tab = open_tab("/")
  Hand.mouse.drag(
    tab,
    spot_in(tab, css(".orders button:last-of-type")),
    spot_on_end(tab, 5.0, -3.0),
    rest: 0s,
  )
  expect saved_boards(tab) == [(-4, -9, 19, 12)]
}

test "with the saw full, the orders are still shared out, but add no more boards" {
  set_time_limit(120s)
  offcuts = List.filled_by(36, i => (i % 18 * 3 - 28, i / 18 * 3 + 20, 2, 2))
  tab = open_with(offcuts + plan_to_order, roll: roll_to_order)
  expect standings(tab)
    == ["Filled by boards 38 and 39", "Filled by board 37", "Filled by board 40"]
  expect tab.is_disabled(css(".orders button:first-of-type"))
}
