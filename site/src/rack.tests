import test_tabs { css, open_tab }
import ./testing/hands { Hand, drag_on_end, spot_in, spot_on_end }
import ./testing/sawyer { open_with, saved_boards }

with test_tabs

test "a size that's dragged from the rack lands under the pointer, once" {
  tab = open_tab("/")
  Hand.mouse.drag(tab, spot_in(tab, "Add Beam 18 × 14"), spot_on_end(tab, 5.0, -3.0), rest: 0s)
  expect saved_boards(tab) == [(-4, -10, 18, 14)]
}

test "a size that's dragged onto the log and off again isn't added" {
  tab = open_tab("/")
  Hand.mouse.hold(tab, spot_in(tab, "Add Small beam 10 × 10"), spot_on_end(tab, 0.0, 0.0))
  expect tab.count(css(".row-link")) == 1
  tab.hover(css("h1"))
  tab.pointer_up()
  expect tab.count(css(".row-link")) == 0
  tab.press_in("Add Small beam 10 × 10", "enter")
  expect saved_boards(tab).size == 1
}

test "each click adds a board beside the last, until the saw is full" {
  tab = open_with(List.filled_by(38, i => (i % 19 * 3 - 28, i / 19 * 3 + 20, 2, 2)))
  for _ in 0..2 { tab.click("Add Batten 7 × 4") }
  boards = saved_boards(tab)
  expect boards.size == 40 and (boards[39].1 - boards[38].1).abs() == 5
  expect tab.is_disabled("Add Batten 7 × 4")
  drag_on_end(tab, (15.0, -20.0), (20.0, -10.0))
  expect tab.is_visible("The saw takes at most 40 boards.") and saved_boards(tab) == boards
}
