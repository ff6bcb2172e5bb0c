import test_tabs { css, open_tab }
import ./testing/hands { drag_on_end }
import ./testing/sawyer {
  chalk_four_boards, full_plan, open_two_boards, open_with, plan_to_order, roll_to_order,
}

with test_tabs

// The prices are worked out by hand. The beam is 0.1584 m³ at $550, the plank 0.0133 m³ at $1,500,
// and the two short ones 0.0209 and 0.0142 m³ at half of $1,400.
test "the tally gives each board's length, grade and price, and adds them up" {
  tab = open_tab("/")
  expect tab.texts(css("#total")) == ["$0"] and tab.has_text(css(".tally"), "No boards yet.")
  chalk_four_boards(tab)
  expect tab.texts(css(".usable")) == ["400 cm", "277 cm", "201 cm", "137 cm"]
  expect tab.texts(css(".tally .grade")) == ["Rustic", "Clear", "Select", "Select"]
  expect tab.texts(css(".tally td:last-child")) == ["$87", "$19", "$14", "$9"]
  expect tab.texts(css("#total")) == ["$129"]
  expect tab.attribute(css("tr:has([aria-current=true]) .kept"), "x") == "208"

  // All 11 branches start in the beam, and each short plank crosses one of them.
  expect tab.count(css(".run-bar circle")) == 13 and tab.count(css(".run-bar .dead")) == 4
}

test "rolling the log grades the boards again" {
  tab = open_tab("/")
  drag_on_end(tab, (-4.0, 30.0), (4.0, 34.0))
  expect tab.texts(css(".tally .grade")) == ["Firewood"] and tab.texts(css("#total")) == ["$0"]
  drag_on_end(tab, (0.0, 32.0), (0.0, 21.0))
  expect tab.texts(css(".usable")) != ["400 cm"]
  tab.type("Roll", "180")
  expect tab.texts(css(".usable")) == ["400 cm"]
}

test "a row still picks its own board after the tally is sorted" {
  tab = open_tab("/")
  chalk_four_boards(tab)
  tab.click("Price")
  expect tab.texts(css(".tally .disk")) == ["4", "3", "2", "1"]
  tab.click("Board 2, Plank 12 × 4")
  expect tab.texts(css("[aria-current=true] .disk")) == ["2"]
}

test "a board's bar has its run and each of its knots in their places" {
  set_time_limit(120s)
  tab = open_two_boards()
  for (board, expected) in [
    ("Board 1, Plank 20 × 7", ["186", "214", "213", "258"]),
    ("Board 2, Plank 7 × 20", ["156", "178", "213", "314"]),
  ] {
    tab.click(board)
    parts = [(".kept", "x"), (".kept", "width"), ("circle:not(.dead)", "cx"), (".dead", "cx")]
    for i, (part, name) in parts {
      expect tab.attribute(css("tr:has([aria-current=true]) {part}"), name) == expected[i]
    }
  }
}

test "sorting by grade puts a board that misses the log last, and not among the Clear ones" {
  set_time_limit(120s)
  tab = open_with([(40, 40, 4, 4), (10, -12, 12, 4), (-14, -16, 22, 18)])
  tab.click("Grade")
  expect tab.texts(css(".tally .grade")) == ["Clear", "Rustic", "Firewood"]
}

// Where a cell belongs in its column, going only by what it says.
fn place_of(cell: Str) -> Int {
  if ["Clear", "Select", "Common", "Rustic", "Firewood"].find(cell) is some(place) { return place }
  cell.replace("$", "").cut(' ').0.to_int() else panic("the cell starts with a number")
}

test "each column sorts both ways by what it shows" {
  set_time_limit(120s)
  tab = open_with(full_plan + [(40, 40, 4, 4), (-4, 30, 8, 4), (24, -30, 8, 20)])
  for i, heading in ["Board", "Length", "Grade", "Price"] {
    cells = css(".tally td:nth-child({i + 1})")
    in_order = tab.texts(cells).map(cell => place_of(cell)).sorted()
    tab.click(heading)
    expect tab.texts(cells).map(cell => place_of(cell)) == in_order
    tab.click(heading)
    expect tab.texts(cells).map(cell => place_of(cell)) == in_order.reversed()
  }
}

test "a board that goes to an order has its tag, even once the tally is sorted" {
  set_time_limit(120s)
  tab = open_with(plan_to_order + [(-10, 10, 20, 4)], roll: roll_to_order)
  expect tab.texts(css(".tally .order-tag")) == ["B", "A", "A", "C"]
  expect tab.name_of(css(".tally .order-tag", text: "B")) == "For Cabinet sides"
  for _ in 0..2 { tab.click("Board") }
  expect tab.texts(css(".tally .order-tag")) == ["C", "A", "A", "B"]
  expect tab.texts(css(".tally tr:has(.order-tag) .disk")) == ["4", "3", "2", "1"]
}

test "the tally has room for its tags at any width" {
  set_time_limit(120s)
  tab = open_with(plan_to_order, roll: roll_to_order)
  for width in [360, 390, 530, 560, 961, 1220, 1280, 1440] {
    tab.resize(width, 800)
    expect not tab.overflows_horizontally(css(".tally"))
  }
}
