import test_tabs { BrowserTab, css }
import ./testing/hands { Hand, spot_on_end }
import ./testing/sawyer {
  full_plan, open_with, plan_to_split, roll_to_order, saved_boards, saved_setup,
}

with test_tabs

// Each board's length, grade and price, and then the total.
fn tally_and_total(tab: BrowserTab) -> List<Text> {
  tab.texts(css(".tally td:not(:first-child), #total"))
}

test "Split gives a board on edge a left and a right half, and both are there after a reload" {
  set_time_limit(120s)
  tab = open_with([(9, -16, 9, 25)])
  expect tally_and_total(tab) == ["400 cm", "Select", "$81", "$81"]
  tab.click("Board 1, Beam 9 × 25")
  tab.click("Split")
  halves: List<Text> = ["400 cm", "Select", "$56", "400 cm", "Clear", "$80", "$136"]
  expect tally_and_total(tab) == halves and tab.texts(css(".tools h2")) == ["Board 1"]
  expect tab.value("Width") == "4" and tab.value("Height") == "25"
  tab.reload()
  expect tally_and_total(tab) == halves and saved_boards(tab) == [(9, -16, 4, 25), (14, -16, 4, 25)]
}

test "S gives a flat board an upper and a lower half, each with its own length and grade" {
  set_time_limit(120s)
  tab = open_with([(-10, -28, 20, 9)])
  expect tally_and_total(tab) == ["293 cm", "Common", "$39", "$39"]
  for key in ["n", "s"] { tab.press(key) }
  expect saved_boards(tab) == [(-10, -28, 20, 4), (-10, -23, 20, 4)]
  expect tally_and_total(tab) == ["293 cm", "Common", "$12", "394 cm", "Rustic", "$7", "$19"]
}

test "a split can fill an order, leaves the roll and the other boards, and is one step to undo" {
  set_time_limit(120s)
  tab = open_with(plan_to_split, roll: roll_to_order)
  before = saved_setup(tab)
  expect tab.texts(css("#total")) == ["$184"]
  for key in ["n", "s"] { tab.press(key) }
  after = saved_setup(tab)
  expect saved_boards(tab) == [(-5, -9, 3, 15), (23, -16, 3, 28), (3, -8, 19, 12), (-1, -9, 3, 15)]
  expect after.roll == 134 and tab.texts(css("#total")) == ["$234"]
  expect tab.texts(css(".progress"))[0] == "Filled by boards 1 and 4"
  tab.click("Undo")
  expect saved_setup(tab) == before and tab.texts(css("#total")) == ["$184"]
  expect tab.is_disabled("Undo")
  tab.click("Redo")
  expect saved_setup(tab) == after and tab.texts(css("#total")) == ["$234"]
}

test "a square board splits into left and right, and the picked half can be split again" {
  set_time_limit(120s)
  tab = open_with([(-10, -12, 15, 15)])
  tab.press("n")
  for _ in 0..2 { tab.click("Split") }
  expect saved_boards(tab) == [(-10, -12, 3, 15), (-2, -12, 7, 15), (-6, -12, 3, 15)]
  expect tab.texts(css(".progress"))[0] == "Filled by boards 1 and 3"
  expect tab.texts(css("#total")) == ["$83"]
}

test "with no board picked, S changes nothing and adds no step to undo" {
  set_time_limit(120s)
  tab = open_with([(9, -16, 9, 25)])
  tab.press("s")
  expect saved_boards(tab) == [(9, -16, 9, 25)] and tab.is_disabled("Undo")
  expect tab.count(css(".toast")) == 0
}

const too_thin = "Board 1 is too thin to split. It has to be at least 5 cm thick."

test "Split says why if the board is too thin or the saw is full, and changes nothing" {
  set_time_limit(120s)
  (count, thickness, complaint) =
    each((1, 4, too_thin), (40, 4, too_thin), (40, 5, "The saw takes at most 40 boards."))
  boards = List.filled_by(count, i => (i % 8 * 6 - 24, i / 8 * 6 - 15, 5, thickness))
  tab = open_with(boards)
  for key in ["n", "s"] { tab.press(key) }
  expect tab.is_visible(complaint) and tab.count(css(".toast")) == 1
  expect saved_boards(tab) == boards and tab.is_disabled("Undo")
}

test "Split says why even just after another tool's complaint, and only once if S is held" {
  set_time_limit(120s)
  tab = open_with([(0, 0, 20, 2)])
  for key in ["n", "shift+up", "s", "s", "s"] { tab.press(key) }
  expect tab.is_visible(too_thin) and tab.count(css(".toast")) == 2
}

test "if a finger is still rolling the log when Split is clicked, Undo takes back just the split" {
  set_time_limit(120s)
  tab = open_with([(9, -16, 9, 25)], is_phone: true)
  tab.press("n")
  Hand.finger.hold(tab, spot_on_end(tab, 0.0, -48.0), spot_on_end(tab, 48.0, 0.0))
  tab.click("Split")
  tab.finger_up()
  expect saved_boards(tab).size == 2 and saved_setup(tab).roll == 90
  tab.click("Undo")
  expect saved_boards(tab) == [(9, -16, 9, 25)] and saved_setup(tab).roll == 90
}

test "Turn takes the nearest free place, even outside the bark, and Undo leaves the board picked" {
  set_time_limit(120s)
  tab = open_with(full_plan)
  expect tab.texts(css("#total")) == ["$418"]
  for label in ["Board 2, Wide plank 4 × 26", "Turn"] { tab.click(label) }
  expect saved_boards(tab)[1] == (15, -21, 26, 4) and tab.texts(css("#total")) == ["$360"]
  expect tab.is_visible("It's never wholly inside the bark.")
  tab.click("Undo")
  expect saved_boards(tab) == full_plan
    and tab.texts(css(".tools h2, #total")) == ["Board 2", "$418"]
}

test "Copy and Turn say so if there's no room, and change nothing" {
  set_time_limit(120s)
  (boards, tool, complaint) = each(
    ([(-30, -30, 60, 60)].list(), "Copy", "There's no room for another board of that size."),
    ([(-48, -48, 60, 40), (-48, -7, 60, 55)].list(), "Turn", "Board 1 has no room to turn."),
  )

  tab = open_with(boards)
  tab.press("n")
  tab.click(tool)
  expect tab.is_visible(complaint) and saved_boards(tab) == boards and tab.is_disabled("Undo")
}
