// A size that's typed for the picked board, and what the next key or press does with it.
import test_tabs { BrowserTab, becomes_true, css, open_tab, wait }
import ./rules/yard { Setup }
import ./testing/hands { Hand, drag_on_end, scroll_to_foot, spot_in }
import ./testing/sawyer { open_with, plan_to_order, roll_to_order, saved_boards, saved_setup }

with test_tabs

test "a size that's typed is taken if it's whole and fits, and otherwise the field goes back" {
  tab = open_tab("/")
  drag_on_end(tab, (-10.0, 6.0), (10.0, 10.0))
  drag_on_end(tab, (-10.0, -4.0), (10.0, -8.0))
  drag_on_end(tab, (0.0, 0.0), (8.0, 4.0))
  tab.type("Width", "12")
  tab.press("enter")
  for (typed, complaint) in [
    ("4.5", "A side is a whole number from 2 to 60 cm."),
    ("", "A side is a whole number from 2 to 60 cm."),
    ("9", "Board 3 has no room to be 12 × 9."),
  ] {
    tab.type("Height", typed)
    tab.press("enter")
    expect tab.is_visible(complaint) and tab.value("Height") == "4"
    wait(3s)
  }

  expect saved_boards(tab)[2] == (0, 0, 12, 4)
}

test "Escape throws away a size that's been typed" {
  set_time_limit(120s)
  tab = open_with([(-10, 10, 20, 4)])
  tab.press("n")
  tab.type("Width", "6")
  for key in ["escape", "n"] { tab.press(key) }
  tab.click("Add Batten 7 × 4")
  expect saved_boards(tab)[0] == (-10, 10, 20, 4)
}

test "S does nothing while a size field has the focus, even after Enter" {
  set_time_limit(120s)
  tab = open_with([(9, -16, 3, 25)])
  tab.press("n")
  tab.type("Width", "9")
  for key in ["enter", "s"] { tab.press(key) }
  expect saved_boards(tab) == [(9, -16, 9, 25)] and tab.texts(css("#total")) == ["$81"]
  expect tab.count(css(".toast, #notices")) == 0
}

test "a size that's half typed doesn't go to the next board that's picked" {
  tab = open_tab("/")
  drag_on_end(tab, (-10.0, 6.0), (10.0, 10.0))
  drag_on_end(tab, (-10.0, -4.0), (10.0, -8.0))
  tab.type("Width", "12")
  drag_on_end(tab, (0.0, 8.0), (0.0, 12.0))
  expect saved_boards(tab)[0] == (-10, 10, 20, 4) and tab.value("Width") == "20"
}

test "a size that's typed is kept when the next thing that's clicked is the rack" {
  set_time_limit(120s)
  tab = open_with([(-10, 0, 20, 4)])
  tab.press("n")
  tab.type("Width", "12")
  tab.click("Add Batten 7 × 4")
  expect saved_boards(tab).size == 2 and saved_boards(tab)[0] == (-10, 0, 12, 4)
}

test "a size that's typed goes to its own board, whatever is pressed next" {
  set_time_limit(240s)
  (field, expected) = each(("Width", (-10, 10, 6, 4)), ("Height", (-10, 10, 20, 6)))
  (target, is_touch) = each(
    (css("#end"), true),
    (css("#end"), false),
    ("Add Batten 7 × 4", true),
    ("Add Batten 7 × 4", false),
    ("Board 2, Plank 20 × 4", true),
    ("Next log", true),
  )

  // The second board is in the middle of the canvas, where it's pressed.
  tab = open_with([(-10, 10, 20, 4), (-10, -2, 20, 4)], is_phone: true)
  tab.press("n")
  tab.type(field, "6")
  if is_touch { tab.tap(target) } else { tab.click(target) }
  expect saved_boards(tab)[..2] == [expected, (-10, -2, 20, 4)]
}

test "Split saws the board that's picked, at the size that's just been typed" {
  set_time_limit(120s)
  tab = open_with([(9, -16, 9, 25), (-15, 0, 20, 4)])
  tab.click("Board 2, Plank 20 × 4")
  tab.type("Height", "10")
  tab.click("Split")
  expect saved_boards(tab) == [(9, -16, 9, 25), (-15, 0, 20, 4), (-15, 6, 20, 4)]
  expect tab.texts(css(".tools h2")) == ["Board 2"]
}

// Clicks a tool this many pixels below its top edge.
fn click_top_of(tab: BrowserTab, tool: Str, pixels: F64) {
  box = tab.bounding_box(tool)
  Hand.mouse.tap(tab, (box.x + box.width / 2.0, box.y + pixels))
}

test "a click near the top of Split enters the width that's been typed, and splits the board" {
  set_time_limit(120s)
  tab = open_with([(9, -16, 3, 25)])
  tab.press("n")
  tab.type("Width", "9")
  click_top_of(tab, "Split", 8.0)
  expect saved_boards(tab) == [(9, -16, 4, 25), (14, -16, 4, 25)]
  expect tab.texts(css("#total")) == ["$136"]
}

test "a click near the top of Remove takes the board away, even just after its width is typed" {
  set_time_limit(120s)
  others = [(23, -16, 3, 28), (3, -8, 19, 12), (-1, -9, 3, 15)]
  tab = open_with([(-5, -9, 3, 15)] + others, roll: roll_to_order)
  tab.press("n")
  tab.type("Width", "7")
  click_top_of(tab, "Remove", 4.0)
  expect saved_boards(tab) == others and tab.texts(css("#total")) == ["$170"]
}

fn type_third_width(tab: BrowserTab, width: Str) {
  tab.press_in("Board 3, Plank 3 × 15", "enter")
  tab.type("Width", width)
  scroll_to_foot(tab)
}

// Gives the plan and what the page says, and then undoes every step and lets the notices go.
fn take_outcome(tab: BrowserTab) -> (Setup, List<Text>) {
  outcome = (saved_setup(tab), tab.texts(css(".inspector, .toast")))
  while tab.is_enabled("Undo") { tab.press("control+z") }

  // A notice stays for as long as the mouse is over it.
  tab.hover(css("#total"))
  expect becomes_true(10s, () => tab.count(css(".toast")) == 0)
  outcome
}

// The first two widths change how much there is to say of board 3, and the last is refused.
test "a press at a button's edge, just after a size is typed, does what it does after Enter" {
  set_time_limit(240s)
  (hand, is_phone) = each((Hand.mouse, false), (Hand.mouse, true), (Hand.finger, true))
  width = each("7", "2", "61")
  tab = open_with(plan_to_order, roll: roll_to_order, is_phone: is_phone)
  for button in ["Turn", "Split", "Copy", "Remove", "Board 2, Plank 3 × 15"] {
    type_third_width(tab, width)
    tab.press("enter")
    tab.press_in(button, "enter")
    after_enter = take_outcome(tab)
    for share_down in [0.05, 0.95] {
      type_third_width(tab, width)
      hand.tap(tab, spot_in(tab, button, down: share_down))
      expect take_outcome(tab) == after_enter
    }
  }
}
