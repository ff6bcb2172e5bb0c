import test_tabs { BrowserTab, css, open_tab, wait }
import ./testing/hands { Hand, drag_on_end, spot_in }
import ./testing/sawyer {
  chalk_four_boards, open_with, plan_to_order, plan_to_split, roll_to_order, saved_boards,
}

with test_tabs

test "the board that's picked is described in words" {
  tab = open_tab("/")
  chalk_four_boards(tab)
  for (label, words) in [
    ("Board 1, Beam 22 × 18", "It runs the whole length, with 8 sound and 3 dead knots."),
    ("Board 2, Plank 12 × 4", "It stays inside the bark from 0 to 277 cm, with no knots."),
    (
      "Board 3, Wide plank 26 × 4",
      "It stays inside the bark from 0 to 201 cm, with 1 dead knot. Under 250 cm is half price.",
    ),
  ] {
    tab.click(label)
    expect tab.texts(css(".inspector p")) == [words]
  }
}

test "a size that's typed is taken if it's whole and fits, and otherwise the field goes back" {
  tab = open_tab("/")
  drag_on_end(tab, (-10.0, 6.0), (10.0, 10.0))
  drag_on_end(tab, (-10.0, -4.0), (10.0, -8.0))
  drag_on_end(tab, (0.0, 0.0), (8.0, 4.0))
  tab.type("Width", "12")
  tab.press("enter")
  for (typed, complaint) in [
    ("4.5", "A side is a whole number from 2 to 60 cm."),
    ("", "A side is a whole number from 2 to 60 cm."),
    ("9", "Board 3 has no room to be 12 × 9."),
  ] {
    tab.type("Height", typed)
    tab.press("enter")
    expect tab.is_visible(complaint) and tab.value("Height") == "4"
    wait(3s)
  }

  expect saved_boards(tab)[2] == (0, 0, 12, 4)
}

test "a size that's half typed doesn't go to the next board that's picked" {
  tab = open_tab("/")
  drag_on_end(tab, (-10.0, 6.0), (10.0, 10.0))
  drag_on_end(tab, (-10.0, -4.0), (10.0, -8.0))
  tab.type("Width", "12")
  drag_on_end(tab, (0.0, 8.0), (0.0, 12.0))
  expect saved_boards(tab)[0] == (-10, 10, 20, 4) and tab.value("Width") == "20"
}

test "a board can be turned, copied and removed" {
  tab = open_tab("/")
  drag_on_end(tab, (-10.0, 0.0), (10.0, 4.0))
  tab.click("Turn")
  tab.click("Copy")
  expect saved_boards(tab) == [(-2, -8, 4, 20), (-7, -8, 4, 20)]
  tab.click("Board 1, Plank 4 × 20")
  tab.click("Remove")
  expect saved_boards(tab) == [(-7, -8, 4, 20)] and not tab.is_visible("Remove")
}

test "a size that's typed is kept when the next thing that's clicked is the rack" {
  set_time_limit(120s)
  tab = open_with([(-10, 0, 20, 4)])
  tab.press("n")
  tab.type("Width", "12")
  tab.click("Add Batten 7 × 4")
  expect saved_boards(tab).size == 2 and saved_boards(tab)[0] == (-10, 0, 12, 4)
}

test "a size that's typed goes to its own board, whatever is pressed next" {
  set_time_limit(240s)
  (field, expected) = each(("Width", (-10, 10, 6, 4)), ("Height", (-10, 10, 20, 6)))
  (target, is_touch) = each(
    (css("#end"), true),
    (css("#end"), false),
    ("Add Batten 7 × 4", true),
    ("Add Batten 7 × 4", false),
    ("Board 2, Plank 20 × 4", true),
    ("Next log", true),
  )

  // The second board is in the middle of the canvas, where it's pressed.
  tab = open_with([(-10, 10, 20, 4), (-10, -2, 20, 4)], is_phone: true)
  tab.press("n")
  tab.type(field, "6")
  if is_touch { tab.tap(target) } else { tab.click(target) }
  expect saved_boards(tab)[..2] == [expected, (-10, -2, 20, 4)]
}

test "Escape throws away a size that's been typed" {
  set_time_limit(120s)
  tab = open_with([(-10, 10, 20, 4)])
  tab.press("n")
  tab.type("Width", "6")
  for key in ["escape", "n"] { tab.press(key) }
  tab.click("Add Batten 7 × 4")
  expect saved_boards(tab)[0] == (-10, 10, 20, 4)
}

test "a picked board says what's wrong with it for each order of its thickness" {
  set_time_limit(120s)
  tab = open_with(plan_to_order, roll: roll_to_order)
  tab.click("Board 1, Wide plank 3 × 28")
  expect tab.texts(css(".misfit")) == ["For Fence rails, it's too short."]
  tab.click("Board 2, Plank 3 × 15")
  expect tab.texts(css(".misfit")) == ["For Cabinet sides, it's too narrow and too knotty."]
  tab.press("shift+up")
  expect tab.texts(css(".misfit"))
    == ["For Fence rails, it's too narrow.", "For Cabinet sides, it's too narrow and too knotty."]
  tab.click("Board 4, Beam 19 × 12")
  expect tab.count(css(".misfit")) == 0
}

test "a picked board says first which order it goes to" {
  set_time_limit(120s)
  tab = open_with(plan_to_split, roll: roll_to_order)
  for key in ["n", "s"] { tab.press(key) }
  expect tab.texts(css(".inspector p:first-child, .misfit"))
    == ["It goes to Fence rails.", "For Cabinet sides, it's too narrow and too knotty."]
  for purpose in ["Cabinet sides", "Mantelpiece", "Fence rails"] {
    tab.press("n")
    expect tab.texts(css(".destination")) == ["It goes to {purpose}."]
  }
}

test "a board names no order if it suits none, or if the one that it suits isn't filled" {
  set_time_limit(120s)
  tab = open_with([(-10, -12, 15, 15)])
  for key in ["n", "s", "s"] { tab.press(key) }
  expect tab.texts(css(".destination")) == ["It goes to Fence rails."]
  tab.click("Board 2, Plank 7 × 15")
  expect tab.count(css(".destination")) == 0
  for key in ["n", "delete", "n"] { tab.press(key) }
  expect tab.texts(css(".tools h2")) == ["Board 1"] and tab.is_visible("1 board suits it")
  expect tab.count(css(".destination")) == 0
}

// Clicks a tool this many pixels below its top edge.
fn click_top_of(tab: BrowserTab, tool: Str, pixels: F64) {
  box = tab.bounding_box(tool)
  Hand.mouse.tap(tab, (box.x + box.width / 2.0, box.y + pixels))
}

test "a click near the top of Split enters the width that's been typed, and splits the board" {
  set_time_limit(120s)
  tab = open_with([(9, -16, 3, 25)])
  tab.press("n")
  tab.type("Width", "9")
  click_top_of(tab, "Split", 8.0)
  expect saved_boards(tab) == [(9, -16, 4, 25), (14, -16, 4, 25)]
  expect tab.texts(css("#total")) == ["$136"]
}

test "a click near the top of Remove takes the board away, even just after its width is typed" {
  set_time_limit(120s)
  others = [(23, -16, 3, 28), (3, -8, 19, 12), (-1, -9, 3, 15)]
  tab = open_with([(-5, -9, 3, 15)] + others, roll: roll_to_order)
  tab.press("n")
  tab.type("Width", "7")
  click_top_of(tab, "Remove", 4.0)
  expect saved_boards(tab) == others and tab.texts(css("#total")) == ["$170"]
}

fn pick_lone_rail(is_phone: Bool) -> BrowserTab {
  tab = open_with([(-5, -9, 3, 15)], roll: roll_to_order, is_phone: is_phone)
  tab.press("n")
  tab
}

test "three quick taps on Copy give three copies" {
  set_time_limit(120s)
  pause = each(300ms, 50ms)
  tab = pick_lone_rail(true)
  spot = spot_in(tab, "Copy")
  for _ in 0..3 {
    Hand.finger.tap(tab, spot)
    wait(pause)
  }

  expect saved_boards(tab) == [(-5, -9, 3, 15), (-9, -9, 3, 15), (-13, -9, 3, 15), (-17, -9, 3, 15)]
  expect tab.texts(css("#total")) == ["$91"]
}

test "a double click on Copy adds two boards, and one on Remove takes away just one" {
  set_time_limit(120s)
  tab = pick_lone_rail(false)
  tab.double_click("Copy")
  expect saved_boards(tab).size == 3
  tab.double_click("Remove")
  expect saved_boards(tab) == [(-5, -9, 3, 15), (-9, -9, 3, 15)]
}

// How far below the window's top the tools are scrolled to, as far as the page allows.
table Seat           | hand: Hand | width: Int | height: Int | tools_at: F64 {
  desktop            | :mouse     | 1280       | 800         | 800.0
  phone              | :finger    | 390        | 800         | 800.0
  phone_on_its_side  | :finger    | 844        | 390         | 1.0
  tablet_at_its_foot | :finger    | 820        | 1180        | 0.0
}

test "quick presses on one spot of a tool do what as many presses of its key do, wherever it is" {
  set_time_limit(240s)
  seat = each(Seat.all)
  tab = open_with(plan_to_split, roll: roll_to_order, is_phone: seat.hand == :finger)
  tab.resize(seat.width, seat.height)
  for (tool, key) in [("Turn", "t"), ("Split", "s"), ("Copy", "c")] {
    tab.press_in("Board 1, Plank 7 × 15", "enter")
    for _ in 0..3 { tab.press(key) }
    by_keys = saved_boards(tab)
    while tab.is_enabled("Undo") { tab.press("control+z") }

    tab.press_in("Board 1, Plank 7 × 15", "enter")
    tab.scroll_by(css("html"), 0.0, tab.bounding_box(tool).y - seat.tools_at)
    wait(3s)
    (row, spot) = (tab.bounding_box(css(".tools")), spot_in(tab, tool))
    for _ in 0..3 {
      seat.hand.tap(tab, spot)
      expect tab.bounding_box(css(".tools")) == row
    }

    expect saved_boards(tab) == by_keys
    while tab.is_enabled("Undo") { tab.press("control+z") }
  }
}

test "S does nothing while a size field has the focus, even after Enter" {
  set_time_limit(120s)
  tab = open_with([(9, -16, 3, 25)])
  tab.press("n")
  tab.type("Width", "9")
  for key in ["enter", "s"] { tab.press(key) }
  expect saved_boards(tab) == [(9, -16, 9, 25)] and tab.texts(css("#total")) == ["$81"]
  expect tab.count(css(".toast, #notices")) == 0
}
