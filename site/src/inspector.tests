import test_tabs { BrowserTab, css, open_tab, wait }
import ./testing/hands { Hand, drag_on_end, spot_in }
import ./testing/sawyer {
  chalk_four_boards, open_with, plan_to_order, plan_to_split, roll_to_order, saved_boards,
}

with test_tabs

test "the board that's picked is described in words" {
  tab = open_tab("/")
  chalk_four_boards(tab)
  for (label, words) in [
    ("Board 1, Beam 22 × 18", "It runs the whole length, with 8 sound and 3 dead knots."),
    ("Board 2, Plank 12 × 4", "It stays inside the bark from 0 to 277 cm, with no knots."),
    (
      "Board 3, Wide plank 26 × 4",
      "It stays inside the bark from 0 to 201 cm, with 1 dead knot. Under 250 cm is half price.",
    ),
  ] {
    tab.click(label)
    expect tab.texts(css(".inspector p")) == [words]
  }
}

test "a board can be turned, copied and removed" {
  tab = open_tab("/")
  drag_on_end(tab, (-10.0, 0.0), (10.0, 4.0))
  tab.click("Turn")
  tab.click("Copy")
  expect saved_boards(tab) == [(-2, -8, 4, 20), (-7, -8, 4, 20)]
  tab.click("Board 1, Plank 4 × 20")
  tab.click("Remove")
  expect saved_boards(tab) == [(-7, -8, 4, 20)] and not tab.is_visible("Remove")
}

test "a picked board says what's wrong with it for each order of its thickness" {
  set_time_limit(120s)
  tab = open_with(plan_to_order, roll: roll_to_order)
  tab.click("Board 1, Wide plank 3 × 28")
  expect tab.texts(css(".misfit")) == ["For Fence rails, it's too short."]
  tab.click("Board 2, Plank 3 × 15")
  expect tab.texts(css(".misfit")) == ["For Cabinet sides, it's too narrow and too knotty."]
  tab.press("shift+up")
  expect tab.texts(css(".misfit"))
    == ["For Fence rails, it's too narrow.", "For Cabinet sides, it's too narrow and too knotty."]
  tab.click("Board 4, Beam 19 × 12")
  expect tab.count(css(".misfit")) == 0
}

test "a picked board says first which order it goes to" {
  set_time_limit(120s)
  tab = open_with(plan_to_split, roll: roll_to_order)
  for key in ["n", "s"] { tab.press(key) }
  expect tab.texts(css(".inspector p:first-child, .misfit"))
    == ["It goes to Fence rails.", "For Cabinet sides, it's too narrow and too knotty."]
  for purpose in ["Cabinet sides", "Mantelpiece", "Fence rails"] {
    tab.press("n")
    expect tab.texts(css(".destination")) == ["It goes to {purpose}."]
  }
}

test "a board names no order if it suits none, or if the one that it suits isn't filled" {
  set_time_limit(120s)
  tab = open_with([(-10, -12, 15, 15)])
  for key in ["n", "s", "s"] { tab.press(key) }
  expect tab.texts(css(".destination")) == ["It goes to Fence rails."]
  tab.click("Board 2, Plank 7 × 15")
  expect tab.count(css(".destination")) == 0
  for key in ["n", "delete", "n"] { tab.press(key) }
  expect tab.texts(css(".tools h2")) == ["Board 1"] and tab.is_visible("1 board suits it")
  expect tab.count(css(".destination")) == 0
}

fn pick_lone_rail(is_phone: Bool) -> BrowserTab {
  tab = open_with([(-5, -9, 3, 15)], roll: roll_to_order, is_phone: is_phone)
  tab.press("n")
  tab
}

test "three quick taps on Copy give three copies" {
  set_time_limit(120s)
  pause = each(300ms, 50ms)
  tab = pick_lone_rail(true)
  spot = spot_in(tab, "Copy")
  for _ in 0..3 {
    Hand.finger.tap(tab, spot)
    wait(pause)
  }

  expect saved_boards(tab) == [(-5, -9, 3, 15), (-9, -9, 3, 15), (-13, -9, 3, 15), (-17, -9, 3, 15)]
  expect tab.texts(css("#total")) == ["$91"]
}

test "a double click on Copy adds two boards, and one on Remove takes away just one" {
  set_time_limit(120s)
  tab = pick_lone_rail(false)
  tab.double_click("Copy")
  expect saved_boards(tab).size == 3
  tab.double_click("Remove")
  expect saved_boards(tab) == [(-5, -9, 3, 15), (-9, -9, 3, 15)]
}

// How far below the window's top the tools are scrolled to, as far as the page allows.
table Seat           | hand: Hand | width: Int | height: Int | tools_at: F64 {
  desktop            | :mouse     | 1280       | 800         | 800.0
  phone              | :finger    | 390        | 800         | 800.0
  phone_on_its_side  | :finger    | 844        | 390         | 1.0
  tablet_at_its_foot | :finger    | 820        | 1180        | 0.0
}

test "quick presses on one spot of a tool do what as many presses of its key do, wherever it is" {
  set_time_limit(240s)
  seat = each(Seat.all)
  tab = open_with(plan_to_split, roll: roll_to_order, is_phone: seat.hand == :finger)
  tab.resize(seat.width, seat.height)
  for (tool, key) in [("Turn", "t"), ("Split", "s"), ("Copy", "c")] {
    tab.press_in("Board 1, Plank 7 × 15", "enter")
    for _ in 0..3 { tab.press(key) }
    by_keys = saved_boards(tab)
    while tab.is_enabled("Undo") { tab.press("control+z") }

    tab.press_in("Board 1, Plank 7 × 15", "enter")
    tab.scroll_by(css("html"), 0.0, tab.bounding_box(tool).y - seat.tools_at)
    wait(3s)
    (row, spot) = (tab.bounding_box(css(".tools")), spot_in(tab, tool))
    for _ in 0..3 {
      seat.hand.tap(tab, spot)
      expect tab.bounding_box(css(".tools")) == row
    }

    expect saved_boards(tab) == by_keys
    while tab.is_enabled("Undo") { tab.press("control+z") }
  }
}
