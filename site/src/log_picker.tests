import test_tabs { css, open_tab, wait }
import ./rules/yard { Yard }
import ./testing/hands { Hand, spot_in }
import ./testing/sawyer {
  open_with, open_yard, plan_to_order, roll_to_order, saved_setup, saw_it, setup_of,
}

with test_tabs

test "each log keeps its own plan, and Undo doesn't carry one over to another" {
  tab = open_tab("/")
  expect tab.is_disabled("Previous log")
  tab.click("Add Beam 18 × 14")
  tab.click("Add Plank 18 × 4")
  tab.click("Next log")
  tab.press("control+z")
  expect saved_setup(tab, number: 1).plan.boards.size == 2 and tab.count(css(".row-link")) == 0
  tab.reload()
  expect tab.value("Log number") == "2"
}

test "two taps on one spot of Next log step on from a sawn log, and two on Previous log come back" {
  set_time_limit(120s)
  (width, height) = each((768, 1024), (600, 900), (960, 900), (844, 390), (390, 800), (1280, 800))
  var yard = Yard()
  setup = setup_of(plan_to_order, roll_to_order)
  for number in [1, 2] { yard.set_up(number, setup) }
  yard.saw(1, setup)
  tab = open_yard(yard, is_phone: true)
  tab.resize(width, height)
  for (button, reached) in [("Next log", "3"), ("Previous log", "1")] {
    spot = spot_in(tab, button)
    for _ in 0..2 {
      Hand.finger.tap(tab, spot)
      wait(500ms)
    }

    expect saved_setup(tab, number: 2) == setup and tab.value("Log number") == reached
  }
}

test "the receipt takes the focus when its log has just been sawn, and not when it's opened again" {
  set_time_limit(120s)
  tab = open_with([(-10, 0, 20, 4)])
  saw_it(tab)
  expect tab.is_focused(css(".receipt h2")) and not tab.is_visible("Wipe off")
  tab.click("Next log")
  expect tab.is_visible("Wipe off")
  tab.click("Previous log")
  expect not tab.is_focused(css(".receipt h2"))
}

// Logs 1 to 5 are one of each species, and the steps go between sawn and whole ones in every way.
test "in any window, the log's buttons hold still and keep the focus, whatever log is open" {
  set_time_limit(240s)
  (height, has_touch_screen) = each((390, true), (900, false))
  widths = each([320, 360, 430, 544], [545, 600, 768, 960], [961, 1000, 1280, 1920])
  var yard = Yard()
  setup = setup_of(plan_to_order, roll_to_order)
  for number in 1..=5 { yard.set_up(number, setup) }
  for number in [1, 3, 4] { yard.saw(number, setup) }
  tab = open_yard(yard, is_phone: has_touch_screen)
  saved = tab.stored(:local, "yard")
  for width in widths {
    tab.resize(width, height)
    boxes = tab.bounding_boxes(css(".log-picker button"))
    button = if tab.value("Log number") == "1" { "Next log" } else { "Previous log" }
    spot = spot_in(tab, button)
    for step in 1..=4 {
      (if has_touch_screen { Hand.finger } else { Hand.mouse }).tap(tab, spot)
      wait(500ms)
      number = if button == "Next log" { 1 + step } else { 5 - step }
      expect tab.value("Log number") == "{number}"
      expect tab.bounding_boxes(css(".log-picker button")) == boxes
      expect number == 1 or tab.is_focused(button)
    }
  }

  expect tab.stored(:local, "yard") == saved
}

test "a log that's opened again keeps its roll, but not its pick, its depth or its steps to undo" {
  set_time_limit(120s)
  tab = open_with(plan_to_order, roll: roll_to_order)
  for key in ["n", "]"] { tab.press(key) }
  tab.type("Look inside", "250")
  expect tab.is_visible("Board 1") and tab.is_visible("250 cm") and tab.is_enabled("Undo")
  tab.type("Log number", "2")
  tab.press("tab")
  expect tab.is_visible("Walnut, no.") and tab.texts(css("#total")) == ["$0"]
  expect tab.value("Look inside") == "0"
  tab.click("Previous log")
  expect tab.is_visible("135°") and tab.texts(css("#total")) == ["$233"]
  expect tab.count(css(".tools")) == 0 and tab.value("Look inside") == "0"
  expect tab.is_disabled("Undo")
}
