import test_tabs { css, open_tab, wait }
import ./rules/yard { Yard }
import ./sawyer { Hand, middle_of, open_yard, plan_to_order, roll_to_order, saved_setup, setup_of }

with test_tabs

test "each log keeps its own plan, and Undo doesn't carry one over to another" {
  tab = open_tab("/")
  expect tab.is_disabled("Previous log")
  tab.click("Add Beam 18 × 14")
  tab.click("Add Plank 18 × 4")
  tab.click("Next log")
  tab.press("control+z")
  expect saved_setup(tab, number: 1).plan.boards.size == 2 and tab.count(css(".row-link")) == 0
  tab.reload()
  expect tab.value("Log number") == "2"
}

test "a log can be called for by its number, if there's such a log" {
  tab = open_tab("/")
  for typed in ["9999", "0", "10000", "oak", ""] {
    tab.type("Log number", typed)
    tab.press("enter")
    expect tab.value("Log number") == "9999" and tab.is_disabled("Next log")
  }

  expect tab.is_visible("Logs are numbered from 1 to 9999.")
}

test "two taps on one spot of Next log step on from a sawn log, and two on Previous log come back" {
  set_time_limit(120s)
  (width, height) = each((768, 1024), (600, 900), (960, 900), (844, 390), (390, 800), (1280, 800))
  var yard = Yard()
  setup = setup_of(plan_to_order, roll_to_order)
  for number in [1, 2] { yard.set_up(number, setup) }
  yard.saw(1, setup)
  tab = open_yard(yard, is_phone: true)
  tab.resize(width, height)
  for (button, reached) in [("Next log", "3"), ("Previous log", "1")] {
    spot = middle_of(tab, button)
    for _ in 0..2 {
      Hand.finger.tap(tab, spot)
      wait(500ms)
    }

    expect saved_setup(tab, number: 2) == setup and tab.value("Log number") == reached
  }
}
