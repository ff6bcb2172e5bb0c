import test_tabs { css, open_tab }
import ./sawyer { saved_setup }

with test_tabs

test "each log keeps its own plan, and Undo doesn't carry one over to another" {
  tab = open_tab("/")
  expect tab.is_disabled("Previous log")
  tab.click("Add Beam 18 × 14")
  tab.click("Add Plank 18 × 4")
  tab.click("Next log")
  tab.press("control+z")
  expect saved_setup(tab, number: 1).plan.boards.size == 2 and tab.count(css(".row-link")) == 0
  tab.reload()
  expect tab.value("Log number") == "2"
}

test "a log can be called for by its number, if there's such a log" {
  tab = open_tab("/")
  for typed in ["9999", "0", "10000", "oak", ""] {
    tab.type("Log number", typed)
    tab.press("enter")
    expect tab.value("Log number") == "9999" and tab.is_disabled("Next log")
  }

  expect tab.is_visible("Logs are numbered from 1 to 9999.")
}
