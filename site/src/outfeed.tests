import test_tabs { css, open_tab }
import ./sawyer { chalk_four_boards, drag_on_end, full_plan, open_with, saw_it }

with test_tabs

// The four boards come to 0.207 m³, and the log to 1.29. The fifth is Clear, but too short.
test "the receipt adds up the lumber, and leaves out the firewood" {
  set_time_limit(120s)
  tab = open_tab("/")
  chalk_four_boards(tab)
  drag_on_end(tab, (-4.0, 30.0), (4.0, 34.0))
  saw_it(tab)
  expect tab.texts(css("#total")) == ["$129"] and tab.texts(css("dd")) == ["4", "1", "16%"]
  expect tab.is_visible("Greenhorn") and tab.is_visible("$21 short of Apprentice")
  expect tab.texts(css(".lumber .grade"))[4] == "Firewood"
}

test "another log is pulled clean, and the sawn one can still be looked at" {
  set_time_limit(120s)
  tab = open_with(full_plan)
  expect tab.is_visible("Journeyman")
    and tab.attribute(css(".stars"), "aria-label") == "2 of 4 stars"
  saw_it(tab)
  tab.click("Pull another log")
  expect tab.is_visible("Walnut, no.") and tab.value("Log number") == "2"
  expect tab.texts(css("#total")) == ["$0"] and tab.is_disabled("Undo")
  tab.click("Previous log")
  expect tab.is_visible("Your larch fetched") and tab.texts(css("#total")) == ["$418"]
}
