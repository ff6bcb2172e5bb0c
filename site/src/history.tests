import test_tabs { css, open_tab }
import ./testing/hands { drag_on_end }
import ./testing/sawyer { open_with, plan_to_order, roll_to_order, saved_boards, saved_setup }

with test_tabs

test "each drag, roll and wipe is one step to undo and redo" {
  tab = open_tab("/")
  expect tab.is_disabled("Undo")
  drag_on_end(tab, (0.0, 0.0), (8.0, 4.0))
  drag_on_end(tab, (4.0, 2.0), (4.0, 2.0))
  drag_on_end(tab, (0.0, -48.0), (48.0, 0.0))
  tab.click("Wipe off")
  tab.click("Undo")
  expect saved_boards(tab) == [(0, 0, 8, 4)] and saved_setup(tab).roll == 90
  tab.press("control+z")
  tab.click("Undo")
  expect saved_boards(tab) == [] and saved_setup(tab).roll == 0 and tab.is_disabled("Undo")
  tab.click("Redo")
  expect saved_boards(tab) == [(0, 0, 8, 4)]
}

test "a copy is picked, and once Undo has taken it away no board is" {
  set_time_limit(120s)
  tab = open_with(plan_to_order, roll: roll_to_order)
  for key in ["n", "n", "c"] { tab.press(key) }
  expect saved_boards(tab) == plan_to_order + [(-9, -9, 3, 15)]
  expect tab.texts(css(".tools h2, #total")) == ["Board 5", "$243"]
  tab.click("Undo")
  expect saved_boards(tab) == plan_to_order and tab.texts(css(".tools h2, #total")) == ["$234"]
}
