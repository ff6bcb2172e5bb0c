import test_tabs { open_tab }
import ./testing/hands { drag_on_end }
import ./testing/sawyer { open_with, saved_boards, saved_setup }

with test_tabs

test "the keys move, resize and roll, and a board stops short of its neighbor" {
  tab = open_tab("/")
  drag_on_end(tab, (-10.0, 6.0), (10.0, 10.0))
  drag_on_end(tab, (0.0, 0.0), (8.0, 4.0))
  for key in ["left", "shift+right", "shift+up", "down", "down", "down", "["] { tab.press(key) }
  expect saved_boards(tab)[1] == (-1, 2, 9, 3) and saved_setup(tab).roll == 359
  expect tab.is_visible("Board 2 has no room to move.")
  tab.press("n")
  tab.press("delete")
  expect saved_boards(tab) == [(-1, 2, 9, 3)]
}

test "a slider that has the focus keeps the arrows, until the log is pressed again" {
  tab = open_tab("/")
  drag_on_end(tab, (0.0, 0.0), (8.0, 4.0))
  tab.press_in("Roll", "right")
  drag_on_end(tab, (4.0, 2.0), (4.0, 2.0))
  tab.press("down")
  expect saved_setup(tab).roll == 1 and saved_boards(tab) == [(0, 1, 8, 4)]
}

test "a key that would take a side past its limit names the limit, and doesn't blame the room" {
  set_time_limit(120s)
  (board, key) = each(
    ((0, 0, 2, 4), "shift+left"),
    ((0, 0, 4, 2), "shift+up"),
    ((-30, 0, 60, 4), "shift+right"),
    ((0, -30, 4, 60), "shift+down"),
  )

  tab = open_with([board])
  tab.press("n")
  tab.press(key)
  expect tab.is_visible("A side is a whole number from 2 to 60 cm.")
  expect saved_boards(tab) == [board]
}
