import test_tabs { open_tab, wait }
import ./testing/hands { Hand, drag_on_end, spot_on_end }
import ./testing/sawyer { open_with, saved_boards, saved_setup }

with test_tabs

test "the keys move, resize and roll, and a board stops short of its neighbor" {
  tab = open_tab("/")
  drag_on_end(tab, (-10.0, 6.0), (10.0, 10.0))
  drag_on_end(tab, (0.0, 0.0), (8.0, 4.0))
  for key in ["left", "shift+right", "shift+up", "down", "down", "down", "["] { tab.press(key) }
  expect saved_boards(tab)[1] == (-1, 2, 9, 3) and saved_setup(tab).roll == 359
  expect tab.is_visible("Board 2 has no room to move.")
  tab.press("n")
  tab.press("delete")
  expect saved_boards(tab) == [(-1, 2, 9, 3)]
}

test "a slider that has the focus keeps the arrows, until the log is pressed again" {
  tab = open_tab("/")
  drag_on_end(tab, (0.0, 0.0), (8.0, 4.0))
  tab.press_in("Roll", "right")
  drag_on_end(tab, (4.0, 2.0), (4.0, 2.0))
  tab.press("down")
  expect saved_setup(tab).roll == 1 and saved_boards(tab) == [(0, 1, 8, 4)]
}

test "each drag, roll and wipe is one step to undo and redo" {
  tab = open_tab("/")
  expect tab.is_disabled("Undo")
  drag_on_end(tab, (0.0, 0.0), (8.0, 4.0))
  drag_on_end(tab, (4.0, 2.0), (4.0, 2.0))
  drag_on_end(tab, (0.0, -48.0), (48.0, 0.0))
  tab.click("Wipe off")
  tab.click("Undo")
  expect saved_boards(tab) == [(0, 0, 8, 4)] and saved_setup(tab).roll == 90
  tab.press("control+z")
  tab.click("Undo")
  expect saved_boards(tab) == [] and saved_setup(tab).roll == 0 and tab.is_disabled("Undo")
  tab.click("Redo")
  expect saved_boards(tab) == [(0, 0, 8, 4)]
}

test "another tab's change calls off a drag, and can't be undone from this one" {
  (tab, other) = (open_tab("/"), open_tab("/"))
  drag_on_end(tab, (0.0, 0.0), (8.0, 4.0))
  Hand.mouse.hold(tab, spot_on_end(tab, 4.0, 2.0), spot_on_end(tab, 10.0, 10.0))
  wait(1s)
  other.click("Wipe off")
  wait(1s)
  tab.pointer_up()
  expect saved_boards(tab) == [] and tab.is_disabled("Undo")
}

test "a key that would take a side past its limit names the limit, and doesn't blame the room" {
  set_time_limit(120s)
  (board, key) = each(
    ((0, 0, 2, 4), "shift+left"),
    ((0, 0, 4, 2), "shift+up"),
    ((-30, 0, 60, 4), "shift+right"),
    ((0, -30, 4, 60), "shift+down"),
  )

  tab = open_with([board])
  tab.press("n")
  tab.press(key)
  expect tab.is_visible("A side is a whole number from 2 to 60 cm.")
  expect saved_boards(tab) == [board]
}
