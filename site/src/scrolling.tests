// Presses on a page that's been scrolled.
import test_tabs { BrowserTab, css }
import ./sawyer {
  Hand, open_with, plan_to_order, roll_to_order, saved_boards, scroll_to_foot, spot_on_end,
}

with test_tabs

test "on a phone that's scrolled to its foot, a tap that slips only picks a board" {
  set_time_limit(120s)
  tab = open_with(plan_to_order, roll: roll_to_order, is_phone: true)
  Hand.finger.tap(tab, spot_on_end(tab, 24.5, -2.0))
  scroll_to_foot(tab)
  for (x, name) in [(0.5, "Board 2"), (24.5, "Board 1")] {
    Hand.finger.tap(tab, spot_on_end(tab, x, -2.0))
    expect tab.texts(css(".tools h2, #total")) == [name, "$234"]
    expect saved_boards(tab) == plan_to_order and tab.is_disabled("Undo")
  }
}

fn open_at_foot_of_tablet() -> BrowserTab {
  tab = open_with(plan_to_order, roll: roll_to_order, is_phone: true)
  tab.resize(820, 1180)
  Hand.finger.tap(tab, spot_on_end(tab, 0.5, -2.0))
  scroll_to_foot(tab)
  tab
}

test "on a tablet that's scrolled to its foot, a tap that slips moves no board and draws none" {
  set_time_limit(120s)
  (x, y, picked) = each((12.0, -2.0, "Board 4"), (10.0, 14.0, ""))
  tab = open_at_foot_of_tablet()
  Hand.finger.tap(tab, spot_on_end(tab, x, y))
  expect saved_boards(tab) == plan_to_order and tab.texts(css(".tools h2")).join("") == picked
}

test "on a tablet that's scrolled to its foot, a drag of 10 cm moves a board by 10" {
  set_time_limit(120s)
  tab = open_at_foot_of_tablet()
  Hand.finger.drag(tab, spot_on_end(tab, 12.0, -2.0), spot_on_end(tab, 12.0, 8.0))
  expect saved_boards(tab)[3] == (3, 2, 19, 12) and tab.texts(css("#total")) == ["$197"]
}
