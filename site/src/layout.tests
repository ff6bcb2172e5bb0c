// How the page fits a phone, and other small windows.
import test_tabs { BrowserTab, css }
import ./testing/hands { Hand, spot_in, spot_on_end }
import ./testing/sawyer { full_plan, open_with, plan_to_split, roll_to_order, saved_boards, saw_it }

with test_tabs

test "the bench and the lumber both fit a phone" {
  set_time_limit(120s)
  tab = open_with(full_plan)
  tab.resize(360, 740)
  tab.press("n")
  expect not tab.overflows_horizontally(css("html"))
    and not tab.overflows_horizontally(css(".tally"))
  expect not tab.overflows_horizontally(css(".till"))
  saw_it(tab)
  expect not tab.overflows_horizontally(css("html"))
}

fn expect_all_on_first_screen(tab: BrowserTab) {
  var bottom = 0.0
  for part in ["#top", ".orders", ".rack", "#end", "#roll", ".inspector", ".till"] {
    box = tab.bounding_box(css(part))
    expect box.y >= bottom - 0.5
    bottom = box.y + box.height
  }

  expect bottom <= 800.5 and tab.bounding_box(css("#end")).width > 330.0
  expect not tab.overflows_horizontally(css("html"))
    and not tab.overflows_horizontally(css(".tools"))
}

// The last board is as thick as two of the orders and suits neither, so there's much to say of it.
test "a phone's first screen has the orders, the end, the picked board's tools and the total" {
  set_time_limit(120s)
  tab = open_with(full_plan + [(16, 10, 3, 14)], is_phone: true)
  for _ in 0..14 { tab.press("n") }
  expect tab.count(css(".misfit")) == 2 and tab.bounding_box(css("#top")).height < 90.0
  expect_all_on_first_screen(tab)
}

test "on a phone, a tap splits a board, with everything on the first screen before and after" {
  set_time_limit(120s)
  tab = open_with(plan_to_split, roll: roll_to_order, is_phone: true)
  Hand.finger.tap(tab, spot_on_end(tab, -2.0, -2.0), slip: (0.0, 0.0))
  expect_all_on_first_screen(tab)
  tab.tap("Split")
  expect_all_on_first_screen(tab)
  expect saved_boards(tab) == [(-5, -9, 3, 15), (23, -16, 3, 28), (3, -8, 19, 12), (-1, -9, 3, 15)]
  expect tab.texts(css("#total")) == ["$234"]
}

test "the picked board's tools keep to one row, on a small phone and in the narrowest side panel" {
  set_time_limit(120s)
  width = each(360, 970)
  tab = open_with(full_plan, is_phone: width == 360)
  tab.resize(width, 800)
  tab.click("Board 10, Plank 18 × 5")
  expect tab.bounding_box(css(".tools")).height < 50.0
}

test "on a phone, a finger can drag an order onto the log, and the end holds still meanwhile" {
  set_time_limit(120s)
  tab = open_with([], is_phone: true)
  end = tab.bounding_box(css("#end"))
  order = spot_in(tab, css(".orders button:last-of-type"))
  Hand.finger.hold(tab, order, spot_on_end(tab, 0.0, 0.0))
  expect tab.count(css(".orders .filled")) == 1 and tab.bounding_box(css("#end")) == end
  tab.finger_up()
  expect saved_boards(tab) == [(-9, -6, 19, 12)]
}
