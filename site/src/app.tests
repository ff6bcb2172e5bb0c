import test_tabs { BrowserTab, css, open_blank_tab, open_tab, wait }
import ./testing/hands { Hand, spot_in, spot_on_end }
import ./testing/sawyer { full_plan, open_with, plan_to_split, roll_to_order, saved_boards, saw_it }

with test_tabs

test "the help gives the prices and the orders' rules, and keys that are pressed in it don't reach the log" {
  set_time_limit(120s)
  tab = open_with([(0, 0, 20, 4)])
  tab.press("n")
  tab.click("Rules and prices")
  expect tab.texts(css(".help tbody td:nth-child(3)")) == ["$2,000", "$1,500", "$1,100", "$700"]
  expect tab.texts(css(".help tbody td:last-child")) == ["$300", "$250", "$550", "$100"]
  expect tab.has_text(css(".help"), "is paid only when an order has all its boards")
  expect tab.has_text(css(".help"), "saws the picked board's thickness down the middle")
  expect tab.has_text(css(".help .shortcuts"), "Split the board")
  tab.press("delete")
  tab.press("escape")
  expect not tab.is_visible("How to saw a log") and saved_boards(tab).size == 1
}

test "the bench and the lumber both fit a phone" {
  set_time_limit(120s)
  tab = open_with(full_plan)
  tab.resize(360, 740)
  tab.press("n")
  expect not tab.overflows_horizontally(css("html"))
    and not tab.overflows_horizontally(css(".tally"))
  expect not tab.overflows_horizontally(css(".till"))
  saw_it(tab)
  expect not tab.overflows_horizontally(css("html"))
}

test "nothing that's clicked or typed at random makes the page panic" {
  set_time_limit(240s)
  tab = open_tab("/")
  tab.set_reduced_motion(true)
  tab.run_random_steps(50)
}

fn expect_all_on_first_screen(tab: BrowserTab) {
  var bottom = 0.0
  for part in ["#top", ".orders", ".rack", "#end", "#roll", ".inspector", ".till"] {
    box = tab.bounding_box(css(part))
    expect box.y >= bottom - 0.5
    bottom = box.y + box.height
  }

  expect bottom <= 800.5 and tab.bounding_box(css("#end")).width > 330.0
  expect not tab.overflows_horizontally(css("html"))
    and not tab.overflows_horizontally(css(".tools"))
}

// The last board is as thick as two of the orders and suits neither, so there's much to say of it.
test "a phone's first screen has the orders, the end, the picked board's tools and the total" {
  set_time_limit(120s)
  tab = open_with(full_plan + [(16, 10, 3, 14)], is_phone: true)
  for _ in 0..14 { tab.press("n") }
  expect tab.count(css(".misfit")) == 2 and tab.bounding_box(css("#top")).height < 90.0
  expect_all_on_first_screen(tab)
}

test "on a phone, a tap splits a board, with everything on the first screen before and after" {
  set_time_limit(120s)
  tab = open_with(plan_to_split, roll: roll_to_order, is_phone: true)
  Hand.finger.tap(tab, spot_on_end(tab, -2.0, -2.0), slip: (0.0, 0.0))
  expect_all_on_first_screen(tab)
  tab.tap("Split")
  expect_all_on_first_screen(tab)
  expect saved_boards(tab) == [(-5, -9, 3, 15), (23, -16, 3, 28), (3, -8, 19, 12), (-1, -9, 3, 15)]
  expect tab.texts(css("#total")) == ["$234"]
}

test "the picked board's tools keep to one row, on a small phone and in the narrowest side panel" {
  set_time_limit(120s)
  width = each(360, 970)
  tab = open_with(full_plan, is_phone: width == 360)
  tab.resize(width, 800)
  tab.click("Board 10, Plank 18 × 5")
  expect tab.bounding_box(css(".tools")).height < 50.0
}

test "on a phone, a finger can drag an order onto the log, and the end holds still meanwhile" {
  set_time_limit(120s)
  tab = open_with([], is_phone: true)
  end = tab.bounding_box(css("#end"))
  order = spot_in(tab, css(".orders button:last-of-type"))
  Hand.finger.hold(tab, order, spot_on_end(tab, 0.0, 0.0))
  expect tab.count(css(".orders .filled")) == 1 and tab.bounding_box(css("#end")) == end
  tab.finger_up()
  expect saved_boards(tab) == [(-9, -6, 19, 12)]
}

fn expect_notices_out_of_the_way(tab: BrowserTab, count: Int) {
  notices = tab.bounding_boxes(css(".toast, #notices"))
  expect notices.size == count
  for notice in notices {
    expect notice.x >= 0.0 and 0.0 <= notice.y <= 800.0 - notice.height
    expect notices.count(other => other.overlaps(notice)) == 1
    for part in [".tools", ".till"] { expect not notice.overlaps(tab.bounding_box(css(part))) }
  }
}

test "notices leave the tools, the total and Saw the log clear, even when there are several" {
  set_time_limit(240s)
  width = each(1280, 970, 768, 390)
  tab = open_blank_tab()
  if width < 970 { tab.add_touch_screen() }
  tab.resize(width, 800)
  tab.store(:local, "yard", `{"jobs":[[2]]}`)
  tab.visit("/")
  tab.click("Add Plank 18 × 4")
  expect_notices_out_of_the_way(tab, 1)
  tab.click("Saw the log")
  tab.click("Not yet")

  // Now a save fails, and two tools complain.
  tab.set_storage_full(true)
  for key in ["shift+up", "shift+up", "shift+up", "s"] { tab.press(key) }
  wait(500ms)
  expect_notices_out_of_the_way(tab, 4)
}

test "on a phone, notices keep clear of the tools wherever those are scrolled to" {
  set_time_limit(120s)
  tab = open_with(full_plan, is_phone: true)
  tab.set_storage_full(true)
  for key in ["n", "n", "shift+up"] { tab.press(key) }
  for _ in 0..4 {
    tab.scroll_by(css("html"), 0.0, 150.0)
    wait(3s)
    tab.tap("Split")
    wait(500ms)
    expect_notices_out_of_the_way(tab, 2)
  }

  expect 0.0 <= tab.bounding_box(css(".tools")).y < 30.0
}
