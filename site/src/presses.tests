import test_tabs { BrowserTab, css, wait }
import ./rules/yard { Job, Yard }
import ./sawyer {
  Hand, middle_of, open_yard, plan_to_order, roll_to_order, saved_job, setup_of, spot_on_end,
}

with test_tabs

// Log 1 is showing, on a phone for a finger and on a desktop for a mouse.
fn open_two_logs(hand: Hand) -> BrowserTab {
  var yard = Yard()
  yard.set_up(1, setup_of(plan_to_order, roll_to_order))
  yard.set_up(2, setup_of([(0, 0, 10, 10)], 20))
  open_yard(yard, is_phone: hand == :finger)
}

fn both_jobs(tab: BrowserTab) -> (Job, Job) { (saved_job(tab), saved_job(tab, number: 2)) }

test "once log 2's number is typed, Saw the log only opens it, and then asks about it by number" {
  set_time_limit(120s)
  hand = each(Hand.all)
  tab = open_two_logs(hand)
  before = both_jobs(tab)
  tab.type("Log number", "2")
  hand.tap(tab, middle_of(tab, "Saw the log"))
  expect tab.texts(css("#total")) == ["$22"] and tab.count(css("dialog")) == 0
  expect both_jobs(tab) == before
  hand.tap(tab, middle_of(tab, "Saw the log"))
  expect tab.is_visible("Saw log 2?") and tab.has_text(css("dialog"), "1 board, worth $22")
}

test "once log 2's number is typed, Wipe off or a drag only opens it" {
  set_time_limit(120s)
  (hand, is_drag) = (each(Hand.all), each(false, true))
  tab = open_two_logs(hand)
  before = both_jobs(tab)
  tab.type("Log number", "2")
  if is_drag {
    hand.drag(tab, spot_on_end(tab, 12.0, -2.0), spot_on_end(tab, 12.0, 8.0))
  } else {
    hand.tap(tab, middle_of(tab, "Wipe off"))
  }

  expect tab.texts(css("#total")) == ["$22"] and both_jobs(tab) == before
}

test "if what's typed is no log's number, Saw the log says so, and asks about the one that's open" {
  set_time_limit(120s)
  tab = open_two_logs(:mouse)
  tab.type("Log number", "0")
  tab.click("Saw the log")
  expect tab.is_visible("Logs are numbered from 1 to 9999.") and tab.value("Log number") == "1"
  expect tab.is_visible("Saw log 1?") and tab.has_text(css("dialog"), "4 boards, worth $234")
}
