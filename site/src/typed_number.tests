// A log's number that's typed, and what the next key or press does with it.
import test_tabs { BrowserTab, css, open_tab }
import ./rules/yard { Job }
import ./testing/hands { Hand, Spot, spot_in, spot_on_end }
import ./testing/sawyer { open_two_logs, plan_to_order, saved_boards, saved_job }

with test_tabs

fn both_jobs(tab: BrowserTab) -> (Job, Job) { (saved_job(tab), saved_job(tab, number: 2)) }

test "a log can be called for by its number, if there's such a log" {
  tab = open_tab("/")
  for typed in ["9999", "0", "10000", "oak", ""] {
    tab.type("Log number", typed)
    tab.press("enter")
    expect tab.value("Log number") == "9999" and tab.is_disabled("Next log")
  }

  expect tab.is_visible("Logs are numbered from 1 to 9999.")
}

test "once log 2's number is typed, Saw the log only opens it, and then asks about it by number" {
  set_time_limit(120s)
  hand = each(Hand.all)
  tab = open_two_logs(hand)
  before = both_jobs(tab)
  tab.type("Log number", "2")
  hand.tap(tab, spot_in(tab, "Saw the log"))
  expect tab.texts(css("#total")) == ["$22"] and tab.count(css("dialog")) == 0
  expect both_jobs(tab) == before
  hand.tap(tab, spot_in(tab, "Saw the log"))
  expect tab.is_visible("Saw log 2?") and tab.has_text(css("dialog"), "1 board, worth $22")
}

test "once log 2's number is typed, Wipe off or a drag only opens it" {
  set_time_limit(120s)
  (hand, is_drag) = (each(Hand.all), each(false, true))
  tab = open_two_logs(hand)
  before = both_jobs(tab)
  tab.type("Log number", "2")
  if is_drag {
    hand.drag(tab, spot_on_end(tab, 12.0, -2.0), spot_on_end(tab, 12.0, 8.0))
  } else {
    hand.tap(tab, spot_in(tab, "Wipe off"))
  }

  expect tab.texts(css("#total")) == ["$22"] and both_jobs(tab) == before
}

test "if what's typed is no log's number, Saw the log says so, and asks about the one that's open" {
  set_time_limit(120s)
  tab = open_two_logs(:mouse)
  tab.type("Log number", "0")
  tab.click("Saw the log")
  expect tab.is_visible("Logs are numbered from 1 to 9999.") and tab.value("Log number") == "1"
  expect tab.is_visible("Saw log 1?") and tab.has_text(css("dialog"), "4 boards, worth $234")
}

fn call_for(tab: BrowserTab, number: Int) {
  tab.type("Log number", "{number}")
  tab.press("enter")
}

// Goes back to log 1, and picks a board so that its tools show.
fn back_to_first_log(tab: BrowserTab) {
  call_for(tab, 1)
  tab.press_in(css("#end"), "n")
}

// The middle of everything in sight that could be pressed, and of the title.
fn spots_to_press(tab: BrowserTab) -> List<Spot> {
  till = tab.bounding_box(css(".till"))
  boxes = tab.bounding_boxes(css("h1, canvas, button, main input")).filter(box => box.y < till.y)
  boxes.map(box => (box.x + box.width / 2.0, box.y + box.height / 2.0))
    + [spot_in(tab, "Saw the log")]
}

test "once another log's number is typed, a press anywhere else does just what Enter does" {
  set_time_limit(240s)
  (hand, is_drag) = (each(Hand.all), each(false, true))
  tab = open_two_logs(hand)
  before = both_jobs(tab)
  call_for(tab, 2)
  after_enter = tab.screen()
  back_to_first_log(tab)
  spots = spots_to_press(tab)
  expect spots.size > 25
  for spot in spots {
    tab.type("Log number", "2")
    if is_drag { hand.drag(tab, spot, (spot.0 + 15.0, spot.1)) } else { hand.tap(tab, spot) }
    expect both_jobs(tab) == before and tab.screen() == after_enter
    back_to_first_log(tab)
  }
}

test "text that names no other log is put right by any press, which then does its usual work" {
  set_time_limit(120s)
  hand = each(Hand.all)
  (typed, complaints) = each(("0", 1), ("oak", 1), ("", 1), (" 01", 0))
  tab = open_two_logs(hand)
  tab.press("n")
  tab.type("Log number", typed)
  hand.tap(tab, spot_in(tab, "Remove"))
  expect tab.value("Log number") == "1" and saved_boards(tab) == plan_to_order[1..]
  expect tab.count(css(".toast")) == complaints
  tab.type("Log number", typed)
  hand.drag(tab, spot_on_end(tab, 12.0, -2.0), spot_on_end(tab, 12.0, 8.0))
  expect tab.value("Log number") == "1" and saved_boards(tab)[2] == (3, 2, 19, 12)
}
