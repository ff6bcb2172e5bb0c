// Where notices go, so that they cover nothing that matters.
import test_tabs { BrowserTab, css, open_blank_tab, wait }
import ./testing/sawyer { full_plan, open_with }

with test_tabs

fn expect_notices_out_of_the_way(tab: BrowserTab, count: Int) {
  notices = tab.bounding_boxes(css(".toast, #notices"))
  expect notices.size == count
  for notice in notices {
    expect notice.x >= 0.0 and 0.0 <= notice.y <= 800.0 - notice.height
    expect notices.count(other => other.overlaps(notice)) == 1
    for part in [".tools", ".till"] { expect not notice.overlaps(tab.bounding_box(css(part))) }
  }
}

test "notices leave the tools, the total and Saw the log clear, even when there are several" {
  set_time_limit(240s)
  width = each(1280, 970, 768, 390)
  tab = open_blank_tab()
  if width < 970 { tab.add_touch_screen() }
  tab.resize(width, 800)
  tab.store(:local, "yard", `{"jobs":[[2]]}`)
  tab.visit("/")
  tab.click("Add Plank 18 × 4")
  expect_notices_out_of_the_way(tab, 1)
  tab.click("Saw the log")
  tab.click("Not yet")

  // Now a save fails, and two tools complain.
  tab.set_storage_full(true)
  for key in ["shift+up", "shift+up", "shift+up", "s"] { tab.press(key) }
  wait(500ms)
  expect_notices_out_of_the_way(tab, 4)
}

test "on a phone, notices keep clear of the tools wherever those are scrolled to" {
  set_time_limit(120s)
  tab = open_with(full_plan, is_phone: true)
  tab.set_storage_full(true)
  for key in ["n", "n", "shift+up"] { tab.press(key) }
  for _ in 0..4 {
    tab.scroll_by(css("html"), 0.0, 150.0)
    wait(3s)
    tab.tap("Split")
    wait(500ms)
    expect_notices_out_of_the_way(tab, 2)
  }

  expect 0.0 <= tab.bounding_box(css(".tools")).y < 30.0
}
