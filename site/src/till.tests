import test_tabs { BrowserTab, becomes_true, css, open_tab, wait }
import ./rules/yard { Setup }
import ./testing/sawyer { open_with, save_unheard, saved_boards, saved_job, saw_it }

with test_tabs

const refusal = "The plan has changed since you were asked, so the log wasn't sawn."

fn ask_to_saw() -> BrowserTab {
  tab = open_with([(-10, 0, 20, 4)])
  tab.click("Saw the log")
  tab
}

test "a no, Escape or a reload leaves the log whole, and keys don't reach it while it's asked" {
  set_time_limit(120s)
  tab = ask_to_saw()
  before = saved_job(tab)
  for key in ["]", "n", "delete"] { tab.press(key) }
  tab.click("Not yet")
  tab.click("Saw the log")
  tab.press("escape")
  tab.click("Saw the log")
  tab.reload()
  expect saved_job(tab) == before and not before.is_sawn and tab.is_visible("Saw the log")
}

test "a yes doesn't saw a plan that another tab has changed since the question" {
  set_time_limit(120s)
  tab = ask_to_saw()
  other = open_tab("/")
  other.click("Add Beam 18 × 14")
  wait(1s)
  tab.click("Saw it")
  expect not saved_job(tab).is_sawn and tab.is_visible(refusal)
  expect becomes_true(10s, () => not tab.is_visible(refusal))
  saw_it(tab)
  expect saved_job(tab).is_sawn and tab.count(css(".lumber li")) == 2
}

test "a yes doesn't saw a log that's been rolled without this tab hearing of it" {
  set_time_limit(120s)
  tab = ask_to_saw()
  save_unheard(tab, Setup { ..saved_job(tab).setup, roll: 90 }, is_sawn: false)
  tab.click("Saw it")
  expect not saved_job(tab).is_sawn and tab.is_visible(refusal) and tab.is_visible("90°")
}

test "if two tabs ask at once, the first yes saws the log and the second changes nothing" {
  set_time_limit(120s)
  tab = ask_to_saw()
  other = open_tab("/")
  other.click("Saw the log")
  tab.click("Saw it")
  wait(1s)
  other.click("Saw it")
  expect other.is_visible("This log has already been sawn, in another tab.")
  expect other.count(css(".lumber li")) == 1
  expect saved_job(tab).is_sawn and saved_boards(tab) == [(-10, 0, 20, 4)]
}
