import json
import test_tabs { BrowserTab, becomes_true, css, open_tab, wait }
import ./rules/yard { Setup, Yard }
import ./testing/hands { Hand, spot_on_end }
import ./testing/sawyer { open_with, saved_boards, saved_job, saw_it }

with test_tabs

const refusal = "The plan has changed since you were asked, so the log wasn't sawn."

fn ask_to_saw() -> BrowserTab {
  tab = open_with([(-10, 0, 20, 4)])
  tab.click("Saw the log")
  tab
}

test "a no, Escape or a reload leaves the log whole, and keys don't reach it while it's asked" {
  set_time_limit(120s)
  tab = ask_to_saw()
  before = saved_job(tab)
  for key in ["]", "n", "delete"] { tab.press(key) }
  tab.click("Not yet")
  tab.click("Saw the log")
  tab.press("escape")
  tab.click("Saw the log")
  tab.reload()
  expect saved_job(tab) == before and not before.is_sawn and tab.is_visible("Saw the log")
}

test "a yes doesn't saw a plan that another tab has changed since the question" {
  set_time_limit(120s)
  tab = ask_to_saw()
  other = open_tab("/")
  other.click("Add Beam 18 × 14")
  wait(1s)
  tab.click("Saw it")
  expect not saved_job(tab).is_sawn and tab.is_visible(refusal)
  expect becomes_true(10s, () => not tab.is_visible(refusal))
  saw_it(tab)
  expect saved_job(tab).is_sawn and tab.count(css(".lumber li")) == 2
}

// A tab that's been frozen in the background doesn't hear what the others save.
fn save_unheard(tab: BrowserTab, setup: Setup, is_sawn: Bool) {
  var yard = Yard()
  yard.set_up(1, setup)
  if is_sawn { yard.saw(1, setup) }
  tab.store(:local, "yard", json.encode(yard), is_heard: false)
}

test "a yes doesn't saw a log that's been rolled without this tab hearing of it" {
  set_time_limit(120s)
  tab = ask_to_saw()
  save_unheard(tab, Setup { ..saved_job(tab).setup, roll: 90 }, is_sawn: false)
  tab.click("Saw it")
  expect not saved_job(tab).is_sawn and tab.is_visible(refusal) and tab.is_visible("90°")
}

test "a tab that hasn't heard that the log was sawn can't change it" {
  set_time_limit(120s)
  for label in ["Add Beam 18 × 14", "Wipe off"] {
    tab = open_with([(-10, 0, 20, 4)])
    save_unheard(tab, Setup { ..saved_job(tab).setup, roll: 90 }, is_sawn: true)
    sawn = saved_job(tab)
    tab.click(label)
    wait(1s)
    expect saved_job(tab) == sawn and tab.count(css(".lumber li")) == 1
    tab.close()
  }
}

test "if two tabs ask at once, the first yes saws the log and the second changes nothing" {
  set_time_limit(120s)
  tab = ask_to_saw()
  other = open_tab("/")
  other.click("Saw the log")
  tab.click("Saw it")
  wait(1s)
  other.click("Saw it")
  expect other.is_visible("This log has already been sawn, in another tab.")
  expect other.count(css(".lumber li")) == 1
  expect saved_job(tab).is_sawn and saved_boards(tab) == [(-10, 0, 20, 4)]
}

test "a drag that's under way when another tab saws the log doesn't reach the lumber" {
  set_time_limit(120s)
  tab = open_with([(-10, 0, 20, 4)])
  other = open_tab("/")
  Hand.mouse.hold(tab, spot_on_end(tab, 0.0, 2.0), spot_on_end(tab, 0.0, 26.0))
  expect tab.texts(css(".usable")) != ["400 cm"]
  saw_it(other)
  tab.pointer_up()
  expect saved_boards(tab) == [(-10, 0, 20, 4)]
  expect tab.texts(css(".lumber li p")) == other.texts(css(".lumber li p"))
  expect tab.has_text(css(".lumber li p"), "400 cm")
}
