// What one tab's saves do to another. till.tests has those that come while it's asking.
import test_tabs { css, open_tab, wait }
import ./rules/yard { Setup }
import ./testing/hands { Hand, drag_on_end, spot_on_end }
import ./testing/sawyer {
  open_with, plan_to_order, roll_to_order, save_unheard, saved_boards, saved_job, saved_setup,
  saw_it, setup_of,
}

with test_tabs

test "each tab has its own log, and a reload goes to the one that was last opened in any" {
  set_time_limit(120s)
  tab = open_with(plan_to_order, roll: roll_to_order)
  other = open_tab("/")
  for _ in 0..2 { other.click("Next log") }
  wait(1s)
  expect tab.value("Log number") == "1" and tab.texts(css("#total")) == ["$234"]
  tab.reload()
  expect tab.value("Log number") == "3"
  expect saved_setup(tab) == setup_of(plan_to_order, roll_to_order)
}

test "another tab's change calls off a drag, and can't be undone from this one" {
  (tab, other) = (open_tab("/"), open_tab("/"))
  drag_on_end(tab, (0.0, 0.0), (8.0, 4.0))
  Hand.mouse.hold(tab, spot_on_end(tab, 4.0, 2.0), spot_on_end(tab, 10.0, 10.0))
  wait(1s)
  other.click("Wipe off")
  wait(1s)
  tab.pointer_up()
  expect saved_boards(tab) == [] and tab.is_disabled("Undo")
}

test "a drag that's under way when another tab saws the log doesn't reach the lumber" {
  set_time_limit(120s)
  tab = open_with([(-10, 0, 20, 4)])
  other = open_tab("/")
  Hand.mouse.hold(tab, spot_on_end(tab, 0.0, 2.0), spot_on_end(tab, 0.0, 26.0))
  expect tab.texts(css(".usable")) != ["400 cm"]
  saw_it(other)
  tab.pointer_up()
  expect saved_boards(tab) == [(-10, 0, 20, 4)]
  expect tab.texts(css(".lumber li p")) == other.texts(css(".lumber li p"))
  expect tab.has_text(css(".lumber li p"), "400 cm")
}

test "a tab that hasn't heard that the log was sawn can't change it" {
  set_time_limit(120s)
  for label in ["Add Beam 18 × 14", "Wipe off"] {
    tab = open_with([(-10, 0, 20, 4)])
    save_unheard(tab, Setup { ..saved_job(tab).setup, roll: 90 }, is_sawn: true)
    sawn = saved_job(tab)
    tab.click(label)
    wait(1s)
    expect saved_job(tab) == sawn and tab.count(css(".lumber li")) == 1
    tab.close()
  }
}
