import test_tabs { css, open_tab }
import ./testing/hands { drag_on_end }
import ./testing/saved_text { open_old_save }
import ./testing/sawyer {
  chalk_four_boards, full_plan, open_with, plan_to_order, roll_to_order, saw_it,
}

with test_tabs

// The four boards come to 0.207 m³, and the log to 1.29. The fifth is Clear, but too short.
test "the receipt adds up the lumber, and leaves out the firewood" {
  set_time_limit(120s)
  tab = open_tab("/")
  chalk_four_boards(tab)
  drag_on_end(tab, (-4.0, 30.0), (4.0, 34.0))
  saw_it(tab)
  expect tab.texts(css("#total")) == ["$129"] and tab.texts(css("dd")) == ["4", "1", "16%"]
  expect tab.is_visible("Greenhorn") and tab.is_visible("$21 short of Apprentice")
  expect tab.texts(css(".lumber .grade"))[4] == "Firewood"
}

test "another log is pulled clean, and the sawn one can still be looked at" {
  set_time_limit(120s)
  tab = open_with(full_plan)
  expect tab.is_visible("Journeyman")
    and tab.attribute(css(".stars"), "aria-label") == "2 of 4 stars"
  saw_it(tab)
  tab.click("Pull another log")
  expect tab.is_visible("Walnut, no.") and tab.value("Log number") == "2"
  expect tab.texts(css("#total")) == ["$0"] and tab.is_disabled("Undo")
  tab.click("Previous log")
  expect tab.is_visible("Your larch fetched") and tab.texts(css("#total")) == ["$418"]
}

// Without its second board, the plan is a fence rail short. The rest fetch $16, $9 and $50.
test "the question and the receipt include the bonuses, and the receipt says where they're from" {
  set_time_limit(120s)
  tab = open_with(plan_to_order[..1] + plan_to_order[2..], roll: roll_to_order)
  tab.click("Saw the log")
  expect tab.has_text(css("dialog"), "3 boards, worth $170, including $95 in bonuses.")
  tab.click("Not yet")
  saw_it(tab)
  for _ in 0..2 {
    expect tab.texts(css("#total")) == ["$170"] and tab.is_visible("Apprentice")
    expect tab.texts(css(".account li")) == [
      "Lumber $75",
      "Bonuses $95",
      "A Fence rails $0 Missed: 1 board suits it",
      "B Cabinet sides $60 Filled by board 1",
      "C Mantelpiece $35 Filled by board 3",
    ]

    tab.reload()
  }
}

// A search found this plan for the first log. Its last board is the only one for a cabinet side.
const masters_plan: List<(Int, Int, Int, Int)> = [
  (-15, 10, 20, 7),
  (-2, 22, 25, 6),
  (-10, 18, 18, 3),
  (2, -12, 3, 17),
  (6, -12, 12, 29),
  (-26, -8, 6, 20),
  (-19, -12, 20, 21),
  (19, -13, 7, 32),
  (-13, -20, 27, 7),
  (27, -9, 3, 29),
]

test "Master sawyer needs all three orders, unless the log was sawn before there were any" {
  set_time_limit(120s)
  needs_orders = "Master sawyer needs all three orders."
  tab = open_with(masters_plan, roll: roll_to_order)
  expect tab.is_visible("Master sawyer") and not tab.is_visible(needs_orders)
  for label in ["Board 10, Wide plank 3 × 29", "Remove"] { tab.click(label) }
  expect tab.is_visible("Head sawyer") and tab.is_visible(needs_orders)
  saw_it(tab)
  expect tab.is_visible("Head sawyer") and tab.is_visible(needs_orders)
  tab.close()
  old_tab = open_old_save(masters_plan[..9], roll_to_order, is_sawn: true, browser: "old")
  expect old_tab.is_visible("Master sawyer") and old_tab.is_visible("There's no higher rank.")
}

test "after the last log, Pull another log goes round to the first that's still whole" {
  set_time_limit(120s)
  tab = open_with(plan_to_order, roll: roll_to_order)
  saw_it(tab)
  tab.type("Log number", "9999")
  tab.press("enter")
  tab.click("Add Beam 18 × 14")
  saw_it(tab)
  tab.click("Pull another log")
  expect tab.value("Log number") == "2"
}
