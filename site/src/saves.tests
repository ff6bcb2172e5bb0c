import test_tabs { css, open_blank_tab, wait }
import ./testing/saved_text { open_old_save, open_saved, saved_board, saved_log, saved_yard }
import ./testing/sawyer {
  full_plan, open_with, plan_to_order, roll_to_order, saved_boards, saved_job, saw_it,
}

with test_tabs

const warning = "Some of your saved logs couldn't be read, so those are whole again."

const plank = saved_board((-10, 0, 20, 4))

test "a saved log that can't be read doesn't take a sawn one with it, and the page says so" {
  set_time_limit(120s)
  tab = open_saved(saved_yard([saved_log(1, plank), saved_log(2, "{plank},{plank}")]))
  expect tab.is_visible("Your larch fetched") and tab.is_visible(warning)
  tab.click("Next log")
  tab.click("Add Beam 18 × 14")
  expect saved_job(tab).is_sawn
}

test "whatever is wrong with a saved log, the others outlast the next save, and so does its text" {
  set_time_limit(120s)
  damaged = each(
    saved_log(2, `{"left":0,"top":0,"width":20.5,"height":4}`),
    saved_log(2, `{"left":40,"top":0,"width":20,"height":4}`),
    saved_log(2, `{"left":0,"top":0}`),
    saved_log(2, plank, roll: "360"),
    saved_log(2, plank, is_sawn: "7"),
    "[2]",
    "null",
  )

  (before, after) = (saved_log(3, plank), saved_log(4, plank, is_sawn: "false"))
  text = saved_yard([before, damaged, after])
  tab = open_saved(text)
  expect tab.is_visible(warning)
  tab.click("Add Beam 18 × 14")
  expect tab.stored(:local, "yard")?.starts_with("\{\"jobs\":[{before},{after},[1,") == true
  expect tab.stored_keys(:local).any(key => tab.stored(:local, key) == text)
}

test "the page warns of a save that can't be read at all, and not of one that's sound" {
  set_time_limit(120s)
  sound = saved_yard([saved_log(2, plank)])
  (text, is_damaged) = each((sound, false), (sound.first_bytes(40), true), ("7", true))
  expect open_saved(text).is_visible(warning) == is_damaged
}

test "with storage full, a log is still sawn, with a notice, and is whole again after a reload" {
  set_time_limit(120s)
  tab = open_with(plan_to_order, roll: roll_to_order)
  tab.set_storage_full(true)
  saw_it(tab)
  expect tab.texts(css(".receipt #total")) == ["$234"]
  expect tab.has_text(css("#notices"), "couldn't be saved")
  tab.reload()
  expect tab.is_visible("Saw the log") and tab.texts(css("#total")) == ["$234"]
  expect saved_boards(tab) == plan_to_order
}

test "the page still works if what was saved is damaged, or nothing more can be saved" {
  set_time_limit(120s)
  tab = open_blank_tab()
  tab.store(:local, "yard", "\{\"jobs\": 7}")
  tab.store(:local, "log", "0")
  tab.set_storage_full(true)
  tab.visit("/")
  tab.click("Add Beam 18 × 14")
  tab.click("Add Plank 18 × 4")
  saw_it(tab)
  expect tab.value("Log number") == "1" and tab.count(css(".lumber li")) == 2
}

// This is written out, and not encoded here, since it stands for what's in players' browsers.
const saved_by_the_first_release = `{"jobs":[`
  + `[4099,{"setup":{"roll":301,"plan":{"boards":[`
  + `{"left":-9,"top":-9,"width":18,"height":14},{"left":-13,"top":16,"width":26,"height":4}`
  + `]}},"is_sawn":true}],`
  + `[9998,{"setup":{"roll":125,"plan":{"boards":[`
  + `{"left":0,"top":-28,"width":22,"height":6},{"left":-4,"top":-12,"width":7,"height":25}`
  + `]}},"is_sawn":true}]]}`

test "logs that were sawn under the first release still give the same lumber" {
  set_time_limit(120s)
  tab = open_blank_tab()
  tab.store(:local, "yard", saved_by_the_first_release)
  tab.store(:local, "log", "9998")
  tab.visit("/")
  expect tab.is_visible("Your oak fetched") and tab.texts(css(".lumber .price")) == ["$6", "$21"]
  expect tab.texts(css(".lumber li p"))
    == ["Common 166 cm, 1 sound and 1 dead knot", "Rustic 400 cm, 4 sound and 4 dead knots"]

  tab.type("Log number", "4099")
  tab.press("enter")
  expect tab.is_visible("Your cherry fetched")
    and tab.texts(css(".lumber .price")) == ["$55", "$12"]
  expect tab.texts(css(".lumber li p"))
    == ["Rustic 400 cm, 1 sound and 3 dead knots", "Rustic 400 cm, 2 sound and 3 dead knots"]
}

// The second plan would earn $150 in bonuses, if its log had orders.
test "a log that was sawn before there were orders keeps its receipt, whatever is sawn later" {
  set_time_limit(120s)
  (boards, roll, total, rank) =
    each((full_plan, 0, "$418", "Journeyman"), (plan_to_order, roll_to_order, "$84", "Greenhorn"))
  tab = open_old_save(boards, roll, is_sawn: true)
  expect tab.texts(css("#total")) == [total] and tab.is_visible(rank)
  expect tab.count(css(".order-tag, .account")) == 0
  expect not tab.is_visible("See the old sawyer's plan")
  receipt = tab.texts(css(".receipt"))
  for label in ["Pull another log", "Add Beam 18 × 14"] { tab.click(label) }
  saw_it(tab)
  tab.reload()
  expect tab.is_visible("Bonuses") and tab.is_visible("See the old sawyer's plan")
  tab.click("Previous log")
  expect tab.texts(css(".receipt")) == receipt
}

test "a log that was saved unsawn keeps its plan, and gains orders" {
  set_time_limit(120s)
  tab = open_old_save(full_plan, 0, is_sawn: false)
  expect tab.count(css(".row-link")) == 13 and tab.texts(css("#total")) == ["$418"]
  expect tab.texts(css(".purpose")) == ["A Fence rails", "B Cabinet sides", "C Mantelpiece"]
}

test "a log keeps its bonuses when a tab that's running the first release saves over it" {
  set_time_limit(120s)
  tab = open_with(plan_to_order, roll: roll_to_order)
  saw_it(tab)
  text = tab.stored(:local, "yard") else panic("the log was saved")
  as_first_released = text.replace(`,"is_sawn_to_order":true`, "")
  expect as_first_released != text
  tab.store(:local, "yard", as_first_released)
  wait(1s)
  expect tab.texts(css("#total")) == ["$234"]
  tab.reload()
  expect tab.texts(css("#total")) == ["$234"] and tab.is_visible("See the old sawyer's plan")
}

test "a log keeps its bonuses if only the yard was saved" {
  set_time_limit(120s)
  tab = open_with(plan_to_order, roll: roll_to_order)
  saw_it(tab)
  tab.store(:local, "sawn_to_order", none)
  tab.reload()
  expect tab.texts(css("#total")) == ["$234"]
}
