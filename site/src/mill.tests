import test_tabs { BrowserTab, open_blank_tab }
import ./sawyer { saved_job }

with test_tabs

const warning = "Some of your saved logs couldn't be read, so those are whole again."

const plank = `{"left":-10,"top":0,"width":20,"height":4}`

fn saved_log(number: Int, boards: Str, roll: Str = "30", is_sawn: Str = "true") -> Text {
  chalked = "\{\"roll\":{roll},\"plan\":\{\"boards\":[{boards}]}}"
  "[{number},\{\"setup\":{chalked},\"is_sawn\":{is_sawn}}]"
}

fn saved_yard(logs: [Text]) -> Text { "\{\"jobs\":[{logs.join(",")}]}" }

fn open_saved(text: Str) -> BrowserTab {
  tab = open_blank_tab()
  tab.store(:local, "yard", text)
  tab.visit("/")
  tab
}

test "a saved log that can't be read doesn't take a sawn one with it, and the page says so" {
  set_time_limit(120s)
  tab = open_saved(saved_yard([saved_log(1, plank), saved_log(2, "{plank},{plank}")]))
  expect tab.is_visible("Your larch fetched") and tab.is_visible(warning)
  tab.click("Next log")
  tab.click("Add Beam 18 × 14")
  expect saved_job(tab).is_sawn
}

test "whatever is wrong with a saved log, the others outlast the next save, and so does its text" {
  set_time_limit(120s)
  damaged = each(
    saved_log(2, `{"left":0,"top":0,"width":20.5,"height":4}`),
    saved_log(2, `{"left":40,"top":0,"width":20,"height":4}`),
    saved_log(2, `{"left":0,"top":0}`),
    saved_log(2, plank, roll: "360"),
    saved_log(2, plank, is_sawn: "7"),
    "[2]",
    "null",
  )

  (before, after) = (saved_log(3, plank), saved_log(4, plank, is_sawn: "false"))
  text = saved_yard([before, damaged, after])
  tab = open_saved(text)
  expect tab.is_visible(warning)
  tab.click("Add Beam 18 × 14")
  expect tab.stored(:local, "yard")?.starts_with("\{\"jobs\":[{before},{after},[1,") == true
  expect tab.stored_keys(:local).any(key => tab.stored(:local, key) == text)
}

test "the page warns of a save that can't be read at all, and not of one that's sound" {
  set_time_limit(120s)
  sound = saved_yard([saved_log(2, plank)])
  (text, is_damaged) = each((sound, false), (sound.first_bytes(40), true), ("7", true))
  expect open_saved(text).is_visible(warning) == is_damaged
}
