import test_tabs { BrowserTab, css, open_blank_tab }
import ./sawyer { open_with, plan_to_order, roll_to_order, saved_boards, saved_job, saw_it }

with test_tabs

const warning = "Some of your saved logs couldn't be read, so those are whole again."

const plank = `{"left":-10,"top":0,"width":20,"height":4}`

fn saved_log(number: Int, boards: Str, roll: Str = "30", is_sawn: Str = "true") -> Text {
  chalked = "\{\"roll\":{roll},\"plan\":\{\"boards\":[{boards}]}}"
  "[{number},\{\"setup\":{chalked},\"is_sawn\":{is_sawn},\"is_sawn_to_order\":false}]"
}

fn saved_yard(logs: [Text]) -> Text { "\{\"jobs\":[{logs.join(",")}]}" }

fn open_saved(text: Str) -> BrowserTab {
  tab = open_blank_tab()
  tab.store(:local, "yard", text)
  tab.visit("/")
  tab
}

test "a saved log that can't be read doesn't take a sawn one with it, and the page says so" {
  set_time_limit(120s)
  tab = open_saved(saved_yard([saved_log(1, plank), saved_log(2, "{plank},{plank}")]))
  expect tab.is_visible("Your larch fetched") and tab.is_visible(warning)
  tab.click("Next log")
  tab.click("Add Beam 18 × 14")
  expect saved_job(tab).is_sawn
}

test "whatever is wrong with a saved log, the others outlast the next save, and so does its text" {
  set_time_limit(120s)
  damaged = each(
    saved_log(2, `{"left":0,"top":0,"width":20.5,"height":4}`),
    saved_log(2, `{"left":40,"top":0,"width":20,"height":4}`),
    saved_log(2, `{"left":0,"top":0}`),
    saved_log(2, plank, roll: "360"),
    saved_log(2, plank, is_sawn: "7"),
    "[2]",
    "null",
  )

  (before, after) = (saved_log(3, plank), saved_log(4, plank, is_sawn: "false"))
  text = saved_yard([before, damaged, after])
  tab = open_saved(text)
  expect tab.is_visible(warning)
  tab.click("Add Beam 18 × 14")
  expect tab.stored(:local, "yard")?.starts_with("\{\"jobs\":[{before},{after},[1,") == true
  expect tab.stored_keys(:local).any(key => tab.stored(:local, key) == text)
}

test "the page warns of a save that can't be read at all, and not of one that's sound" {
  set_time_limit(120s)
  sound = saved_yard([saved_log(2, plank)])
  (text, is_damaged) = each((sound, false), (sound.first_bytes(40), true), ("7", true))
  expect open_saved(text).is_visible(warning) == is_damaged
}

// A point on an element, as shares of its width and height.
data Spot { selector: Text, across: F64 = 0.5, down: F64 = 0.5 }

fn Spot.pixels(self, tab: BrowserTab) -> (F64, F64) {
  box = tab.bounding_box(css(@selector))
  (@across * box.width, @down * box.height)
}

// A mouse button that comes up behind a menu sends no pointerup, and only loses its capture.
type Interruption = canceled_touch | unheard_release | key(Text)

fn figures(tab: BrowserTab) -> List<Text> { tab.texts(css("output, .tally td, #total")) }

test "however a drag is cut short, the page goes back to what's saved" {
  set_time_limit(240s)
  (from, to) = each(
    (Spot { selector: "#end", down: 0.52 }, Spot { selector: "#end", down: 0.75 }),
    (Spot { selector: "#end", down: 0.02 }, Spot { selector: "#end", across: 0.98 }),
    (Spot { selector: ".rack button:last-child" }, Spot { selector: "#end", down: 0.3 }),
    (Spot { selector: "#roll", across: 0.3 }, Spot { selector: "#roll", across: 0.6 }),
  )

  interruption = each(Interruption.canceled_touch, :unheard_release, :key("escape"), :key("delete"))

  // The browser ends a slider's drag by itself then, as if the button had come up.
  if from.selector == "#roll" and interruption == :unheard_release { return }
  tab = open_with([(-10, 0, 20, 4)], is_phone: true)
  tab.press("n")
  (saved_before, shown_before) = (saved_job(tab), figures(tab))
  ((from_x, from_y), (to_x, to_y)) = (from.pixels(tab), to.pixels(tab))
  if interruption == :canceled_touch {
    tab.finger_down(css(from.selector), from_x, from_y)
    tab.finger_move(css(to.selector), to_x, to_y)
  } else {
    tab.point_at(css(from.selector), from_x, from_y)
    tab.pointer_down()
    tab.point_at(css(to.selector), to_x, to_y)
  }

  expect figures(tab) != shown_before
  match interruption {
    :canceled_touch => tab.cancel_touch()
    :unheard_release => tab.fire_event(css(from.selector), "lostpointercapture")
    :key(key) => {
      tab.press(key)
      tab.pointer_up()
    }
  }

  expect figures(tab) == shown_before and saved_job(tab) == saved_before
}

test "with storage full, a log is still sawn, with a notice, and is whole again after a reload" {
  set_time_limit(120s)
  tab = open_with(plan_to_order, roll: roll_to_order)
  tab.set_storage_full(true)
  saw_it(tab)
  expect tab.texts(css(".receipt #total")) == ["$234"]
  expect tab.has_text(css("#notices"), "couldn't be saved")
  tab.reload()
  expect tab.is_visible("Saw the log") and tab.texts(css("#total")) == ["$234"]
  expect saved_boards(tab) == plan_to_order
}
