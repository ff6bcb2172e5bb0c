import test_tabs { BrowserTab, css, open_blank_tab }
import ./testing/hands { Hand, Spot, spot_in, spot_on_end }
import ./testing/sawyer { open_with, plan_to_order, roll_to_order, saved_boards, saved_job, saw_it }

with test_tabs

const warning = "Some of your saved logs couldn't be read, so those are whole again."

const plank = `{"left":-10,"top":0,"width":20,"height":4}`

fn saved_log(number: Int, boards: Str, roll: Str = "30", is_sawn: Str = "true") -> Text {
  chalked = "\{\"roll\":{roll},\"plan\":\{\"boards\":[{boards}]}}"
  "[{number},\{\"setup\":{chalked},\"is_sawn\":{is_sawn},\"is_sawn_to_order\":false}]"
}

fn saved_yard(logs: [Text]) -> Text { "\{\"jobs\":[{logs.join(",")}]}" }

fn open_saved(text: Str) -> BrowserTab {
  tab = open_blank_tab()
  tab.store(:local, "yard", text)
  tab.visit("/")
  tab
}

test "a saved log that can't be read doesn't take a sawn one with it, and the page says so" {
  set_time_limit(120s)
  tab = open_saved(saved_yard([saved_log(1, plank), saved_log(2, "{plank},{plank}")]))
  expect tab.is_visible("Your larch fetched") and tab.is_visible(warning)
  tab.click("Next log")
  tab.click("Add Beam 18 × 14")
  expect saved_job(tab).is_sawn
}

test "whatever is wrong with a saved log, the others outlast the next save, and so does its text" {
  set_time_limit(120s)
  damaged = each(
    saved_log(2, `{"left":0,"top":0,"width":20.5,"height":4}`),
    saved_log(2, `{"left":40,"top":0,"width":20,"height":4}`),
    saved_log(2, `{"left":0,"top":0}`),
    saved_log(2, plank, roll: "360"),
    saved_log(2, plank, is_sawn: "7"),
    "[2]",
    "null",
  )

  (before, after) = (saved_log(3, plank), saved_log(4, plank, is_sawn: "false"))
  text = saved_yard([before, damaged, after])
  tab = open_saved(text)
  expect tab.is_visible(warning)
  tab.click("Add Beam 18 × 14")
  expect tab.stored(:local, "yard")?.starts_with("\{\"jobs\":[{before},{after},[1,") == true
  expect tab.stored_keys(:local).any(key => tab.stored(:local, key) == text)
}

test "the page warns of a save that can't be read at all, and not of one that's sound" {
  set_time_limit(120s)
  sound = saved_yard([saved_log(2, plank)])
  (text, is_damaged) = each((sound, false), (sound.first_bytes(40), true), ("7", true))
  expect open_saved(text).is_visible(warning) == is_damaged
}

// Each kind of drag, and the element that it begins on.
table Dragged | selector: Str {
  board       | "#end"
  dial        | "#end"
  stock       | ".rack button:last-child"
  slider      | "#roll"
}

fn Dragged.path(self, tab: BrowserTab) -> (Spot, Spot) {
  start = css(@selector)
  match self {
    :board => (spot_on_end(tab, 0.0, 2.0), spot_on_end(tab, 0.0, 25.0))
    :dial => (spot_on_end(tab, 0.0, -48.0), spot_on_end(tab, 48.0, 0.0))
    :stock => (spot_in(tab, start), spot_on_end(tab, 0.0, -20.0))
    :slider => (spot_in(tab, start, across: 0.3), spot_in(tab, start, across: 0.6))
  }
}

// A mouse button that comes up behind a menu sends no pointerup, and only loses its capture.
type Interruption = canceled_touch | unheard_release | key(Text)

fn sliders_and_tally(tab: BrowserTab) -> List<Text> { tab.texts(css("output, .tally td, #total")) }

test "however a drag is cut short, the page goes back to what's saved" {
  set_time_limit(240s)
  dragged = each(Dragged.all)
  interruption = each(Interruption.canceled_touch, :unheard_release, :key("escape"), :key("delete"))

  // The browser ends a slider's drag by itself then, as if the button had come up.
  if dragged == :slider and interruption == :unheard_release { return }
  tab = open_with([(-10, 0, 20, 4)], is_phone: true)
  tab.press("n")
  (saved_before, shown_before) = (saved_job(tab), sliders_and_tally(tab))
  (from, to) = dragged.path(tab)
  hand = if interruption == :canceled_touch { Hand.finger } else { Hand.mouse }
  hand.hold(tab, from, to)
  expect sliders_and_tally(tab) != shown_before
  match interruption {
    :canceled_touch => tab.cancel_touch()
    :unheard_release => tab.fire_event(css(dragged.selector), "lostpointercapture")
    :key(key) => {
      tab.press(key)
      tab.pointer_up()
    }
  }

  expect sliders_and_tally(tab) == shown_before and saved_job(tab) == saved_before
}

test "with storage full, a log is still sawn, with a notice, and is whole again after a reload" {
  set_time_limit(120s)
  tab = open_with(plan_to_order, roll: roll_to_order)
  tab.set_storage_full(true)
  saw_it(tab)
  expect tab.texts(css(".receipt #total")) == ["$234"]
  expect tab.has_text(css("#notices"), "couldn't be saved")
  tab.reload()
  expect tab.is_visible("Saw the log") and tab.texts(css("#total")) == ["$234"]
  expect saved_boards(tab) == plan_to_order
}
