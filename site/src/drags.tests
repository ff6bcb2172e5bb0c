import test_tabs { BrowserTab, css, open_blank_tab, open_tab }
import ./testing/hands { Hand, Spot, drag_on_end, spot_in, spot_on_end }
import ./testing/sawyer { open_with, saved_boards, saved_job, saw_it }

with test_tabs

// Each kind of drag, and the element that it begins on.
table Dragged | selector: Str {
  board       | "#end"
  dial        | "#end"
  stock       | ".rack button:last-child"
  slider      | "#roll"
}

fn Dragged.path(self, tab: BrowserTab) -> (Spot, Spot) {
  start = css(@selector)
  match self {
    :board => (spot_on_end(tab, 0.0, 2.0), spot_on_end(tab, 0.0, 25.0))
    :dial => (spot_on_end(tab, 0.0, -48.0), spot_on_end(tab, 48.0, 0.0))
    :stock => (spot_in(tab, start), spot_on_end(tab, 0.0, -20.0))
    :slider => (spot_in(tab, start, across: 0.3), spot_in(tab, start, across: 0.6))
  }
}

// A mouse button that comes up behind a menu sends no pointerup, and only loses its capture.
type Interruption = canceled_touch | unheard_release | key(Text)

fn sliders_and_tally(tab: BrowserTab) -> List<Text> { tab.texts(css("output, .tally td, #total")) }

test "however a drag is cut short, the page goes back to what's saved" {
  set_time_limit(240s)
  dragged = each(Dragged.all)
  interruption = each(Interruption.canceled_touch, :unheard_release, :key("escape"), :key("delete"))

  // The browser ends a slider's drag by itself then, as if the button had come up.
  if dragged == :slider and interruption == :unheard_release { return }
  tab = open_with([(-10, 0, 20, 4)], is_phone: true)
  tab.press("n")
  (saved_before, shown_before) = (saved_job(tab), sliders_and_tally(tab))
  (from, to) = dragged.path(tab)
  hand = if interruption == :canceled_touch { Hand.finger } else { Hand.mouse }
  hand.hold(tab, from, to)
  expect sliders_and_tally(tab) != shown_before
  match interruption {
    :canceled_touch => tab.cancel_touch()
    :unheard_release => tab.fire_event(css(dragged.selector), "lostpointercapture")
    :key(key) => {
      tab.press(key)
      tab.pointer_up()
    }
  }

  expect sliders_and_tally(tab) == shown_before and saved_job(tab) == saved_before
}

test "a second finger doesn't take over a drag, and a touch that's canceled leaves no board" {
  set_time_limit(120s)
  tab = open_blank_tab()
  tab.add_touch_screen()
  tab.visit("/")
  hand = Hand.finger
  hand.hold(tab, spot_on_end(tab, -10.0, 0.0), spot_on_end(tab, 10.0, 4.0))
  hand.press(tab, spot_on_end(tab, 0.0, -20.0), finger: 2)
  hand.move_to(tab, spot_on_end(tab, 10.0, -10.0), finger: 2)
  hand.lift(tab, finger: 2)
  hand.lift(tab)
  expect saved_boards(tab) == [(-10, 0, 20, 4)]
  hand.hold(tab, spot_on_end(tab, -10.0, 10.0), spot_on_end(tab, 10.0, 20.0))
  tab.cancel_touch()
  expect tab.attribute(css("#end"), "aria-label") == "The end of the log, with 1 board on it"
}

test "a touch on the Roll slider that's canceled leaves the log as it was, and it can be sawn" {
  set_time_limit(120s)
  tab = open_with([(-10, 0, 20, 4)], is_phone: true)
  tab.finger_down(css("#roll"), 100.0, 8.0)
  tab.finger_move(css("#roll"), 160.0, 8.0)
  expect not tab.is_visible("0°")
  tab.cancel_touch()
  expect tab.is_visible("0°")
  saw_it(tab)
  expect saved_job(tab).is_sawn
}

test "a key calls off a drag, and letting go afterward changes nothing" {
  tab = open_tab("/")
  drag_on_end(tab, (0.0, 0.0), (8.0, 4.0))
  for key in ["escape", "delete", "control+z"] {
    Hand.mouse.hold(tab, spot_on_end(tab, 4.0, 2.0), spot_on_end(tab, 10.0, 10.0))
    tab.press(key)
    tab.pointer_up()
    expect saved_boards(tab) == [(0, 0, 8, 4)]
  }
}
