// The rules for a press, by finger or mouse. A press is several events, and the page can change
// between them, so the window hears of it before any control does. In order, a press:
//
// 1. opens a log whose number has been typed, and does nothing more once the log has changed
// 2. on the end or on a BoardSource, enters a typed size and takes hold of something
// 3. is a tap until it has gone far enough to be a drag
// 4. saves its drag when it's lifted, and calls that off if the pointer is taken away
// 5. on a button, enters a typed size and then clicks, unless it was a drag.
import browser
import ./complaints
import ./drags
import ./grips { Grip, grip_at }
import ./inspector
import ./log_picker
import ./mill
import ./paint/log_end { end_span }
import ./pick
import ./rules/yard { LogNumber }
import ./survey
import ./wood/point { Point }
import ./wood/tree { outline }

// Any press is only a tap until it has gone this many centimeters across the log.
const tap_centimeters = 0.7

// A finger can slip this far as it taps the end, which on a phone is a few centimeters of log. A
// move that's as small, but is meant, takes longer.
const tap_pixels = 10.0
const tap_milliseconds = 300.0

// Where the end of the log is in the window, in pixels.
data Frame { middle: Point, pixels_per_cm: F64 }

// Where the end was when it was pressed, and when that was.
data EndPress { frame: Frame, time_stamp: F64 }

data Press {
  // The log that was showing when it began.
  log: LogNumber,
  on_end: EndPress? = none,
  // Whether it has been dragged off the BoardSource that it began on.
  has_left_source: Bool = false,
}

// The press of each pointer that's down.
var under_way = Map<Int, Press>()

// That of the pointer that last went down or up, which a mousedown, a touchend or a click is from.
var latest: Press? = none

// A log isn't on the screen as soon as it's opened. A mouse that presses the end takes the focus
// from a typed number, and so opens that log, before even this file hears of the press.
var log_shown = mill.number

task follow_screen {
  restart on mill.number

  _ = await Window.next_frame()
  @log_shown = mill.number
}

pub fn watch() {
  window.on_pointerdown(event => begin(event), capture: true)
  window.on_mousedown(event => keep_focus_in_size_field(event), capture: true)
  window.on_pointerup(event => lift(event), capture: true)
  window.on_pointercancel(event => cancel(event), capture: true)
  window.on_lostpointercapture(event => lose_pointer(event), capture: true)
  window.on_click(event => before_click(event), capture: true)
}

// 1. Going down

fn begin(event: browser.PointerEvent) {
  // Steps from log to log change no plan, so they may run ahead of the screen.
  log = if is_on(event, ".log-picker") { mill.number } else { @log_shown }
  press = Press { log }
  @under_way[event.pointer_id] = press
  @latest = press

  // A field reports a change only once it loses the focus. That's too late for the press that takes
  // it, and a finger's drag never does.
  if not is_on(event, "#log-number") { log_picker.enter_typed_number() }
  keep_to_its_log(event)
}

fn keep_to_its_log(event: Event) {
  if @latest is some(press) and press.log != mill.number { swallow(event) }
}

// A typed size is entered when its field loses the focus, which can move a button out from under
// the press. So a button waits for its click to take the focus.
fn keep_focus_in_size_field(mousedown: Event) {
  keep_to_its_log(mousedown)
  if is_on(mousedown, "button") and inspector.is_typing() { mousedown.prevent_default() }
}

// 2. Taking hold

pub fn press_end(event: PointerEvent) {
  if edit @under_way.get(event.id) is some(press) {
    press.on_end = EndPress { frame: frame_now(), time_stamp: event.time_stamp }
  }

  take_hold(event, () => grip_under(event))
}

pub fn press_source(event: PointerEvent, width: Int, height: Int) {
  take_hold(event, () => :carrying(width, height))
}

// Taking hold can put the picked board down, which removes its fields before they can report a
// change. So a typed size is entered first, and the grip is found on the board as it is then.
fn take_hold(event: PointerEvent, find_grip: fn() -> Grip) {
  if event.button != 0 { return }
  if not drags.is_under_way { inspector.enter_typed_size() }
  drags.begin(find_grip(), event.id, frame_now().point_under(event))
}

pub fn grip_under(event: PointerEvent) -> Grip {
  wood = outline(survey.trunk.bark, mill.depth)
  slack = if event.touch { 3.0 } else { 1.5 }
  grip_at(frame_now().point_under(event), mill.setup.plan, pick.index, wood, slack)
}

// 3. Moving

// This is measured against where the end was at the press. So it goes as far as the pointer does,
// even if the page scrolls meanwhile.
pub fn move_from_end(event: PointerEvent) {
  if @under_way.get(event.id)?.on_end is some(EndPress { frame, time_stamp }) {
    may_be_tap = event.touch and event.time_stamp - time_stamp < tap_milliseconds
    drag_unless_tap(event, frame, slip: if may_be_tap { tap_pixels } else { 0.0 })
  }

  is_drawing_in_vain = drags.hold?.grip == :drawing and pick.index is none
  if is_drawing_in_vain and mill.setup.plan.is_full() { complaints.saw_is_full() }
}

// A board that's carried stays under the pointer, wherever the end is now.
pub fn move_from_source(event: PointerEvent) {
  drag_unless_tap(event, frame_now())
  is_outside = not (0.0 <= event.x <= event.width and 0.0 <= event.y <= event.height)
  if is_outside and edit @under_way.get(event.id) is some(press) { press.has_left_source = true }
}

// `slip` is how many pixels the pointer may have gone by accident.
fn drag_unless_tap(event: PointerEvent, frame: Frame, slip: F64 = 0.0) {
  hold = drags.hold else return
  to = frame.point_under(event)
  is_near = (to - hold.from).length() < max(tap_centimeters, slip / frame.pixels_per_cm)
  if hold.pointer == event.id and (drags.has_moved or not is_near) { drags.move_to(to) }
}

// 4. Letting go

fn lift(event: browser.PointerEvent) {
  @latest = @under_way.swap_remove(event.pointer_id)
  if drags.hold?.pointer == event.pointer_id { drags.finish() }
}

// The browser also cancels a finger that scrolls the page, which is no reason to stop a drag.
fn cancel(event: browser.PointerEvent) {
  _ = @under_way.swap_remove(event.pointer_id)
  if is_on(event, "#end, .board-source, #roll") { drags.cancel() }
}

// A pointer can go without being lifted, as when its button comes up behind a menu.
fn lose_pointer(event: browser.PointerEvent) {
  if drags.hold?.pointer == event.pointer_id { drags.cancel() }
}

// 5. The click

// A tap's click goes to whatever is under the finger as it's lifted. So a tap on the end has none
// if the page has moved meanwhile, since that could be the rack.
pub fn should_drop_click() -> Bool { @latest?.on_end?.frame != frame_now() }

fn before_click(click: browser.PointerEvent) {
  // A key's click has a count of 0, and is no part of a press.
  if click.detail > 0 {
    keep_to_its_log(click)

    // The browser sends a click after a drag too, which mustn't add a second board.
    if @latest?.has_left_source == true and is_on(click, ".board-source") { swallow(click) }
  }

  @latest = none
  enter_size_by_taking_focus(click)
}

// The field reports its change as it loses the focus, which is before the button does its work.
fn enter_size_by_taking_focus(click: Event) {
  button = click.target_element?.closest("button") else return
  if inspector.is_typing() { button.focus(focus_visible: false, prevent_scroll: true) }
}

fn is_on(event: Event, selector: Str) -> Bool {
  event.target_element?.closest(selector) is not none
}

fn swallow(event: Event) {
  event.prevent_default()
  event.stop_propagation()
}

fn frame_now() -> Frame {
  box = document.element("canvas#end").get_bounding_client_rect()
  middle = Point { x: box.left + box.width / 2.0, y: box.top + box.width / 2.0 }
  Frame { middle, pixels_per_cm: box.width / end_span }
}

fn Frame.point_under(self, event: PointerEvent) -> Point {
  (Point { x: event.client_x, y: event.client_y } - @middle) / @pixels_per_cm
}
