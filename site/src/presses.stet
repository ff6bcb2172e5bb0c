// What's done with a press before any control hears of it. A press is several events, and the page
// can change between them.
import browser
import ./inspector
import ./log_picker
import ./mill
import ./rules/yard { LogNumber }

// A log isn't on the screen as soon as it's opened. A mouse that presses the end takes the focus
// from a typed number, and so opens that log, before even this file hears of the press.
var log_shown = mill.number

task follow_screen {
  restart on mill.number

  _ = await Window.next_frame()
  @log_shown = mill.number
}

// The log that was showing when each pointer went down.
var logs_pressed = Map<Int, LogNumber>()

// The same for the pointer that last went down or up, which a mousedown or a click belongs to.
var log_pressed: LogNumber? = none

pub fn watch() {
  window.on_pointerdown(event => begin(event), capture: true)
  window.on_pointerup(
    event => @log_pressed = @logs_pressed.swap_remove(event.pointer_id),
    capture: true,
  )
  window.on_pointercancel(event => _ = @logs_pressed.swap_remove(event.pointer_id), capture: true)
  window.on_mousedown(event => hold_focus(event), capture: true)
  window.on_click(event => end(event), capture: true)
}

fn begin(event: browser.PointerEvent) {
  // Steps from log to log change no plan, so they may run ahead of the screen.
  log = if is_on(event, ".log-picker") { mill.number } else { @log_shown }
  @logs_pressed[event.pointer_id] = log
  @log_pressed = log
  if not is_on(event, "#log-number") { log_picker.enter_typed_number() }
  keep_to_its_log(event)
}

// A typed size is entered when its field loses the focus, which can move a button out from under
// the press. So a button waits for its click to take the focus.
fn hold_focus(mousedown: Event) {
  keep_to_its_log(mousedown)
  if is_on(mousedown, "button") and inspector.is_typing() { mousedown.prevent_default() }
}

fn end(click: browser.PointerEvent) {
  // A key's click has a count of 0, and is no part of a press.
  if click.detail > 0 { keep_to_its_log(click) }
  @log_pressed = none
  button = click.target_element?.closest("button") else return
  if inspector.is_typing() { button.focus(focus_visible: false, prevent_scroll: true) }
}

fn is_on(event: Event, selector: Str) -> Bool {
  event.target_element?.closest(selector) is not none
}

// Once another log is open, what's left of a press does nothing.
fn keep_to_its_log(event: Event) {
  if @log_pressed is some(log) and log != mill.number {
    event.prevent_default()
    event.stop_propagation()
  }
}
