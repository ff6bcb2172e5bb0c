// The log that's on the carriage, and what the sawyer is doing to it.
import extra/undo
import ./grips { Grip }
import ./rules/yard { Degrees, LogNumber, Setup }
import ./saves
import ./survey
import ./wood/point { Point }
import ./wood/shape { log_length }

// A press is only a click until the pointer has gone this many centimeters.
const click_slack = 0.7

pub data Drag { grip: Grip, pointer: Int, from: Point, has_moved: Bool = false }

var history = undo.History<Setup>.new()

// Each tab has its own log, and a new one starts where the sawyer left off.
pub var number: LogNumber = saves.last_log()

// How far from the butt the end view looks, in centimeters.
pub var depth = 0

// The position in the plan of the board that's being worked on.
pub var selected: Int? = none

// While a drag lasts, its effect is shown but not saved.
pub var drag: Drag? = none
var draft: Setup? = none

live job = saves.job(@number)
pub live setup = @draft else @job.setup
pub live is_dragging = @drag is not none or @setup != @job.setup
pub live is_sawn = @job.is_sawn
pub live roll = @setup.roll
pub live can_undo = @history.can_undo()
pub live can_redo = @history.can_redo()

pub live selected_piece = if @selected is some(index) { survey.pieces.get(index) } else { none }

// What's shown of a sawn log is what was sawn, and never a drag that was left unfinished.
tested claim not @is_sawn or @setup == @job.setup

pub fn open(log: LogNumber) {
  @number = log
  saves.remember(log)
  @depth = 0
  start_afresh()
}

pub fn pull_another() { open(saves.next_unsawn(@number)) }

pub fn look_at(centimeters: Int) { @depth = centimeters.clamp(0, log_length - 1) }

pub fn select(index: Int?) { @selected = index }

// Saves a change as one step to undo. It ends any drag, whose board may no longer be there.
pub fn commit(changed: Setup) {
  if changed != @job.setup {
    @history.record(@job.setup)
    save(changed)
  }

  (@drag, @draft) = (none, none)
}

fn save(changed: Setup) { saves.set_up(@number, changed) }

pub fn go_back() {
  cancel_drag()
  var restored = copy @job.setup
  if @history.undo(edit restored) { restore(restored) }
}

pub fn go_forward() {
  cancel_drag()
  var restored = copy @job.setup
  if @history.redo(edit restored) { restore(restored) }
}

// When a board comes or goes, the selected position may mean another board.
fn restore(restored: Setup) {
  if restored.plan.boards.size != @job.setup.plan.boards.size { @selected = none }
  save(restored)
}

// Returns false if the log is no longer as it was when the sawyer agreed.
pub fn saw(log: LogNumber, agreed: Setup) -> Bool {
  did_saw = saves.saw(log, agreed)
  start_afresh()
  did_saw
}

pub fn start_afresh() {
  cancel_drag()
  @history.clear()
  @selected = none
}

pub fn preview_roll(degrees: Degrees) {
  @drag = none
  @draft = Setup { ..@job.setup, roll: degrees }
}

// A second finger is ignored while the first is down.
pub fn begin_drag(grip: Grip, pointer: Int, from: Point) {
  if @drag is some(held) and held.pointer != pointer { return }
  @draft = none
  @drag = Drag { grip, pointer, from }
  match grip {
    :moving(index) => @selected = index
    :drawing | :carrying(_, _) => @selected = none
    :rolling | :stretching(_, _, _) => {}
  }
}

// `slip` is how far the pointer may have gone by accident, in centimeters.
pub fn drag_to(pointer: Int, to: Point, slip: F64 = 0.0) {
  held = @drag else return
  is_click = not held.has_moved and (to - held.from).length() < max(click_slack, slip)
  if held.pointer != pointer or is_click { return }
  changed = held.grip.dragged(@job.setup, held.from, to)
  if held.grip is :drawing | :carrying(_, _) {
    count = @job.setup.plan.boards.size
    @selected = if changed.plan.boards.size > count { count } else { none }
  }

  @drag = Drag { ..held, has_moved: true }
  @draft = changed
}

pub fn end_drag(pointer: Int) {
  if @drag?.pointer == pointer { commit(@setup) }
}

// A pointer can go without being lifted, as when its button comes up behind a menu.
pub fn lose_pointer(pointer: Int) {
  if @drag?.pointer == pointer { cancel_drag() }
}

pub fn cancel_drag() {
  (@drag, @draft) = (none, none)
  if @selected_piece is none { @selected = none }
}
