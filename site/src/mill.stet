// The log that's on the carriage, and what the sawyer is doing to it.
import json { Json }
import storage
import extra/undo
import widgets/toasts
import ./grips { Grip }
import ./order_book { order_book_for }
import ./rules/takings { takings_of }
import ./rules/yard { Degrees, LogNumber, Setup, Yard, read_yard }
import ./wood/grain { Grain }
import ./wood/point { Point }
import ./wood/shape { log_length }
import ./wood/species { species_of }
import ./wood/tree { Tree }

// A press is only a click until the pointer has gone this many centimeters.
const click_slack = 0.7

pub data Drag { grip: Grip, pointer: Int, from: Point, has_moved: Bool = false }

data Logs { numbers: List<Int> = [] }
Logs is Json

live saved = storage.slot("yard", Yard(), from_text: read_yard, on.outside_change: start_afresh())

// A tab that's still running the first release drops `is_sawn_to_order` from every log whenever it
// saves. That would take away their bonuses, so their numbers are also kept where it never writes.
live sawn_to_order = storage.slot("sawn_to_order", Logs {}, shows_notice: false)

var history = undo.History<Setup>.new()

// Each tab has its own log, and a new one starts where the sawyer left off.
live last_opened = storage.slot<LogNumber>("log", 1)
pub var number: LogNumber = @last_opened.value

// How far from the butt the end view looks, in centimeters.
pub var depth = 0

// The position in the plan of the board that's being worked on.
pub var selected: Int? = none

// While a drag lasts, its effect is shown but not saved.
pub var drag: Drag? = none
var draft: Setup? = none

live job = @saved.value.job(@number)
pub live setup = @draft else @job.setup
pub live is_dragging = @drag is not none or @setup != @job.setup
pub live is_sawn = @job.is_sawn
live has_orders = @job.has_orders() or @sawn_to_order.value.numbers.has(@number)
pub live roll = @setup.roll
pub live can_undo = @history.can_undo()
pub live can_redo = @history.can_redo()

pub live species = species_of(@number)
pub live tree = Tree(@number)
pub live grain = Grain(@tree)
pub live trunk = @tree.rolled(@roll)
pub live branches = @tree.rolled_branches(@roll)
pub live pieces = @setup.plan.boards.map(board => @trunk.cut(board))
live order_book = if @has_orders { order_book_for(@tree) } else { none }

// The book has the old sawyer's plan in it, so no view gets it until the log is sawn.
pub live opened_book = if @is_sawn { @order_book } else { none }

pub live takings = takings_of(@pieces, @order_book?.orders)
pub live dollars = @takings.total()
pub live selected_piece = if @selected is some(index) { @pieces.get(index) } else { none }

// What's shown of a sawn log is what was sawn, and never a drag that was left unfinished.
tested claim not @is_sawn or @setup == @job.setup

task warn_of_damage {
  text = Storage.get(:local, "yard") else return
  if json.try_decode<Yard>(text) is none {
    warning = "Some of your saved logs couldn't be read, so those are whole again."
    toasts.show(warning, kind: :warning, duration: 0s)
  }
}

pub fn open(log: LogNumber) {
  @number = log
  remember(log)
  @depth = 0
  start_afresh()
}

fn remember(log: LogNumber) { @last_opened.set(log) }

pub fn pull_another() { open(@saved.value.next_unsawn(@number)) }

pub fn look_at(centimeters: Int) { @depth = centimeters.clamp(0, log_length - 1) }

pub fn select(index: Int?) { @selected = index }

// Saves a change as one step to undo. It ends any drag, whose board may no longer be there.
pub fn commit(changed: Setup) {
  if changed != @job.setup {
    @history.record(@job.setup)
    save(changed)
  }

  (@drag, @draft) = (none, none)
}

fn save(changed: Setup) {
  log = @number
  @saved.change(it => it.set_up(log, changed))
}

pub fn go_back() {
  cancel_drag()
  var restored = copy @job.setup
  if @history.undo(edit restored) { restore(restored) }
}

pub fn go_forward() {
  cancel_drag()
  var restored = copy @job.setup
  if @history.redo(edit restored) { restore(restored) }
}

// When a board comes or goes, the selected position may mean another board.
fn restore(restored: Setup) {
  if restored.plan.boards.size != @job.setup.plan.boards.size { @selected = none }
  save(restored)
}

// Returns false if the log is no longer as it was when the sawyer agreed.
pub fn saw(log: LogNumber, agreed: Setup) -> Bool {
  did_saw = @saved.change(it => it.saw(log, agreed))
  if did_saw { @sawn_to_order.change(it => it.numbers.push(log)) }
  start_afresh()
  did_saw
}

fn start_afresh() {
  cancel_drag()
  @history.clear()
  @selected = none
}

pub fn preview_roll(degrees: Degrees) {
  @drag = none
  @draft = Setup { ..@job.setup, roll: degrees }
}

// A second finger is ignored while the first is down.
pub fn begin_drag(grip: Grip, pointer: Int, from: Point) {
  if @drag is some(held) and held.pointer != pointer { return }
  @draft = none
  @drag = Drag { grip, pointer, from }
  match grip {
    :moving(index) => @selected = index
    :drawing | :carrying(_, _) => @selected = none
    :rolling | :stretching(_, _, _) => {}
  }
}

// `slip` is how far the pointer may have gone by accident, in centimeters.
pub fn drag_to(pointer: Int, to: Point, slip: F64 = 0.0) {
  held = @drag else return
  is_click = not held.has_moved and (to - held.from).length() < max(click_slack, slip)
  if held.pointer != pointer or is_click { return }
  changed = held.grip.dragged(@job.setup, held.from, to)
  if held.grip is :drawing | :carrying(_, _) {
    count = @job.setup.plan.boards.size
    @selected = if changed.plan.boards.size > count { count } else { none }
  }

  @drag = Drag { ..held, has_moved: true }
  @draft = changed
}

pub fn end_drag(pointer: Int) {
  if @drag?.pointer == pointer { commit(@setup) }
}

// A pointer can go without being lifted, as when its button comes up behind a menu.
pub fn lose_pointer(pointer: Int) {
  if @drag?.pointer == pointer { cancel_drag() }
}

pub fn cancel_drag() {
  (@drag, @draft) = (none, none)
  if @selected_piece is none { @selected = none }
}
