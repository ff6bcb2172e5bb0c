// The drag that's under way. There's at most one, and a `draft` is what it would save if it ended.
// presses.stet decides when a pointer's drag begins, moves and ends.
import ./grips { Grip }
import ./history
import ./mill
import ./pick
import ./rules/yard { Degrees, Setup }
import ./wood/point { Point }

// What a pointer took hold of, and where on the end of the log it was then.
pub data Hold { grip: Grip, pointer: Int, from: Point }

type Drag =
  | idle
  | pressed(hold: Hold)
  | moved(hold: Hold, draft: Setup)
  | on_roll_slider(draft: Setup)

var drag = Drag.idle

pub live hold: Hold? = match @drag {
  :pressed(held) | :moved(held, _) => held
  :idle | :on_roll_slider(_) => none
}

pub live draft: Setup? = match @drag {
  :moved(_, setup) | :on_roll_slider(setup) => setup
  :idle | :pressed(_) => none
}

pub live has_moved = @drag is :moved(_, _)

// A slider that's back where it started has nothing to call off.
pub live is_under_way = match @drag {
  :idle => false
  :pressed(_) | :moved(_, _) => true
  :on_roll_slider(setup) => setup != mill.saved_setup
}

pub fn begin(grip: Grip, pointer: Int, from: Point) {
  // A second finger is ignored while the first is down.
  if @hold is some(held) and held.pointer != pointer { return }
  @drag = :pressed(Hold { grip, pointer, from })
  match grip {
    :moving(index) => pick.set(index)
    :drawing | :carrying(_, _) => pick.set(none)
    :rolling | :stretching(_, _, _) => {}
  }
}

pub fn move_to(to: Point) {
  held = @hold else return
  changed = held.grip.dragged(mill.saved_setup, held.from, to)

  // A new board is picked as soon as it exists.
  if held.grip is :drawing | :carrying(_, _) {
    count = mill.saved_setup.plan.boards.size
    pick.set(if changed.plan.boards.size > count { count } else { none })
  }

  @drag = :moved(held, changed)
}

pub fn slide_roll_to(degrees: Degrees) {
  @drag = :on_roll_slider(Setup { ..mill.saved_setup, roll: degrees })
}

// Saves what's shown, as one step to undo.
pub fn finish() { history.commit(mill.setup) }

// Goes back to what's saved. That puts down a board that only the draft had.
pub fn cancel() {
  forget()
  if pick.piece is none { pick.set(none) }
}

pub fn forget() { @drag = :idle }
