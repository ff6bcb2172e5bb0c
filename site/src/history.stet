// Every change to a log's roll or plan is saved through here, so that it can be undone.
import extra/undo
import ./drags
import ./mill
import ./pick
import ./rules/yard { Setup }
import ./saves

var steps = undo.History<Setup>.new()

pub live can_undo = @steps.can_undo()
pub live can_redo = @steps.can_redo()

// Saves a change as one step to undo. It ends any drag, whose board may no longer be there.
pub fn commit(changed: Setup) {
  if changed != mill.saved_setup {
    @steps.record(mill.saved_setup)
    save(changed)
  }

  drags.forget()
}

pub fn go_back() {
  drags.cancel()
  var restored = copy mill.saved_setup
  if @steps.undo(edit restored) { restore(restored) }
}

pub fn go_forward() {
  drags.cancel()
  var restored = copy mill.saved_setup
  if @steps.redo(edit restored) { restore(restored) }
}

pub fn clear() { @steps.clear() }

// When a board comes or goes, the picked position may mean another board.
fn restore(restored: Setup) {
  if restored.plan.boards.size != mill.saved_setup.plan.boards.size { pick.set(none) }
  save(restored)
}

fn save(changed: Setup) { saves.set_up(mill.number, changed) }
