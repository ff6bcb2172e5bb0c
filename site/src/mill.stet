// The log that's on the carriage.
import ./drags
import ./history
import ./pick
import ./rules/yard { LogNumber, Setup }
import ./saves
import ./wood/shape { log_length }

// Each tab has its own log, and a new one starts where the sawyer left off.
pub var number: LogNumber = saves.last_log()

// How far from the butt the end view looks, in centimeters.
pub var depth = 0

live job = saves.job(@number)
pub live is_sawn = @job.is_sawn
pub live saved_setup = @job.setup

// The roll and the plan that are shown. While a drag lasts, its effect is shown but not saved.
pub live setup = drags.draft else @saved_setup
pub live roll = @setup.roll

// What's shown of a sawn log is what was sawn, and never a drag that was left unfinished.
tested claim not @is_sawn or @setup == @job.setup

pub fn open(log: LogNumber) {
  @number = log
  saves.remember(log)
  @depth = 0
  start_afresh()
}

pub fn pull_another() { open(saves.next_unsawn(@number)) }

pub fn look_at(centimeters: Int) { @depth = centimeters.clamp(0, log_length - 1) }

// Returns false if the log is no longer as it was when the sawyer agreed.
pub fn saw(log: LogNumber, agreed: Setup) -> Bool {
  did_saw = saves.saw(log, agreed)
  start_afresh()
  did_saw
}

// Work in hand doesn't outlast a change of log, a sawing or another tab's save.
pub fn start_afresh() {
  drags.cancel()
  history.clear()
  pick.set(none)
}
