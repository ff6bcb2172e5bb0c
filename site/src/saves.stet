// What's kept in the browser's storage, which every tab shares.
import json { Json }
import storage
import widgets/toasts
import ./mill
import ./rules/yard { Job, LogNumber, Setup, Yard, read_yard }

data Logs { numbers: List<Int> = [] }
Logs is Json

live saved_yard =
  storage.slot("yard", Yard(), from_text: read_yard, on.outside_change: mill.start_afresh())

// A tab that's still running the first release drops `is_sawn_to_order` from every log whenever it
// saves. That would take away their bonuses, so their numbers are also kept where it never writes.
live sawn_to_order = storage.slot("sawn_to_order", Logs {}, shows_notice: false)

live last_opened = storage.slot<LogNumber>("log", 1)

task warn_of_damage {
  text = Storage.get(:local, "yard") else return
  if json.try_decode<Yard>(text) is none {
    warning = "Some of your saved logs couldn't be read, so those are whole again."
    toasts.show(warning, kind: :warning, duration: 0s)
  }
}

pub fn job(log: LogNumber) -> Job { @saved_yard.value.job(log) }

pub fn has_orders(log: LogNumber) -> Bool {
  job(log).has_orders() or @sawn_to_order.value.numbers.has(log)
}

pub fn next_unsawn(after: LogNumber) -> LogNumber { @saved_yard.value.next_unsawn(after) }

pub fn last_log() -> LogNumber { @last_opened.value }

pub fn remember(log: LogNumber) { @last_opened.set(log) }

pub fn set_up(log: LogNumber, setup: Setup) { @saved_yard.change(it => it.set_up(log, setup)) }

// Returns false if the log is no longer as it was when the sawyer agreed.
pub fn saw(log: LogNumber, agreed: Setup) -> Bool {
  did_saw = @saved_yard.change(it => it.saw(log, agreed))
  if did_saw { @sawn_to_order.change(it => it.numbers.push(log)) }
  did_saw
}
