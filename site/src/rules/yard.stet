// Every log that the sawyer has worked on. There's one try at each.
import json { Json }
import ./plan { Plan }

pub const last_number = 9999

pub type LogNumber = Int where 1 <= it <= last_number, "Logs are numbered from 1 to 9999."
pub type Degrees = Int where 0 <= it < 360

// Everything that the sawyer decides about a log.
pub data Setup { roll: Degrees = 0, plan: Plan = Plan() }
pub Setup is Json

// The first release had no orders, and its saves don't have `is_sawn_to_order`.
pub data Job { setup: Setup = Setup {}, is_sawn: Bool = false, is_sawn_to_order: Bool = false }
pub Job is Json

pub fn Job.has_orders(self) -> Bool { not @is_sawn or @is_sawn_to_order }

pub type Yard { jobs: Map<Int, Job> }
  // A method that's added later has to leave the sawn logs alone too, and can't saw one itself.
  claim every method { keeps_sawn_logs(old self, self) }
  claim every method except [saw] { keeps_sawn_logs(self, old self) }

pub Yard is Json

pub fn Yard.new() -> Yard { Yard { jobs: Map() } }

// Leaves out any log that can't be read, so that it doesn't take the others with it.
pub fn read_yard(text: Str) -> Yard? {
  if json.try_decode<Yard>(text) is some(yard) { return yard }
  doc = json.parse(text) catch _ { return none }
  var jobs = Map<Int, Job>()
  for entry in try doc.at("jobs").as_list() {
    if json.try_decode<(Int, Job)>(entry.json()) is some((number, job)) { jobs[number] = job }
  }

  Yard { jobs }
}

pub fn Yard.job(self, number: Int) -> Job { @jobs.get(number) else Job {} }

// After the last log, this goes round to the first.
pub fn Yard.next_unsawn(self, after: LogNumber) -> LogNumber {
  // The sawyer is never handed a log that's used up, while there's one that isn't.
  claim not @job(result).is_sawn or every number in 1..=9999 { @job(number).is_sawn }

  for step in 0..last_number {
    invariant every seen in 1..=last_number {
      if after < seen <= after + step or seen <= after + step - last_number { @job(seen).is_sawn }
    }

    number = (after + step) % last_number + 1
    if not @job(number).is_sawn { return number }
  }

  after
}

spec fn keeps_sawn_logs(before: Yard, after: Yard) -> Bool {
  every number, job in before.jobs { not job.is_sawn or after.jobs.get(number) == job }
}

// Does nothing if the log has been sawn.
pub fn Yard.set_up(edit self, number: LogNumber, setup: Setup) {
  claim (old self).job(number).is_sawn or @job(number) == Job { setup }
  claim every other: Int { other == number or @job(other) == (old self).job(other) }

  if not @job(number).is_sawn { @jobs[number] = Job { setup } }
}

// Saws the log if it's still set up as the sawyer `agreed`, and says whether this call did. A log
// with no boards on it isn't sawn, since that would waste the one try.
pub fn Yard.saw(edit self, number: LogNumber, agreed: Setup) -> ignorable Bool {
  spec before = (old self).job(number)
  claim result == (not before.is_sawn and before.setup == agreed and agreed.plan.boards.size > 0)
  claim @job(number).setup == before.setup
  claim @job(number).is_sawn == (before.is_sawn or result)
  claim @job(number).has_orders() == before.has_orders()
  claim every other: Int { other == number or @job(other) == (old self).job(other) }

  job = @job(number)
  if job.is_sawn or job.setup != agreed or agreed.plan.boards.is_empty() { return false }
  @jobs[number] = Job { ..job, is_sawn: true, is_sawn_to_order: true }
  true
}
