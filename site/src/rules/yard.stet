// Every log that the sawyer has worked on. There's one try at each.
import json { Json }
import ./plan { Plan }

pub const last_number = 9999

pub type LogNumber = Int where 1 <= it <= last_number, "Logs are numbered from 1 to 9999."
pub type Degrees = Int where 0 <= it < 360

// Everything that the sawyer decides about a log.
pub data Setup { roll: Degrees = 0, plan: Plan = Plan() }
pub Setup is Json

pub data Job { setup: Setup = Setup {}, is_sawn: Bool = false }
pub Job is Json

pub type Yard { jobs: Map<Int, Job> }
pub Yard is Json

pub fn Yard.new() -> Yard { Yard { jobs: Map() } }

pub fn Yard.job(self, number: Int) -> Job { @jobs.get(number) else Job {} }

// After the last log, this goes round to the first.
pub fn Yard.next_unsawn(self, after: LogNumber) -> LogNumber {
  for step in 0..last_number {
    number = (after + step) % last_number + 1
    if not @job(number).is_sawn { return number }
  }

  after
}

spec fn keeps_sawn_logs(before: Yard, after: Yard) -> Bool {
  every number, job in before.jobs { not job.is_sawn or after.jobs.get(number) == job }
}

// Does nothing if the log has been sawn.
pub fn Yard.set_up(edit self, number: LogNumber, setup: Setup) {
  claim keeps_sawn_logs(old self, self)
  claim (old self).job(number).is_sawn or @job(number) == Job { setup }
  claim every other: Int { other == number or @job(other) == (old self).job(other) }

  if not @job(number).is_sawn { @jobs[number] = Job { setup } }
}

// Saws the log if it's still set up as the sawyer `agreed`, and says whether this call did. A log
// with no boards on it isn't sawn, since that would waste the one try.
pub fn Yard.saw(edit self, number: LogNumber, agreed: Setup) -> ignorable Bool {
  spec before = (old self).job(number)
  claim keeps_sawn_logs(old self, self)
  claim result == (not before.is_sawn and before.setup == agreed and agreed.plan.boards.size > 0)
  claim @job(number).setup == before.setup
  claim @job(number).is_sawn == (before.is_sawn or result)
  claim every other: Int { other == number or @job(other) == (old self).job(other) }

  job = @job(number)
  if job.is_sawn or job.setup != agreed or agreed.plan.boards.is_empty() { return false }
  @jobs[number] = Job { ..job, is_sawn: true }
  true
}
