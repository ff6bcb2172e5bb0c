// A stretch along the log, in centimeters from the butt. It includes `start` but not `end`.
pub data Run { start: Size, end: Size } where start <= end

pub fn Run.length(self) -> Int { @end - @start }

// Whether every stretch that's longer than `length`, and ends by `limit`, has a false flag in it.
spec fn has_no_run_over(flags: [Bool], length: Int, limit: Int) -> Bool {
  every end in length + 1..=limit {
    any at in end - length - 1..end { not flags[at] }
  }
}

// The longest stretch in which every flag is true. Of two that tie, it's the first.
pub fn longest_run(flags: [Bool]) -> Run {
  claim result.end <= flags.size
  claim every at in result.start..result.end { flags[at] }
  claim has_no_run_over(flags, result.length(), flags.size)
  claim result.length() == 0 or has_no_run_over(flags, result.length() - 1, result.end - 1)

  var best = Run { start: 0, end: 0 }, start: Size = 0
  for at, flag in flags {
    invariant start <= at and at - start <= best.length() and best.end <= at
    invariant start == 0 or not flags[start - 1]

    // The prover can find this one by itself, but it's the reason that the loop is right.
    invariant has_no_run_over(flags, best.length(), at)

    if not flag {
      start = at + 1
    } else if at + 1 - start > best.length() {
      best = Run { start, end: at + 1 }
    }
  }

  best
}
