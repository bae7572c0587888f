// Stretches of a night, in whole minutes since it got dark.

// The minutes from `start` up to, but not including, `end`.
pub data Interval { start: Size, end: Size } where start < end

pub fn Interval.length(self) -> Size { @end - @start }

pub fn Interval.has(self, minute: Int) -> Bool { @start <= minute < @end }

// Returns the unbroken runs of minutes whose flags are set, in order.
pub fn runs(flags: [Bool]) -> List<Interval> {
  claim every run in result {
    run.end <= flags.size and every minute in run.start..run.end { flags[minute] }
  }

  claim every minute, flag in flags {
    if flag {
      any run in result { run.has(minute) }
    }
  }

  claim every i in 1..result.size { result[i - 1].end < result[i].start }

  var found = List<Interval>()
  for minute, flag in flags {
    if not flag { continue }
    if found.size > 0 and found[found.size - 1].end == minute {
      found[found.size - 1].end = minute + 1
    } else {
      found.push(Interval { start: minute, end: minute + 1 })
    }
  }

  found
}
