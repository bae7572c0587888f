// Decides what to fetch: each target's whole night in coarse spans, and then each span that fails
// the midpoint check again, in finer ones.
import ./equatorial { Position }
import ./grids { Grid, SpanMinutes }
import ./intervals { Interval }
import ./spans { Span }
import ./tracks { Reason, Track }

// The last span may go on past dawn.
pub fn coarse_grid(minute_count: Size, step: SpanMinutes) -> Grid {
  Grid { start: 0, span_minutes: step, span_count: minute_count.ceil_div(step) }
}

// Returns a grid that covers exactly `interval`, with shorter spans. The miss shrinks with the
// square of a span's length, and they're made half as long as that calls for, so that one more
// request is usually enough.
pub fn finer_grid(interval: Interval, miss: F64, tolerance: F64) -> Grid {
  require 2 <= interval.length() <= 24 * 60
  claim result.start == interval.start and result.end() == interval.end
  claim result.span_minutes < interval.length()

  length = interval.length()
  wanted = F64(length) * (tolerance / miss).sqrt() / 2.0
  var span_minutes: SpanMinutes = 1
  for candidate in 2..length {
    if length % candidate == 0 and F64(candidate) <= wanted { span_minutes = candidate }
  }

  Grid { start: interval.start, span_minutes, span_count: length / span_minutes }
}

// A request that's waiting to be made.
type Job { target: Size, grid: Grid, worth: Int }

// The budget may run out at any point, so the spans that are worth most go first, and then the
// longest and the earliest.
fn Job.rank(self) -> (Int, Int, Int, Int) {
  (-@worth, @grid.start - @grid.end(), @grid.start, @target)
}

fn goes_first(a: Job, b: Job) -> Bool { a.rank() < b.rank() }

// Returns a track for each target, over a night of `minute_count` minutes. `fetch` is given a
// target's index, and returns its position at each of a grid's samples. `worth` says how much it
// would help to refine a span that failed the check.
pub fn refine(
  target_count: Size,
  minute_count: Size,
  step: SpanMinutes,
  tolerance: F64,
  worth: fn(Span) -> Size,
  fetch: fn(Size, Grid) -> List<Position> fails Reason,
) -> List<Track> {
  require minute_count > 0
  claim result.size == target_count
  claim every track in result {
    track.minutes.size == minute_count and identical(track.tolerance, tolerance)
  }

  claim every track in result { track.needs_every_minute() }

  var tracks = List.filled(target_count, Track.new(minute_count, tolerance))
  var jobs = Heap<Job>()
  coarse = coarse_grid(minute_count, step)
  for target in 0..target_count {
    // Every target gets its coarse request before any gets a second.
    jobs.push(Job { target, grid: coarse, worth: Int.max_value() }, goes_first)
  }

  while jobs.pop(goes_first) is some(job) {
    update = tracks[job.target].fetch(job.grid, () => fetch(job.target, job.grid))
    for span in update.rough {
      grid = finer_grid(span.interval, span.miss(), tolerance)
      jobs.push(Job { target: job.target, grid, worth: worth(span) }, goes_first)
    }
  }

  tracks
}
