// A target's fetched positions over a stretch of minutes, and the midpoint check on them.
import ./equatorial { Position, interpolate, separation }
import ./intervals { Interval }

// A span is sampled at its ends, its midpoint and its quarter points. The parts between are legs.
pub const legs_per_span = 4

pub data Span { interval: Interval, samples: [Position; 5] }

// Returns the time between two samples of a span that lasts this many minutes.
pub fn seconds_per_leg(minutes: Int) -> Int { minutes * (60 / legs_per_span) }

fn midpoint_miss(start: Position, middle: Position, end: Position) -> F64 {
  separation(middle, interpolate(start, end, 1, 2))
}

// Returns how many degrees the target is off the interpolation, at the midpoint of the span or of
// either half. The halves matter because a flyby speeds up and slows down symmetrically, so one
// that's closest in the middle of a span is on time there and nowhere else.
pub fn Span.miss(self) -> F64 {
  [a, b, c, d, e] = @samples
  max(midpoint_miss(a, c, e), max(midpoint_miss(a, b, c), midpoint_miss(c, d, e)))
}

// Returns the position at a time in the span, which is given in seconds since the night began. It
// uses all five samples, so it's usually much closer than `miss`.
pub fn Span.position_at(self, second: Int) -> Position {
  require 60 * @interval.start <= second <= 60 * @interval.end

  // It passes through each sample at that sample's time, and goes the short way between them.
  spec leg_seconds = 15 * (@interval.end - @interval.start)
  claim every i, sample in @samples {
    if second == 60 * @interval.start + i * leg_seconds { result == sample }
  }

  claim every i in 0..4 {
    if 0 <= second - 60 * @interval.start - i * leg_seconds <= leg_seconds {
      result.is_between(@samples[i], @samples[i + 1])
    }
  }

  elapsed = second - 60 * @interval.start
  leg_length = seconds_per_leg(@interval.length())
  leg = min(elapsed / leg_length, legs_per_span - 1)
  interpolate(@samples[leg], @samples[leg + 1], elapsed - leg * leg_length, leg_length)
}
