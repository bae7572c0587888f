// The times that one request asks for, and that its reply has positions for.
import ./equatorial { Position }
import ./intervals { Interval }
import ./spans { Span, legs_per_span }

pub type SpanMinutes = Int where 1 <= it <= 24 * 60

// What one request covers, which is equal spans end to end from the minute `start`.
pub data Grid { start: Size, span_minutes: SpanMinutes, span_count: Size }

// Neighboring spans share a sample.
pub fn Grid.sample_count(self) -> Int { @span_count * legs_per_span + 1 }

pub fn Grid.step_seconds(self) -> Int { spans.seconds_per_leg(@span_minutes) }

// Returns a sample's time, in seconds since the night began.
pub fn Grid.second_of(self, sample: Int) -> Int { 60 * @start + sample * @step_seconds() }

// Returns the sample for a time, if the grid would have one there by going on in both directions.
pub fn Grid.sample_at(self, second: Int) -> Int? {
  elapsed = second - @second_of(0)
  if elapsed % @step_seconds() == 0 { elapsed / @step_seconds() } else { none }
}

pub fn Grid.end(self) -> Int { @start + @span_minutes * @span_count }

pub fn Grid.interval(self) -> Interval { Interval { start: @start, end: @end() } }

pub fn Grid.split(self, positions: [Position]) -> List<Span> {
  require positions.size == @sample_count()

  // Each position goes to the time that it was fetched for.
  claim result.size == @span_count
  claim every i, span in result {
    span.interval.start == @start + i * @span_minutes
      and span.interval.length() == @span_minutes
      and every k, sample in span.samples { sample == positions[4 * i + k] }
  }

  List.filled_by(@span_count, i => {
    start = @start + i * @span_minutes
    own = positions[i * legs_per_span..]
    Span {
      interval: Interval { start, end: start + @span_minutes },
      samples: [own[0], own[1], own[2], own[3], own[4]],
    }
  })
}
