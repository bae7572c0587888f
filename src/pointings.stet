// Where to point at each row of a table, and how to follow the target from there.
import ./equatorial { Position, separation }
import ./intervals { Interval }
import ./rates { Rates }
import ./spans { Span }
import ./tracks { Track }

pub type RowMinutes = Int where 1 <= it

// The position is for the start of the minute. `span` is that minute's own, and the next minute may
// have another, or none.
pub data Pointing { minute: Size, span: Frozen<Span>, position: Position, rates: Rates }

// Returns how far the target moves in the minute.
pub fn Pointing.arcsec_per_minute(self) -> F64 {
  separation(@position, @span.position_at(60 * @minute + 60)) * 3600.0
}

fn span_of(track: Track, minute: Int) -> Frozen<Span> {
  :checked(span) = track.minutes[minute] else panic("a scheduled minute was checked")
  span
}

// Returns one for every `row_minutes` of the window, and for its last minute.
pub fn pointings_for(track: Track, window: Interval, row_minutes: RowMinutes) -> List<Pointing> {
  claim every pointing in result {
    window.has(pointing.minute)
      and track.minutes[pointing.minute] is :checked(span)
      and pointing.span == span
      and pointing.position == span.position_at(60 * pointing.minute)
  }

  // Following a row's rates until the next row's time leads to that row's position.
  claim every i in 1..result.size {
    (row, next) = (result[i - 1], result[i])
    row.minute < next.minute
      and row.rates.lead(row.position, next.position, next.minute - row.minute)
  }

  // The last row's rates lead to where the target is when the window ends.
  claim result.last() is some(row)
    and row.minute == window.end - 1
    and track.minutes[row.minute] is :checked(span)
    and row.rates.lead(row.position, span.position_at(60 * window.end), 1)

  var minutes = List<Size>()
  for minute in window.start..window.end {
    invariant if minute == window.end { minutes.last() == window.end - 1 }

    if (minute - window.start) % row_minutes == 0 or minute == window.end - 1 {
      minutes.push(minute)
    }
  }

  List.filled_by(minutes.size, i => {
    minute = minutes[i]
    span = span_of(track, minute)
    position = span.position_at(60 * minute)
    rates = match minutes.get(i + 1) {
      some(next) =>
        Rates.between(position, span_of(track, next).position_at(60 * next), next - minute)
      none => Rates.between(position, span.position_at(60 * minute + 60), 1)
    }

    Pointing { minute, span, position, rates }
  })
}
