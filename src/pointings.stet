// Where to point at each row of a table, and how to follow the target from there.
import ./equatorial { Position }
import ./intervals { Interval }
import ./rates { Rates }
import ./tracks { Track }

pub type RowMinutes = Int where 1 <= it

// The position is for the start of the minute.
pub data Pointing { minute: Size, position: Position, rates: Rates }

// Returns the position at a second of a minute, by that minute's own span. The next minute may have
// another span, or none.
fn position_in(track: Track, minute: Int, second: Int) -> Position {
  :checked(span) = track.minutes[minute] else panic("a scheduled minute was checked")
  span.position_at(60 * minute + second)
}

// Returns one for every `row_minutes` of the window, and for its last minute.
pub fn pointings_for(track: Track, window: Interval, row_minutes: RowMinutes) -> List<Pointing> {
  claim every pointing in result {
    window.has(pointing.minute)
      and track.minutes[pointing.minute] is :checked(span)
      and pointing.position == span.position_at(60 * pointing.minute)
  }

  // Following a row's rates until the next row's time leads to that row's position.
  claim every i in 1..result.size {
    (row, next) = (result[i - 1], result[i])
    row.minute < next.minute
      and row.rates.lead(row.position, next.position, next.minute - row.minute)
  }

  // The last row's rates lead to where the target is when the window ends.
  claim result.last() is some(row)
    and row.minute == window.end - 1
    and track.minutes[row.minute] is :checked(span)
    and row.rates.lead(row.position, span.position_at(60 * window.end), 1)

  var minutes = List<Size>()
  for minute in window.start..window.end {
    invariant if minute == window.end { minutes.last() == window.end - 1 }

    if (minute - window.start) % row_minutes == 0 or minute == window.end - 1 {
      minutes.push(minute)
    }
  }

  List.filled_by(minutes.size, i => {
    minute = minutes[i]
    position = position_in(track, minute, 0)
    rates = match minutes.get(i + 1) {
      some(next) => Rates.between(position, position_in(track, next, 0), next - minute)
      none => Rates.between(position, position_in(track, minute, 60), 1)
    }

    Pointing { minute, position, rates }
  })
}
