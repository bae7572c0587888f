// Reads a printed plan back, as an observer would.
import ./equatorial { Position }
import ./helpers { moment, position }

// Times are in minutes since it got dark. The rates are in the units that they're printed in.
pub data Row { target: Text, minute: Int, position: Position, rates: (F64, F64)? }
pub data Period { target: Text, start: Int, end: Int }

pub data Printed {
  start: Moment,
  minute_count: Int,
  rows: List<Row> = [],
  windows: List<Period> = [],
  unscheduled: List<Text> = [],
  left_out: List<(Text, Text)> = [],  // each target that's left out of the order, and why
  gaps: List<Period> = [],
  requests: Int = 0,
}

// Each target's name has to be one word, and the night has to be shorter than a day.
pub fn Printed.read(plan: Str) -> Printed {
  lines = plan.lines()
  ["Dark", "from", day, clock, "to", last_day, last_clock, "UTC"] =
    lines[0].words().list() else panic("that's a plan")
  start = moment("{day}T{clock}:00Z")
  minute_count = (moment("{last_day}T{last_clock}:00Z") - start).seconds() / 60

  var printed = Printed { start, minute_count }, target = ""
  for line in lines[1..] {
    match line.words().list() {
      [] | ["UTC", ..] | ["No", "window", ..] | ["Left", "out", ..] | ["Unrefined", ..] => {}
      ["Requests:", used, "of", _] => printed.requests = used.to_int() else panic("that's a count")
      [name] => printed.unscheduled.push(name)
      [name, "no" | "positions", ..] => {
        printed.left_out.push((name, line.trim().trim_prefix(name).trim()))
      }
      [period, name, _, "min)"] => {
        target = name
        printed.windows.push(printed.period(name, period))
      }
      [period, name, ..] if period.has('-') => printed.gaps.push(printed.period(name, period))
      [time, ra, dec, _, _, _] => printed.rows.push(printed.row(target, time, ra, dec, none))
      [time, ra, dec, _, east, north, _, _] => {
        printed.rows.push(printed.row(target, time, ra, dec, (rate(east), rate(north))))
      }
      else => panic("a plan has no other lines")
    }
  }

  printed
}

pub fn Period.has(self, target: Str, minute: Int) -> Bool {
  @target == target and @start <= minute < @end
}

fn Printed.minute(self, clock: Str) -> Int {
  ((moment("1970-01-01T{clock}:00Z") - @start).seconds() / 60).floor_mod(24 * 60)
}

fn Printed.period(self, target: Str, text: Str) -> Period {
  Period { target, start: @minute(text[..5]), end: @minute(text[6..]) }
}

fn Printed.row(self, target: Str, time: Str, ra: Str, dec: Str, rates: (F64, F64)?) -> Row {
  pointed = position(15.0 * sexagesimal(ra), sexagesimal(dec))
  Row { target, minute: @minute(time), position: pointed, rates }
}

fn rate(text: Str) -> F64 { text.to_float() else panic("that's a rate") }

fn sexagesimal(text: Str) -> F64 {
  [some(whole), some(minutes), some(seconds)] =
    text.split(':').map(part => part.to_float()) else panic("that's three numbers")
  size = whole.abs() + minutes / 60.0 + seconds / 3600.0
  if text.starts_with("-") { -size } else { size }
}
