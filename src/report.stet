// The night plan, as text.
import time
import unicode
import ./agenda { Agenda, Basis, Omission }
import ./equatorial { Declination, RightAscension }
import ./intervals { Interval }
import ./limits { Sight }
import ./night { Night }
import ./plans { Plan }
import ./pointings { Pointing, RowMinutes, pointings_for }
import ./schedule { Target }
import ./tracks { Track }

// Each table has a row to point the telescope by every `row_minutes`.
pub data Layout { row_minutes: RowMinutes, has_rates: Bool = false }

// A table's columns, from left to right.
table Column | title: Str       | alignment: unicode.Align | is_rate: Bool {
  utc        | "UTC"            | :left                    | false
  ra         | "RA"             | :left                    | false
  dec        | "Dec"            | :left                    | false
  speed      | "Arcsec/min"     | :right                   | false
  ra_rate    | "RA s/min"       | :right                   | true
  dec_rate   | "Dec arcsec/min" | :right                   | true
  airmass    | "Airmass"        | :right                   | false
  moon       | "Moon"           | :right                   | false
}

fn Layout.columns(self) -> List<Column> {
  Column.all.filter(column => @has_rates or not column.is_rate)
}

// Returns the agenda's blocks, or every window if there's no agenda, and then what couldn't be
// scheduled.
pub fn night_plan(night: Night, plan: Plan, layout: Layout) -> Text {
  // Each window that's written is one of its target's own.
  claim before pointing_table(_, target, window, _) {
    if plan.agenda is none {
      target.windows.has(window) and any own in plan.targets { identical(own, target) }
    }
  }

  // Each block that's written is one of the agenda's, with its own target.
  claim before pointing_table(_, target, interval, _) {
    if plan.agenda is some(ordered) {
      any block in ordered.blocks {
        block.interval == interval
          and block.target < plan.targets.size
          and identical(plan.targets[block.target], target)
      }
    }
  }

  var text = "Dark from {date_and_time(night.start)} to {date_and_time(night.end())} UTC\n"
  text.add(match plan.agenda {
    some(ordered) => agenda_text(night, plan.targets, ordered, layout)
    none => windows_text(night, plan.targets, layout)
  })

  var gaps = List<List<Text>>()
  for target in plan.targets {
    for gap in target.track.gaps() {
      gaps.push([period(night, gap.interval), target.name, gap.reason.message])
    }
  }

  if not gaps.is_empty() {
    text.add("\nUnrefined spans, left out of the schedule:\n")
    text.add(indented_table(gaps, []))
  }

  text
}

// The windows come in the order that they open.
fn windows_text(night: Night, targets: [Target], layout: Layout) -> Text {
  var windows = List<(Interval, Size)>(), unscheduled = ""
  for index, target in targets {
    if target.windows.is_empty() { unscheduled.add("  {target.name}\n") }
    for window in target.windows { windows.push((window, index)) }
  }

  var text = ""
  for (window, index) in windows.sorted_by(((window, _)) => window.start) {
    text.add(pointing_table(night, targets[index], window, layout))
  }

  if not unscheduled.is_empty() { text.add("\nNo window found for:\n{unscheduled}") }
  text
}

fn agenda_text(night: Night, targets: [Target], agenda: Agenda, layout: Layout) -> Text {
  var text = ""
  for block in agenda.blocks {
    text.add(pointing_table(night, targets[block.target], block.interval, layout))
  }

  var left_out = List<List<Text>>()
  for (index, omission) in agenda.left_out {
    left_out.push([targets[index].name, omission_text(omission)])
  }

  if not left_out.is_empty() {
    text.add("\nLeft out of the order:\n{indented_table(left_out, [])}")
  }

  text
}

fn omission_text(omission: Omission) -> Text {
  match omission {
    :no_room(basis) => "no room{caveat(basis)}"
    :positions_missing => "positions are missing"
    :no_window(length, basis) => "no window of {length} min{caveat(basis)}"
  }
}

table caveat(basis: Basis) -> Str {
  :checked   => ""
  :unchecked => " (on unchecked positions)"
}

// Returns the heading and the table of a window or a block.
fn pointing_table(night: Night, target: Target, interval: Interval, layout: Layout) -> Text {
  claim before pointing_row(_, track, pointing, _) {
    identical(track, target.track) and interval.has(pointing.minute)
  }

  columns = layout.columns()
  var rows: List<List<Text>> = [columns.map(column => Text(column.title))]
  for pointing in pointings_for(target.track, interval, layout.row_minutes) {
    rows.push(pointing_row(night, target.track, pointing, columns))
  }

  heading = "\n{period(night, interval)}  {target.name}  ({interval.length()} min)\n"
  heading + indented_table(rows, columns.map(column => column.alignment))
}

// The position is for the start of the minute. The airmass and the moon are its worst.
fn pointing_row(night: Night, track: Track, pointing: Pointing, columns: [Column]) -> List<Text> {
  Pointing { minute, span, position, rates } = pointing
  sight = Sight.of(span, track.tolerance, minute, night.minutes[minute])
  columns.map(column => match column {
    :utc => clock_time(night.time_of(minute))
    :ra => format_ra(position.ra)
    :dec => format_dec(position.dec)
    :speed => pointing.arcsec_per_minute().to_fixed(1)
    :ra_rate => with_sign(rates.ra)
    :dec_rate => with_sign(rates.dec)
    :airmass => sight.worst_airmass().to_fixed(2)
    :moon => sight.worst_moon_separation().to_fixed(1)
  })
}

fn with_sign<D: Decimal>(rate: D) -> Text { "{if rate.units < 0 { "" } else { "+" }}{rate.text()}" }

fn indented_table(rows: [List<Text>], alignments: [unicode.Align]) -> Text {
  unicode.format_table(rows, alignments).lines().map(line => "  {line}\n").join("")
}

fn clock_time(at: Moment) -> Text {
  clock = time.time_of_day(at)
  "{clock.hour.zero_pad(2)}:{clock.minute.zero_pad(2)}"
}

pub fn date_and_time(at: Moment) -> Text { "{time.date(at)} {clock_time(at)}" }

fn period(night: Night, interval: Interval) -> Text {
  "{clock_time(night.time_of(interval.start))}-{clock_time(night.time_of(interval.end))}"
}

// A tenth of a second of time is 1,500 milliarcseconds. Rounding up to 24 hours wraps to zero.
fn format_ra(ra: RightAscension) -> Text {
  tenths = (ra + 750) / 1500 % (24 * 36_000)
  "{sexagesimal(tenths / 10)}.{tenths % 10}"
}

fn format_dec(dec: Declination) -> Text {
  "{if dec < 0 { "-" } else { "+" }}{sexagesimal((dec.abs() + 500) / 1000)}"
}

fn sexagesimal(seconds: Int) -> Text {
  [seconds / 3600, seconds / 60 % 60, seconds % 60].map(part => part.zero_pad(2)).join(":")
}
