// The night plan, as text.
import time
import unicode
import ./agenda { Agenda, Omission }
import ./equatorial { Declination, RightAscension, separation }
import ./intervals { Interval }
import ./night { Night }
import ./pointings { Pointing, RowMinutes, pointings_for }
import ./rates { Rates }
import ./schedule { Target }
import ./tracks { Track }

// Each table has a row to point the telescope by every `row_minutes`.
pub data Layout { row_minutes: RowMinutes, has_rates: Bool = false }

// The rates come straight after Arcsec/min.
const rates_column = 4

// Returns the agenda's blocks, or every window if there's no agenda, and then what couldn't be
// scheduled.
pub fn night_plan(night: Night, targets: [Target], layout: Layout, agenda: Agenda? = none) -> Text {
  // Each window that's written is one of its target's own.
  claim before window_text(_, target, window, _) {
    if agenda is none {
      target.windows.has(window) and any own in targets { identical(own, target) }
    }
  }

  // Each block that's written is one of the agenda's, with its own target.
  claim before window_text(_, target, window, _) {
    if agenda is some(ordered) {
      any block in ordered.blocks {
        block.interval == window
          and block.target < targets.size
          and identical(targets[block.target], target)
      }
    }
  }

  var plan = "Dark from {date_and_time(night.start)} to {date_and_time(night.end())} UTC\n"
  plan.add(match agenda {
    some(ordered) => agenda_text(night, targets, ordered, layout)
    none => windows_text(night, targets, layout)
  })

  var gaps = List<List<Text>>()
  for target in targets {
    for gap in target.track.gaps() {
      gaps.push([period(night, gap.interval), target.name, gap.reason.message])
    }
  }

  if not gaps.is_empty() {
    plan.add("\nUnrefined spans, left out of the schedule:\n")
    plan.add(indented_table(gaps, []))
  }

  plan
}

// The windows come in the order that they open.
fn windows_text(night: Night, targets: [Target], layout: Layout) -> Text {
  var windows = List<(Interval, Size)>(), unscheduled = ""
  for index, target in targets {
    if target.windows.is_empty() { unscheduled.add("  {target.name}\n") }
    for window in target.windows { windows.push((window, index)) }
  }

  var text = ""
  for (window, index) in windows.sorted_by(((window, _)) => window.start) {
    text.add(window_text(night, targets[index], window, layout))
  }

  if not unscheduled.is_empty() { text.add("\nNo window found for:\n{unscheduled}") }
  text
}

fn agenda_text(night: Night, targets: [Target], agenda: Agenda, layout: Layout) -> Text {
  var text = ""
  for block in agenda.blocks {
    text.add(window_text(night, targets[block.target], block.interval, layout))
  }

  var left_out = List<List<Text>>()
  for (index, omission) in agenda.left_out {
    left_out.push([targets[index].name, why(omission, targets[index].track)])
  }

  if not left_out.is_empty() {
    text.add("\nLeft out of the order:\n{indented_table(left_out, [])}")
  }

  text
}

fn why(omission: Omission, track: Track) -> Text {
  caveat = if track.gaps().is_empty() { "" } else { " (on unchecked positions)" }
  match omission {
    :no_room => "no room{caveat}"
    :positions_missing => "positions are missing"
    :no_window(length) => "no window of {length} min{caveat}"
  }
}

fn window_text(night: Night, target: Target, window: Interval, layout: Layout) -> Text {
  claim before pointing_row(_, track, pointing) {
    identical(track, target.track) and window.has(pointing.minute)
  }

  titles: List<Text> = ["UTC", "RA", "Dec", "Arcsec/min", "Airmass", "Moon"]
  var rows: List<List<Text>> = [layout.columns(titles, ["RA s/min", "Dec arcsec/min"])]
  for pointing in pointings_for(target.track, window, layout.row_minutes) {
    row = pointing_row(night, target.track, pointing)
    rows.push(layout.columns(row, rate_cells(pointing.rates)))
  }

  heading = "\n{period(night, window)}  {target.name}  ({window.length()} min)\n"
  heading + indented_table(rows, [:left, :left, :left, :right, :right, :right, :right, :right])
}

fn Layout.columns(self, usual: [Text], rates: [Text]) -> List<Text> {
  if @has_rates { usual[..rates_column] + rates + usual[rates_column..] } else { copy usual }
}

// The position is for the start of the minute. The airmass and the moon are its worst.
fn pointing_row(night: Night, track: Track, pointing: Pointing) -> List<Text> {
  Pointing { minute, position, .. } = pointing
  (:checked(span), some(sight)) = (track.minutes[minute], schedule.sight_at(track, night, minute))
    else panic("a scheduled minute was checked")
  [
    clock_time(night.time_of(minute)),
    format_ra(position.ra),
    format_dec(position.dec),
    (separation(position, span.position_at(60 * minute + 60)) * 3600.0).to_fixed(1),
    sight.worst_airmass().to_fixed(2),
    sight.worst_moon_separation().to_fixed(1),
  ]
}

fn rate_cells(rates: Rates) -> List<Text> { [with_sign(rates.ra), with_sign(rates.dec)] }

fn with_sign<D: Decimal>(rate: D) -> Text { "{if rate.units < 0 { "" } else { "+" }}{rate.text()}" }

fn indented_table(rows: [List<Text>], alignments: [unicode.Align]) -> Text {
  unicode.format_table(rows, alignments).lines().map(line => "  {line}\n").join("")
}

fn clock_time(at: Moment) -> Text {
  clock = time.time_of_day(at)
  "{clock.hour.zero_pad(2)}:{clock.minute.zero_pad(2)}"
}

pub fn date_and_time(at: Moment) -> Text { "{time.date(at)} {clock_time(at)}" }

fn period(night: Night, interval: Interval) -> Text {
  "{clock_time(night.time_of(interval.start))}-{clock_time(night.time_of(interval.end))}"
}

// A tenth of a second of time is 1,500 milliarcseconds. Rounding up to 24 hours wraps to zero.
fn format_ra(ra: RightAscension) -> Text {
  tenths = (ra + 750) / 1500 % (24 * 36_000)
  "{sexagesimal(tenths / 10)}.{tenths % 10}"
}

fn format_dec(dec: Declination) -> Text {
  "{if dec < 0 { "-" } else { "+" }}{sexagesimal((dec.abs() + 500) / 1000)}"
}

fn sexagesimal(seconds: Int) -> Text {
  [seconds / 3600, seconds / 60 % 60, seconds % 60].map(part => part.zero_pad(2)).join(":")
}
