import vectors { vec3 }
import extra/space { Quat }
import ./helpers { equator_span, moment, position, usual_limits }
import ./night { Sky }
import ./printed { Printed }
import ./rates { Rates }

test "coordinates round to their last digit, and carry" {
  expect format_ra(position(213.9154, 0.0).ra) == "14:15:39.7"
  expect format_ra(position(14.99999, 0.0).ra) == "01:00:00.0"
  expect format_ra(position(359.99999, 0.0).ra) == "00:00:00.0"
  expect format_dec(position(0.0, -0.5).dec) == "-00:30:00"
  expect format_dec(position(0.0, 89.99999).dec) == "+90:00:00"
}

fn rate_cells(rates: Rates) -> List<Text> { [with_sign(rates.ra), with_sign(rates.dec)] }

test "every rate has a sign, and zero has a plus" {
  expect rate_cells(Rates { ra: 0, dec: 0 }) == ["+0.000", "+0.00"]
  expect rate_cells(Rates { ra: -0.001, dec: 0.01 }) == ["-0.001", "+0.01"]
  expect rate_cells(Rates { ra: 1234.5, dec: -0.01 }) == ["+1234.500", "-0.01"]
}

// Eight minutes in which zero hours on the equator stays overhead, and the moon is in the east.
fn still_night() -> Night {
  overhead =
    Quat.rotation_between(vec3(1.0, 0.0, 0.0), vec3(0.0, 0.0, 1.0)) else panic("they're units")
  sky = Sky { j2000_to_horizon: overhead, moon: vec3(0.0, 1.0, 0.0) }
  Night { start: moment("2027-01-07T23:58:00Z"), minutes: List.filled(8, sky) }
}

fn target(name: Str, start: Size, degrees: [F64; 5]) -> Target {
  var track = Track.new(8, 0.001)
  track.give_up(Interval { start: 0, end: 8 }, :out_of_budget)
  expect track.accept(equator_span(start, 8, degrees))
  Target(name, track, still_night(), usual_limits)
}

test "a plan has the windows in order, and then what was left out" {
  targets = [
    target("Late", 4, [359.8, 359.9, 0.0, 0.1, 0.2]),
    target("Low", 0, [180.0; 5]),
    target("Early", 0, [45.0; 5]),
  ]
  expect night_plan(still_night(), Plan { targets }, Layout { row_minutes: 5 }) == """
    Dark from 2027-01-07 23:58 to 2027-01-08 00:06 UTC

    23:58-00:06  Early  (8 min)
      UTC    RA          Dec        Arcsec/min  Airmass  Moon
      23:58  03:00:00.0  +00:00:00         0.0     1.42  44.9
      00:03  03:00:00.0  +00:00:00         0.0     1.42  44.9
      00:05  03:00:00.0  +00:00:00         0.0     1.42  44.9

    00:02-00:06  Late  (4 min)
      UTC    RA          Dec        Arcsec/min  Airmass  Moon
      00:02  23:59:12.0  +00:00:00       360.0     1.00  90.0
      00:05  00:00:24.0  +00:00:00       360.0     1.00  89.7

    No window found for:
      Low

    Unrefined spans, left out of the schedule:
      23:58-00:02  Late  the request budget ran out

    """
}

type Minute = overhead | underfoot | unaffordable | too_fast

fn target_with(name: Str, minutes: [Minute; 8]) -> Target {
  var track = Track.new(8, 0.001)
  for at, minute in minutes {
    interval = Interval { start: at, end: at + 1 }
    match minute {
      :overhead => expect track.accept(equator_span(at, at + 1, [0.0; 5]))
      :underfoot => expect track.accept(equator_span(at, at + 1, [180.0; 5]))
      :unaffordable => track.give_up(interval, :out_of_budget)
      :too_fast => track.give_up(interval, :too_fast)
    }
  }

  Target(name, track, still_night(), usual_limits)
}

test "every window and every unrefined span is printed, once" (a: [Minute; 8], b: [Minute; 8]) {
  targets = [target_with("A", a), target_with("B", b)]
  printed = Printed.read(night_plan(still_night(), Plan { targets }, Layout { row_minutes: 1 }))
  (name, minutes) = each(("A", a), ("B", b))
  for at, minute in minutes {
    expect printed.windows.count(window => window.has(name, at)) == Int(minute is :overhead)
    expect printed.gaps.count(gap => gap.has(name, at)) == Int(minute is :unaffordable | :too_fast)
  }

  expect printed.unscheduled.has(name) == not minutes.has(:overhead)
}

test omission_text {
  :no_room(:checked)        => "no room"
  :no_room(:unchecked)      => "no room (on unchecked positions)"
  :no_window(9, :checked)   => "no window of 9 min"
  :no_window(9, :unchecked) => "no window of 9 min (on unchecked positions)"
  :positions_missing        => "positions are missing"
}
