import ./equatorial { degrees_between }
import ./frames { Site, altitude, azimuth }
import ./helpers { Flyby, FlybyDraw, Thousandths, is_near, kitt_peak, night_at, star, usual_limits }
import ./limits { Obstacle }
import ./refinement { refine }
import ./sun_moon
import ./tracks { Reason }

fn follow(flyby: Flyby, night: Night) -> Track {
  refine(1, night.minutes.size, 60, 10.0 / 3600.0, _ => 0, (_, grid) => flyby.positions(grid))[0]
}

test "a star on the equator is under airmass 2 for as long as the hour angle formula says" {
  night = night_at(kitt_peak, "2027-01-07")
  [window] =
    windows(follow(star(112.0, 0.0), night), night, usual_limits) else panic("there's one window")

  // It's 30 degrees up at an hour angle of acos(0.5 / cos(31.96)), which is 215 minutes.
  expect is_near(F64(window.length()), 2.0 * 215.0, 3.0)
}

test "a wide tolerance shortens a window, since the target may be that much lower" {
  night = night_at(kitt_peak, "2027-01-07")
  [track] = refine(
    1,
    night.minutes.size,
    60,
    5.0,
    _ => 0,
    (_, grid) => star(112.0, 0.0).positions(grid),
  ) else panic("there's one track")
  [window] = windows(track, night, usual_limits) else panic("there's one window")

  // It's 35 degrees up at an hour angle of 189 minutes.
  expect is_near(F64(window.length()), 2.0 * 189.0, 3.0)
}

test "the full moon rules out a star beside it" {
  night = night_at(kitt_peak, "2027-01-21")
  track = follow(star(120.0, 20.0), night)
  expect windows(track, night, usual_limits).is_empty()
  expect windows(track, night, Limits { ..usual_limits, min_moon_separation: 0.0 }).size == 1
}

test "an unrefined span splits a window" {
  night = night_at(kitt_peak, "2027-01-07")
  var track = follow(star(112.0, 0.0), night)
  track.give_up(Interval { start: 300, end: 360 }, :out_of_budget)
  [before, after] = windows(track, night, usual_limits) else panic("there are two windows")
  expect before.end == 300 and after.start == 360
}

test "a small budget is spent where the target is up" {
  night = night_at(kitt_peak, "2027-01-07")
  late_riser = Flyby { ra: 170.0, dec: 10.0, minute: 0.0, minutes_to_45: 2000.0 }
  var requests = List<Int>()
  [track] = refine(
    1,
    night.minutes.size,
    60,
    1.0 / 3600.0,
    span => promising_minutes(span, night, usual_limits),
    (_, grid) => {
      if requests.size == 3 { fail Reason.out_of_budget }
      requests.push(grid.start)
      late_riser.positions(grid)
    },
  ) else panic("there's one track")

  // It climbs to 30 degrees in the seventh hour, so the eighth is the first that is all usable.
  expect requests == [0, 420, 480]
  expect windows(track, night, usual_limits) == [Interval { start: 420, end: 540 }]
}

type DayOfMonth = Int where 1 <= it <= 31

test "the real target keeps to the limits all through each scheduled minute" (
  draw: FlybyDraw,
  latitude: Thousandths,
  day: DayOfMonth,
) {
  site = Site { ..kitt_peak, latitude: 45.0 - F64(latitude) * 0.09 }
  night = night_at(site, "2027-01-{day.zero_pad(2)}")
  flyby = draw.flyby()
  tree = Obstacle { from_azimuth: 100.0, to_azimuth: 130.0, altitude: 65.0 }
  for window in windows(follow(flyby, night), night, Limits { ..usual_limits, horizon: [tree] }) {
    for second in window.start * 60..=window.end * 60 by 20 {
      at = night.start + 1s * second
      real = site.j2000_to_horizon(at).rotate(flyby.position_at(second).direction())
      expect altitude(real) >= 30.0
      expect degrees_between(real, sun_moon.moon(site, at)) >= 30.0
      expect altitude(real) >= 65.0 or not (100.0 <= azimuth(real) <= 130.0)
    }
  }
}
