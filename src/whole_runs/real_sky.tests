// Generated setups, and a model of where their targets really are to compare a printed plan with.
import time
import vectors { Vec3, vec3 }
import server/scenarios { Peers }
import ../equatorial { degrees_between, separation }
import ../frames { Site, altitude, azimuth }
import ../helpers { Flyby, FlybyDraw, Thousandths, date }
import ../limits { Limits, Obstacle, has_width }
import ../printed { Printed, Row }
import ../setup { Server, Setup }
import ../sun_moon
import ./fake_server { FakeServer }

with Peers = FakeServer {}

pub type DaysSince1900 = Int where 0 <= it <= 73_048
pub type Step = Int where 1 <= it <= 240

pub data SetupDraw {
  latitude: Thousandths,
  longitude: Thousandths,
  airmass: Thousandths,
  moon: Thousandths,
  sun: Thousandths,
  wall_from: Thousandths,
  wall_to: Thousandths,
  tolerance: Thousandths,
  step: Step,
  budget: u8,
}

// The sites are short of the polar circles, so that it always gets dark and light again.
pub fn SetupDraw.setup(self) -> Setup {
  // A setup can't have a wall with no width, so that becomes a thin pole.
  (from, to) = (F64(@wall_from) * 0.36, F64(@wall_to) * 0.36)
  wall = Obstacle {
    from_azimuth: from,
    to_azimuth: if has_width(from, to) { to } else { to % 360.0 + 1e-6 },
    altitude: 50.0,
  }

  Setup {
    site: Site {
      latitude: 45.0 - F64(@latitude) * 0.09,
      longitude: F64(@longitude) * 0.36 - 180.0,
    },
    limits: Limits {
      max_airmass: 4.0 - F64(@airmass) * 0.003,
      min_moon_separation: 40.0 - F64(@moon) * 0.04,
      max_sun_altitude: F64(@sun) * -0.02,
      horizon: [wall],
    },
    targets: [:plain("Drawn"), :plain("Overhead"), :plain("Moonlit")],
    server: Server { max_requests: 3, window_seconds: 60, budget: 3 + Int(@budget) / 8 },
    step_minutes: @step,
    tolerance_arcsec: 1.0 + F64(@tolerance) * 0.1,
  }
}

// Returns a flyby that's at `direction` in the site's sky, `minute` minutes after `epoch`.
fn flyby_through(site: Site, epoch: Moment, minute: Int, direction: Vec3<F64>) -> Flyby {
  v = site.j2000_to_horizon(epoch + 1m * minute).inverse().rotate(direction)
  Flyby {
    ra: v.y.atan2(v.x).to_degrees(),
    dec: altitude(v),
    minute: F64(minute),
    minutes_to_45: 400.0,
  }
}

// Returns how many degrees a target is inside the nearest of the limits, which is negative if it's
// outside one. It's worked out from the setup, and shares only the astronomy with the planner.
fn leeway(setup: Setup, target: Str, at: Moment) -> F64 {
  position = Peers.position_of(target, at)
  real = setup.site.j2000_to_horizon(at).rotate(position.direction())
  var least = min(
    altitude(real) - (1.0 / setup.limits.max_airmass).asin().to_degrees(),
    degrees_between(real, sun_moon.moon(setup.site, at)) - setup.limits.min_moon_separation,
  )
  for wall in setup.limits.horizon {
    width = clockwise(wall.from_azimuth, wall.to_azimuth)
    along = clockwise(wall.from_azimuth, azimuth(real))
    aside = min(along - width, 360.0 - along) * altitude(real).to_radians().cos()
    least = min(least, max(altitude(real) - wall.altitude, aside))
  }

  least
}

fn clockwise(from: F64, to: F64) -> F64 {
  if to < from { to - from + 360.0 } else { to - from }
}

pub fn expect_true_darkness(printed: Printed, setup: Setup) {
  for minute in -1..=printed.minute_count + 1 {
    sun = altitude(sun_moon.sun(setup.site, printed.start + 1m * minute))
    expect (sun <= setup.limits.max_sun_altitude) == (0 <= minute <= printed.minute_count)
  }
}

pub fn expect_true_row(printed: Printed, setup: Setup, shown: Row) {
  Row { target, minute, position, .. } = shown
  at = printed.start + 1m * minute
  expect not printed.gaps.any(gap => gap.has(target, minute))
  expect leeway(setup, target, at) >= 0.0 and leeway(setup, target, at + 1m) >= 0.0

  // Rounding to the printed digits adds up to 0.9 arcseconds.
  real = Peers.position_of(target, at)
  expect separation(position, real) * 3600.0 <= setup.tolerance_arcsec + 0.9
}

// The plan has to have a row for every minute of a window.
pub fn expect_true_windows(printed: Printed, setup: Setup, target: Str) {
  rows = Map.of(printed.rows.filter(row => row.target == target), row => (row.minute, row))
  expect printed.unscheduled.has(target) == rows.is_empty()

  for minute in 0..printed.minute_count {
    at = printed.start + 1m * minute
    is_unrefined = printed.gaps.any(gap => gap.has(target, minute))
    expect printed.windows.count(window => window.has(target, minute)) == Int(rows.has(minute))

    if rows.get(minute) is some(shown) {
      expect_true_row(printed, setup, shown)
    } else if not is_unrefined {
      // A minute is only left out without a word if it's near a limit.
      motion = separation(Peers.position_of(target, at), Peers.position_of(target, at + 1m))
      expect leeway(setup, target, at + 30s) < 0.3 + 2.0 * motion
    }
  }
}

// Gives the server the drawn setup's three targets, and returns the evening to plan.
pub fn set_drawn_sky(draw: SetupDraw, flyby: FlybyDraw, days: DaysSince1900) -> time.Date {
  site = draw.setup().site
  evening = date("1900-01-01").plus_days(days) else panic("that's a date")

  // This is about 18:00 at the site. Two of the targets are overhead and on the moon at midnight.
  epoch = evening.start_of_day() + 18h - 1s * (draw.longitude * 86 - 43_200)
  moon = sun_moon.moon(site, epoch + 6h)
  Peers.epoch = epoch
  Peers.catalog = Map.of_pairs([
    ("Drawn", :flyby(flyby.flyby())),
    ("Overhead", :flyby(flyby_through(site, epoch, 360, vec3(0.0, 0.0, 1.0)))),
    ("Moonlit", :flyby(flyby_through(site, epoch, 360, moon))),
  ])

  evening
}
