// The dark part of one night at one site, minute by minute.
import time
import vectors { Vec3 }
import extra/space { Quat }
import ./frames { Site, altitude }
import ./intervals { runs }
import ./sun_moon

const minutes_per_day = 24 * 60

// The date of a night's evening, in the years for which `sun_moon.moon_error` holds.
pub type Evening = time.Date where 1900 <= it.year <= 2099, "must be in the years 1900 to 2099"

// The sky in the middle of one minute. `moon` is in the horizon frame.
pub data Sky { j2000_to_horizon: Quat<F64>, moon: Vec3<F64> }

pub data Night { start: Moment, minutes: List<Sky> }

// Returns the darkness between noon on `evening` and the next noon, by the site's mean solar time.
// Returns none if the sun never gets down to `max_sun_altitude`.
pub fn Night.find(site: Site, evening: Evening, max_sun_altitude: F64) -> Night? {
  minutes_ahead = (site.longitude * 4.0).round().to_int() else panic("a longitude is finite")
  noon = evening.start_of_day() + 12h - 1m * minutes_ahead
  sun = List.filled_by(minutes_per_day + 1, i => altitude(sun_moon.sun(site, noon + 1m * i)))
  is_dark = List.filled_by(minutes_per_day, i => max(sun[i], sun[i + 1]) <= max_sun_altitude)

  // At the edge of the polar night, a few minutes of the night before or after can be in this day.
  dark = try runs(is_dark).max_by(run => run.length())
  start = noon + 1m * dark.start
  Night { start, minutes: List.filled_by(dark.length(), i => sky_at(site, start + 1m * i + 30s)) }
}

fn sky_at(site: Site, at: Moment) -> Sky {
  Sky { j2000_to_horizon: site.j2000_to_horizon(at), moon: sun_moon.moon(site, at) }
}

// Returns when a minute of the night begins.
pub fn Night.time_of(self, minute: Int) -> Moment { @start + 1m * minute }

pub fn Night.end(self) -> Moment { @time_of(@minutes.size) }
