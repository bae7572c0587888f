// The observer's limits, and whether a target keeps to them for a whole minute.
import json { Json }
import ./equatorial { degrees_between, separation }
import ./frames { altitude, azimuth }
import ./night { Sky }
import ./spans { Span }
import ./sun_moon { moon_error }

pub type Azimuth = F64 where 0.0 <= it <= 360.0
pub type Altitude = F64 where -90.0 <= it <= 90.0
pub type Airmass = F64 where 1.0 <= it <= F64.max_value(), "must be at least 1"
pub type Separation = F64 where 0.0 <= it <= 180.0

// Something that hides the sky below `altitude`, from one azimuth clockwise to another.
pub data Obstacle is Json { from_azimuth: Azimuth, to_azimuth: Azimuth, altitude: Altitude }
  where has_width(from_azimuth, to_azimuth), "has no width (0 to 360 is all the way around)"

pub fn has_width(from: Azimuth, to: Azimuth) -> Bool {
  from != to and not (from == 360.0 and to == 0.0)
}

pub data Limits is Json {
  max_airmass: Airmass,
  min_moon_separation: Separation,
  max_sun_altitude: Altitude = -18.0,
  horizon: List<Obstacle> = [],
}

// In half a minute, the sky turns by up to this many degrees, and the moon moves by up to this many
// against the stars.
const sky_turn = 0.126
const moon_drift = 0.008

// The degrees that nutation, aberration and the Earth's uneven turning may move a star by.
const frame_error = 0.02

// Where a target is in the middle of a minute, in degrees. For all of that minute, it's within
// `blur` of the same place among the stars.
pub data Sight { altitude: F64, azimuth: F64, moon_separation: F64, blur: F64 }

pub fn Sight.of(span: Span, tolerance: F64, minute: Int, sky: Sky) -> Sight {
  middle = span.position_at(60 * minute + 30)
  direction = sky.j2000_to_horizon.rotate(middle.direction())

  // The interpolation can only change course on a quarter of a minute.
  var drift = 0.0
  for second in [0, 15, 45, 60] {
    drift = max(drift, separation(middle, span.position_at(60 * minute + second)))
  }

  Sight {
    altitude: altitude(direction),
    azimuth: azimuth(direction),
    moon_separation: degrees_between(direction, sky.moon),
    blur: drift + tolerance + frame_error,
  }
}

// Returns the secant of the zenith angle. Refraction and the Earth's curve make the true airmass a
// little less, so a limit on this is a limit on that too.
pub fn airmass(degrees_up: F64) -> F64 {
  if degrees_up > 0.0 { 1.0 / degrees_up.to_radians().sin() } else { F64.infinity() }
}

// How far the target may get from its altitude and azimuth during the minute.
fn Sight.reach(self) -> F64 { @blur + sky_turn }

pub fn Sight.worst_airmass(self) -> F64 { airmass(@altitude - @reach()) }

pub fn Sight.worst_moon_separation(self) -> F64 {
  max(@moon_separation - @blur - moon_drift - moon_error, 0.0)
}

// Returns true if the target may be behind the obstacle at any time in the minute.
pub fn Obstacle.may_hide(self, sight: Sight) -> Bool {
  reach = sight.reach()
  if sight.altitude - reach >= @altitude { return false }
  if sight.altitude.abs() + reach >= 90.0 { return true }  // It may be at any azimuth.

  swing = (reach.to_radians().sin() / sight.altitude.to_radians().cos()).asin().to_degrees()
  width = @to_azimuth - @from_azimuth + if @to_azimuth < @from_azimuth { 360.0 } else { 0.0 }
  off_center = (sight.azimuth - (@from_azimuth + width / 2.0)).to_radians().cos().acos()
  off_center.to_degrees() <= width / 2.0 + swing
}

pub fn Limits.allow(self, sight: Sight) -> Bool {
  sight.worst_airmass() <= @max_airmass
    and sight.worst_moon_separation() >= @min_moon_separation
    and not @horizon.any(obstacle => obstacle.may_hide(sight))
}
