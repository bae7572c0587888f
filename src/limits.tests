import vectors { Vec3, vec3 }
import extra/space { Quat }
import ./equatorial { unit_vector }
import ./frames { Site }
import ./helpers { equator_span, is_near, moment, usual_limits }
import ./sun_moon

const high = Sight { altitude: 60.0, azimuth: 180.0, moon_separation: 90.0, blur: 0.03 }

fn behind(from_azimuth: Azimuth, to_azimuth: Azimuth, sight: Sight) -> Bool {
  obstacle = Obstacle { from_azimuth, to_azimuth, altitude: 70.0 }
  not Limits { ..usual_limits, horizon: [obstacle] }.allow(sight)
}

test "a target that could pass the airmass limit within the minute isn't allowed" {
  expect is_near(airmass(30.0), 2.0, 1e-12)
  expect usual_limits.allow(Sight { ..high, altitude: 30.2 })
  expect not usual_limits.allow(Sight { ..high, altitude: 30.1 })
  expect not usual_limits.allow(Sight { ..high, altitude: 30.2, blur: 0.3 })
}

test "a target below the horizon isn't allowed, however loose the limit" {
  loose = Limits { ..usual_limits, max_airmass: F64.max_value() }
  expect not loose.allow(Sight { ..high, altitude: each(0.0, -1.0, -60.0, -90.0) })
  expect not loose.allow(Sight { ..high, blur: each(100.0, 300.0, 400.0) })
}

test "a target that could be too near the moon isn't allowed" {
  expect usual_limits.allow(Sight { ..high, moon_separation: 30.2 })
  expect not usual_limits.allow(Sight { ..high, moon_separation: 30.1 })
  expect not usual_limits.allow(Sight { ..high, moon_separation: 30.2, blur: 0.3 })
  expect Limits { ..usual_limits, min_moon_separation: 0.0 }.allow(Sight {
    ..high,
    moon_separation: 0.0,
  })
}

test "an obstacle hides what's below it and between its edges" {
  expect behind(170.0, 190.0, high) and behind(0.0, 360.0, high)
  expect not behind(170.0, 190.0, Sight { ..high, altitude: 70.2 })
  expect behind(170.0, 190.0, Sight { ..high, altitude: 70.1 })

  // At this altitude, the target can move 0.31 degrees of azimuth in half a minute.
  expect behind(180.3, 190.0, high) and not behind(180.4, 190.0, high)
  expect behind(170.0, 179.7, high) and not behind(170.0, 179.6, high)
}

test "an obstacle may stretch through north" {
  expect behind(350.0, 20.0, Sight { ..high, azimuth: each(351.0, 360.0, 0.0, 19.0) })
  expect not behind(350.0, 20.0, Sight { ..high, azimuth: each(349.0, 21.0, 185.0) })
}

// ## The margins that cover a whole minute. Each is tested alone, since in a whole plan the slack in
// one would hide a shortfall in another.

// The moon is at zero hours on the equator.
fn still_sky() -> Sky {
  Sky { j2000_to_horizon: Quat.identity(), moon: vec3(1.0, 0.0, 0.0) }
}

test "a sight's blur covers the target's own motion and the tolerance" {
  sight = Sight.of(equator_span(0, 4, [0.0, 1.0, 2.0, 3.0, 4.0]), 0.1, 2, still_sky())
  expect is_near(sight.moon_separation, 2.5, 1e-9)
  expect is_near(sight.blur, 0.5 + 0.1 + frame_error, 1e-9)
}

test "a sight's blur covers a swerve at any quarter of the minute" {
  var degrees = [10.0; 5]
  degrees[each(0, 1, 3, 4)] = each(9.0, 11.0)
  sight = Sight.of(equator_span(7, 8, degrees), 0.0, 7, still_sky())
  expect is_near(sight.blur, 1.0 + frame_error, 1e-9)
}

test "the limits are kept with every margin added up" {
  sight = Sight { ..high, blur: 1.0 }
  expect is_near(sight.worst_airmass(), airmass(60.0 - 1.0 - sky_turn), 1e-12)
  expect is_near(sight.worst_moon_separation(), 90.0 - 1.0 - moon_drift - moon_error, 1e-12)
}

test "no star moves by more than sky_turn in half a minute" {
  site = Site { latitude: 0.0, longitude: 0.0 }
  at = moment("2027-01-08T03:00:00Z")
  star = unit_vector(0.0, 0.0)
  (before, after) = (site.j2000_to_horizon(at), site.j2000_to_horizon(at + 30s))
  expect degrees_between(before.rotate(star), after.rotate(star)) <= sky_turn
}

fn moon_among_stars(site: Site, at: Moment) -> Vec3<F64> {
  site.j2000_to_horizon(at).inverse().rotate(sun_moon.moon(site, at))
}

// It's fastest at a close perigee, from the far side of the Earth, where the site's motion adds to
// its own. These are the closest perigees of the two centuries.
test "the moon never moves by more than moon_drift in half a minute" {
  perigee = moment(each("1912-01-04T13:00:00Z", "2052-12-06T09:00:00Z"))
  site = Site { latitude: each(-25.0, 0.0, 25.0), longitude: 0.0 }
  for hour in -24..=24 {
    at = perigee + 1h * hour
    moved = degrees_between(moon_among_stars(site, at), moon_among_stars(site, at + 30s))
    expect moved <= moon_drift
  }
}

// The most that each can come to, in arcseconds. UTC is kept within 0.9 s of the Earth's turning.
test "frame_error covers nutation, aberration and the Earth's uneven turning all at once" {
  (nutation, aberration, turning) = (20.0, 20.9, 0.9 * 15.05)
  expect (nutation + aberration + turning) / 3600.0 <= frame_error
}

test "a target that may pass overhead may be behind an obstacle on any side" {
  wall = Obstacle { from_azimuth: 350.0, to_azimuth: 10.0, altitude: 90.0 }
  expect wall.may_hide(Sight { ..high, altitude: 89.9 })
  expect not wall.may_hide(Sight { ..high, altitude: 89.8 })
}

// Returns the altitude and azimuth that are `distance` degrees from a sight, toward `bearing`.
fn Sight.moved(self, distance: F64, bearing: F64) -> (F64, F64) {
  (from, far, turn) = (@altitude.to_radians(), distance.to_radians(), bearing.to_radians())
  up = from.sin() * far.cos() + from.cos() * far.sin() * turn.cos()
  around = (turn.sin() * far.sin() * from.cos()).atan2(far.cos() - from.sin() * up)
  (up.asin().to_degrees(), (@azimuth + around.to_degrees() + 360.0) % 360.0)
}

type Degrees = Int where 0 <= it <= 360

test "an obstacle may hide a target if any place that it could reach is behind it" (
  from: Degrees,
  to: Degrees,
  top: Degrees,
  blur: Degrees,
) {
  // A setup can't have an obstacle with no width, so that becomes a thin pole.
  edge = if has_width(F64(from), F64(to)) { F64(to) } else { F64(to % 360) + 1e-6 }
  obstacle = Obstacle { from_azimuth: F64(from), to_azimuth: edge, altitude: F64(top) / 4.0 }
  for up in 1..90 by 11 {
    for around in 0..360 by 17 {
      sight = Sight { ..high, altitude: F64(up), azimuth: F64(around), blur: F64(blur) / 20.0 }
      if obstacle.may_hide(sight) { continue }
      for bearing in 0..360 by 30 {
        (height, side) = sight.moved(sight.blur + 0.125, F64(bearing))
        (past_from, before_to) = (side >= F64(from), side <= edge)
        is_between = if F64(from) <= edge {
          past_from and before_to
        } else {
          past_from or before_to
        }

        expect not (is_between and height < obstacle.altitude)
      }
    }
  }
}
