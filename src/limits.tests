import vectors { vec3 }
import extra/space { Quat }
import ./helpers { equator_span, is_near }

const open_site = Limits { max_airmass: 2.0, min_moon_separation: 30.0 }
const high = Sight { altitude: 60.0, azimuth: 180.0, moon_separation: 90.0, blur: 0.03 }

fn behind(from_azimuth: Azimuth, to_azimuth: Azimuth, sight: Sight) -> Bool {
  obstacle = Obstacle { from_azimuth, to_azimuth, altitude: 70.0 }
  not Limits { ..open_site, horizon: [obstacle] }.allow(sight)
}

test "a target that could pass the airmass limit within the minute isn't allowed" {
  expect is_near(airmass(30.0), 2.0, 1e-12)
  expect open_site.allow(Sight { ..high, altitude: 30.2 })
  expect not open_site.allow(Sight { ..high, altitude: 30.1 })
  expect not open_site.allow(Sight { ..high, altitude: 30.2, blur: 0.3 })
}

test "a target below the horizon isn't allowed, however loose the limit" {
  loose = Limits { ..open_site, max_airmass: F64.max_value() }
  expect not loose.allow(Sight { ..high, altitude: each(0.0, -1.0, -60.0, -90.0) })
  expect not loose.allow(Sight { ..high, blur: each(100.0, 300.0, 400.0) })
}

test "a target that could be too near the moon isn't allowed" {
  expect open_site.allow(Sight { ..high, moon_separation: 30.2 })
  expect not open_site.allow(Sight { ..high, moon_separation: 30.1 })
  expect not open_site.allow(Sight { ..high, moon_separation: 30.2, blur: 0.3 })
  expect Limits { ..open_site, min_moon_separation: 0.0 }.allow(Sight {
    ..high,
    moon_separation: 0.0,
  })
}

test "an obstacle hides what's below it and between its edges" {
  expect behind(170.0, 190.0, high) and behind(0.0, 360.0, high)
  expect not behind(170.0, 190.0, Sight { ..high, altitude: 70.2 })
  expect behind(170.0, 190.0, Sight { ..high, altitude: 70.1 })

  // At this altitude, the target can move 0.31 degrees of azimuth in half a minute.
  expect behind(180.3, 190.0, high) and not behind(180.4, 190.0, high)
  expect behind(170.0, 179.7, high) and not behind(170.0, 179.6, high)
}

test "an obstacle may stretch through north" {
  expect behind(350.0, 20.0, Sight { ..high, azimuth: each(351.0, 360.0, 0.0, 19.0) })
  expect not behind(350.0, 20.0, Sight { ..high, azimuth: each(349.0, 21.0, 185.0) })
}

test "a sight's blur covers the target's own motion and the tolerance" {
  sky = Sky { j2000_to_horizon: Quat.identity(), moon: vec3(1.0, 0.0, 0.0) }
  sight = Sight.of(equator_span(0, 4, [0.0, 1.0, 2.0, 3.0, 4.0]), 0.1, 2, sky)
  expect is_near(sight.moon_separation, 2.5, 1e-9)
  expect is_near(sight.blur, 0.5 + 0.1 + frame_error, 1e-9)
}
