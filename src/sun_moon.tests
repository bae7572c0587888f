import ./equatorial { degrees_between }
import ./frames { altitude }
import ./helpers { is_near, moment }

test "the moon is where Meeus's example 47.a has it" {
  found = ecliptic_moon(moment("1992-04-12T00:00:00Z"))
  expect degrees_between(found, unit_vector(133.162655, -3.229126)) < 0.02
  expect is_near(found.length(), 368_409.7, 500.0)
}

test "the moon covers the sun at the greatest point of three total eclipses" {
  (at, site, sun_altitude) = each(
    (moment("1919-05-29T13:08:34Z"), Site { latitude: 4.4, longitude: -16.7 }, 73.0),
    (moment("2017-08-21T18:25:32Z"), Site { latitude: 36.97, longitude: -87.67 }, 64.0),
    (moment("2024-04-08T18:17:20Z"), Site { latitude: 25.29, longitude: -104.14 }, 70.0),
  )
  expect degrees_between(sun(site, at), moon(site, at)) < 0.04
  expect is_near(altitude(sun(site, at)), sun_altitude, 0.5)
}

test "from 1900 to 2100, the moon is within its stated error of another theory's" {
  for i in 0..7300 {
    at = moment("1900-01-01T00:00:00Z") + 241h * i
    expect degrees_between(ecliptic_moon(at), keplerian_moon(at)) < moon_error
  }
}

// Paul Schlyter's method, which perturbs an ellipse and shares no numbers with Meeus's series.
fn keplerian_moon(at: Moment) -> Vec3<F64> {
  days = (at - moment("1999-12-31T00:00:00Z")).float_seconds() / 86_400.0
  node = (125.1228 - 0.0529538083 * days).to_radians()
  perigee = (318.0634 + 0.1643573223 * days).to_radians()
  m = (115.3654 + 13.0649929509 * days).to_radians()
  sun_m = (356.047 + 0.9856002585 * days).to_radians()
  d = m + perigee + node - sun_m - (282.9404 + 4.70935e-5 * days).to_radians()
  f = m + perigee

  (e, tilt) = (0.0549, F64(5.1454).to_radians())
  var eccentric = m
  for _ in 0..8 { eccentric = m + e * eccentric.sin() }
  from_node = perigee + ((1.0 - e * e).sqrt() * eccentric.sin()).atan2(eccentric.cos() - e)

  longitude = (node + (from_node.sin() * tilt.cos()).atan2(from_node.cos())).to_degrees()
    - 1.274 * (m - 2.0 * d).sin()
    + 0.658 * (2.0 * d).sin()
    - 0.186 * sun_m.sin()
    - 0.059 * (2.0 * m - 2.0 * d).sin()
    - 0.057 * (m - 2.0 * d + sun_m).sin()
    + 0.053 * (m + 2.0 * d).sin()
    + 0.046 * (2.0 * d - sun_m).sin()
    + 0.041 * (m - sun_m).sin()
    - 0.035 * d.sin()
    - 0.031 * (m + sun_m).sin()
    - 0.015 * (2.0 * f - 2.0 * d).sin()
    + 0.011 * (m - 4.0 * d).sin()
  latitude = (from_node.sin() * tilt.sin()).asin().to_degrees()
    - 0.173 * (f - 2.0 * d).sin()
    - 0.055 * (m - f - 2.0 * d).sin()
    - 0.046 * (m + f - 2.0 * d).sin()
    + 0.033 * (f + 2.0 * d).sin()
    + 0.017 * (2.0 * m + f).sin()
  unit_vector(longitude, latitude)
}
