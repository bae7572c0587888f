// The examples are from Meeus's Astronomical Algorithms.
import ./equatorial { degrees_between, unit_vector }
import ./helpers { is_near, moment }

test "sidereal time matches example 12.b" {
  angle = sidereal_angle(moment("1987-04-10T19:21:00Z"))
  expect degrees_between(unit_vector(angle, 0.0), unit_vector(128.7378734, 0.0)) < 1e-4
}

test "Theta Persei precesses as in example 21.b" {
  moved = precession(moment("2028-11-13T04:34:00Z")).rotate(unit_vector(41.054063, 49.22775))
  expect degrees_between(moved, unit_vector(41.547214, 49.348483)) < 1e-5
}

test "Venus is where example 13.b sees it from Washington" {
  washington = Site { latitude: 38.921389, longitude: -77.065556 }
  to_horizon = washington.equator_to_horizon(moment("1987-04-10T19:21:00Z"))
  venus = to_horizon.rotate(unit_vector(347.319337, -6.719892))
  expect is_near(altitude(venus), 15.1249, 0.002)
  expect is_near(azimuth(venus), 248.0337, 0.002)
}

test "Pollux is in one place by either of its coordinates in example 13.a" (site: Site) {
  by_equator = site.j2000_to_horizon(j2000).rotate(unit_vector(116.328942, 28.026183))
  by_ecliptic = site.ecliptic_to_horizon(j2000).rotate(unit_vector(113.21563, 6.68417))
  expect degrees_between(by_equator, by_ecliptic) < 1e-5
}

test "the pole is as high as the latitude" (site: Site) {
  pole = site.equator_to_horizon(moment("2027-01-07T03:00:00Z")).rotate(vec3(0.0, 0.0, 1.0))
  expect is_near(altitude(pole), site.latitude, 1e-9)
}
