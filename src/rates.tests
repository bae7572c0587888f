import ./helpers { position }

test "rates are in seconds of time and arcseconds, whatever the declination" {
  dec = each(0.0, 30.0, -80.0)
  (first, second) = (position(325.0, dec), position(325.1, dec - 0.05))
  expect Rates.between(first, second, 10) == Rates { ra: 2.4, dec: -18 }
  expect Rates.between(second, first, 10) == Rates { ra: -2.4, dec: 18 }
}

test "a rate goes the short way through zero hours" {
  (before, after) = (position(359.0, 0.0), position(2.0, 0.0))
  expect Rates.between(before, after, 30).ra == 24
  expect Rates.between(after, before, 30).ra == -24
}

test "half a turn counts as west" {
  expect Rates.between(position(0.0, -90.0), position(180.0, 90.0), 1)
    == Rates { ra: -43_200, dec: 648_000 }
}

test "a rate rounds to the nearest, and a half goes away from zero" {
  // These are milliarcseconds in two minutes, and each rate in units of its last digit.
  (east, north, units) = each((14, 9, 0), (15, 10, 1), (44, 29, 1), (45, 30, 2), (75, 50, 3))
  sign = each(1, -1)
  moved = Position { ra: 1000 + sign * east, dec: sign * north }
  expect Rates.between(Position { ra: 1000, dec: 0 }, moved, 2)
    == Rates { ra: RaRate.units(sign * units), dec: DecRate.units(sign * units) }
}
