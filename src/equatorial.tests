import ./helpers { is_near, position }

test "degrees are read only within their ranges" {
  expect Position.from_degrees(1.5, -90.0) == Position { ra: 5_400_000, dec: -324_000_000 }
  expect position(each(360.0, 359.99999999), 0.0).ra == 0
  expect Position.from_degrees(each(-0.1, 360.1, F64.infinity()), 0.0) is none
  expect Position.from_degrees(0.0, each(-90.1, 90.1, F64.infinity() * 0.0)) is none
}

test "a difference wraps through zero hours, in both directions" {
  (before, after) = (position(359.0, 0.0).ra, position(2.0, 0.0).ra)
  expect ra_difference(before, after) == 3 * mas_per_degree
  expect ra_difference(after, before) == -3 * mas_per_degree
}

test "interpolation crosses zero hours at an even speed" {
  (west, east) = (position(359.0, 10.0), position(3.0, 14.0))
  expect interpolate(west, east, 1, 4) == position(0.0, 11.0)
  expect interpolate(west, east, 2, 4) == position(1.0, 12.0)
  expect interpolate(east, west, 7, 8) == position(359.5, 10.5)
}

test "it makes no difference where zero hours is" (a: Position, b: Position, turn: RightAscension) {
  expect interpolate(a.turned(turn), b.turned(turn), 1, 3) == interpolate(a, b, 1, 3).turned(turn)
}

fn Position.turned(self, turn: Int) -> Position {
  Position { ..self, ra: (@ra + turn) % full_turn }
}

test "separation is measured on the sphere" {
  expect is_near(separation(position(359.5, 0.0), position(0.5, 0.0)), 1.0, 1e-9)
  expect is_near(separation(position(0.0, 89.0), position(180.0, 89.0)), 2.0, 1e-9)

  // Arcturus and Spica, from Meeus's Astronomical Algorithms, example 17.a.
  expect is_near(
    separation(position(213.9154, 19.1825), position(201.2983, -11.1614)),
    32.793,
    1e-4,
  )
}
