import ./helpers { equator_span, is_near, position }

test "steady motion through zero hours is on the interpolation" {
  expect equator_span(0, 60, [358.5, 359.5, 0.5, 1.5, 2.5]).miss() == 0.0
}

test "a target that speeds up is off at the midpoint" {
  expect is_near(equator_span(0, 60, [0.0, 1.0, 4.0, 9.0, 16.0]).miss(), 4.0, 1e-9)
}

test "a target that's on time at the midpoint is still caught in either half" {
  degrees = each([0.0, 1.0, 4.0, 6.0, 8.0], [0.0, 2.0, 4.0, 7.0, 8.0])
  expect is_near(equator_span(0, 60, degrees).miss(), 1.0, 1e-9)
}

test "a position comes from the two samples around it" {
  span = equator_span(10, 14, [359.0, 1.0, 4.0, 9.0, 16.0])
  (second, ra) = each((600, 359.0), (630, 0.0), (720, 4.0), (750, 6.5), (840, 16.0))
  expect span.position_at(second) == position(ra, 0.0)
}
