import ./helpers { position }

const tolerance = 10.0 / 3600.0

fn single(at: Position) -> Series { Series { start: 0, step: 15, positions: [at] } }

test "only positions for the same time are compared" {
  (here, there) = (position(10.0, 0.0), position(11.0, 0.0))
  earlier = Series { start: 60, step: 30, positions: [here, here, here] }
  moved = each(0..13)
  positions = List.filled_by(13, i => if i == moved { there } else { here })
  expect Series { start: 0, step: 15, positions }.contradicts(earlier, tolerance)
    == (moved is 4 | 6 | 8)
}

test "a move is measured on the sky, even across zero hours or at a pole" {
  (from, to, is_apart) = each(
    (position(359.999, 0.0), position(0.001, 0.0), false),
    (position(359.998, 0.0), position(0.001, 0.0), true),
    (position(60.0, 80.0), position(60.01, 80.0), false),
    (position(0.0, 90.0), position(180.0, 90.0), false),
    (position(60.0, 0.0), position(60.002, 0.002), true),
  )
  expect single(to).contradicts(single(from), tolerance) == is_apart
}

test "a move of exactly the tolerance isn't over it, and a milliarcsecond more is" (
  from: Position,
  tolerance_mas: u16,
) {
  extra = each(0, 1)
  mas = Int(tolerance_mas) + extra
  to = Position { ..from, dec: if from.dec > 0 { from.dec - mas } else { from.dec + mas } }
  expect single(to).contradicts(single(from), F64(tolerance_mas) / 1000.0 / 3600.0) == (extra == 1)
}
