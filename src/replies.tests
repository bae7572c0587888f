import ./helpers { position }

const tolerance = 10.0 / 3600.0

fn standing_at(at: Position) -> Reply {
  Reply { grid: Grid { start: 0, span_minutes: 1, span_count: 1 }, positions: List.filled(5, at) }
}

test "only positions for the same time are compared" {
  (here, there) = (position(10.0, 0.0), position(11.0, 0.0))

  // The earlier has every 30 s from 60 to 180, and the later every 15 s from 0 to 240.
  earlier = Reply { ..standing_at(here), grid: Grid { start: 1, span_minutes: 2, span_count: 1 } }
  moved = each(0..17)
  later = Reply {
    grid: Grid { start: 0, span_minutes: 1, span_count: 4 },
    positions: List.filled_by(17, i => if i == moved { there } else { here }),
  }

  expect later.contradicts(earlier, tolerance) == (moved is 4 | 6 | 8 | 10 | 12)
}

test "a move is measured on the sky, even across zero hours or at a pole" {
  (from, to, is_apart) = each(
    (position(359.999, 0.0), position(0.001, 0.0), false),
    (position(359.998, 0.0), position(0.001, 0.0), true),
    (position(60.0, 80.0), position(60.01, 80.0), false),
    (position(0.0, 90.0), position(180.0, 90.0), false),
    (position(60.0, 0.0), position(60.002, 0.002), true),
  )
  expect standing_at(to).contradicts(standing_at(from), tolerance) == is_apart
}

test "a move of exactly the tolerance isn't over it, and a milliarcsecond more is" (
  from: Position,
  tolerance_mas: u16,
) {
  extra = each(0, 1)
  mas = Int(tolerance_mas) + extra
  to = Position { ..from, dec: if from.dec > 0 { from.dec - mas } else { from.dec + mas } }
  expect standing_at(to).contradicts(standing_at(from), F64(tolerance_mas) / 1000.0 / 3600.0)
    == (extra == 1)
}
