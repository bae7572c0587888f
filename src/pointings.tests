import ./helpers { equator_span }
import ./rates { RaRate }

// In four minutes it moves 1, 2, 3 and 4 degrees, through zero hours. The fifth wasn't refined.
fn speeding_up() -> Track {
  var track = Track.new(5, 10.0)
  expect track.accept(equator_span(0, 4, [358.0, 359.0, 1.0, 4.0, 8.0]))
  track
}

fn ra_rates(track: Track, start: Size, end: Size, row_minutes: RowMinutes) -> List<(Int, RaRate)> {
  pointings_for(track, Interval { start, end }, row_minutes)
    .map(pointing => (Int(pointing.minute), pointing.rates.ra))
}

test "a row's rates lead to the next row, and the last row's cover its own minute" {
  expect ra_rates(speeding_up(), 0, 4, 1) == [(0, 240), (1, 480), (2, 720), (3, 960)]
  expect ra_rates(speeding_up(), 0, 4, 2) == [(0, 360), (2, 720), (3, 960)]
  expect ra_rates(speeding_up(), 0, 4, each(3, 4, Int.max_value())) == [(0, 480), (3, 960)]
  expect ra_rates(speeding_up(), 1, 2, 30) == [(1, 480)]
}

test "where two spans disagree, only the rates that lead to a row in the second one use it" {
  var track = Track.new(2, 10.0)
  expect track.accept(equator_span(0, 1, [10.0; 5]))
  expect track.accept(equator_span(1, 2, [11.0; 5]))
  expect ra_rates(track, 0, 2, 1) == [(0, 240), (1, 0)]
  expect ra_rates(track, 0, 1, 1) == [(0, 0)]
}

test "a target that goes over halfway around between two rows is followed the short way" {
  var track = Track.new(4, 10.0)
  expect track.accept(equator_span(0, 2, [0.0, 35.0, 70.0, 105.0, 140.0]))
  expect track.accept(equator_span(2, 4, [140.0, 175.0, 210.0, 245.0, 280.0]))
  expect ra_rates(track, 0, 4, 3) == [(0, -12_000), (3, 16_800)]
}
