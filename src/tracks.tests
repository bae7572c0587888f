import ./helpers { equator_span }

fn Track.gap_list(self) -> List<(Int, Int, Reason)> {
  @gaps().map(gap => (Int(gap.interval.start), Int(gap.interval.end), gap.reason))
}

test "only a span that passes the check fills in the track" {
  var track = Track.new(25, 0.01)
  expect not track.accept(equator_span(0, 10, [0.0, 1.0, 2.02, 3.0, 4.0]))
  expect track.gap_list() == [(0, 25, :not_fetched)]

  expect track.accept(equator_span(10, 20, [0.0, 1.0, 2.005, 3.0, 4.0]))
  expect track.gap_list() == [(0, 10, :not_fetched), (20, 25, :not_fetched)]
}

test "gaps are joined by their reason, and end at dawn" {
  var track = Track.new(25, 0.01)
  track.give_up(Interval { start: 0, end: 1 }, :too_fast)
  track.give_up(Interval { start: 1, end: 20 }, :out_of_budget)
  track.give_up(Interval { start: 20, end: 30 }, :out_of_budget)
  expect track.gap_list() == [(0, 1, :too_fast), (1, 25, :out_of_budget)]
}
