type Count = Int where 1 <= it <= 4
type Seconds = Int where 0 <= it <= 12

test "there's room exactly when a plain list of the requests has it" (n: Count, gaps: [Seconds]) {
  var tally = Tally(WindowLimit { n, per: 10s }), sent = List<MonotonicTime>()
  var now = Clock.monotonic()
  for gap in gaps {
    now += 1s * gap
    recent = sent.filter(at => now - at < 10s)
    expect tally.has_room(now) == (recent.size < n)
    if recent.size < n {
      expect tally.time_until_room(now) == 0s
      tally.count(now)
      sent.push(now)
    } else {
      expect now + tally.time_until_room(now) == recent[0] + 10s
    }
  }
}
