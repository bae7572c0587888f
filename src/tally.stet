// A count of the requests in a sliding window of time.
import rate_limit { Window, WindowLimit, micros_of }

// `counted` has the time of every request so far, in microseconds on the monotonic clock.
pub type Tally {
  pub readonly limit: WindowLimit,
  pub readonly counted: ProofOnly<List<Int>>,
  window: Window,
}
  claim @window.is_well_formed(@limit)
  claim @window.last_seen_micros() == micros_of(MonotonicTime.distant_past())
    or @counted.has(@window.last_seen_micros())

  // No request is forgotten until it's a whole window old.
  claim every t: Int {
    if t >= @window.last_seen_micros() { @recent(t) <= @window.used_at(@limit, t) }
  }

// How many of the requests are less than a window old at `t`.
spec fn Tally.recent(self, t: Int) -> Int { @counted.count(at => t - at < @limit.per.micros()) }

// One more request at `now` would keep to the limit, given that the clock hasn't gone backward.
pub spec fn Tally.allows(self, now: MonotonicTime) -> Bool {
  if every at in @counted { at <= micros_of(now) } { @recent(micros_of(now)) < @limit.n }
}

pub fn Tally.new(limit: WindowLimit) -> Tally {
  claim result.limit == limit and result.counted.size == 0

  Tally { limit, counted: proof_only([]), window: Window.new() }
}

pub fn Tally.has_room(self, now: MonotonicTime) -> Bool {
  claim if result { @allows(now) }

  @window.remaining(@limit, now) > 0
}

pub fn Tally.time_until_room(self, now: MonotonicTime) -> Duration {
  if @has_room(now) { 0s } else { @window.time_until_refill(@limit, now) }
}

// Counts a request that there was room for.
pub fn Tally.count(edit self, arrival: MonotonicTime) {
  claim @limit == old @limit and @counted == old @counted + [micros_of(arrival)]

  spec before = @window
  :allowed = @window.try_take(@limit, arrival) else panic("the window had room")
  proof rate_limit.take_keeps_well_formed(before, @window, @limit, arrival, 1)
  prove every t: Int {
    @window.has_counted_take(before, @limit, micros_of(arrival), 1, t)
  } by {
    rate_limit.take_counts_once(before, @window, @limit, arrival, 1, t)
  }

  @counted = proof_only(@counted + [micros_of(arrival)])
}
