// Sends requests one at a time, and never faster than a server's limit allows.
//
// A server counts a request when it arrives, and any request may be held up on the way. So each one
// is counted here from the last moment at which it could have arrived, and not from when it left.
// That's why this uses a Window, and not a Limiter or a Client's `max_rate`.
import io
import rate_limit { WindowLimit, micros_of }
import tasks
import web
import ./exchanges { Exchange, send, timeout }
import ./history { AskedWait, History }
import ./tally { Tally }

pub type RequestCount = Int where 1 <= it <= 0x7fff_ffff

pub data RateLimit { max_requests: RequestCount, window: Duration } where 1s <= window <= 365 * 24h

// This allows for a server whose clock ticks coarsely, or runs a little slow.
fn RateLimit.margin(self) -> Duration { min(@window / 10, 1s) }

// In place of a longer wait, it's better to print the plan that there is.
pub const max_wait: Duration = 1h

// Why the next request would have to wait longer than that.
pub type LongWait = asked_for | limit_used_up

// Under a larger limit, requests are counted in groups. That adds up to a 4,096th of the window to
// a wait, which is 0.9 s for a window of an hour.
const exactly_counted = 4096

// How much later a request may still arrive, after its reply was given up on.
const max_lateness: Duration = 30s

// How long after it's reserved a request may arrive. That includes a slow save of the reservation.
const max_journey: Duration = 10s + timeout + max_lateness

pub type Pacer {
  site: web.Site,
  limit: RateLimit,
  history: History,
  tally: Tally,
  asked_until: MonotonicTime = MonotonicTime.distant_past(),  // the server's wait, with no margin
  paused_until: MonotonicTime = MonotonicTime.distant_past(),
}

// Waits for any other run that's using the server, and carries on the count and the server's wait
// from the history in `folder`.
pub fn Pacer.open(site: web.Site, limit: RateLimit, folder: Path) -> Pacer {
  claim if succeeds {
    result.tally.limit.n == limit.max_requests and result.tally.limit.per > limit.window
  }

  server = site.destination() else panic("the server's address is a URL")
  var history = History.open(folder, "{server.host.lower_ascii().replace(":", "_")}_{server.port}")

  // A run that was killed may have a request on its way still.
  if history.arrivals.last() is some(latest) { wait(min(latest - Clock.now(), max_journey)) }
  now = Clock.now()
  monotonic_now = Clock.monotonic()
  history.limit_to(now) catch e { report_unsaved(e) }
  ages = history.arrivals.last_items(limit.max_requests).map(arrival => now - arrival)

  per = limit.window + limit.margin()
  var tally = Tally(WindowLimit { n: limit.max_requests, per, exact: exactly_counted })
  for age in ages { tally.count(monotonic_now - age) }
  var pacer = Pacer { site, limit, history, tally }
  if pacer.history.wait is some(asked) { pacer.obey(asked) }
  pacer
}

// Holds the next request back for at least this long.
pub fn Pacer.pause(edit self, duration: Duration) {
  claim identical(@tally, old @tally)

  @paused_until = max(@paused_until, Clock.monotonic() + duration)
}

// Holds the next request back for what's left of the server's wait.
fn Pacer.obey(edit self, asked: AskedWait) {
  claim identical(@tally, old @tally)

  left = asked.end() - Clock.now()
  @asked_until = Clock.monotonic() + left
  @pause(if asked.needs_margin { left + @limit.margin() } else { left })
}

pub fn Pacer.time_until_turn(self, now: MonotonicTime) -> Duration {
  max(@paused_until - now, @tally.time_until_room(now))
}

// Waits until a request may be sent, or fails at once if that's over an hour off, margins aside.
fn Pacer.wait_for_turn(self) fails LongWait {
  grouping: Duration = if @limit.max_requests > exactly_counted { 1s } else { 0s }
  loop {
    now = Clock.monotonic()
    if now >= @paused_until and @tally.has_room(now) { return }
    if @asked_until - now > max_wait { fail LongWait.asked_for }
    delay = @time_until_turn(now)
    if delay > max_wait + @limit.margin() + grouping { fail LongWait.limit_used_up }
    wait(delay)
  }
}

// Waits for a turn, and then sends one GET. If the turn is too far off, or it can't save that it's
// about to send, it fails and sends nothing.
pub fn Pacer.get(edit self, path: Url) -> Exchange {
  claim web.Http.send.calls.size <= 1
  claim before web.Client.open(_, _, _, _) { last Tally.has_room returned true }
  claim before web.Client.open(_, _, _, _) { History.reserve returned _ }
  claim if fails { web.Http.send never called }

  // The client makes no request of its own, after a redirect or on a pooled connection that's lost.
  claim before web.Client.open(_, _, request, _) {
    request.max_redirects == 0 and request.headers.has(("connection", "close"))
  }

  // It's only sent once the clock shows that the earlier requests leave room for it.
  claim before web.Client.open(_, _, _, _) {
    any Clock.monotonic() returned now { (old @tally).allows(now) }
  }

  // It's counted from a time after its outcome was known, and no earlier request is lost.
  claim after send(_, _) returned _ {
    any Clock.monotonic() returned now { Tally.count(_, now) called }
  }

  claim @tally.limit == old @tally.limit
  claim if fails { @tally.counted == old @tally.counted }
  claim if succeeds {
    any Tally.count(_, at) returned _ { @tally.counted == old @tally.counted + [micros_of(at)] }
  }

  @wait_for_turn()
  @history.reserve(Clock.now() + max_journey)

  exchange = send(@site, path)
  @history.wait = asked_wait(exchange, @limit.window)
  if @history.wait is some(asked) {
    @obey(asked)

    // This saves the wait at once, since the run may be killed before it records the request.
    @history.reserve(Clock.now() + max_lateness) catch e { report_unsaved(e) }
  }

  if exchange.may_arrive_later() { wait(max_lateness) }

  @tally.count(Clock.monotonic())

  // If this fails, the reservation stands, and only makes a later run wait longer.
  @history.record(Clock.now(), @tally.limit.per) catch e { report_unsaved(e) }
  exchange
}

fn report_unsaved(problem: io.Error) { Log.line("can't update the history of requests: {problem}") }

// Any reply may ask for a wait. A 429 that doesn't say how long is given a whole window to clear.
fn asked_wait(exchange: Exchange, window: Duration) -> AskedWait? {
  if exchange.retry_after is none and exchange.outcome.status() != 429 { return none }
  now = Clock.now()
  AskedWait {
    asked_at: now,
    until: now + (exchange.retry_after else window),
    needs_margin: exchange.retry_after is none,
  }
}

fn wait(duration: Duration) {
  // No wait is longer than an hour, apart from the safety margins.
  proved require duration <= 1h + 2s

  if duration <= 0s { return }
  if duration >= 2s {
    Log.line("waiting {duration.round_up(1s)} before the next request")
  }

  :woke = tasks.sleep(duration) else panic("nothing cancels the planner")
}
