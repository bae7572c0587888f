// Sends requests one at a time, and has every rule for waiting: the server's limit, the waits that
// it asks for, the delay before a retry, and how long is too long.
//
// A server counts a request when it arrives, and any request may be held up on the way. So each one
// is counted here from the last moment at which it could have arrived, and not from when it left.
// That's why this uses a Window, and not a Limiter or a Client's `max_rate`.
import io
import rate_limit { WindowLimit, micros_of }
import tasks
import web
import ./exchanges { Exchange, send, timeout }
import ./history { AskedWait, History }
import ./tally { Tally }

pub type RequestCount = Int where 1 <= it <= 0x7fff_ffff

pub data RateLimit { max_requests: RequestCount, window: Duration } where 1s <= window <= 365 * 24h

// This allows for a server whose clock ticks coarsely, or runs a little slow.
fn RateLimit.margin(self) -> Duration { min(@window / 10, 1s) }

// Under a larger limit, requests are counted in groups, which adds up to a 4,096th of the window to
// a wait.
const exactly_counted = 4096

// In place of a longer wait, it's better to print the plan that there is.
const max_wait: Duration = 1h

// A window of `max_wait` is still waited for, so this allows for its margin, and for the 0.9 s that
// counting in groups may add to it.
fn RateLimit.longest_wait(self) -> Duration {
  max_wait + @margin() + if @max_requests > exactly_counted { 1s } else { 0s }
}

// Why the next request would have to wait longer than that.
pub type LongWait = asked_for | limit_used_up

const retry_delay: Duration = 1s

// How much later a request may still arrive, after its reply was given up on.
const max_lateness: Duration = 30s

// How long after it's reserved a request may arrive. That includes a slow save of the reservation.
const max_journey: Duration = 10s + timeout + max_lateness

// Any reply may ask for a wait. A 429 that doesn't say how long is given a whole window to clear.
fn asked_wait(exchange: Exchange, window: Duration) -> AskedWait? {
  if exchange.retry_after is none and exchange.outcome.status() != 429 { return none }
  now = Clock.now()
  AskedWait {
    asked_at: now,
    until: now + (exchange.retry_after else window),
    needs_margin: exchange.retry_after is none,
  }
}

// How long the last exchange holds the next request back, whatever room the limit has. A request is
// only sent once that's over, so each exchange's hold replaces the one before.
type Hold {
  end: MonotonicTime = MonotonicTime.distant_past(),
  margin: Duration = 0s,
  ends_fetching: Bool = false,  // for the rest of the run, however little is left of the hold
}

// Decides what follows an exchange that ended at `ended`. The run goes on from `now`, which is
// later if the request might still have been on its way.
fn Hold.after(
  exchange: Exchange,
  server_wait: AskedWait?,
  ended: MonotonicTime,
  now: MonotonicTime,
  limit: RateLimit,
) -> Hold {
  asked = server_wait else {
    is_unanswered = exchange.trouble() is :no_answer | :unreachable
    return if is_unanswered { Hold { end: now + retry_delay } } else { Hold {} }
  }

  length = asked.end() - asked.asked_at
  if asked.needs_margin {
    Hold { end: ended + length, margin: limit.margin() }
  } else if length > max_wait {
    Hold { end: ended + length, ends_fetching: true }
  } else {
    Hold { end: now + length }
  }
}

// Carries on a wait that an earlier run was asked for.
fn Hold.resume(asked: AskedWait, limit: RateLimit) -> Hold {
  Hold {
    end: Clock.monotonic() + (asked.end() - Clock.now()),
    margin: if asked.needs_margin { limit.margin() } else { 0s },
  }
}

pub type Pacer { site: web.Site, limit: RateLimit, history: History, tally: Tally, hold: Hold }

// Waits for any other run that's using the server, and carries on the count and the server's wait
// from the history in `folder`.
pub fn Pacer.open(site: web.Site, limit: RateLimit, folder: Path) -> Pacer {
  claim if succeeds {
    result.tally.limit.n == limit.max_requests and result.tally.limit.per > limit.window
  }

  server = site.destination() else panic("the server's address is a URL")
  var history = History.open(folder, "{server.host.lower_ascii().replace(":", "_")}_{server.port}")

  // A run that was killed may have a request on its way still.
  if history.arrivals.last() is some(latest) { wait(min(latest - Clock.now(), max_journey)) }
  now = Clock.now()
  monotonic_now = Clock.monotonic()
  history.limit_to(now) catch e { report_unsaved(e) }
  ages = history.arrivals.last_items(limit.max_requests).map(arrival => now - arrival)

  per = limit.window + limit.margin()
  var tally = Tally(WindowLimit { n: limit.max_requests, per, exact: exactly_counted })
  for age in ages { tally.count(monotonic_now - age) }
  hold = if history.wait is some(asked) { Hold.resume(asked, limit) } else { Hold {} }
  Pacer { site, limit, history, tally, hold }
}

// Returns true once this run has had a Retry-After that's too long to wait for.
pub fn Pacer.is_turned_away(self) -> Bool { @hold.ends_fetching }

pub fn Pacer.time_until_turn(self, now: MonotonicTime) -> Duration {
  max(@hold.end + @hold.margin - now, @tally.time_until_room(now))
}

// Waits until a request may be sent, or fails at once if that's over an hour off, margins aside.
fn Pacer.wait_for_turn(self) fails LongWait {
  loop {
    now = Clock.monotonic()
    if now >= @hold.end + @hold.margin and @tally.has_room(now) { return }
    if @hold.end - now > max_wait { fail LongWait.asked_for }
    delay = @time_until_turn(now)
    if delay > @limit.longest_wait() { fail LongWait.limit_used_up }
    wait(delay)
  }
}

// Waits for a turn, and then sends one GET. If the turn is too far off, or it can't save that it's
// about to send, it fails and sends nothing.
pub fn Pacer.get(edit self, path: Url) -> Exchange {
  claim web.Http.send.calls.size <= 1
  claim before web.Client.open(_, _, _, _) { last Tally.has_room returned true }
  claim before web.Client.open(_, _, _, _) { History.reserve returned _ }
  claim if fails { web.Http.send never called }

  // The client makes no request of its own, after a redirect or on a pooled connection that's lost.
  claim before web.Client.open(_, _, request, _) {
    request.max_redirects == 0 and request.headers.has(("connection", "close"))
  }

  // It's only sent once the clock shows that the earlier requests leave room for it.
  claim before web.Client.open(_, _, _, _) {
    any Clock.monotonic() returned now { (old @tally).allows(now) }
  }

  // It's counted from a time after its outcome was known, and no earlier request is lost.
  claim after send(_, _) returned _ {
    any Clock.monotonic() returned now { Tally.count(_, now) called }
  }

  claim @tally.limit == old @tally.limit
  claim if fails { @tally.counted == old @tally.counted }
  claim if succeeds {
    any Tally.count(_, at) returned _ { @tally.counted == old @tally.counted + [micros_of(at)] }
  }

  @wait_for_turn()
  @history.reserve(Clock.now() + max_journey)

  exchange = send(@site, path)
  ended = Clock.monotonic()
  asked = asked_wait(exchange, @limit.window)
  @history.save_wait(asked, Clock.now() + max_lateness) catch e { report_unsaved(e) }
  if exchange.may_arrive_later() { wait(max_lateness) }

  @tally.count(Clock.monotonic())

  // If this fails, the reservation stands, and only makes a later run wait longer.
  @history.record(Clock.now(), @tally.limit.per) catch e { report_unsaved(e) }
  @hold = Hold.after(exchange, asked, ended, Clock.monotonic(), @limit)
  exchange
}

fn report_unsaved(problem: io.Error) { Log.line("can't update the history of requests: {problem}") }

fn wait(duration: Duration) {
  // No wait is longer than an hour, apart from the safety margins.
  proved require duration <= 1h + 2s

  if duration <= 0s { return }
  if duration >= 2s {
    Log.line("waiting {duration.round_up(1s)} before the next request")
  }

  :woke = tasks.sleep(duration) else panic("nothing cancels the planner")
}
