// Sends requests one at a time, and never faster than a server's limit allows.
//
// A server counts a request when it arrives, and any request may be held up on the way. So each one
// is counted here from the last moment at which it could have arrived, and not from when it left.
// That's why this uses a Window, and not a Limiter or a Client's `max_rate`.
import rate_limit { Window, WindowLimit }
import tasks
import web
import ./history { History }

pub type RequestCount = Int where 1 <= it <= 0x7fff_ffff

pub data RateLimit { max_requests: RequestCount, window: Duration } where 1s <= window <= 365 * 24h

const timeout: Duration = 20s

// How much later a request may still arrive, after its reply was given up on.
const max_lateness: Duration = 30s

// How long after it's reserved a request may arrive. That includes a slow save of the reservation.
const max_journey: Duration = 10s + timeout + max_lateness

pub type Pacer {
  site: web.Site,
  history: History,
  limit: WindowLimit,
  window: Window = Window.new(),
  paused_until: MonotonicTime = MonotonicTime.distant_past(),
}

// Waits for any other run that's using the server, and carries on the count from the history in
// `folder`.
pub fn Pacer.open(site: web.Site, limit: RateLimit, folder: Path) -> Pacer {
  server = site.destination() else panic("the server's address is a URL")
  var history = History.open(folder, "{server.host.lower_ascii().replace(":", "_")}_{server.port}")

  // A run that was killed may have a request on its way still.
  if history.arrivals.last() is some(latest) { wait(min(latest - Clock.now(), max_journey)) }
  now = Clock.now()
  monotonic_now = Clock.monotonic()
  history.limit_to(now)
  ages = history.arrivals.last_items(limit.max_requests).map(arrival => now - arrival)

  // This allows for a server whose clock ticks coarsely, or runs a little slow.
  margin = min(limit.window / 10, 1s)
  var pacer = Pacer {
    site,
    history,
    limit: WindowLimit { n: limit.max_requests, per: limit.window + margin, exact: 4096 },
  }

  for age in ages { pacer.count(monotonic_now - age) }
  pacer
}

pub fn Pacer.window_length(self) -> Duration { @limit.per }

// Holds the next request back for at least this long.
pub fn Pacer.pause(edit self, duration: Duration) {
  @paused_until = max(@paused_until, Clock.monotonic() + duration)
}

// Waits for a turn, and then sends one GET. If it can't save that it's about to, it fails and
// sends nothing.
pub fn Pacer.get(edit self, path: Url) -> web.SendResult {
  claim web.Http.send.calls.size <= 1
  claim before web.Client.send(_, _, _) { last Pacer.has_room returned true }
  claim before web.Client.send(_, _, _) { History.reserve returned _ }
  claim if fails { web.Http.send never called }
  claim after web.Client.send(_, _, _) returned _ { Pacer.count called }

  wait(@paused_until - Clock.monotonic())
  while not @has_room() { wait(@window.time_until_refill(@limit, Clock.monotonic())) }
  @history.reserve(Clock.now() + max_journey)

  // If a pooled connection were lost, the client would send the request again, uncounted.
  request = web.Request { headers: [("connection", "close")], timeout }
  outcome = web.Client { site: @site }.send(path, request)
  if may_arrive_later(outcome) { wait(max_lateness) }

  @count(Clock.monotonic())
  @history.record(Clock.now(), @limit.per) catch e {
    // The reservation stands, and only makes a later run wait longer.
    Log.line("can't update the history of requests: {e}")
  }

  outcome
}

fn Pacer.has_room(self) -> Bool { @window.remaining(@limit, Clock.monotonic()) > 0 }

fn Pacer.count(edit self, arrival: MonotonicTime) {
  :allowed = @window.try_take(@limit, arrival) else panic("the window had room")
}

// A 5xx may come from a gateway that has yet to pass the request on.
fn may_arrive_later(outcome: web.SendResult) -> Bool {
  if outcome.status() is some(status) { status >= 500 } else { not outcome.shows_not_done() }
}

fn wait(duration: Duration) {
  if duration <= 0s { return }
  if duration >= 2s {
    Log.line("waiting {duration.round_up(1s)} before the next request")
  }

  :woke = tasks.sleep(duration) else panic("nothing cancels the planner")
}
