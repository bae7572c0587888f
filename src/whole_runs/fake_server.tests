// A fake ephemeris server. It fails the test if a request breaks its limit, or comes during a wait
// that it asked for.
import json
import time
import server/scenarios { FakeResponse, PeerRequest, Peers }
import ../equatorial { Position, mas_per_degree }
import ../helpers { Flyby, busiest_window, moment, position, star }

// Each coordinate is a + bm + cn² degrees, where m is the minutes since it got dark on the usual
// night, and n is how far that's past `bends_at`. A swing of (p, q) adds atan((m - p) / q) to the
// right ascension.
pub data Curve { ra: [F64; 3], dec: [F64; 3], bends_at: F64 = 0.0, swing: (F64, F64)? = none }

fn Curve.position_at(self, at: Moment) -> Position {
  m = F64((at - moment("2027-01-08T02:05:00Z")).seconds()) / 60.0
  n = max(m - @bends_at, 0.0)
  swung = if @swing is some((p, q)) { ((m - p) / q).atan().to_degrees() } else { 0.0 }
  ra = @ra[0] + @ra[1] * m + @ra[2] * n * n + swung
  position(if ra < 0.0 { ra + 360.0 } else { ra }, @dec[0] + @dec[1] * m + @dec[2] * n * n)
}

pub type Motion = flyby(Flyby) | curve(Curve)

// The targets that the server knows.
pub type Catalog = Map<Text, Motion>

pub const usual_catalog: Catalog = Map.of_pairs([
  ("Slow", :flyby(Flyby { ra: 0.0, dec: 30.0, minute: 180.0, minutes_to_45: 50_000.0 })),
  ("Fast", :flyby(Flyby { ra: 120.0, dec: 10.0, minute: 400.0, minutes_to_45: 900.0 })),
  ("Southern", :flyby(Flyby { ra: 100.0, dec: -70.0, minute: 0.0, minutes_to_45: 1e6 })),
])

// A's first hour passes the midpoint check, and each later one has to be fetched again.
pub const bent_and_still: Catalog = Map.of_pairs([
  ("A", :curve(Curve { ra: [60.0, 0.01, 0.00001], dec: [30.0, 0.0, 0.0], bends_at: 60.0 })),
  ("B", :flyby(star(60.0, 30.0))),
])

// With `clock_ahead`, Retry-After is a date, by a clock that's so far ahead of the planner's.
pub data Answer { status: Int, retry_after: Int? = none, clock_ahead: Duration? = none }

fn Answer.headers(self, now: Moment) -> List<(Text, Text)> {
  seconds = @retry_after else return []
  ahead = @clock_ahead else return [("retry-after", "{seconds}")]
  [
    ("date", time.format_http(now + ahead)),
    ("retry-after", time.format_http(now + ahead + 1s * seconds)),
  ]
}

fn Answer.asked_wait(self, window: Duration) -> Duration? {
  if @retry_after is some(seconds) { 1s * seconds } else if @status == 429 { window } else { none }
}

// The flybys count their minutes from `epoch`.
pub shared type FakeServer {
  pub catalog: Catalog = usual_catalog,
  pub epoch: Moment = moment("2027-01-08T00:00:00Z"),
  pub max_requests: Int = 3,
  pub window: Duration = 1m,
  pub script: List<Answer> = [],             // for the first requests, in order
  pub shifts: Map<Text, List<Int>> = Map(),  // the arcseconds north that each reply puts a target
  pub asked_until: Moment = Moment.epoch(),
  pub arrivals_ms: List<Int> = [],
  pub paths: List<Text> = [],
  pub queries: List<Map<Text, Text>> = [],
}

pub FakeServer is Peers {
  fn respond(edit self, request: PeerRequest) -> FakeResponse {
    @arrivals_ms.push(request.at.ms())
    @paths.push("/{request.route[1..].join("/")}")
    @queries.push(request.query)
    expect busiest_window(@arrivals_ms, @window) <= @max_requests

    answer = @script.get(@arrivals_ms.size - 1) else Answer { status: 200 }
    if request.peer == "ephemeris" {
      expect request.at >= @asked_until
      if answer.asked_wait(@window) is some(asked) { @asked_until = request.at + min(asked, 24h) }
    }

    headers = answer.headers(request.at)
    if answer.status != 200 { return FakeResponse { status: answer.status, headers } }

    target = request.query["target"]
    if not @catalog.has(target) { return FakeResponse { status: 404 } }
    shift = @shift(target)
    rows = times_in(request.query).map(at => @row(target, at, shift))
    FakeResponse { headers, body: json.object().raw_list("positions", rows).finish() }
  }
}

pub fn times_in(query: Map<Text, Text>) -> List<Moment> {
  (some(step), some(count)) =
    (query["step"].to_int(), query["count"].to_int()) else panic("they're numbers")
  start = moment(query["start"])
  List.filled_by(count, i => start + 1s * step * i)
}

// Returns the first time at which one more request would keep to the wait and the limit.
pub fn FakeServer.allowed_from(self) -> Moment {
  oldest = @arrivals_ms.get(@arrivals_ms.size - @max_requests) else return @asked_until
  max(@asked_until, Moment.from_ms(oldest) + @window)
}

// Returns the shift for the target's latest request. Its last shift stays for all later ones.
fn FakeServer.shift(self, target: Str) -> Int {
  shifts = @shifts.get(target) else return 0
  shifts[min(@queries.count(query => query["target"] == target), shifts.size) - 1]
}

// Returns where a target really is, whatever the replies say.
pub fn FakeServer.position_of(self, target: Str, at: Moment) -> Position {
  match @catalog[target] {
    :flyby(flyby) => flyby.position_at((at - @epoch).seconds())
    :curve(curve) => curve.position_at(at)
  }
}

fn FakeServer.row(self, target: Str, at: Moment, shift: Int) -> Text {
  position = @position_of(target, at)
  json.object()
    .put("time", time.format(at))
    .put("ra", F64(position.ra) / F64(mas_per_degree))
    .put("dec", F64(position.dec + 1000 * shift) / F64(mas_per_degree))
    .finish()
}
