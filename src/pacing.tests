import client
import fake_net
import io
import system { FakeDisk }
import test_peers { Step, response_steps, with_peers }
import ./helpers { busiest_window }

with fake_net, Http = client.new_pool(quiet: true), Fs, Disk, FileInfo, FileControl = FakeDisk.new()

const three_a_minute = RateLimit { max_requests: 3, window: 1m }

// What becomes of a request. `delay_ms` is how long it's held up before the server counts it.
type Fate =
  | answered(delay_ms: Delay)
  | refused
  | late_after_error(delay_ms: Delay)
  | dropped
  | stalled

type Delay = Int where 0 <= it <= 30_000

fn reply(status: Int, header: Str) -> List<Step> {
  [
    test_peers.send(0, "HTTP/1.1 {status} X\r\n{header}content-length: 0\r\n\r\n"),
    Step { action: :close },
  ]
}

// Sends a request for each fate, and returns when the server counted each. Each refusal and error
// has `header`.
fn arrivals(fates: [Fate], header: Str = "") -> List<Int> {
  site = web.site("http://ephemeris:80") catch _ { panic("that's an address") }
  var counted = List<Int>()
  outcome = with_peers(
    24h,
    [test_peers.Server { port: 80 }],
    [],
    (event, received) => {
      if test_peers.read_http_message(edit received) is none { return [] }
      (delay_ms, steps): (Int, List<Step>) = match fates[counted.size] {
        :answered(ms) => (ms, response_steps(ms, 200, ""))
        :refused => (0, reply(403, header))
        :late_after_error(ms) => (ms, reply(502, header))
        :dropped => (30_000, [Step { action: :reset }])
        :stalled => (50_000, [])
      }

      counted.push(event.at_ms + delay_ms)
      steps
    },
    () => {
      var pacer = Pacer.open(site, three_a_minute, "state") catch e { panic("{e}") }
      for _ in fates {
        _ = pacer.get("/") catch e { panic("{e}") }
      }
    },
  )
  expect outcome.result is not none and counted.size == fates.size
  counted
}

test "a window's worth goes at once, and the next waits no longer than it has to" {
  expect arrivals(List.filled(7, Fate.answered(0))).map(ms => ms / 1000)
    == [0, 0, 0, 61, 61, 61, 122]
}

test "a request that was held up counts from when it arrived" {
  fates: List<Fate> = [:answered(15_000), :answered(0), :answered(0), :answered(0)]
  expect arrivals(fates).map(ms => ms / 1000) == [15, 15, 15, 76]
}

test "each Retry-After holds back the next request" {
  expect arrivals([:refused, :refused, :refused], "retry-after: 7\r\n").map(ms => ms / 1000)
    == [0, 7, 14]
}

test "the delay before a retry doesn't cut a Retry-After short" {
  expect arrivals([:late_after_error(0), :refused], "retry-after: 7\r\n")[1] / 1000 == 30 + 7
}

test "a request with no clear outcome counts from 30 s after it was given up on" {
  (fate, seconds) = each((Fate.late_after_error(0), 30), (Fate.dropped, 30), (Fate.stalled, 50))

  // The next request also waits a second, as a retry does.
  expect arrivals([fate, :answered(0), :answered(0), :answered(0)])[1..].map(ms => ms / 1000)
    == [seconds + 1, seconds + 1, seconds + 61]
}

test "whatever becomes of the requests, no window has too many" (fates: [Fate; 10]) {
  expect busiest_window(arrivals(fates), 1m) <= 3
}

type Few = Int where 1 <= it <= 4
type Seconds = Int where 1 <= it <= 100

data Run { idle: Seconds, max_requests: Few, window: Seconds, requests: Few }

test "each run keeps to its own limit over all requests, whatever the earlier runs' limits" (
  runs: [Run; 4],
) {
  site = web.site("http://ephemeris:80")
  var sent = List<Moment>()
  for run in runs {
    _ = tasks.sleep(1s * run.idle)
    limit = RateLimit { max_requests: run.max_requests, window: 1s * run.window }
    var pacer = Pacer.open(site, limit, "state")
    for _ in 0..run.requests {
      with Http = web.FakeHttp { replies: [web.reply(200)] } { _ = pacer.get("/") }
      now = Clock.now()
      sent.push(now)
      expect sent.count(at => now - at <= limit.window) <= limit.max_requests
    }
  }
}

test "each server has a history of its own, whatever the case of its name" {
  sites = [
    web.site("http://EPHEMERIS:80"),
    web.site("http://ephemeris"),
    web.site("http://ephemeris:81"),
    web.site("http://other"),
  ]
  for site in sites { _ = Pacer.open(site, three_a_minute, "state") }
  expect io.list_names("state") == ["ephemeris_80.lock", "ephemeris_81.lock", "other_80.lock"]
}
