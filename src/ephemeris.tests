import client
import fake_net
import system { FakeDisk }
import test_peers { Step, with_peers }
import time
import ./helpers { kitt_peak, moment, position }
import ./pacing { RateLimit }

with fake_net, Http = client.new_pool(quiet: true), Fs, Disk, FileInfo, FileControl = FakeDisk.new()

const five_rows = `
  {"positions": [
    {"time": "2027-01-08T02:00:00Z", "ra": 359.5, "dec": -10},
    {"time": "2027-01-08T02:15:00Z", "ra": 0.25, "dec": -10.5, "magnitude": 19},
    {"time": "2027-01-08T02:30:00Z", "ra": 1, "dec": -11},
    {"time": "2027-01-08T02:45:00Z", "ra": 2, "dec": -12},
    {"time": "2027-01-08T03:00:00Z", "ra": 3, "dec": -13}
  ]}
  `

fn reply(status: Int, body: Str = "", header: Str = "") -> List<Step> {
  head = "HTTP/1.1 {status} X\r\n{header}content-length: {body.size}\r\n\r\n"
  [test_peers.send(0, head + body), Step { action: :close }]
}

fn refusal(seconds: Int) -> List<Step> { reply(429, header: "retry-after: {seconds}\r\n") }

type Answer = found(List<Position>) | failed(Reason)
type Session { answers: List<Answer>, requests: List<Text>, seconds: List<Int>, requests_left: Int }

// Makes the same query a number of times, of a server that gives these replies in turn.
fn session(replies: [List<Step>], queries: Int = 1, budget: Size = 10, port: Int = 80) -> Session {
  site = web.site("http://ephemeris:80") catch _ { panic("that's an address") }
  var requests = List<Text>(), seconds = List<Int>()
  outcome = with_peers(
    24h,
    [test_peers.Server { port }],
    [],
    (event, received) => {
      request = test_peers.read_http_message(edit received) else return []
      requests.push(request.lines()[0])
      seconds.push(event.at_ms / 1000)
      replies[requests.size - 1]
    },
    () => {
      pacer = Pacer.open(site, RateLimit { max_requests: 5, window: 1m }, "state") catch e {
        panic("{e}")
      }

      var server = Ephemeris(pacer, kitt_peak, budget), answers = List<Answer>()
      grid = Grid { start: 10, span_minutes: 60, span_count: 1 }
      query = Query { target: "C/2027 A1&b", dusk: moment("2027-01-08T01:50:00Z"), grid }
      for _ in 0..queries {
        answers.push(Answer.found(server.positions(query)) catch reason { Answer.failed(reason) })
      }

      (answers, server.requests_left)
    },
  )
  (answers, requests_left) = outcome.result else panic("the queries end")
  expect requests.size == replies.size
  Session { answers, requests, seconds, requests_left }
}

fn all_rows() -> Answer {
  rows = [(359.5, -10.0), (0.25, -10.5), (1.0, -11.0), (2.0, -12.0), (3.0, -13.0)]
  :found(rows.map(((ra, dec)) => position(ra, dec)))
}

test "a query is sent as README.md says, and its reply is read" {
  run = session([reply(200, five_rows)])
  expect run.answers == [all_rows()] and run.requests_left == 9
  expect run.requests[0]
    == "GET /positions?target=C%2F2027%20A1%26b"
      + "&latitude=31.96&longitude=-111.6&elevation=2096"
      + "&start=2027-01-08T02%3A00%3A00Z&step=900&count=5 HTTP/1.1"
}

test "a refusal is retried when the server says, or else after a whole window" {
  run = session([refusal(7), reply(429), reply(200, five_rows)])
  expect run.answers == [all_rows()] and run.seconds == [0, 7, 68] and run.requests_left == 7
}

test "Retry-After is obeyed even if the rest of the refusal breaks off" {
  head = "HTTP/1.1 {each(429, 503)} X\r\nretry-after: 600\r\ncontent-length: 99\r\n\r\nslow"
  run = session([[test_peers.send(0, head), Step { action: :close }], reply(200, five_rows)])
  expect run.answers == [all_rows()] and run.seconds[1] >= 600
}

test "Retry-After is obeyed even if the positions after it break off" {
  head = "HTTP/1.1 200 OK\r\nretry-after: 600\r\ncontent-length: 99\r\n\r\n\{"
  run = session([[test_peers.send(0, head), Step { action: :close }], reply(200, five_rows)])
  expect run.answers == [all_rows()] and run.seconds == [0, 600]
}

test "Retry-After is obeyed for up to an hour" {
  expect session([refusal(3600), reply(200, five_rows)]).seconds == [0, 3600]
}

test "Retry-After on a refusal that isn't retried holds back the next query" {
  run = session([reply(403, header: "retry-after: 600\r\n"), reply(200, five_rows)], queries: 2)
  expect run.answers == [Answer.failed(:rejected), all_rows()] and run.seconds == [0, 600]
}

type Status = Int where 200 <= it <= 599
type Seconds = Int where 0 <= it <= 7200

test "whatever the status, no request is sent sooner than Retry-After says" (
  drawn: Status,
  seconds: Seconds,
) {
  status = each(drawn, 200, 404, 429)
  var replies: List<List<Step>> = [reply(status, five_rows, "retry-after: {seconds}\r\n")]
  if seconds <= 3600 { replies.push(reply(200, five_rows)) }
  run = session(replies, queries: 2, budget: 2)

  if status == 200 { expect run.answers[0] == all_rows() }
  if seconds <= 3600 {
    expect run.seconds[1] == seconds + if status >= 500 { 30 } else { 0 }
  } else {
    expect run.answers[1] == Answer.failed(:throttled)
  }
}

// From 1970 to the year 9000.
type ServerSeconds = Int where 0 <= it <= 221_845_392_000
type SecondsLater = Int where -3600 <= it <= 3600

test "whatever the server's clock, a date asks for the time from the reply's Date to it" (
  drawn: Status,
  clock: ServerSeconds,
  later: SecondsLater,
) {
  status = each(drawn, 200, 429)
  sent = Moment.from_seconds(clock)
  header =
    "date: {time.format_http(sent)}\r\nretry-after: {time.format_http(sent + 1s * later)}\r\n"
  run = session([reply(status, five_rows, header), reply(200, five_rows)], queries: 2, budget: 2)
  expect run.seconds[1] == max(later, 0) + if status >= 500 { 30 } else { 0 }
}

test "a Date may be in any of HTTP's formats" {
  date = each("Sunday, 06-Nov-94 08:49:37 GMT", "Sun Nov  6 08:49:37 1994")
  header = "Date: {date}\r\nRetry-After: Sun, 06 Nov 1994 08:49:44 GMT\r\n"
  expect session([reply(429, header: header), reply(200, five_rows)]).seconds == [0, 7]
}

test "without a readable Date, a date goes by the planner's clock" {
  date = each("", "date: \r\n", "date: yesterday\r\n", "date: Sun, 06 Nov 1994 08:49:37 PST\r\n")
  until = (Clock.now() + 10m).round_up(1s)
  header = "{date}retry-after: {time.format_http(until)}\r\n"
  _ = session([reply(429, header: header), reply(200, five_rows)])
  expect until <= Clock.now() < until + 2s
}

test "a Retry-After in seconds doesn't depend on the Date" {
  header = "date: Sun, 06 Nov {each(1994, 2094)} 08:49:37 GMT\r\nretry-after: 7\r\n"
  expect session([reply(429, header: header), reply(200, five_rows)]).seconds == [0, 7]
}

// What follows a reply's Retry-After. The last is never finished, and its connection stays open.
table BrokenBody | rest: Str                                   | closes: Bool {
  short          | "content-length: 99\r\n\r\nabc"             | true
  bad_chunks     | "transfer-encoding: chunked\r\n\r\nxyz\r\n" | true
  too_large      | "content-length: 99999999\r\n\r\nabc"       | true
  stalled        | "content-length: 99\r\n\r\nabc"             | false
}

test "however the body fails, no request is sent sooner than Retry-After says" (drawn: Status) {
  (status, body) = (each(drawn, 200, 429), each(BrokenBody.all))
  if status is 300..=399 { return }  // The client gives no headers for a redirect that breaks off.
  start = "HTTP/1.1 {status} X\r\nretry-after: 600\r\n{body.rest}"
  var broken: List<Step> = [test_peers.send(0, start)]
  if body.closes { broken.push(Step { action: :close }) }
  run = session([broken, reply(200, five_rows)], queries: 2, budget: 2)
  expect 600 <= run.seconds[1] <= 650
}

test "an error is retried after a second, once it can no longer be on its way" {
  (status, delay) = each((408, 1), (500, 31), (504, 31), (599, 31))
  run = session([reply(status), reply(200, five_rows)])
  expect run.answers == [all_rows()] and run.seconds == [0, delay]
}

test "a redirect isn't followed, since that would be a request that nobody counted" {
  redirect = reply(each(301, 302, 307), header: "location: /elsewhere\r\n")
  expect session([redirect]).answers == [Answer.failed(:rejected)]
}

test "retries stop at the budget" {
  run = session([refusal(1), reply(500)], queries: 2, budget: 2)
  expect run.answers == [Answer.failed(:out_of_budget), Answer.failed(:out_of_budget)]
}

test "a server that keeps refusing, or asks for hours, is left alone" {
  replies: List<List<Step>> = each([refusal(1), refusal(1), refusal(1)], [refusal(3601)])
  expect session(replies, queries: 2).answers == List.filled(2, Answer.failed(:throttled))
}

test "a long Retry-After is the reason to stop even on a last try, and before a spent budget" {
  last = reply(503, header: "retry-after: 3601\r\n")
  run = session([reply(500), reply(500), last], queries: 2, budget: 3)
  expect run.answers == List.filled(2, Answer.failed(:throttled))
}

test "a server that can't be reached is only tried three times in all" {
  run = session([], queries: 2, port: 81)
  expect run.answers == List.filled(2, Answer.failed(:unreachable)) and run.requests_left == 7
}

test "errors, hangs and broken replies cost one query, and not the next" {
  cut_short = [
    test_peers.send(0, "HTTP/1.1 200 OK\r\ncontent-length: 99\r\n\r\n\{"),
    Step { action: :close },
  ]
  bad: List<Step> = each(reply(500), reply(408), [], [Step { action: :reset }], cut_short)
  run = session([bad, bad, bad, reply(200, five_rows)], queries: 2)
  expect run.answers == [Answer.failed(:no_answer), all_rows()]
}

type Silence = gateway_error | request_timeout | hang | reset

fn Silence.steps(self) -> List<Step> {
  match self {
    :gateway_error => reply(502)
    :request_timeout => reply(408)
    :hang => []
    :reset => [Step { action: :reset }]
  }
}

// How a query ends if it's answered, which is after up to two tries that aren't.
table Ending | status: Int | body: Str {
  positions  | 200         | five_rows
  garbled    | 200         | "<html>"
  unknown    | 404         | ""
  forbidden  | 403         | ""
}

type Retries = Int where 0 <= it <= 2
data QueryDraw { silences: [Silence; 3], answered: (Retries, Ending)? }

test "the fetching stops at two unanswered queries in a row, and at nothing less" (
  draws: [QueryDraw; 6],
) {
  marks = draws.map(draw => if draw.answered is none { "x" } else { "." }).join("")
  sent = if marks.find_bytes("xx") is some(at) { draws[..at + 2] } else { draws[..] }
  var replies = List<List<Step>>()
  for draw in sent {
    tries = draw.silences.map(Silence.steps)
    replies.append(match draw.answered {
      some((retries, ending)) => tries[..retries] + [reply(ending.status, ending.body)]
      none => tries
    })
  }

  run = session(replies, queries: draws.size, budget: 50)
  expect run.requests_left == 50 - replies.size
  for i, answer in run.answers {
    expect (answer == Answer.failed(:no_answer)) == (i >= sent.size or draws[i].answered is none)
  }
}

test "a body that trickles in is given up on after 20 s in all" {
  var trickle: List<Step> = [test_peers.send(0, "HTTP/1.1 200 OK\r\ncontent-length: 99\r\n\r\n")]
  for _ in 0..10 { trickle.push(test_peers.send(6000, " ")) }
  run = session([trickle, reply(200, five_rows)])
  expect run.answers == [all_rows()] and run.seconds == [0, 21]
}

test "a request that's turned down isn't repeated" {
  (status, reason) = each(
    (404, Reason.unknown_target),
    (400, Reason.rejected),
    (302, Reason.rejected),
    (204, Reason.bad_reply),
  )
  expect session([reply(status)]).answers == [Answer.failed(reason)]
}

test "a reply that isn't what was asked for isn't used" {
  body: Text = each(
    "<html>",
    `{"positions": []}`,
    five_rows.replace("02:15", "02:16"),
    five_rows.replace("359.5", "361"),
    five_rows.replace("-10.5", "-91"),
    five_rows.replace("0.25", "null"),
  )
  expect session([reply(200, body)]).answers == [Answer.failed(:bad_reply)]
}
