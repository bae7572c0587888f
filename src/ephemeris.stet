// The ephemeris server's protocol, which README.md describes, and the run's budget of requests.
import io
import json { Json }
import system
import time { Timestamp }
import web
import ./equatorial { Position }
import ./exchanges { Exchange }
import ./frames { Site }
import ./pacing { LongWait, Pacer }
import ./tracks { Reason }

const max_tries = 3

// A target's position at `count` times, which are `step_seconds` apart.
pub data Query { target: Text, start: Moment, step_seconds: Int, count: Int }

pub type Ephemeris {
  pacer: Pacer,
  observer: Site,
  pub readonly requests_left: Size,
  stopped_by: Reason? = none,         // trouble that any other request would meet too
  last_was_unanswered: Bool = false,  // the last query had all its tries, and ended with no answer
}

pub fn Ephemeris.new(take pacer: Pacer, observer: Site, budget: Size) -> Ephemeris {
  Ephemeris { pacer, observer, requests_left: budget }
}

pub fn Ephemeris.positions(edit self, query: Query) -> List<Position> fails Reason {
  // Every request comes out of the budget, which can't go below zero.
  claim web.Http.send.calls.size <= old @requests_left - @requests_left
  claim before web.Http.send(_) { web.Http.send.calls.size < old @requests_left }
  claim if succeeds { result.size == query.count }

  // Positions only come from a reply that was checked against this query.
  claim if succeeds {
    any read_positions(_, asked) returned found { asked == query and found == result }
  }

  if @stopped_by is some(reason) { fail reason }
  follows_unanswered = replace(edit @last_was_unanswered, false)
  var trouble = Reason.no_answer
  for _ in 0..max_tries {
    if @requests_left == 0 { fail Reason.out_of_budget }
    exchange = @ask(query) catch e {
      fail @stop(match e {
        LongWait(:asked_for) => :throttled
        LongWait(:limit_used_up) => :limit_used_up
        io.Error(problem) => {
          Log.line("can't save the history of requests: {problem}")
          :unrecorded
        }
      })
    }

    @requests_left -= 1
    if @pacer.is_turned_away() { @stopped_by = :throttled }
    outcome = exchange.outcome
    if outcome is :response(response) and response.status == 200 {
      return read_positions(response.body, query)
    }

    Log.line("{query.target}: {system.unquoted_line(outcome.describe())}")
    trouble = exchange.trouble()
    if trouble is :unknown_target | :rejected | :bad_reply { fail trouble }
    if @stopped_by is some(reason) { fail reason }
  }

  // One query with no answer may be that target's trouble, but two in a row are the server's.
  if trouble is :unreachable | :throttled or follows_unanswered { fail @stop(trouble) }
  @last_was_unanswered = true
  fail trouble
}

// Returns the earliest time that the server's limit, and any wait that it asked for, allow.
pub fn Ephemeris.next_request_time(self) -> Moment {
  Clock.now() + @pacer.time_until_turn(Clock.monotonic())
}

// Ends this run's turn at the server, by dropping the history and its lock.
pub fn Ephemeris.close(take self) {}

fn Ephemeris.stop(edit self, reason: Reason) -> Reason {
  @stopped_by = reason
  reason
}

fn Ephemeris.ask(edit self, query: Query) -> Exchange {
  Query { target, step_seconds, count, .. } = query
  Site { latitude, longitude, elevation } = @observer
  start = Timestamp.of(query.start)
  @pacer.get(
    "/positions?target={target}&latitude={latitude}&longitude={longitude}&elevation={elevation}&start={start}&step={step_seconds}&count={count}"
  )
}

data Reply is Json { positions: List<Row> }
data Row is Json { time: Moment, ra: F64, dec: F64 }

fn read_positions(body: [u8], query: Query) -> List<Position> fails Reason {
  // A reply is only used if it has a position for each time that was asked for, in order.
  claim if succeeds {
    json.decode<Reply>(body) returns sent
      and sent.positions.size == query.count
      and result.size == query.count
      and every i, row in sent.positions {
        row.time == query.start + 1s * query.step_seconds * i
          and Position.from_degrees(row.ra, row.dec) == result[i]
      }
  }

  reply = json.decode<Reply>(body) catch e { fail bad_reply(query, "{e}") }
  if reply.positions.size != query.count {
    fail bad_reply(query, "it has {reply.positions.size} positions, not {query.count}")
  }

  var positions = List<Position>()
  for i, row in reply.positions {
    due = query.start + 1s * query.step_seconds * i
    if row.time != due { fail bad_reply(query, "it has {row.time} in place of {due}") }
    position = Position.from_degrees(row.ra, row.dec)
      else fail bad_reply(query, "its position at {due} is out of range")
    positions.push(position)
  }

  positions
}

fn bad_reply(query: Query, problem: LogLine) -> Reason {
  Log.line("{query.target}: can't use the server's reply: {problem}")
  :bad_reply
}
