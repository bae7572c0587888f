// The ephemeris server's protocol, which README.md describes, and the run's budget of requests.
import io
import json { Json }
import system
import time { Timestamp }
import web
import ./equatorial { Position }
import ./exchanges { Exchange }
import ./frames { Site }
import ./grids { Grid }
import ./pacing { LongWait, Pacer }
import ./tracks { Reason }

const max_tries = 3

// Asks for a target's position at each of a grid's samples, in the night that begins at `dusk`.
pub data Query { target: Text, dusk: Moment, grid: Grid }

fn Query.time_of(self, sample: Int) -> Moment { @dusk + 1s * @grid.second_of(sample) }

pub type Ephemeris {
  pacer: Pacer,
  observer: Site,
  pub readonly requests_left: Size,
  troubles: (Reason?, Reason?) = (none, none),  // why the last two queries failed, oldest first
}

pub fn Ephemeris.new(take pacer: Pacer, observer: Site, budget: Size) -> Ephemeris {
  Ephemeris { pacer, observer, requests_left: budget }
}

pub fn Ephemeris.positions(edit self, query: Query) -> List<Position> fails Reason {
  // Every request comes out of the budget, which can't go below zero.
  claim web.Http.send.calls.size <= old @requests_left - @requests_left
  claim before web.Http.send(_) { web.Http.send.calls.size < old @requests_left }
  claim if succeeds { result.size == query.grid.sample_count() }
  claim never fails :not_needed  // Only an order gives that reason.

  // Positions only come from a reply that was checked against this query.
  claim if succeeds {
    any read_positions(_, asked) returned found { asked == query and found == result }
  }

  if @reason_to_stop() is some(reason) { fail reason }
  body = @ask_with_retries(query) catch trouble {
    @troubles = (@troubles.1, trouble)
    fail trouble
  }

  @troubles = (@troubles.1, none)
  read_positions(body, query)
}

// Returns the trouble that any other request would meet too, if there is one.
fn Ephemeris.reason_to_stop(self) -> Reason? {
  if @pacer.is_turned_away() { return :throttled }
  (earlier, latest) = @troubles
  match try latest {
    :unreachable | :throttled | :limit_used_up | :unrecorded => latest

    // One query with no answer may be that target's trouble, but two in a row are the server's.
    :no_answer if earlier == latest => latest
    else => none
  }
}

// Returns the body of a 200, or fails with the last try's reason.
fn Ephemeris.ask_with_retries(edit self, query: Query) -> List<u8> fails Reason {
  var trouble = Reason.no_answer
  for _ in 0..max_tries {
    exchange = @ask(query)
    if exchange.outcome is :response(response) and response.status == 200 { return response.body }

    Log.line("{query.target}: {system.unquoted_line(exchange.outcome.describe())}")
    trouble = exchange.trouble()
    if trouble is :unknown_target | :rejected | :bad_reply { break }
    if @pacer.is_turned_away() { fail Reason.throttled }
  }

  fail trouble
}

// Makes one request out of the budget. One that the pacer doesn't send costs nothing.
fn Ephemeris.ask(edit self, query: Query) -> Exchange fails Reason {
  if @requests_left == 0 { fail Reason.out_of_budget }
  exchange = @pacer.get(path_for(query, @observer)) catch e {
    match e {
      LongWait(:asked_for) => fail Reason.throttled
      LongWait(:limit_used_up) => fail Reason.limit_used_up
      io.Error(problem) => {
        Log.line("can't save the history of requests: {problem}")
        fail Reason.unrecorded
      }
    }
  }

  @requests_left -= 1
  exchange
}

// Returns the earliest time that the server's limit, and any wait that it asked for, allow.
pub fn Ephemeris.next_request_time(self) -> Moment {
  Clock.now() + @pacer.time_until_turn(Clock.monotonic())
}

// Ends this run's turn at the server, by dropping the history and its lock.
pub fn Ephemeris.close(take self) {}

fn path_for(query: Query, observer: Site) -> Url {
  (target, step, count) = (query.target[..], query.grid.step_seconds(), query.grid.sample_count())
  Site { latitude, longitude, elevation } = observer
  start = Timestamp.of(query.time_of(0))
  "/positions?target={target}&latitude={latitude}&longitude={longitude}&elevation={elevation}&start={start}&step={step}&count={count}"
}

data Body is Json { positions: List<Row> }
data Row is Json { time: Moment, ra: F64, dec: F64 }

fn read_positions(body: [u8], query: Query) -> List<Position> fails Reason {
  // A reply is only used if it has a position for each time that was asked for, in order.
  claim if succeeds {
    json.decode<Body>(body) returns sent
      and sent.positions.size == query.grid.sample_count()
      and result.size == query.grid.sample_count()
      and every i, row in sent.positions {
        row.time == query.dusk + 1s * (60 * query.grid.start + 15 * query.grid.span_minutes * i)
          and Position.from_degrees(row.ra, row.dec) == result[i]
      }
  }

  reply = json.decode<Body>(body) catch e { fail bad_reply(query, "{e}") }
  count = query.grid.sample_count()
  if reply.positions.size != count {
    fail bad_reply(query, "it has {reply.positions.size} positions, not {count}")
  }

  var positions = List<Position>()
  for i, row in reply.positions {
    due = query.time_of(i)
    if row.time != due { fail bad_reply(query, "it has {row.time} in place of {due}") }
    position = Position.from_degrees(row.ra, row.dec)
      else fail bad_reply(query, "its position at {due} is out of range")
    positions.push(position)
  }

  positions
}

fn bad_reply(query: Query, problem: LogLine) -> Reason {
  Log.line("{query.target}: can't use the server's reply: {problem}")
  :bad_reply
}
