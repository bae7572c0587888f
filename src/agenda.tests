import random
import ./helpers { Flyby, equator_span, kitt_peak, night_at, star, usual_limits }
import ./intervals { Interval }
import ./slow_order { Candidate }
import ./tracks { Gap }

const tolerance = 10.0 / 3600.0

// Every hour of it fails the midpoint check, and one more request mends that.
fn runner(ra: F64) -> Flyby {
  Flyby { ra, dec: 30.0, minute: 300.0, minutes_to_45: 1200.0 }
}

// The server answers `budget` requests, apart from those in `rejected`, which count from 0. It
// moves each reply's positions north by the arcseconds in `shifts`.
data Trial {
  flybys: List<Flyby>,
  lengths: List<BlockMinutes>,
  slew: SlewMinutes = 2,
  step: SpanMinutes = 60,
  budget: Int = 10_000,
  rejected: List<Int> = [],
  shifts: List<Int> = [],
}

// `requests` has those that were over the budget too.
data Outcome { tracks: List<Track>, agenda: Agenda, requests: List<(Size, Grid)> }

fn Trial.answer(
  self,
  edit requests: List<(Size, Grid)>,
  target: Size,
  grid: Grid,
) -> List<Position> {
  requests.push((target, grid))
  if requests.size > @budget { fail Reason.out_of_budget }
  if @rejected.has(requests.size - 1) { fail Reason.rejected }
  shift = 1000 * (@shifts.get(requests.size - 1) else 0)
  @flybys[target].positions(grid).map(real => Position { ..real, dec: real.dec + shift })
}

fn Trial.run(self, night: Night = night_at(kitt_peak, "2027-01-07")) -> Outcome {
  var requests = List<(Size, Grid)>()
  (tracks, agenda) = settle(
    @lengths,
    @slew,
    night,
    usual_limits,
    @step,
    tolerance,
    (target, grid) => { @answer(edit requests, target, grid) },
  )

  Outcome { tracks, agenda, requests }
}

fn Outcome.starts_fetched(self) -> List<(Int, Int)> {
  @requests.map(((target, grid)) => (Int(target), Int(grid.start)))
}

test "after the coarse requests, the first-listed target goes first, and then its earliest span" {
  outcome = Trial { flybys: [runner(140.0), runner(60.0)], lengths: [90, 20] }.run()
  expect outcome.agenda.blocks.map(block => block.target) == [1, 0]
  expect outcome.starts_fetched() == [(0, 0), (1, 0), (0, 420), (0, 480), (1, 60)]
  expect outcome.tracks[1].gaps() == [
    Gap { interval: Interval { start: 0, end: 60 }, reason: :not_needed },
    Gap { interval: Interval { start: 120, end: 656 }, reason: :not_needed },
  ]
}

test "a block moves off a span that couldn't be refined, and the next best is fetched" {
  // It transits late in the second hour.
  outcome = Trial { flybys: [runner(63.0)], lengths: [20], rejected: [1] }.run()
  expect outcome.starts_fetched() == [(0, 0), (0, 60), (0, 120)]
  expect outcome.agenda.blocks[0].interval == Interval { start: 120, end: 140 }
}

test "a target with no room costs only its coarse request" {
  outcome = Trial { flybys: [star(112.0, 30.0), runner(112.0)], lengths: [500, 200] }.run()
  expect outcome.requests.size == 2 and outcome.agenda.left_out == [(1, :no_room(:unchecked))]
}

test "no room is the reason before missing positions are, and those before no window" {
  flybys = [runner(112.0), star(0.0, 30.0), star(0.0, 30.0), star(100.0, -70.0)]
  outcome = Trial { flybys, lengths: [20, 179, 20, 45], rejected: [2] }.run()
  expect outcome.agenda.left_out
    == [(1, :no_window(179, :checked)), (2, :positions_missing), (3, :no_window(45, :checked))]

  // The second loses the two hours that were free, and the first target has the others.
  crowded =
    Trial { flybys: [star(0.0, 30.0), runner(20.0)], lengths: [150, 60], rejected: [2, 3] }.run()
  expect crowded.tracks[1].gaps().any(gap => gap.reason is :rejected)
  expect crowded.agenda.left_out == [(1, :no_room(:unchecked))]
}

test "any unrefined minute makes no room or no window a guess, whatever its reason" {
  (fitting, hopeless) = (Wish(8, List<Cost?>.filled(8, 1)), Wish(9, List<Cost?>.filled(8, 1)))
  var track = Track.new(8, tolerance)
  expect track.accept(equator_span(0, 8, [0.0; 5]))
  expect omission(fitting, track) == :no_room(:checked)
  expect omission(hopeless, track) == :no_window(9, :checked)

  (minute, reason) = (each(0, 7), each(Reason.all))
  track.give_up(Interval { start: minute, end: minute + 1 }, reason)
  expect omission(fitting, track) == :no_room(:unchecked)
  expect omission(hopeless, track)
    == if reason is :not_needed {
      Omission.no_window(9, :unchecked)
    } else {
      Omission.positions_missing
    }
}

// ## A slow model, which keeps only the spans and works all else out afresh for each request

// A span with no reason passed the check. One with no positions couldn't be refined.
data Piece { interval: Interval, span: Span?, reason: Reason? }

// Returns true if the last request has a time that an earlier one for its target had too, and their
// replies were moved over 10 arcseconds apart.
fn Trial.has_moved(self, requests: [(Size, Grid)]) -> Bool {
  last = requests.size - 1
  (target, grid) = requests[last]
  for i, (asked, earlier) in requests {
    if asked == target
        and not @rejected.has(i)
        and (@shifts[i] - @shifts[last]).abs() > 10
        and quarter_minutes(earlier).has_any(quarter_minutes(grid)) {
      return true
    }
  }

  false
}

fn quarter_minutes(grid: Grid) -> Set<Int> {
  Set.of(List.filled_by(4 * grid.span_count + 1, i => 4 * grid.start + i * grid.span_minutes))
}

fn Trial.pieces(self, edit requests: List<(Size, Grid)>, target: Size, grid: Grid) -> List<Piece> {
  positions = @answer(edit requests, target, grid) catch reason {
    return [Piece { interval: Interval { start: grid.start, end: grid.end() }, span: none, reason }]
  }

  if @has_moved(requests) {
    return [Piece { interval: Interval { start: 0, end: 24 * 60 }, span: none, reason: :revised }]
  }

  List.filled_by(grid.span_count, i => {
    start = grid.start + i * grid.span_minutes
    interval = Interval { start, end: start + grid.span_minutes }
    [a, b, c, d, e, ..] = positions[4 * i..] else panic("a span has five samples")
    span = Span { interval, samples: [a, b, c, d, e] }
    if span.miss() <= tolerance {
      Piece { interval, span, reason: none }
    } else if grid.span_minutes > 1 {
      Piece { interval, span, reason: :not_needed }
    } else {
      Piece { interval, span: none, reason: :too_fast }
    }
  })
}

fn piece_at(pieces: [Piece], minute: Int) -> Piece {
  pieces.last_where(piece => piece.interval.has(minute)) else panic("the first request covers all")
}

fn model_costs(pieces: [Piece], night: Night) -> List<Int?> {
  List.filled_by(night.minutes.size, minute => {
    sight = Sight.of(try piece_at(pieces, minute).span, tolerance, minute, night.minutes[minute])
    if usual_limits.allow(sight) { (sight.worst_airmass() * 1e9).round().to_int() } else { none }
  })
}

fn Trial.expect_as_modeled(self, night: Night) {
  minute_count = night.minutes.size
  var requests = List<(Size, Grid)>(), known = List<List<Piece>>()
  coarse = Grid { start: 0, span_minutes: @step, span_count: minute_count.ceil_div(@step) }
  for target in 0..@flybys.size { known.push(@pieces(edit requests, target, coarse)) }

  var candidates = List<Candidate>(), blocks = List<Block>()
  loop {
    candidates = List.filled_by(known.size, i => Candidate {
      length: @lengths[i],
      costs: model_costs(known[i], night),
    })

    blocks = slow_order.arrange(candidates, @slew)
    var wanted = List<(Size, Size)>()
    for block in blocks {
      for minute in block.interval.start..block.interval.end {
        if piece_at(known[block.target], minute).reason is not none {
          wanted.push((block.target, minute))
        }
      }
    }

    (target, minute) = wanted.min() else break
    span = piece_at(known[target], minute).span else panic("a block has positions")
    grid = refinement.finer_grid(span.interval, span.miss(), tolerance)
    known[target].extend(@pieces(edit requests, target, grid))
  }

  outcome = @run(night)
  expect outcome.requests == requests and outcome.agenda.blocks == blocks

  var left_out = List<(Size, Omission)>()
  for target, pieces in known {
    reasons = List.filled_by(minute_count, minute => piece_at(pieces, minute).reason)
    for minute, coverage in outcome.tracks[target].minutes {
      expect reasons[minute] == if coverage is :unrefined(reason) { reason } else { none }
    }

    if blocks.any(block => block.target == target) { continue }
    basis: Basis = if reasons.all(reason => reason is none) { :checked } else { :unchecked }
    if not slow_order.timetables(candidates, @slew, [target], 0).is_empty() {
      left_out.push((target, :no_room(basis)))
    } else if reasons.any(reason => reason is some(why) and why is not :not_needed) {
      left_out.push((target, :positions_missing))
    } else {
      left_out.push((target, :no_window(@lengths[target], basis)))
    }
  }

  expect outcome.agenda.left_out == left_out
}

test "the requests, the blocks and the reasons are the slow model's" (seed: u32) {
  var rng = random.new(seed)

  // The sky turns half an hour in each of these 20 minutes, so that targets rise and set.
  whole = night_at(kitt_peak, "2027-01-07")
  night = Night { ..whole, minutes: List.filled_by(20, i => whole.minutes[30 * i]) }
  for _ in 0..5 {
    count = 1 + rng.below(4)
    trial = Trial {
      flybys: List.filled_by(count, _ => Flyby {
        ra: 220.0 * rng.float(),
        dec: 80.0 * rng.float() - 20.0,
        minute: 20.0 * rng.float(),
        minutes_to_45: F64(2.0).pow(3.0 + 7.0 * rng.float()),
      }),
      lengths: List.filled_by(count, _ => 1 + rng.below(7)),
      slew: rng.below(3),
      step: 1 + rng.below(12),
      budget: rng.below(16),
      rejected: [rng.below(12), rng.below(12)],
      shifts: List.filled_by(16, _ => if rng.below(3) == 0 { rng.below(25) - 12 } else { 0 }),
    }

    trial.expect_as_modeled(night)
  }
}
