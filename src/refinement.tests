import ./equatorial { separation }
import ./helpers { Flyby, FlybyDraw }
import ./tracks { Gap }

const tolerance = 10.0 / 3600.0
const distant = Flyby { ra: 0.0, dec: 20.0, minute: 300.0, minutes_to_45: 100_000.0 }
const close = Flyby { ra: 0.0, dec: 0.0, minute: 90.0, minutes_to_45: 100.0 }

type Outcome { tracks: List<Track>, requests: List<(Int, Grid)> }

fn no_shift(_grid: Grid) -> Int { 0 }

// Refines a night of 590 minutes. `shift` gives the arcseconds north that a reply is moved by.
fn refine_flybys(
  flybys: [Flyby],
  budget: Int = 10_000,
  step: SpanMinutes = 60,
  shift: fn(Grid) -> Int = no_shift,
) -> Outcome {
  var requests = List<(Int, Grid)>()
  tracks = refine(
    flybys.size,
    590,
    step,
    tolerance,
    _ => 0,
    (target, grid) => {
      if requests.size == budget { fail Reason.out_of_budget }
      requests.push((target, grid))
      flybys[target].positions(grid).map(at => Position { ..at, dec: at.dec + 1000 * shift(grid) })
    },
  )

  Outcome { tracks, requests }
}

fn expect_on_course(track: Track, flyby: Flyby) {
  for minute, coverage in track.minutes {
    :checked(span) = coverage else continue
    for second in minute * 60..=minute * 60 + 60 by 20 {
      expect separation(span.position_at(second), flyby.position_at(second)) <= tolerance
    }
  }
}

test "a distant target takes one request, even across zero hours" {
  outcome = refine_flybys([distant])
  expect outcome.requests == [(0, Grid { start: 0, span_minutes: 60, span_count: 10 })]
  expect outcome.tracks[0].gaps().is_empty()
  expect_on_course(outcome.tracks[0], distant)
}

test "only the spans that are off are fetched again" {
  outcome = refine_flybys([Flyby { ..close, minute: 0.0, minutes_to_45: 10.0 }], step: 30)
  expect outcome.tracks[0].gaps().all(gap => gap.reason is :too_fast)
  expect outcome.requests[1..].any(((_, grid)) => grid.start == 0)
  expect outcome.requests[1..].all(((_, grid)) => grid.end() < 590)
}

test "a flyby that's closest at a span's midpoint is still refined" {
  outcome = refine_flybys([close])
  expect outcome.requests[1..].any(((_, grid)) => grid.start == 60)
  expect outcome.tracks[0].gaps().is_empty()
  expect_on_course(outcome.tracks[0], close)
}

test "when the budget runs out, every target has had its coarse request, and the rest is a gap" {
  outcome = refine_flybys([close, distant], budget: 4)
  expect outcome.requests.map(((target, _)) => target) == [0, 1, 0, 0]

  // The first two hours were fetched again, and the second still needed finer spans at its ends.
  expect outcome.tracks[0].gaps() == [
    Gap { interval: Interval { start: 60, end: 66 }, reason: :out_of_budget },
    Gap { interval: Interval { start: 114, end: 590 }, reason: :out_of_budget },
  ]
  expect outcome.tracks[1].gaps().is_empty()
}

test "a target that whips past the pole is too fast only there" {
  polar = Flyby { ra: 0.0, dec: 89.99, minute: 200.4, minutes_to_45: 500.0 }
  track = refine_flybys([polar]).tracks[0]
  [gap] = track.gaps() else panic("there's one gap")
  expect gap.reason is :too_fast and gap.interval.has(200) and gap.interval.length() < 10
  expect_on_course(track, polar)
}

const whole_night_revised = [Gap { interval: Interval { start: 0, end: 590 }, reason: :revised }]

test "neighbors that disagree where they meet are noticed, though each is near the coarse reply" {
  outcome = refine_flybys([close], shift: grid => {
    if grid.end() > 590 { 0 } else if grid.start == 0 { 6 } else { -6 }
  })

  expect outcome.requests.size == 3 and outcome.tracks[0].gaps() == whole_night_revised
}

test "a target that creeps away is noticed, though each reply is near the one that it replaces" {
  outcome = refine_flybys([close], shift: grid => {
    if grid.end() > 590 { 0 } else if grid.end() - grid.start == 60 { 6 } else { 12 }
  })

  expect outcome.tracks[0].gaps() == whole_night_revised
}

test "whatever the flyby and the budget, each minute is on course or has a reason" (
  draw: FlybyDraw,
  step: SpanMinutes,
  budget: u8,
) {
  flyby = draw.flyby()

  track = refine_flybys([flyby], Int(budget), step).tracks[0]
  expect track.gaps().all(gap => gap.reason is :out_of_budget | :too_fast)
  expect_on_course(track, flyby)
}
