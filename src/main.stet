// asteroid-planner SETUP DATE
//
// Prints when each target in the file SETUP can be observed, in the night that begins on DATE, or
// with --order, one block for each. EPHEMERIS_URL says where the ephemeris server is.
import cli
import client
import error
import io
import settings
import system
import web
import ./agenda { Agenda }
import ./ephemeris { Ephemeris, Query }
import ./exchanges
import ./history
import ./night { Evening, Night }
import ./pacing { Pacer }
import ./pointings { RowMinutes }
import ./refinement
import ./report { Layout }
import ./schedule { Target }
import ./setup { Setup }
import ./tracks { Track }

// No request can go around the budget, or the pacing.
claim never uses network except [Ephemeris.positions]
claim never uses network except [Pacer.get]

// Nor can a wait go around the limit on its length, but for a reply or another run's turn.
claim never uses Timer except [pacing.wait, exchanges.send, history.History.open]

// Plans the night that begins on DATE, with positions from the server at EPHEMERIS_URL.
data Options {
  setup: cli.File,               // a JSON file with the site, the limits and the targets
  evening: Evening,              // the date of the evening at the site, as in 2027-01-07
  row_minutes: RowMinutes = 30,  // the minutes between the positions that are printed
  order: Bool,                   // give each target one block of one telescope's time
  rates: Bool,                   // add the rates to set on a mount, for each axis
}

Options is cli.Cli {
  setup as "SETUP", evening as "DATE", row_minutes as "--every MINUTES"
}

const exit_unrefined: u8 = 1
const exit_no_plan: u8 = 2

spec fn are_tracks_for(setup: Setup, night: Night, tracks: [Track]) -> Bool {
  tracks.size == setup.targets.size and every track in tracks {
    track.minutes.size == night.minutes.size
      and identical(track.tolerance, setup.tolerance_arcsec / 3600.0)
  }
}

fn fetch_tracks(edit server: Ephemeris, setup: Setup, night: Night) -> List<Track> {
  claim are_tracks_for(setup, night, result)

  refinement.refine(
    setup.targets.size,
    night.minutes.size,
    setup.step_minutes,
    setup.tolerance_arcsec / 3600.0,
    span => schedule.promising_minutes(span, night, setup.limits),
    (target, grid) => server.positions(Query {
      target: setup.targets[target].name(),
      dusk: night.start,
      grid,
    }),
  )
}

fn fetch_for_order(edit server: Ephemeris, setup: Setup, night: Night) -> (List<Track>, Agenda?) {
  claim are_tracks_for(setup, night, result.0)
  claim result.1 is not none and orders_tracks(setup, night, result.0, result.1)

  (tracks, ordered) = agenda.settle(
    setup.block_lengths(),
    setup.slew_minutes,
    night,
    setup.limits,
    setup.step_minutes,
    setup.tolerance_arcsec / 3600.0,
    (target, grid) => server.positions(Query {
      target: setup.targets[target].name(),
      dusk: night.start,
      grid,
    }),
  )

  (tracks, ordered)
}

// Each of the setup's targets is scheduled by the setup's own limits and tolerance.
spec fn follows(setup: Setup, night: Night, targets: [Target]) -> Bool {
  opaque

  targets.size == setup.targets.size and every i, target in targets {
    target.name == setup.targets[i].name()
      and target.track.minutes.size == night.minutes.size
      and identical(target.track.tolerance, setup.tolerance_arcsec / 3600.0)
      and target.is_scheduled_by(night, setup.limits)
  }
}

// Any agenda is right for these targets' tracks, by the setup's own lengths, slew and limits.
spec fn orders(setup: Setup, night: Night, targets: [Target], ordered: Agenda?) -> Bool {
  opaque

  any tracks: [Track] {
    tracks.size == targets.size
      and (every i, target in targets { identical(target.track, tracks[i]) })
      and orders_tracks(setup, night, tracks, ordered)
  }
}

spec fn orders_tracks(setup: Setup, night: Night, tracks: [Track], ordered: Agenda?) -> Bool {
  opaque

  if ordered is some(settled) {
    settled.is_right_for(tracks, setup.block_lengths(), setup.slew_minutes, night, setup.limits)
  }
}

fn targets_of(setup: Setup, night: Night, tracks: [Track]) -> List<Target> {
  proved require are_tracks_for(setup, night, tracks)
  claim follows(setup, night, result)
  claim result.size == tracks.size
    and every i, target in result { identical(target.track, tracks[i]) }

  List.filled_by(tracks.size, i => Target(setup.targets[i].name(), tracks[i], night, setup.limits))
}

fn plan_targets(
  edit server: Ephemeris,
  setup: Setup,
  night: Night,
  is_ordered: Bool,
) -> (List<Target>, Agenda?) {
  claim follows(setup, night, result.0)
  claim (result.1 is not none) == is_ordered and orders(setup, night, result.0, result.1)

  (tracks, ordered): (List<Track>, Agenda?) = if is_ordered {
    fetch_for_order(edit server, setup, night)
  } else {
    (fetch_tracks(edit server, setup, night), none)
  }

  targets = targets_of(setup, night, tracks)

  // These steps keep the proofs of `run` quick.
  prove orders_tracks(setup, night, tracks, ordered)
  prove orders(setup, night, targets, ordered)
  (targets, ordered)
}

// If the server's wait or its limit left spans unrefined, says when to try again.
fn report_next_request(server: Ephemeris, targets: [Target]) {
  gaps = targets.flat_map(target => target.track.gaps())
  if gaps.any(gap => gap.reason is :throttled | :limit_used_up) {
    at = report.date_and_time(server.next_request_time().round_up(1m))
    Log.line("the next request can be sent at {system.unquoted_line(at)} UTC")
  }
}

fn run(setup: Setup, options: Options) -> u8 {
  // The plan is for the night, the targets and the limits that were asked for.
  claim before report.night_plan(night, _, _, _) {
    identical(Night.find(setup.site, options.evening, setup.limits.max_sun_altitude), night)
  }

  claim before report.night_plan(night, targets, _, _) { follows(setup, night, targets) }
  claim before report.night_plan(night, targets, _, ordered) {
    (ordered is not none) == options.order and orders(setup, night, targets, ordered)
  }

  // That plan is what's printed, and the exit code is 0 only if it has no unrefined minute, apart
  // from those that an order doesn't need.
  claim if succeeds {
    every report.night_plan(_, targets, _, _) returned plan {
      io.printed() is some(output)
        and output.starts_with(plan)
        and (result == 0) == every target in targets {
          every coverage in target.track.minutes {
            coverage is :checked(_) or (options.order and coverage is :unrefined(:not_needed))
          }
        }
    }
  }

  // There's always a plan, unless it doesn't get dark.
  claim if succeeds {
    report.night_plan called
      or Night.find(setup.site, options.evening, setup.limits.max_sun_altitude) is none
  }

  // The whole run keeps to the setup's budget.
  claim before web.Http.send(_) { web.Http.send.calls.size < setup.server.budget }

  // One pacer counts all of its requests, against the setup's limit.
  claim Pacer.open.calls.size <= 1
  claim before Pacer.open(_, limit, _) {
    limit.max_requests == setup.server.max_requests
      and limit.window == 1s * setup.server.window_seconds
  }

  // Printing waits for whoever reads it, so no other run may be kept from the server meanwhile.
  claim before io.write_stdout(_) {
    if Pacer.open called { Ephemeris.close called }
  }

  url = settings.url("EPHEMERIS_URL") else fail error.other("EPHEMERIS_URL isn't set")
  night = Night.find(setup.site, options.evening, setup.limits.max_sun_altitude) else {
    io.write_stdout("It doesn't get dark on {options.evening}.\n")
    return 0
  }

  budget = setup.server.budget
  pacer = Pacer.open(web.site(url), setup.server.rate_limit(), history.state_folder())
  var server = Ephemeris(pacer, setup.site, budget)
  (targets, ordered) = plan_targets(edit server, setup, night, options.order)
  request_count = budget - server.requests_left
  report_next_request(server, targets)
  server.close()

  layout = Layout { row_minutes: options.row_minutes, has_rates: options.rates }
  plan = report.night_plan(night, targets, layout, ordered)
  io.write_stdout("{plan}\nRequests: {request_count} of {budget}\n")
  is_complete = targets.all(target => {
    if options.order { not target.track.has_failed_span() } else { target.track.gaps().is_empty() }
  })

  if is_complete { 0 } else { exit_unrefined }
}

fn main() -> u8 {
  options = cli.read<Options>("asteroid-planner") catch e { return cli.report(e) }
  with Http = client.new_pool(quiet: true) {
    run(Setup.parse(io.read(options.setup.path())), options) catch e {
      io.report(exit_no_plan, "asteroid-planner: {e}")
    }
  }
}
