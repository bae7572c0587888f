// asteroid-planner SETUP DATE
//
// Prints when each target in the file SETUP can be observed, in the night that begins on DATE.
// EPHEMERIS_URL says where the ephemeris server is.
import cli
import client
import error
import io
import settings
import web
import ./ephemeris { Ephemeris, Query }
import ./history
import ./night { Evening, Night }
import ./pacing { Pacer }
import ./refinement
import ./report { RowMinutes, Target }
import ./schedule
import ./setup { Setup }
import ./spans
import ./tracks { Track }

// No request can go around the budget, or the pacing.
claim never uses web.Http.send except [Ephemeris.positions]
claim never uses web.Http.send except [Pacer.get]

// Plans the night that begins on DATE, with positions from the server at EPHEMERIS_URL.
data Options {
  setup: cli.File,               // a JSON file with the site, the limits and the targets
  evening: Evening,              // the date of the evening at the site, as in 2027-01-07
  row_minutes: RowMinutes = 30,  // the minutes between the positions that are printed
}

Options is cli.Cli {
  setup as "SETUP", evening as "DATE", row_minutes as "--every MINUTES"
}

const exit_unrefined: u8 = 1
const exit_no_plan: u8 = 2

fn fetch_tracks(edit server: Ephemeris, setup: Setup, night: Night) -> List<Track> {
  refinement.refine(
    setup.targets.size,
    night.minutes.size,
    setup.step_minutes,
    setup.tolerance_arcsec / 3600.0,
    span => schedule.promising_minutes(span, night, setup.limits),
    (target, grid) => server.positions(Query {
      target: setup.targets[target],
      start: night.time_of(grid.start),
      step_seconds: spans.seconds_per_leg(grid.span_minutes),
      count: grid.sample_count(),
    }),
  )
}

fn run(options: Options) -> u8 {
  setup = Setup.parse(io.read(options.setup.path()))
  url = settings.url("EPHEMERIS_URL") else fail error.other("EPHEMERIS_URL isn't set")
  night = Night.find(setup.site, options.evening, setup.limits.max_sun_altitude) else {
    io.write_stdout("It doesn't get dark on {options.evening}.\n")
    return 0
  }

  budget = setup.server.budget
  pacer = Pacer.open(web.site(url), setup.server.rate_limit(), history.state_folder())
  var server = Ephemeris(pacer, setup.site, budget)
  tracks = fetch_tracks(edit server, setup, night)

  targets = List.filled_by(tracks.size, i => Target { name: setup.targets[i], track: tracks[i] })
  plan = report.night_plan(night, targets, setup.limits, options.row_minutes)
  io.write_stdout("{plan}\nRequests: {budget - server.requests_left} of {budget}\n")
  if tracks.all(track => track.gaps().is_empty()) { 0 } else { exit_unrefined }
}

fn main() -> u8 {
  options = cli.read<Options>("asteroid-planner") catch e { return cli.report(e) }
  with Http = client.new_pool(quiet: true) {
    run(options) catch e { io.report(exit_no_plan, "asteroid-planner: {e}") }
  }
}
