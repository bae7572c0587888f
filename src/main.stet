// asteroid-planner SETUP DATE
//
// Prints when each target in the file SETUP can be observed, in the night that begins on DATE, or
// with --order, one block for each. EPHEMERIS_URL says where the ephemeris server is.
import cli
import client
import error
import io
import settings
import system
import web
import ./ephemeris { Ephemeris, Query }
import ./exchanges
import ./history
import ./night { Evening, Night }
import ./pacing { Pacer }
import ./plans { Plan, have_right_agenda, have_right_windows }
import ./pointings { RowMinutes }
import ./report { Layout }
import ./setup { Setup }

// No request can go around the budget, or the pacing.
claim never uses network except [Ephemeris.positions]
claim never uses network except [Pacer.get]

// Nor can a wait go around the limit on its length, but for a reply or another run's turn.
claim never uses Timer except [pacing.wait, exchanges.send, history.History.open]

// Plans the night that begins on DATE, with positions from the server at EPHEMERIS_URL.
data Options {
  setup: cli.File,               // a JSON file with the site, the limits and the targets
  evening: Evening,              // the date of the evening at the site, as in 2027-01-07
  row_minutes: RowMinutes = 30,  // the minutes between the positions that are printed
  order: Bool,                   // give each target one block of one telescope's time
  rates: Bool,                   // add the rates to set on a mount, for each axis
}

Options is cli.Cli {
  setup as "SETUP", evening as "DATE", row_minutes as "--every MINUTES"
}

const exit_unrefined: u8 = 1
const exit_no_plan: u8 = 2

// If the server's wait or its limit left spans unrefined, says when to try again.
fn report_next_request(server: Ephemeris, plan: Plan) {
  gaps = plan.targets.flat_map(target => target.track.gaps())
  if gaps.any(gap => gap.reason is :throttled | :limit_used_up) {
    at = report.date_and_time(server.next_request_time().round_up(1m))
    Log.line("the next request can be sent at {system.unquoted_line(at)} UTC")
  }
}

fn run(setup: Setup, options: Options) -> u8 {
  // The plan is for the night, the targets and the limits that were asked for.
  claim before report.night_plan(night, _, _) {
    identical(Night.find(setup.site, options.evening, setup.limits.max_sun_altitude), night)
  }

  claim before report.night_plan(night, plan, _) { have_right_windows(plan.targets, setup, night) }
  claim before report.night_plan(night, plan, _) {
    (plan.agenda is not none) == options.order
      and have_right_agenda(plan.targets, plan.agenda, setup, night)
  }

  // That plan is what's printed, and the exit code is 0 only if it has no unrefined minute, apart
  // from those that an order doesn't need.
  claim if succeeds {
    every report.night_plan(_, plan, _) returned text {
      io.printed() is some(output)
        and output.starts_with(text)
        and (result == 0) == every target in plan.targets {
          every coverage in target.track.minutes {
            coverage is :checked(_) or (options.order and coverage is :unrefined(:not_needed))
          }
        }
    }
  }

  // There's always a plan, unless it doesn't get dark.
  claim if succeeds {
    report.night_plan called
      or Night.find(setup.site, options.evening, setup.limits.max_sun_altitude) is none
  }

  // The whole run keeps to the setup's budget.
  claim before web.Http.send(_) { web.Http.send.calls.size < setup.server.budget }

  // One pacer counts all of its requests, against the setup's limit.
  claim Pacer.open.calls.size <= 1
  claim before Pacer.open(_, limit, _) {
    limit.max_requests == setup.server.max_requests
      and limit.window == 1s * setup.server.window_seconds
  }

  // Printing waits for whoever reads it, so no other run may be kept from the server meanwhile.
  claim before io.write_stdout(_) {
    if Pacer.open called { Ephemeris.close called }
  }

  url = settings.url("EPHEMERIS_URL") else fail error.other("EPHEMERIS_URL isn't set")
  night = Night.find(setup.site, options.evening, setup.limits.max_sun_altitude) else {
    io.write_stdout("It doesn't get dark on {options.evening}.\n")
    return 0
  }

  budget = setup.server.budget
  pacer = Pacer.open(web.site(url), setup.server.rate_limit(), history.state_folder())
  var server = Ephemeris(pacer, setup.site, budget)
  plan = Plan.make(setup, night, options.order, (target, grid) => {
    server.positions(Query { target: setup.targets[target].name(), dusk: night.start, grid })
  })

  // The proof of the budget gets its loops' invariant from this step.
  prove web.Http.send.calls.size <= budget - server.requests_left
  request_count = budget - server.requests_left
  report_next_request(server, plan)
  server.close()

  layout = Layout { row_minutes: options.row_minutes, has_rates: options.rates }
  text = report.night_plan(night, plan, layout)
  io.write_stdout("{text}\nRequests: {request_count} of {budget}\n")
  if plan.is_complete() { 0 } else { exit_unrefined }
}

fn main() -> u8 {
  options = cli.read<Options>("asteroid-planner") catch e { return cli.report(e) }
  with Http = client.new_pool(quiet: true) {
    run(Setup.parse(io.read(options.setup.path())), options) catch e {
      io.report(exit_no_plan, "asteroid-planner: {e}")
    }
  }
}
