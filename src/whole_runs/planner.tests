// Runs the real main against the fake server, on a simulated disk, network and clock.
import server/scenarios { CommandResult, Peers, move_clock, peer_address, run_command }
import ../helpers { moment }
import ../main
import ./fake_server { FakeServer, usual_catalog }
import ./setup_file { SetupFile, setup_for }

with scenarios
with Peers = FakeServer {}

pub const refusing = "the server is refusing more requests"
pub const used_up = "the server's limit is used up"

// Runs the story on a machine that has the planner, and no setup yet.
pub fn with_planner(variables: [Str] = ["XDG_STATE_HOME=/state"], story: fn()) {
  url = "EPHEMERIS_URL={peer_address("ephemeris")}"
  scenarios.run(main.main, autostart: false, settings: variables + [url[..]], story)
}

pub fn with_setup(setup: SetupFile, story: fn()) {
  with_planner(() => {
    setup.write()
    story()
  })
}

// Gives the setup and the server the same limit, and targets that need one request each. The story
// begins at 20:00:10 UTC on 2027-01-07.
pub fn with_limit(
  max_requests: Int,
  window_seconds: Int,
  targets: [Str],
  budget: Int = 8,
  story: fn(),
) {
  Peers.max_requests = max_requests
  Peers.window = 1s * window_seconds
  Peers.catalog = Map.of(targets, name => (Text(name), usual_catalog["Slow"]))
  with_setup(setup_for(targets, budget).with_server_limit(max_requests, window_seconds), () => {
    move_clock(moment("2027-01-07T20:00:10Z") - Clock.now())
    story()
  })
}

// Returns a plan that has to exit with 0.
pub fn complete_plan(options: Str = "") -> Text {
  run = run_command("setup.json 2027-01-07 {options}")
  expect run.exit_code == 0
  run.stdout
}

pub fn plan() -> CommandResult { run_command("setup.json 2027-01-07 --every 120") }

pub fn plan_in_order() -> CommandResult { run_command("setup.json 2027-01-07 --order") }

// Plans the night, and expects that to take this long, to within two seconds.
pub fn plan_in(duration: Duration) -> CommandResult {
  began = Clock.now()
  run = plan()
  expect duration - 2s < Clock.now() - began < duration + 2s
  run
}

pub fn headings(run: CommandResult) -> List<Text> {
  run.stdout.lines().filter(line => line.ends_with(" min)")).map(line => Text(line))
}

// Expects a plan whose unrefined spans are just these targets' whole nights.
pub fn expect_stopped(run: CommandResult, targets: [Str], reason: Str, requests: Int) {
  gaps = targets.map(name => "  02:05-13:01  {name}  {reason}\n").join("")
  expect run.exit_code == 1
  expect run.stdout.contains("left out of the schedule:\n{gaps}\nRequests: {requests} of ")
}

pub fn history_file() -> Text {
  server = peer_address("ephemeris").trim_prefix("http://").replace(":", "_")
  "/state/asteroid-planner/{server}.json"
}
