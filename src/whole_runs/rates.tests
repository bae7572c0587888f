// Whole runs with --rates.
import server/scenarios { CommandResult, Peers, run_command, wait }
import ../helpers { FlybyDraw, star }
import ../printed { Printed, Row }
import ./fake_server { Catalog, Curve, FakeServer }
import ./planner { complete_plan, with_planner, with_setup }
import ./real_sky { DaysSince1900, SetupDraw, Step, set_drawn_sky }
import ./setup_file { SetupFile, setup_for }

with scenarios
with Peers = FakeServer {}

const setting_soon: Catalog = Map.of_pairs([
  ("G", :curve(Curve { ra: [325.0, 0.01, 0.0], dec: [30.0, -0.005, 0.0] })),
  ("H", :curve(Curve { ra: [325.0, 0.0, -0.0001], dec: [30.0, 0.0, 0.00005] })),
  ("S", :flyby(star(325.0, 30.0))),
  ("W", :curve(Curve { ra: [325.0, -0.000001, 0.0], dec: [30.0, -0.000001, 0.0] })),
])

// Returns each row's time and its two rates.
fn rates_in(plan: Str) -> List<Text> {
  plan.lines().filter_map(line => {
    [time, _, _, _, ra, dec, _, _] = line.words().list() else return none
    if time.has(':') { "{time} {ra} {dec}" } else { none }
  })
}

test "--rates takes no value, and goes with the other options" {
  (setup, arguments, complaint) = each(
    (setup_for(["A"]), "setup.json 2027-01-07 --rates", "EPHEMERIS_URL isn't set"),
    (
      setup_for(["A", "B"]).with_minutes("B", 1),
      "--rates --order setup.json 2027-01-07 --every 5",
      "EPHEMERIS_URL isn't set",
    ),
    (setup_for(["A"]), "setup.json 2027-01-07 --rates=5", "--rates doesn't take a value"),
    (setup_for(["A"]), "setup.json 2027-01-07 --rates --every 0", "--every must be at least 1"),
  )
  with_setup(setup, () => {
    run = run_command("EPHEMERIS_URL= {arguments}")
    expect run.exit_code == 2 and run.stdout == "" and run.stderr.contains(complaint)
  })
}

test "--help lists --rates" {
  with_planner(() => { expect run_command("--help").stdout.contains("  --rates  ") })
}

test "the rates come after Arcsec/min, aligned to the right" {
  Peers.catalog = setting_soon
  with_setup(setup_for(["G"], 8), () => {
    expect complete_plan("--order --rates").contains("""
      02:05-02:25  G  (20 min)
        UTC    RA          Dec        Arcsec/min  RA s/min  Dec arcsec/min  Airmass  Moon
        02:05  21:40:00.0  +30:00:00        36.0    +2.400          -18.00     1.64  63.9
        02:24  21:40:45.6  +29:54:18        36.0    +2.400          -18.00     1.80  63.7


      """)
  })
}

test "a block of one minute has one row, with that minute's rates" {
  Peers.catalog = setting_soon
  with_setup(setup_for(["G"], 8).with_minutes("G", 1), () => {
    expect complete_plan("--order --rates").contains("""
      02:05-02:06  G  (1 min)
        UTC    RA          Dec        Arcsec/min  RA s/min  Dec arcsec/min  Airmass  Moon
        02:05  21:40:00.0  +30:00:00        36.0    +2.400          -18.00     1.64  63.9


      """)
  })
}

test "on a curved path, the rates depend on --every" {
  Peers.catalog = setting_soon
  with_setup(setup_for(["H"], 8).set("step_minutes", 4), () => {
    (minutes, expected): (Int, List<Text>) = each(
      (10, ["02:05 -0.240 +1.80", "02:15 -0.696 +5.22", "02:24 -0.936 +7.02"]),
      (30, ["02:05 -0.456 +3.42", "02:24 -0.936 +7.02"]),
    )
    text = complete_plan("--order --rates --every {minutes}")
    expect text.contains("02:05-02:25  H") and rates_in(text) == expected
  })
}

test "windows have rates too, and one that rounds to zero has a plus" {
  Peers.catalog = setting_soon
  with_setup(setup_for(["S", "W"], 8), () => {
    text = complete_plan("--rates")
    zeros = ["02:05", "02:35", "02:42"].map(time => "{time} +0.000 +0.00")
    expect text.contains("02:05-02:43  S") and text.contains("02:05-02:43  W")
    expect rates_in(text) == zeros + zeros
  })
}

// Follows a row's printed rates from its printed position, as a mount would.
fn expect_to_reach(from: Row, to: Row) {
  (east, north) = from.rates else panic("every row has rates")
  minutes = F64(to.minute - from.minute)
  ra_miss = (F64(from.position.ra - to.position.ra) / 15_000.0 + east * minutes).abs()
  dec_miss = (F64(from.position.dec - to.position.dec) / 1000.0 + north * minutes).abs()

  // Both positions and the rate may each be off by half of their last digit.
  ra_rounding = 0.1 + 0.0005 * minutes
  expect min(ra_miss, (ra_miss - 86_400.0).abs()) <= ra_rounding
  expect dec_miss <= 1.0 + 0.005 * minutes
  expect (east * minutes).abs() <= 43_200.0 + ra_rounding
}

// Cuts the two columns out of every table, going by where their titles are.
fn without_rates(plan: Str) -> Text {
  var text = "", cut = (0, 0)
  for line in plan.lines() {
    if line.is_empty() {
      cut = (0, 0)
    } else if line.starts_with("  UTC") {
      speed = line.find_bytes("Arcsec/min") else panic("a table has the speed")
      last = line.find_bytes("Dec arcsec/min") else panic("a table has the rates")
      cut = (speed + "Arcsec/min".size, last + "Dec arcsec/min".size)
    }

    text.add("{line[..cut.0]}{line[cut.1..]}\n")
  }

  text
}

test "each row's rates lead to the next row, and nothing else changes, whatever the setup" (
  draw: SetupDraw,
  flyby: FlybyDraw,
  days: DaysSince1900,
  row_minutes: Step,
  is_ordered: Bool,
) {
  evening = set_drawn_sky(draw, flyby, days)
  command = "setup.json {evening} --every {row_minutes}{if is_ordered { " --order" } else { "" }}"
  with_setup(SetupFile.of(draw.setup()), () => {
    usual = run_command(command)
    queries = copy Peers.queries
    wait(2m)  // Otherwise the second run would have to wait for the first one's window.

    run = run_command("{command} --rates")
    expect CommandResult { ..run, stdout: without_rates(run.stdout) } == usual
    expect Peers.queries == queries + queries

    printed = Printed.read(run.stdout)
    for window in printed.windows {
      rows = printed.rows.filter(row => window.has(row.target, row.minute))
      for i in 1..rows.size { expect_to_reach(rows[i - 1], rows[i]) }
    }
  })
}
