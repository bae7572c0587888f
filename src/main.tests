// These tests run the real main against a fake ephemeris server, on a simulated network and clock.
import json
import tasks
import time
import server/scenarios {
  CommandResult, HostProcess, Peers, main_host, move_clock, peer_address, read_file, run_command,
  set_disk_fault, set_peer, start_command, wait, write_file,
}
import ./helpers { Flyby, FlybyDraw, moment, star }
import ./order { SlewMinutes }
import ./printed { Printed, Row }
import ./setup { TimedEntry }
import ./whole_runs/fake_server {
  Answer, Catalog, Curve, FakeServer, Motion, bent_and_still, times_in, usual_catalog,
}
import ./whole_runs/planner {
  complete_plan, expect_stopped, headings, history_file, plan, plan_in, plan_in_order, refusing,
  used_up, with_limit, with_planner, with_setup,
}
import ./whole_runs/real_sky {
  DaysSince1900, SetupDraw, Step, expect_true_darkness, expect_true_row, expect_true_windows,
  set_drawn_sky,
}
import ./whole_runs/setup_file { SetupFile, setup_for }

with scenarios
with Peers = FakeServer {}

// ## Tests

test "it prints a plan" {
  with_setup(setup_for(["Fast", "Slow", "Southern"]), () => {
    run = plan()
    expect run.exit_code == 0
    expect run.stdout == """
      Dark from 2027-01-08 02:05 to 2027-01-08 13:01 UTC

      02:05-05:03  Slow  (178 min)
        UTC    RA          Dec        Arcsec/min  Airmass  Moon
        02:05  23:59:42.5  +30:00:00         4.1     1.09  85.9
        04:05  00:00:20.6  +30:00:00         4.1     1.50  84.9
        05:02  00:00:38.7  +30:00:00         4.1     1.99  84.4

      03:27-13:01  Fast  (574 min)
        UTC    RA          Dec        Arcsec/min  Airmass   Moon
        03:27  07:10:51.7  +09:46:32       219.2     2.00  164.4
        05:27  07:41:10.0  +09:58:01       227.7     1.34  165.2
        07:27  08:12:08.5  +09:59:10       228.5     1.12  163.5
        09:27  08:42:40.9  +09:49:50       221.5     1.09  159.9
        11:27  09:11:46.2  +09:31:22       208.0     1.23  155.5
        13:00  09:32:49.6  +09:12:19       194.3     1.55  152.0

      No window found for:
        Southern

      Requests: 14 of 50

      """
  })
}

test "when the budget runs out, the unrefined spans are reported and not scheduled" {
  with_setup(setup_for(["Fast", "Vulcan"], 4), () => {
    run = plan()
    expect run.exit_code == 1 and Peers.arrivals_ms.size == 4
    expect run.stdout == """
      Dark from 2027-01-08 02:05 to 2027-01-08 13:01 UTC

      04:05-06:05  Fast  (120 min)
        UTC    RA          Dec        Arcsec/min  Airmass   Moon
        04:05  07:20:19.3  +09:51:12       222.7     1.70  164.9
        06:04  07:50:41.8  +09:59:31       228.8     1.24  165.0

      No window found for:
        Vulcan

      Unrefined spans, left out of the schedule:
        02:05-04:05  Fast    the request budget ran out
        06:05-13:01  Fast    the request budget ran out
        02:05-13:01  Vulcan  the server doesn't know this target

      Requests: 4 of 4

      """
  })
}

test "with the server down, nothing is scheduled" {
  with_setup(setup_for(["Fast", "Slow"]), () => {
    set_peer("ephemeris", :down)
    run = plan()
    expect run.exit_code == 1 and not run.stdout.contains("Airmass")
    expect run.stdout.count("the server couldn't be reached") == 2
  })
}

test "a flaky server gets no more than its limit and the budget" {
  with_setup(setup_for(["Fast", "Slow"], 8), () => {
    set_peer("ephemeris", :flaky(40))
    expect simulate(only: [], () => plan()).exit_code == 1
    expect Peers.arrivals_ms.size <= 8
  })
}

test "a mistake by the user costs no request" {
  with_setup(setup_for(["Slow"]), () => {
    write_file("empty.json", "\{\}")
    (command, complaint) = each(
      ("missing.json 2027-01-07", "no such file"),
      ("empty.json 2027-01-07", "site"),
      ("setup.json 2027-02-30", "DATE"),
      ("setup.json 2100-01-01", "1900 to 2099"),
      ("setup.json 2027-01-07 --every 0", "--every"),
      ("EPHEMERIS_URL= setup.json 2027-01-07", "EPHEMERIS_URL"),
    )
    run = run_command(command)
    expect run.exit_code == 2 and run.stdout == "" and run.stderr.contains(complaint)
    expect Peers.arrivals_ms.is_empty()
  })
}

test "the user is shown the name of an unknown field" {
  (field, shown) = each(
    ("limits.moon", "limits.moon"),
    ("site.height", "site.height"),
    ("server.retries", "server.retries"),
    ("tolerance", "tolerance"),
    ("clear\u{1b}[2J", `clear\x5cu001b[2J`),
  )
  with_setup(setup_for(["Slow"]).set(field, 3), () => {
    run = plan()
    expect run.exit_code == 2 and run.stdout == "" and run.stderr.contains("isn't allowed here")
    expect run.stderr.starts_with("asteroid-planner: \"{shown}\": ")
    expect Peers.arrivals_ms.is_empty()
  })
}

test "an obstacle with no width is refused, and the message says which and what to write" {
  (obstacles, name): (List<(F64, F64, F64)>, Str) = each(
    ([(360.0, 0.0, 60.0)], "limits.horizon[0]"),
    ([(270.0, 300.0, 40.0), (90.0, 90.0, 60.0)], "limits.horizon[1]"),
    ([(0.0, 0.0, 20.0)], "limits.horizon[0]"),
  )
  with_setup(setup_for(["Slow"], 8).with_horizon(obstacles), () => {
    run = run_command("{each("", "EPHEMERIS_URL= ")}setup.json 2027-01-07")
    expect run.exit_code == 2 and run.stdout == "" and Peers.arrivals_ms.is_empty()
    expect run.stderr.contains(name) and run.stderr.contains("0 to 360 is all the way around")
  })
}

test "an obstacle may be thin, go all the way around, or begin or end at north" {
  obstacles = [(0.0, 360.0, 20.0), (90.0, 90.5, 60.0), (360.0, 10.0, 30.0), (350.0, 0.0, 30.0)]
  with_setup(setup_for(["Slow"], 8).with_horizon(obstacles), () => {
    run = run_command("EPHEMERIS_URL= setup.json 2027-01-07")
    expect run.exit_code == 2 and run.stdout == "" and run.stderr.contains("EPHEMERIS_URL")
    expect plan().exit_code == 0
  })
}

test "a night that never gets dark costs no request" {
  with_setup(setup_for(["Slow"]).set("site.latitude", 60), () => {
    expect run_command("setup.json 2027-06-21")
      == CommandResult { stdout: "It doesn't get dark on 2027-06-21.\n" }
    expect Peers.arrivals_ms.is_empty()
  })
}

// ## Each setting reaches the plan

test "a target's window ends when the moon gets too near" {
  // It sets at about 05:00, and is 85.9 degrees from the moon at dusk and 84.4 by then.
  (limit, ends) = each((0, [178]), (85, [107]), (86, List<Int>()))
  with_setup(setup_for(["Slow"]).set("limits.min_moon_separation", limit), () => {
    expect Printed.read(complete_plan()).windows.map(window => window.end) == ends
  })
}

test "the night is as long as max_sun_altitude makes it" {
  with_setup(setup_for(["Fast"]).set("limits.max_sun_altitude", -6), () => {
    printed = Printed.read(complete_plan())
    expect printed.start == moment("2027-01-08T01:05:00Z") and printed.minute_count == 776
  })
}

test "the tolerance decides how much is fetched again" {
  (target, tolerance, requests) = each(("Fast", 10, 12), ("Fast", 600, 1), ("Slow", 10, 1))
  with_setup(setup_for([target]).set("tolerance_arcsec", tolerance), () => {
    expect Printed.read(complete_plan()).requests == requests
  })
}

test "the first request is for the setup's site and step, over the whole night" {
  with_setup(setup_for(["Slow"]).set("site.elevation", 2096).set("step_minutes", 20), () => {
    printed = Printed.read(complete_plan())
    expect printed.rows.map(row => row.minute) == [0, 30, 60, 90, 120, 150, 177]
    [query] = Peers.queries else panic("there's one request")
    expect ["latitude", "longitude", "elevation", "start", "step", "count"].map(name => query[name])
      == ["31.96", "-111.6", "2096", "2027-01-08T02:05:00Z", "300", "133"]
  })
}

test "without --order, the lengths of blocks change neither the plan nor the requests" {
  setup = setup_for(["Fast", "Slow"])
  with_setup(setup, () => {
    usual = plan()
    queries = copy Peers.queries
    setup.with_minutes("Fast", 1440).set("block_minutes", 1).set("slew_minutes", 1440).write()
    timed = plan()
    expect timed.exit_code == 0 and timed.stdout == usual.stdout
    expect Peers.queries == queries + queries
  })
}

test "requests are paced by the setup's limit" {
  with_setup(setup_for(["Fast"]).with_server_limit(1, 3000), () => {
    _ = complete_plan()
    expect (Peers.arrivals_ms[1] - Peers.arrivals_ms[0]) / 1000 == 3001
  })
}

// ## Whole plans for generated setups, compared with where the targets really are

test "a printed plan is true of the real sky, whatever the setup" (
  draw: SetupDraw,
  flyby: FlybyDraw,
  days: DaysSince1900,
) {
  setup = draw.setup()
  evening = set_drawn_sky(draw, flyby, days)
  with_setup(SetupFile.of(setup), () => {
    run = run_command("setup.json {evening} --every 1")
    printed = Printed.read(run.stdout)
    expect run.exit_code == if printed.gaps.is_empty() { 0 } else { 1 }
    expect printed.requests == Peers.arrivals_ms.size and printed.requests <= setup.server.budget
    expect printed.windows.map(window => window.start).is_sorted()
    expect_true_darkness(printed, setup)
    for entry in setup.targets { expect_true_windows(printed, setup, entry.name()) }
  })
}

// ## An order of work

test "with --order, the setup's mistakes are reported before the missing server" {
  extremes = setup_for(["A", "B", "C"]).with_minutes("A", 1440).with_minutes("C", 1)
  (setup, complaint) = each(
    (setup_for(["A", "B"]).with_minutes("B", 0), "targets[1]"),
    (setup_for(["A", "B", "A"]).with_minutes("A", 45), "no repeats"),
    (setup_for(["A"]).set("block_minutes", 30).set("slew_minutes", -1), "slew_minutes"),
    (extremes.set("block_minutes", 1).set("slew_minutes", 0), "EPHEMERIS_URL isn't set"),
  )
  with_setup(setup, () => {
    run = run_command("EPHEMERIS_URL= setup.json 2027-01-07 --order")
    expect run.exit_code == 2 and run.stdout == "" and run.stderr.contains(complaint)
  })
}

test "the tolerance, the step and the server's limit are checked before the missing server" {
  (max_requests, window_seconds, budget) = each((9, 1, 8), (5000, 2_592_000, 9999))
  usual = setup_for(["A", "B"], budget).with_server_limit(max_requests, window_seconds)
  extreme = usual.set("tolerance_arcsec", 0.5).set("step_minutes", 720)
  (setup, options, complaint) = each(
    (usual.set("tolerance_arcsec", 0), "", "tolerance_arcsec"),
    (extreme, "--order", "EPHEMERIS_URL isn't set"),
    (usual.set("step_minutes", 1441), "--order", "step_minutes"),
    (usual, "", "EPHEMERIS_URL isn't set"),
  )
  with_setup(setup, () => {
    run = run_command("EPHEMERIS_URL= setup.json 2027-01-07 {options}")
    expect run.exit_code == 2 and run.stdout == "" and run.stderr.contains(complaint)
  })
}

const four_stars: Catalog = Map.of_pairs([
  ("A", :flyby(star(0.0, 30.0))),
  ("B", :flyby(star(325.0, 30.0))),
  ("C", :flyby(star(325.0, 30.0))),
  ("D", :flyby(star(100.0, -70.0))),
])

test "a block slides to let a later target in, and the rest are left out with their reasons" {
  Peers.catalog = four_stars
  with_setup(setup_for(["A", "B", "C", "D"], 8).set("block_minutes", 30), () => {
    run = plan_in_order()
    expect run.exit_code == 0 and Peers.arrivals_ms.size == 4
    expect run.stdout == """
      Dark from 2027-01-08 02:05 to 2027-01-08 13:01 UTC

      02:05-02:35  B  (30 min)
        UTC    RA          Dec        Arcsec/min  Airmass  Moon
        02:05  21:40:00.0  +30:00:00         0.0     1.64  63.9
        02:34  21:40:00.0  +30:00:00         0.0     1.91  63.6

      02:37-03:07  A  (30 min)
        UTC    RA          Dec        Arcsec/min  Airmass  Moon
        02:37  00:00:00.0  +30:00:00         0.0     1.15  85.6
        03:06  00:00:00.0  +30:00:00         0.0     1.24  85.4

      Left out of the order:
        C  no room
        D  no window of 30 min

      Requests: 4 of 8

      """
  })
}

test "with no time to slew, blocks touch, and of two that tie the first-listed goes first" {
  Peers.catalog = four_stars
  setup = setup_for(["A", "B", "C", "D"], 8).with_minutes("B", 15).with_minutes("C", 15)
  with_setup(setup.set("block_minutes", 30).set("slew_minutes", 0), () => {
    expect headings(plan_in_order())
      == ["02:05-02:20  B  (15 min)", "02:20-02:35  C  (15 min)", "02:35-03:05  A  (30 min)"]
  })
}

test "a block is around its transit, and gives way to a neighbor's" {
  Peers.catalog = Map.of_pairs([("E", :flyby(star(110.0, 0.0))), ("F", :flyby(star(112.0, 0.0)))])
  with_setup(setup_for(["E"], 8).with_minutes("E", 45), () => {
    expect headings(plan_in_order()) == ["07:15-08:00  E  (45 min)"]
    setup_for(["E", "F"], 8).with_minutes("E", 45).write()
    expect headings(plan_in_order()) == ["07:07-07:52  E  (45 min)", "07:54-08:14  F  (20 min)"]
  })
}

test "a long wait ends the fetching for an order too, and says when to try again" {
  with_limit(2, 86_400, ["Fast", "Slow"], () => {
    Peers.catalog = usual_catalog
    run = plan_in_order()
    expect run.exit_code == 1 and headings(run) == ["02:05-02:25  Slow  (20 min)"]
    expect Printed.read(run.stdout).left_out == [("Fast", "positions are missing")]
    expect run.stdout.contains(used_up) and run.stderr.count("2027-01-08 20:01 UTC") == 1
  })
}

test "a printed order is true of the real sky, whatever the setup" (
  draw: SetupDraw,
  flyby: FlybyDraw,
  days: DaysSince1900,
  lengths: [Step; 2],
  slew: u8,
) {
  setup = Setup {
    ..draw.setup(),
    targets: [
      :plain("Drawn"),
      :timed(TimedEntry { name: "Overhead", minutes: lengths[0] }),
      :plain("Moonlit"),
    ],
    block_minutes: lengths[1],
    slew_minutes: slew,
  }

  evening = set_drawn_sky(draw, flyby, days)
  with_setup(SetupFile.of(setup), () => {
    run = run_command("setup.json {evening} --order --every 1")
    printed = Printed.read(run.stdout)
    expect run.exit_code == u8(printed.gaps.size > run.stdout.count("the order doesn't need it"))
    expect printed.requests == Peers.arrivals_ms.size and printed.requests <= setup.server.budget

    blocks = printed.windows
    for i in 1..blocks.size { expect blocks[i].start - blocks[i - 1].end >= slew }
    for (name, length) in [
      ("Drawn", lengths[1]),
      ("Overhead", lengths[0]),
      ("Moonlit", lengths[1]),
    ] {
      own = blocks.filter(block => block.target == name)
      expect own.size + printed.left_out.count(((target, _)) => target == name) == 1
      expect own.all(block => block.end - block.start == length)
    }

    expect printed.rows.size == blocks.sum(block => block.end - block.start)
    for shown in printed.rows { expect_true_row(printed, setup, shown) }
  })
}

// ## The rates to set on a mount

const setting_soon: Catalog = Map.of_pairs([
  ("G", :curve(Curve { ra: [325.0, 0.01, 0.0], dec: [30.0, -0.005, 0.0] })),
  ("H", :curve(Curve { ra: [325.0, 0.0, -0.0001], dec: [30.0, 0.0, 0.00005] })),
  ("S", :flyby(star(325.0, 30.0))),
  ("W", :curve(Curve { ra: [325.0, -0.000001, 0.0], dec: [30.0, -0.000001, 0.0] })),
])

// Returns each row's time and its two rates.
fn rates_in(plan: Str) -> List<Text> {
  plan.lines().filter_map(line => {
    [time, _, _, _, ra, dec, _, _] = line.words().list() else return none
    if time.has(':') { "{time} {ra} {dec}" } else { none }
  })
}

test "--rates takes no value, and goes with the other options" {
  (setup, arguments, complaint) = each(
    (setup_for(["A"]), "setup.json 2027-01-07 --rates", "EPHEMERIS_URL isn't set"),
    (
      setup_for(["A", "B"]).with_minutes("B", 1),
      "--rates --order setup.json 2027-01-07 --every 5",
      "EPHEMERIS_URL isn't set",
    ),
    (setup_for(["A"]), "setup.json 2027-01-07 --rates=5", "--rates doesn't take a value"),
    (setup_for(["A"]), "setup.json 2027-01-07 --rates --every 0", "--every must be at least 1"),
  )
  with_setup(setup, () => {
    run = run_command("EPHEMERIS_URL= {arguments}")
    expect run.exit_code == 2 and run.stdout == "" and run.stderr.contains(complaint)
  })
}

test "--help lists --rates" {
  with_planner(() => { expect run_command("--help").stdout.contains("  --rates  ") })
}

test "the rates come after Arcsec/min, aligned to the right" {
  Peers.catalog = setting_soon
  with_setup(setup_for(["G"], 8), () => {
    expect complete_plan("--order --rates").contains("""
      02:05-02:25  G  (20 min)
        UTC    RA          Dec        Arcsec/min  RA s/min  Dec arcsec/min  Airmass  Moon
        02:05  21:40:00.0  +30:00:00        36.0    +2.400          -18.00     1.64  63.9
        02:24  21:40:45.6  +29:54:18        36.0    +2.400          -18.00     1.80  63.7


      """)
  })
}

test "a block of one minute has one row, with that minute's rates" {
  Peers.catalog = setting_soon
  with_setup(setup_for(["G"], 8).with_minutes("G", 1), () => {
    expect complete_plan("--order --rates").contains("""
      02:05-02:06  G  (1 min)
        UTC    RA          Dec        Arcsec/min  RA s/min  Dec arcsec/min  Airmass  Moon
        02:05  21:40:00.0  +30:00:00        36.0    +2.400          -18.00     1.64  63.9


      """)
  })
}

test "on a curved path, the rates depend on --every" {
  Peers.catalog = setting_soon
  with_setup(setup_for(["H"], 8).set("step_minutes", 4), () => {
    (minutes, expected): (Int, List<Text>) = each(
      (10, ["02:05 -0.240 +1.80", "02:15 -0.696 +5.22", "02:24 -0.936 +7.02"]),
      (30, ["02:05 -0.456 +3.42", "02:24 -0.936 +7.02"]),
    )
    text = complete_plan("--order --rates --every {minutes}")
    expect text.contains("02:05-02:25  H") and rates_in(text) == expected
  })
}

test "windows have rates too, and one that rounds to zero has a plus" {
  Peers.catalog = setting_soon
  with_setup(setup_for(["S", "W"], 8), () => {
    text = complete_plan("--rates")
    zeros = ["02:05", "02:35", "02:42"].map(time => "{time} +0.000 +0.00")
    expect text.contains("02:05-02:43  S") and text.contains("02:05-02:43  W")
    expect rates_in(text) == zeros + zeros
  })
}

// Follows a row's printed rates from its printed position, as a mount would.
fn expect_to_reach(from: Row, to: Row) {
  (east, north) = from.rates else panic("every row has rates")
  minutes = F64(to.minute - from.minute)
  ra_miss = (F64(from.position.ra - to.position.ra) / 15_000.0 + east * minutes).abs()
  dec_miss = (F64(from.position.dec - to.position.dec) / 1000.0 + north * minutes).abs()

  // Both positions and the rate may each be off by half of their last digit.
  ra_rounding = 0.1 + 0.0005 * minutes
  expect min(ra_miss, (ra_miss - 86_400.0).abs()) <= ra_rounding
  expect dec_miss <= 1.0 + 0.005 * minutes
  expect (east * minutes).abs() <= 43_200.0 + ra_rounding
}

// Cuts the two columns out of every table, going by where their titles are.
fn without_rates(plan: Str) -> Text {
  var text = "", cut = (0, 0)
  for line in plan.lines() {
    if line.is_empty() {
      cut = (0, 0)
    } else if line.starts_with("  UTC") {
      speed = line.find_bytes("Arcsec/min") else panic("a table has the speed")
      last = line.find_bytes("Dec arcsec/min") else panic("a table has the rates")
      cut = (speed + "Arcsec/min".size, last + "Dec arcsec/min".size)
    }

    text.add("{line[..cut.0]}{line[cut.1..]}\n")
  }

  text
}

test "each row's rates lead to the next row, and nothing else changes, whatever the setup" (
  draw: SetupDraw,
  flyby: FlybyDraw,
  days: DaysSince1900,
  row_minutes: Step,
  is_ordered: Bool,
) {
  evening = set_drawn_sky(draw, flyby, days)
  command = "setup.json {evening} --every {row_minutes}{if is_ordered { " --order" } else { "" }}"
  with_setup(SetupFile.of(draw.setup()), () => {
    usual = run_command(command)
    queries = copy Peers.queries
    wait(2m)  // Otherwise the second run would have to wait for the first one's window.

    run = run_command("{command} --rates")
    expect CommandResult { ..run, stdout: without_rates(run.stdout) } == usual
    expect Peers.queries == queries + queries

    printed = Printed.read(run.stdout)
    for window in printed.windows {
      rows = printed.rows.filter(row => window.has(row.target, row.minute))
      for i in 1..rows.size { expect_to_reach(rows[i - 1], rows[i]) }
    }
  })
}

// ## An orbit that's revised during a run

const moved = "the server changed its positions"

test "a target that the server moves is given up, and the others go on" {
  Peers.catalog = bent_and_still
  with_setup(setup_for(["A", "B"]), () => {
    Peers.shifts["A"] = [0, 300]
    run = run_command("setup.json 2027-01-07 {each("", "--rates --every 1")}")
    expect headings(run) == ["02:05-09:02  B  (417 min)"]
    expect Printed.read(run.stdout).unscheduled == ["A"]
    expect_stopped(run, ["A"], moved, 3)
  })
}

test "a target that the server moves gives up its place in the order" {
  Peers.catalog = bent_and_still
  with_setup(setup_for(["A", "B"]), () => {
    Peers.shifts["A"] = [0, 300]
    run = plan_in_order()
    expect headings(run) == ["04:08-04:28  B  (20 min)"]
    expect Printed.read(run.stdout).left_out == [("A", "positions are missing")]
    expect_stopped(run, ["A"], moved, 3)
  })
}

test "a target that the server moves by no more than the tolerance keeps its window" {
  Peers.catalog = bent_and_still
  with_setup(setup_for(["A", "B"]), () => {
    Peers.shifts["A"] = [0, each(5, 10, -10)]
    run = plan()
    expect headings(run) == ["02:05-09:25  A  (440 min)", "02:05-09:02  B  (417 min)"]
    expect run.exit_code == 0 and Peers.arrivals_ms.size == 12
  })
}

// Returns how many of a target's replies it took for two to be over 10 arcseconds apart.
fn replies_until_two_places(target: Str) -> Int? {
  shifts = Peers.shifts[target]
  replies = Peers.queries.filter(query => query["target"] == target).map(times_in)
  for later, times in replies {
    for earlier in 0..later {
      apart = shifts[min(later, shifts.size - 1)] - shifts[min(earlier, shifts.size - 1)]
      if apart.abs() > 10 and Set.of(times).has_any(Set.of(replies[earlier])) { return later + 1 }
    }
  }

  none
}

// Most of these are within the tolerance of the first reply, but not of each other.
table Shift | arcseconds: Int {
  north     | 6
  south     | -6
  nowhere   | 0
  little    | 4
  far       | 11
}

test "a target is given up just when any two of its replies put it in two places" (
  drawn: [[Shift; 6]; 2],
  is_ordered: Bool,
) {
  // Close needs some of its finer spans fetched again too.
  close = Flyby { ra: 100.0, dec: 20.0, minute: 400.0, minutes_to_45: 100.0 }
  Peers.catalog["Close"] = :flyby(close)
  targets = ["Fast", "Close"]
  for i, target in targets {
    Peers.shifts[target] = [0] + drawn[i].map(shift => shift.arcseconds)
  }

  with_setup(setup_for(targets, 12).set("block_minutes", 100), () => {
    run = run_command("setup.json 2027-01-07 {if is_ordered { "--order" } else { "" }}")
    printed = Printed.read(run.stdout)
    for target in targets {
      spans = run.stdout.lines().filter(line => line.contains(target) and line.ends_with(moved))
      replies = replies_until_two_places(target) else {
        expect spans.is_empty()
        continue
      }

      expect not printed.windows.any(window => window.target == target)
      expect spans.size == 1 and spans[0].contains("02:05-13:01") and run.exit_code == 1
      expect Peers.queries.count(query => query["target"] == target) == replies
      expect printed.left_out.has((target, "positions are missing")) == is_ordered
    }
  })
}

// ## Reasons that rest on unchecked positions

test "no window is marked as a guess if the target's night wasn't all checked" {
  Peers.catalog = Map.of_pairs([
    ("A", :curve(Curve { ra: [225.0, 0.0, 0.0], dec: [-5.0, 0.0, 0.0], swing: (460.0, 60.0) })),
    ("D", :flyby(star(100.0, -70.0))),
  ])

  with_setup(setup_for(["A", "D"]), () => {
    run = plan_in_order()
    expect run.exit_code == 0 and Peers.arrivals_ms.size == 2
    expect run.stdout.contains("""
      Left out of the order:
        A  no window of 20 min (on unchecked positions)
        D  no window of 20 min

      """)
    expect headings(plan()) == ["07:52-08:15  A  (23 min)"]
  })
}

test "no room is marked as a guess if the target's night wasn't all checked" {
  Peers.catalog = Map.of_pairs([
    ("S", :flyby(star(105.0, 32.0))),
    ("E", :flyby(star(110.0, 0.0))),
    ("F", :curve(Curve { ra: [20.0, 0.0, 0.0], dec: [-20.0, 0.0, 0.0], swing: (140.0, -20.0) })),
  ])

  with_setup(setup_for(["S", "E", "F"]).with_minutes("S", 540), () => {
    run = plan_in_order()
    expect run.exit_code == 0 and Peers.arrivals_ms.size == 3
    expect Printed.read(run.stdout).left_out
      == [("E", "no room"), ("F", "no room (on unchecked positions)")]
  })
}

test "a reason stands alone just when the whole night was checked, and then it's true" (
  draw: SetupDraw,
  flyby: FlybyDraw,
  days: DaysSince1900,
  length: Step,
  slew: SlewMinutes,
) {
  setup = Setup { ..draw.setup(), block_minutes: length, slew_minutes: slew }
  evening = set_drawn_sky(draw, flyby, days)
  with_setup(SetupFile.of(setup), () => {
    ordered = Printed.read(run_command("setup.json {evening} --order").stdout)
    plain = Printed.read(run_command("setup.json {evening}").stdout)
    for (target, reason) in ordered.left_out {
      if reason == "positions are missing" { continue }
      stands_alone = reason == "no room" or reason == "no window of {length} min"
      expect stands_alone or reason.ends_with(" (on unchecked positions)")
      expect stands_alone == not ordered.gaps.any(gap => gap.target == target)

      // The run without --order may have spent its budget on the other targets.
      if stands_alone and not plain.gaps.any(gap => gap.target == target) {
        fits = plain.windows.any(own => own.target == target and own.end - own.start >= length)
        expect fits == (reason == "no room")
      }
    }
  })
}

// ## More than one run. The fake server checks its limit at every request.

test "a second run waits for the first one's window, and no longer" {
  with_setup(setup_for(["Slow", "Southern"]), () => {
    expect plan().exit_code == 0 and plan().exit_code == 0
    expect Peers.arrivals_ms.map(ms => (ms - Peers.arrivals_ms[0]) / 1000) == [0, 0, 0, 61]
  })
}

test "a run counts the requests of an earlier one that had a shorter window" {
  with_setup(setup_for(["Slow", "Southern"]), () => {
    // One request in 20 s keeps to the server's three a minute too.
    setup_for(["Slow", "Southern", "Vulcan"]).with_server_limit(1, 20).write("gentle.json")
    expect run_command("gentle.json 2027-01-07").exit_code == 1 and plan().exit_code == 0
    expect Peers.arrivals_ms.map(ms => (ms - Peers.arrivals_ms[0]) / 1000) == [0, 21, 42, 61, 82]
  })
}

test "runs at the same time share the limit" {
  with_setup(setup_for(["Slow", "Southern"]), () => {
    runs = simulate(only: [], () => tasks.map_index(3, _ => plan()))
    expect runs.all(run => run.exit_code == 0) and Peers.arrivals_ms.size == 6
  })
}

test "a run that's killed, or whose disk or server fails, is still counted by the next" {
  with_setup(setup_for(["Slow", "Southern"]), () => {
    _ = simulate(() => plan())
    expect plan().exit_code == 0 and plan().exit_code == 0
  })
}

test "a request that arrives after its run was killed is counted from then" {
  with_setup(setup_for(["Slow", "Southern"]), () => {
    set_peer("ephemeris", :slow(25s))
    killed = start_command("setup.json 2027-01-07")
    wait(1s)
    killed.signal(:kill)

    set_peer("ephemeris", :ok)
    expect plan().exit_code == 0 and plan().exit_code == 0 and Peers.arrivals_ms.size == 5
  })
}

test "a killed run's last request is allowed for as long as it could take to arrive" {
  with_setup(setup_for(["Slow", "Southern"]), () => {
    // Its reservation is slow to save, and it arrives 30 s after it would have timed out.
    set_disk_fault(:slow(1s))
    set_peer("ephemeris", :slow(50s))
    killed = start_command("setup.json 2027-01-07")
    wait(15s)
    killed.signal(:kill)

    set_disk_fault(:ok)
    set_peer("ephemeris", :ok)
    expect plan().exit_code == 0 and plan().exit_code == 0 and Peers.arrivals_ms.size == 5

    // The next run waited for it.
    expect Peers.queries.map(query => query["target"])[..3] == ["Slow", "Slow", "Southern"]
  })
}

test "a history with more requests than the limit counts the newest" {
  with_setup(setup_for(["Slow"]), () => {
    began = Clock.now()
    arrivals = [55s, 54s, 53s, 30s, 20s, 10s].map(age => time.format(began - age))
    write_file(history_file(), json.object().put("arrivals", arrivals).finish())
    expect plan().exit_code == 0 and (Peers.arrivals_ms[0] - began.ms()) / 1000 == 31
  })
}

test "the history is kept where README.md says" {
  (variable, folder) = each(
    ("HOME=/me", "/me/.local/state"),
    ("HOME=/me LOCALAPPDATA=/apps", "/apps"),
    ("HOME=/me LOCALAPPDATA=/apps XDG_STATE_HOME=/state", "/state"),
    ("HOME=/me XDG_STATE_HOME=state", "/me/.local/state"),
    ("HOME=/me XDG_STATE_HOME=~/.local/state", "/me/.local/state"),
  )
  with_planner(variables: [], () => {
    setup_for(["Slow"]).write()
    expect run_command("{variable} setup.json 2027-01-07").exit_code == 0
    expect read_file(history_file().replace("/state", folder)) is not none
  })
}

test "the history is under the first absolute path, and with none there's no request" {
  // Each variable is unset, empty, relative or absolute.
  [xdg, apps, home]: [Str?; 3] = [
    each(none, "", "state", "~/.local/state", "/state"),
    each(none, "./apps", "/apps"),
    each(none, "", "~", "../me", "/me"),
  ]

  var command = ""
  for (name, value) in [("XDG_STATE_HOME", xdg), ("LOCALAPPDATA", apps), ("HOME", home)] {
    if value is some(text) { command.add("{name}={text} ") }
  }

  with_planner(variables: [], () => {
    setup_for(["Slow"]).write()
    run = run_command("{command}setup.json 2027-01-07")
    saved =
      main_host().edit_disk(disk => disk.files.keys().filter(name => name.contains("planner")))
    if xdg != "/state" and apps != "/apps" and home != "/me" {
      expect run.exit_code == 2 and run.stdout == "" and run.stderr.contains("HOME: ")
      expect Peers.arrivals_ms.is_empty() and saved.is_empty()
    } else {
      folder = if xdg == "/state" {
        "/state"
      } else if apps == "/apps" {
        "/apps"
      } else {
        "/me/.local/state"
      }

      expect run.exit_code == 0 and saved.has(history_file().replace("/state", folder))
      expect saved.all(name => name.starts_with(folder))
    }
  })
}

test "a history from the far future only delays a run by two minutes" {
  with_setup(setup_for(["Slow"]), () => {
    write_file(history_file(), json.object().put("arrivals", ["2090-01-01T00:00:00Z"; 9]).finish())
    began = Clock.now()
    expect plan().exit_code == 0 and 1m < Clock.now() - began < 125s
    expect read_file(history_file()) is some(saved) and not saved.contains("2090")
  })
}

test "nothing is sent if the history is damaged" {
  with_setup(setup_for(["Slow"]), () => {
    write_file(history_file(), "nonsense")
    run = plan()
    expect run.exit_code == 2 and run.stderr.contains("is damaged") and Peers.arrivals_ms.is_empty()
  })
}

test "nothing is sent if the history can't be saved" {
  with_setup(setup_for(["Slow", "Southern"]), () => {
    main_host().edit_disk(disk => disk.free_bytes = 0)
    run = plan()
    expect run.stderr.count("can't save the history") == 1  // It doesn't go on trying.
    expect run.exit_code == 1 and run.stdout.contains("the history of requests couldn't be saved")
    expect Peers.arrivals_ms.is_empty()
  })
}

// ## Long waits

test "when a daily limit is used up, the plan so far is printed at once" {
  with_limit(2, 86_400, ["A", "B", "C"], () => {
    first = plan_in(0s)
    expect_stopped(first, ["C"], used_up, 2)
    expect Printed.read(first.stdout).windows.map(window => window.target) == ["A", "B"]
    expect first.stdout.contains("Requests: 2 of 8")

    second = plan_in(0s)
    expect_stopped(second, ["A", "B", "C"], used_up, 0)
    expect [first, second].all(run => run.stderr.count("2027-01-08 20:01 UTC") == 1)

    // The requests that weren't sent took no room in the window.
    wait(24h + 2s)
    expect_stopped(plan_in(0s), ["C"], used_up, 2)
  })
}

test "a limit whose window is an hour is waited for, and a longer one isn't" {
  window = each(3600, 3601)
  with_limit(2, window, ["A", "B", "C"], () => {
    if window == 3600 {
      expect plan_in(1h + 1s).exit_code == 0 and Peers.arrivals_ms.size == 3
    } else {
      expect_stopped(plan_in(0s), ["C"], used_up, 2)
    }
  })
}

test "an hourly limit is waited for even if it's too large to count request by request" {
  with_limit(5000, 3600, ["A"], () => {
    arrivals = List.filled(5000, time.format(Clock.now()))
    write_file(history_file(), json.object().put("arrivals", arrivals).finish())
    expect plan_in(1h + 1s).exit_code == 0
  })
}

test "a 429 without Retry-After under a daily limit stops the fetching at once" {
  with_limit(9, 86_400, ["A", "B"], () => {
    Peers.script = [Answer { status: 429 }]
    first = plan_in(0s)
    expect_stopped(first, ["A", "B"], refusing, 1)
    expect first.stdout.contains("Requests: 1 of 8") and first.stderr.contains("2027-01-08 20:01")
    expect_stopped(plan_in(0s), ["A", "B"], refusing, 0)
  })
}

test "a 429 without Retry-After under an hourly limit is waited for" {
  with_limit(9, 3600, ["A"], () => {
    Peers.script = [Answer { status: 429 }]
    expect plan_in(1h + 1s).exit_code == 0
  })
}

test "the reason is the server's wait if that has over an hour left, and the time allows for both" {
  with_limit(1, 86_400, ["A"], () => {
    (seconds, reason) = each((3600, used_up), (3601, refusing))
    Peers.script = [Answer { status: 429, retry_after: seconds }]
    run = plan_in(0s)
    expect_stopped(run, ["A"], reason, 1)
    expect run.stderr.contains("2027-01-08 20:01")
  })
}

test "a run that needs no more requests isn't affected by a long wait" {
  with_limit(2, 86_400, ["A", "B"], () => {
    Peers.script = [Answer { status: 200 }, Answer { status: 200, retry_after: each(0, 7200) }]
    run = plan_in(0s)
    expect run.exit_code == 0 and run.stderr == ""
  })
}

test "a spent budget is the reason before a long wait is, unless Retry-After gave that wait" {
  with_limit(1, 86_400, ["A"], budget: 1, () => {
    (answer, reason) = each(
      (Answer { status: 408 }, "the request budget ran out"),
      (Answer { status: 429 }, "the request budget ran out"),
      (Answer { status: 429, retry_after: 7200 }, refusing),
    )
    Peers.script = [answer]
    expect_stopped(plan_in(0s), ["A"], reason, 1)
  })
}

test "a history from the far future only uses up a daily limit for a day" {
  with_limit(2, 86_400, ["A"], () => {
    write_file(history_file(), json.object().put("arrivals", ["2090-01-01T00:00:00Z"; 9]).finish())
    expect_stopped(plan_in(1m), ["A"], used_up, 0)
    wait(24h + 2s)
    expect plan_in(0s).exit_code == 0
  })
}

// ## A server that fails to answer

const unanswered = "the server failed to answer"

const four_alike: Catalog =
  Map.of(["A", "B", "C", "D"], name => (Text(name), Motion.flyby(star(60.0, 30.0))))

fn targets_asked_for() -> Text { Peers.queries.map(query => query["target"]).join("") }

test "a server that fails two requests in a row is asked for nothing more" {
  Peers.catalog = four_alike
  with_setup(setup_for(["A", "B", "C", "D"]), () => {
    Peers.script = List.filled(12, Answer { status: 502 })
    run = run_command("setup.json 2027-01-07 {each("", "--order")}")
    expect targets_asked_for() == "AAABBB"
    expect_stopped(run, ["A", "B", "C", "D"], unanswered, 6)
  })
}

test "a server that breaks during refinement leaves the plan so far" {
  Peers.catalog = bent_and_still
  with_setup(setup_for(["A", "B"]), () => {
    Peers.script = List.filled_by(50, i => Answer { status: if i < 2 { 200 } else { 502 } })
    run = plan()
    expect headings(run) == ["02:05-03:05  A  (60 min)", "02:05-09:02  B  (417 min)"]
    expect run.exit_code == 1
    expect run.stdout.ends_with(":\n  03:05-13:01  A  {unanswered}\n\nRequests: 8 of 50\n")
  })
}

test "a server that fails every other request is asked for them all" {
  Peers.catalog = four_alike
  with_setup(setup_for(["A", "B", "C", "D"]), () => {
    Peers.script = List.filled_by(8, i => Answer { status: if i % 4 == 3 { 200 } else { 502 } })
    run = plan()
    expect targets_asked_for() == "AAABCCCD"
    expect headings(run) == ["02:05-09:02  B  (417 min)", "02:05-09:02  D  (417 min)"]
    expect_stopped(run, ["A", "C"], unanswered, 8)
  })
}

// ## A wait that the server asked an earlier run for

test "a later run stops while the wait has over an hour left, and then waits it out" {
  with_limit(9, 1, ["A"], () => {
    Peers.script = [Answer { status: 429, retry_after: 7200 }]
    first = plan_in(0s)
    expect_stopped(first, ["A"], refusing, 1)

    second = plan_in(0s)
    expect_stopped(second, ["A"], refusing, 0)
    expect second.stdout.contains("Requests: 0 of 8") and Peers.arrivals_ms.size == 1
    expect [first, second].all(run => run.stderr.contains("2027-01-07 22:01"))

    wait(90m)
    expect plan_in(30m).exit_code == 0 and Peers.arrivals_ms.size == 2
  })
}

test "a wait is forgotten 24 hours after it was asked for" {
  (window, answer) = each(
    (1, Answer { status: 429, retry_after: 31_536_000 }),
    (1, Answer { status: 429, retry_after: Int.max_value() }),
    (7 * 86_400, Answer { status: 429 }),
  )
  with_limit(9, window, ["A"], () => {
    Peers.script = [answer]
    expect plan_in(0s).stderr.contains("2027-01-08 20:01")

    wait(22h)
    second = plan_in(0s)
    expect_stopped(second, ["A"], refusing, 0)
    expect second.stderr.contains("2027-01-08 20:01")

    wait(3h)
    expect plan_in(0s).exit_code == 0
  })
}

test "a wait binds the next run even if the one that was told is killed" {
  // After a 503, the kill comes before the request has been counted.
  answer = each(
    Answer { status: 429, retry_after: 600 },
    Answer { status: 503, retry_after: 600 },
    Answer { status: 429 },
  )
  with_limit(9, 600, ["A"], () => {
    Peers.script = [answer]
    killed = start_command("setup.json 2027-01-07")
    wait(10s)
    killed.signal(:kill)

    expect plan().exit_code == 0
    expect (Peers.arrivals_ms[1] - Peers.arrivals_ms[0]) / 1000
      == if answer.retry_after is none { 601 } else { 600 }
  })
}

test "a request is still counted if its run is killed after saving the wait" {
  with_limit(1, 600, ["A"], () => {
    Peers.script = [Answer { status: 503, retry_after: 1 }]
    killed = start_command("setup.json 2027-01-07")
    wait(10s)
    killed.signal(:kill)
    expect plan().exit_code == 0 and (Peers.arrivals_ms[1] - Peers.arrivals_ms[0]) / 1000 == 631
  })
}

test "a wait that came with a run's last reply binds the next run, but only for that server" {
  with_limit(9, 1, ["A"], () => {
    Peers.script = [Answer { status: 200, retry_after: 7200 }]
    expect plan_in(0s).exit_code == 0
    expect_stopped(plan_in(0s), ["A"], refusing, 0)
    expect run_command("EPHEMERIS_URL={peer_address("other")} setup.json 2027-01-07").exit_code == 0
  })
}

test "a wait isn't made to last for good by a clock that's set back" {
  with_limit(9, 1, ["A"], () => {
    Peers.script = [Answer { status: 429, retry_after: 7200 }]
    expect_stopped(plan_in(0s), ["A"], refusing, 1)
    move_clock(-365 * 24h)
    Peers.asked_until -= 365 * 24h  // The fake server reads the same clock.
    expect_stopped(plan_in(1m), ["A"], refusing, 0)
    wait(2h)
    expect plan_in(0s).exit_code == 0
  })
}

test "runs at the same time all obey a wait that one of them was told" {
  with_limit(9, 1, ["A"], () => {
    Peers.script = [Answer { status: 429, retry_after: 7200 }]
    runs = simulate(only: [], () => tasks.map_index(3, _ => plan()))
    expect runs.all(run => run.exit_code == 1) and Peers.arrivals_ms.size == 1
  })
}

// ## A wait until a date

test "a wait until a date is as long as the server meant, whether its clock is behind or ahead" {
  with_limit(9, 1, ["A"], () => {
    Peers.script = [Answer { status: 429, retry_after: 5, clock_ahead: each(-5m, 5m) }]
    expect plan().exit_code == 0 and (Peers.arrivals_ms[1] - Peers.arrivals_ms[0]) / 1000 == 5
  })
}

test "a long wait until a date that my clock has passed stops this run and the next" {
  with_limit(9, 1, ["A"], () => {
    Peers.script = [Answer { status: 429, retry_after: 7200, clock_ahead: -3h }]
    first = plan_in(0s)
    expect_stopped(first, ["A"], refusing, 1)
    expect first.stderr.contains("2027-01-07 22:01")
    expect_stopped(plan_in(0s), ["A"], refusing, 0)
  })
}

// ## Generated series of runs. The fake server checks its waits and its limit at every request.

table Length   | seconds: Int {
  second       | 1
  minute       | 60
  half_hour    | 1800
  hour         | 3600
  over_an_hour | 3700
  day          | 86_400
  week         | 604_800
}

table Status  | code: Int {
  ok          | 200
  forbidden   | 403
  too_many    | 429
  unavailable | 503
}

type Few = Int where 1 <= it <= 4
type Seconds = Int where -1_000_000_000 <= it <= 1_000_000_000
data AnswerDraw { status: Status, retry_after: Length?, clock_ahead: Seconds? }
data RunDraw { idle: Length, is_killed: Bool }

// Lets a run go on until it ends, or kills it in its first wait. It's never killed just as a reply
// comes, since it hasn't been told until it has read that.
fn finish(run: HostProcess, is_killed: Bool) {
  while run.wait_for_exit(if is_killed { 5s } else { 24h }) is none {
    expect is_killed
    if Peers.arrivals_ms.all(ms => Clock.now().ms() - ms > 1000) { return run.signal(:kill) }
  }
}

test "whatever the replies and kills, every wait is obeyed, and none of over an hour is begun" (
  max_requests: Few,
  window: Length,
  answers: [AnswerDraw; 4],
  runs: [RunDraw; 4],
) {
  with_limit(max_requests, window.seconds, ["A", "B"], () => {
    Peers.script = answers.map(answer => Answer {
      status: answer.status.code,
      retry_after: answer.retry_after?.seconds,
      clock_ahead: answer.clock_ahead.map(seconds => 1s * seconds),
    })

    for draw in runs {
      wait(1s * draw.idle.seconds)
      (began, earlier) = (Clock.now().ms(), Peers.arrivals_ms.size)
      run = start_command("setup.json 2027-01-07")
      finish(run, draw.is_killed)

      // A 5xx, or a killed run's last request, adds up to a minute.
      events = [began] + Peers.arrivals_ms[earlier..] + [Clock.now().ms()]
      for i in 1..events.size { expect 1ms * (events[i] - events[i - 1]) < 1h + 62s }

      if run.stdout().contains(used_up) { expect Peers.allowed_from() - Clock.now() > 1h - 62s }
      if run.stderr().cut_text("can be sent at ") is (_, some(rest)) {
        told = moment("{rest[..10]}T{rest[11..16]}:00Z")
        expect 0s <= told - max(Peers.allowed_from(), Clock.now() - 1s) < 1m + 62s
      }
    }
  })
}
