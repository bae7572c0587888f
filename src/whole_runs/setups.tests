// Whole runs that show how the setup and the command line are taken.
import json
import server/scenarios { Peers, peer_address, run_command, write_file }
import ../helpers { moment }
import ../printed { Printed }
import ./fake_server { FakeServer, bent_and_still }
import ./planner { complete_plan, headings, plan, with_setup }
import ./setup_file { setup_for }

with scenarios
with Peers = FakeServer {}

// ## Mistakes

test "a mistake by the user costs no request" {
  with_setup(setup_for(["Slow"]), () => {
    write_file("empty.json", "\{\}")
    (command, complaint) = each(
      ("missing.json 2027-01-07", "no such file"),
      ("empty.json 2027-01-07", "site"),
      ("setup.json 2027-02-30", "DATE"),
      ("setup.json 2100-01-01", "1900 to 2099"),
      ("setup.json 2027-01-07 --every 0", "--every"),
      ("EPHEMERIS_URL= setup.json 2027-01-07", "EPHEMERIS_URL"),
    )
    run = run_command(command)
    expect run.exit_code == 2 and run.stdout == "" and run.stderr.contains(complaint)
    expect Peers.arrivals_ms.is_empty()
  })
}

test "a mistake is reported before the missing server, and that before a night with no darkness" {
  usual = setup_for(["A"], 8).with_server_limit(9, 1)
  untimed = setup_for(["A", "B"]).set("targets.1", json.object().put("name", "B").finish_raw())
  northern = usual.set("site.latitude", 60).set("site.longitude", 10)
  (setup, evening, complaint) = each(
    (usual, "1899-12-31", "1900 to 2099"),
    (usual.set("limits.horizons", List<Int>()), "2027-01-07", "limits.horizons"),
    (untimed, "2027-01-07", "targets[1].minutes"),
    (northern, "2027-06-21", "EPHEMERIS_URL isn't set"),
  )
  with_setup(setup, () => {
    run = run_command("EPHEMERIS_URL= setup.json {evening}")
    expect run.exit_code == 2 and run.stdout == "" and run.stderr.contains(complaint)
  })
}

test "the user is shown the name of an unknown field" {
  (field, shown) = each(
    ("limits.moon", "limits.moon"),
    ("site.height", "site.height"),
    ("server.retries", "server.retries"),
    ("tolerance", "tolerance"),
    ("clear\u{1b}[2J", `clear\x5cu001b[2J`),
  )
  with_setup(setup_for(["Slow"]).set(field, 3), () => {
    run = plan()
    expect run.exit_code == 2 and run.stdout == "" and run.stderr.contains("isn't allowed here")
    expect run.stderr.starts_with("asteroid-planner: \"{shown}\": ")
    expect Peers.arrivals_ms.is_empty()
  })
}

test "an obstacle with no width is refused, and the message says which and what to write" {
  (obstacles, name): (List<(F64, F64, F64)>, Str) = each(
    ([(360.0, 0.0, 60.0)], "limits.horizon[0]"),
    ([(270.0, 300.0, 40.0), (90.0, 90.0, 60.0)], "limits.horizon[1]"),
    ([(0.0, 0.0, 20.0)], "limits.horizon[0]"),
  )
  with_setup(setup_for(["Slow"], 8).with_horizon(obstacles), () => {
    run = run_command("{each("", "EPHEMERIS_URL= ")}setup.json 2027-01-07")
    expect run.exit_code == 2 and run.stdout == "" and Peers.arrivals_ms.is_empty()
    expect run.stderr.contains(name) and run.stderr.contains("0 to 360 is all the way around")
  })
}

test "an obstacle may be thin, go all the way around, or begin or end at north" {
  obstacles = [(0.0, 360.0, 20.0), (90.0, 90.5, 60.0), (360.0, 10.0, 30.0), (350.0, 0.0, 30.0)]
  with_setup(setup_for(["Slow"], 8).with_horizon(obstacles), () => {
    run = run_command("EPHEMERIS_URL= setup.json 2027-01-07")
    expect run.exit_code == 2 and run.stdout == "" and run.stderr.contains("EPHEMERIS_URL")
    expect plan().exit_code == 0
  })
}

test "with --order, the setup's mistakes are reported before the missing server" {
  extremes = setup_for(["A", "B", "C"]).with_minutes("A", 1440).with_minutes("C", 1)
  (setup, complaint) = each(
    (setup_for(["A", "B"]).with_minutes("B", 0), "targets[1]"),
    (setup_for(["A", "B", "A"]).with_minutes("A", 45), "no repeats"),
    (setup_for(["A"]).set("block_minutes", 30).set("slew_minutes", -1), "slew_minutes"),
    (extremes.set("block_minutes", 1).set("slew_minutes", 0), "EPHEMERIS_URL isn't set"),
  )
  with_setup(setup, () => {
    run = run_command("EPHEMERIS_URL= setup.json 2027-01-07 --order")
    expect run.exit_code == 2 and run.stdout == "" and run.stderr.contains(complaint)
  })
}

test "the tolerance, the step and the server's limit are checked before the missing server" {
  (max_requests, window_seconds, budget) = each((9, 1, 8), (5000, 2_592_000, 9999))
  usual = setup_for(["A", "B"], budget).with_server_limit(max_requests, window_seconds)
  extreme = usual.set("tolerance_arcsec", 0.5).set("step_minutes", 720)
  (setup, options, complaint) = each(
    (usual.set("tolerance_arcsec", 0), "", "tolerance_arcsec"),
    (extreme, "--order", "EPHEMERIS_URL isn't set"),
    (usual.set("step_minutes", 1441), "--order", "step_minutes"),
    (usual, "", "EPHEMERIS_URL isn't set"),
  )
  with_setup(setup, () => {
    run = run_command("EPHEMERIS_URL= setup.json 2027-01-07 {options}")
    expect run.exit_code == 2 and run.stdout == "" and run.stderr.contains(complaint)
  })
}

// ## Each setting reaches the plan

test "a target's window ends when the moon gets too near" {
  // It sets at about 05:00, and is 85.9 degrees from the moon at dusk and 84.4 by then.
  (limit, ends) = each((0, [178]), (85, [107]), (86, List<Int>()))
  with_setup(setup_for(["Slow"]).set("limits.min_moon_separation", limit), () => {
    expect Printed.read(complete_plan()).windows.map(window => window.end) == ends
  })
}

test "the night is as long as max_sun_altitude makes it" {
  with_setup(setup_for(["Fast"]).set("limits.max_sun_altitude", -6), () => {
    printed = Printed.read(complete_plan())
    expect printed.start == moment("2027-01-08T01:05:00Z") and printed.minute_count == 776
  })
}

test "the tolerance decides how much is fetched again" {
  (target, tolerance, requests) = each(("Fast", 10, 12), ("Fast", 600, 1), ("Slow", 10, 1))
  with_setup(setup_for([target]).set("tolerance_arcsec", tolerance), () => {
    expect Printed.read(complete_plan()).requests == requests
  })
}

test "the first request is for the setup's site and step, over the whole night" {
  with_setup(setup_for(["Slow"]).set("site.elevation", 2096).set("step_minutes", 20), () => {
    printed = Printed.read(complete_plan())
    expect printed.rows.map(row => row.minute) == [0, 30, 60, 90, 120, 150, 177]
    [query] = Peers.queries else panic("there's one request")
    expect ["latitude", "longitude", "elevation", "start", "step", "count"].map(name => query[name])
      == ["31.96", "-111.6", "2096", "2027-01-08T02:05:00Z", "300", "133"]
  })
}

test "without --order, the lengths of blocks change neither the plan nor the requests" {
  setup = setup_for(["Fast", "Slow"])
  with_setup(setup, () => {
    usual = plan()
    queries = copy Peers.queries
    setup.with_minutes("Fast", 1440).set("block_minutes", 1).set("slew_minutes", 1440).write()
    timed = plan()
    expect timed.exit_code == 0 and timed.stdout == usual.stdout
    expect Peers.queries == queries + queries
  })
}

test "requests are paced by the setup's limit" {
  with_setup(setup_for(["Fast"]).with_server_limit(1, 3000), () => {
    _ = complete_plan()
    expect (Peers.arrivals_ms[1] - Peers.arrivals_ms[0]) / 1000 == 3001
  })
}

test "a request goes below EPHEMERIS_URL's path, and keeps its query" {
  (ending, path, first_fields): (Str, Str, List<Text>) = each(
    ("/api/v1", "/api/v1/positions", ["target=B"]),
    ("/api/v1/", "/api/v1/positions", ["target=B"]),
    ("/api?key=1", "/api/positions", ["key=1", "target=B"]),
  )
  Peers.catalog = bent_and_still
  with_setup(setup_for(["B"]), () => {
    run = run_command("EPHEMERIS_URL={peer_address("ephemeris")}{ending} setup.json 2027-01-07")
    expect run.exit_code == 0 and headings(run) == ["02:05-09:02  B  (417 min)"]
    expect Peers.paths == [Text(path)]
    fields = Peers.queries[0].map((name, value) => "{name}={value}")
    expect fields[..first_fields.size] == first_fields
  })
}
