// Whole runs against a server that's down, or fails to answer.
import server/scenarios { Peers, run_command, set_peer }
import ../helpers { star }
import ./fake_server { Answer, Catalog, FakeServer, Motion, bent_and_still }
import ./planner { expect_stopped, headings, plan, plan_in_order, with_setup }
import ./setup_file { setup_for }

with scenarios
with Peers = FakeServer {}

test "with the server down, nothing is scheduled" {
  with_setup(setup_for(["Fast", "Slow"]), () => {
    set_peer("ephemeris", :down)
    run = plan()
    expect run.exit_code == 1 and not run.stdout.contains("Airmass")
    expect run.stdout.count("the server couldn't be reached") == 2
  })
}

test "a flaky server gets no more than its limit and the budget" {
  with_setup(setup_for(["Fast", "Slow"], 8), () => {
    set_peer("ephemeris", :flaky(40))
    expect simulate(only: [], () => plan()).exit_code == 1
    expect Peers.arrivals_ms.size <= 8
  })
}

const unanswered = "the server failed to answer"

const four_alike: Catalog =
  Map.of(["A", "B", "C", "D"], name => (Text(name), Motion.flyby(star(60.0, 30.0))))

fn targets_asked_for() -> Text { Peers.queries.map(query => query["target"]).join("") }

test "a server that fails two requests in a row is asked for nothing more" {
  Peers.catalog = four_alike
  with_setup(setup_for(["A", "B", "C", "D"]), () => {
    Peers.script = List.filled(12, Answer { status: 502 })
    run = run_command("setup.json 2027-01-07 {each("", "--order")}")
    expect targets_asked_for() == "AAABBB"
    expect_stopped(run, ["A", "B", "C", "D"], unanswered, 6)
  })
}

test "a server that breaks during refinement leaves the plan so far" {
  Peers.catalog = bent_and_still
  with_setup(setup_for(["A", "B"]), () => {
    Peers.script = List.filled_by(50, i => Answer { status: if i < 2 { 200 } else { 502 } })
    run = plan()
    expect headings(run) == ["02:05-03:05  A  (60 min)", "02:05-09:02  B  (417 min)"]
    expect run.exit_code == 1
    expect run.stdout.ends_with(":\n  03:05-13:01  A  {unanswered}\n\nRequests: 8 of 50\n")
  })
}

test "a server that breaks while the order is refined leaves the blocks on checked minutes" {
  Peers.catalog = bent_and_still
  with_setup(setup_for(["A", "B"]), () => {
    Peers.script = List.filled_by(50, i => Answer { status: if i < 2 { 200 } else { 408 } })
    run = plan_in_order()
    expect targets_asked_for() == "ABAAAAAA"
    expect Peers.queries[2..5].all(query => query["start"] == "2027-01-08T04:05:00Z")
    expect Peers.queries[5..].all(query => query["start"] == "2027-01-08T03:05:00Z")
    expect headings(run) == ["02:45-03:05  A  (20 min)", "04:08-04:28  B  (20 min)"]
    expect run.exit_code == 1 and run.stdout.ends_with("""
      Unrefined spans, left out of the schedule:
        03:05-06:05  A  the server failed to answer
        06:05-13:01  A  the order doesn't need it

      Requests: 8 of 50

      """)
  })
}

test "a server that fails every other request is asked for them all" {
  Peers.catalog = four_alike
  with_setup(setup_for(["A", "B", "C", "D"]), () => {
    Peers.script = List.filled_by(8, i => Answer { status: if i % 4 == 3 { 200 } else { 502 } })
    run = plan()
    expect targets_asked_for() == "AAABCCCD"
    expect headings(run) == ["02:05-09:02  B  (417 min)", "02:05-09:02  D  (417 min)"]
    expect_stopped(run, ["A", "C"], unanswered, 8)
  })
}
