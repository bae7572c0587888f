// Whole runs in which the server revises an orbit.
import server/scenarios { Peers, run_command }
import ../helpers { Flyby }
import ../printed { Printed }
import ./fake_server { FakeServer, bent_and_still, times_in }
import ./planner { expect_stopped, headings, plan, plan_in_order, with_setup }
import ./setup_file { setup_for }

with scenarios
with Peers = FakeServer {}

const moved = "the server changed its positions"

test "a target that the server moves is given up, and the others go on" {
  Peers.catalog = bent_and_still
  with_setup(setup_for(["A", "B"]), () => {
    Peers.shifts["A"] = [0, 300]
    run = run_command("setup.json 2027-01-07 {each("", "--rates --every 1")}")
    expect headings(run) == ["02:05-09:02  B  (417 min)"]
    expect Printed.read(run.stdout).unscheduled == ["A"]
    expect_stopped(run, ["A"], moved, 3)
  })
}

test "a target that the server moves gives up its place in the order" {
  Peers.catalog = bent_and_still
  with_setup(setup_for(["A", "B"]), () => {
    Peers.shifts["A"] = [0, 300]
    run = plan_in_order()
    expect headings(run) == ["04:08-04:28  B  (20 min)"]
    expect Printed.read(run.stdout).left_out == [("A", "positions are missing")]
    expect_stopped(run, ["A"], moved, 3)
  })
}

test "a target that's only moved by its last reply loses all that was checked before" {
  Peers.catalog = bent_and_still
  with_setup(setup_for(["A", "B"]), () => {
    Peers.shifts["A"] = List.filled(10, 0) + [300]
    run = plan()
    expect headings(run) == ["02:05-09:02  B  (417 min)"]
    expect_stopped(run, ["A"], moved, 12)
  })
}

test "a target that the server moves by no more than the tolerance keeps its window" {
  Peers.catalog = bent_and_still
  with_setup(setup_for(["A", "B"]), () => {
    Peers.shifts["A"] = [0, each(5, 10, -10)]
    run = plan()
    expect headings(run) == ["02:05-09:25  A  (440 min)", "02:05-09:02  B  (417 min)"]
    expect run.exit_code == 0 and Peers.arrivals_ms.size == 12
  })
}

// Returns how many of a target's replies it took for two to be over 10 arcseconds apart.
fn replies_until_two_places(target: Str) -> Int? {
  shifts = Peers.shifts[target]
  replies = Peers.queries.filter(query => query["target"] == target).map(times_in)
  for later, times in replies {
    for earlier in 0..later {
      apart = shifts[min(later, shifts.size - 1)] - shifts[min(earlier, shifts.size - 1)]
      if apart.abs() > 10 and Set.of(times).has_any(Set.of(replies[earlier])) { return later + 1 }
    }
  }

  none
}

// Most of these are within the tolerance of the first reply, but not of each other.
table Shift | arcseconds: Int {
  north     | 6
  south     | -6
  nowhere   | 0
  little    | 4
  far       | 11
}

test "a target is given up just when any two of its replies put it in two places" (
  drawn: [[Shift; 6]; 2],
  is_ordered: Bool,
) {
  // Close needs some of its finer spans fetched again too.
  close = Flyby { ra: 100.0, dec: 20.0, minute: 400.0, minutes_to_45: 100.0 }
  Peers.catalog["Close"] = :flyby(close)
  targets = ["Fast", "Close"]
  for i, target in targets {
    Peers.shifts[target] = [0] + drawn[i].map(shift => shift.arcseconds)
  }

  with_setup(setup_for(targets, 12).set("block_minutes", 100), () => {
    run = run_command("setup.json 2027-01-07 {if is_ordered { "--order" } else { "" }}")
    printed = Printed.read(run.stdout)
    for target in targets {
      spans = run.stdout.lines().filter(line => line.contains(target) and line.ends_with(moved))
      replies = replies_until_two_places(target) else {
        expect spans.is_empty()
        continue
      }

      expect not printed.windows.any(window => window.target == target)
      expect spans.size == 1 and spans[0].contains("02:05-13:01") and run.exit_code == 1
      expect Peers.queries.count(query => query["target"] == target) == replies
      expect printed.left_out.has((target, "positions are missing")) == is_ordered
    }
  })
}
