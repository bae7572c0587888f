// Whole runs that print every window. whole_runs/ has the other subjects, and what they all share.
import server/scenarios { CommandResult, Peers, run_command }
import ./helpers { FlybyDraw }
import ./printed { Printed }
import ./whole_runs/fake_server { FakeServer, bent_and_still }
import ./whole_runs/planner { plan, with_setup }
import ./whole_runs/real_sky {
  DaysSince1900, SetupDraw, expect_true_darkness, expect_true_windows, set_drawn_sky,
}
import ./whole_runs/setup_file { SetupFile, setup_for }

with scenarios
with Peers = FakeServer {}

test "it prints a plan" {
  with_setup(setup_for(["Fast", "Slow", "Southern"]), () => {
    run = plan()
    expect run.exit_code == 0
    expect run.stdout == """
      Dark from 2027-01-08 02:05 to 2027-01-08 13:01 UTC

      02:05-05:03  Slow  (178 min)
        UTC    RA          Dec        Arcsec/min  Airmass  Moon
        02:05  23:59:42.5  +30:00:00         4.1     1.09  85.9
        04:05  00:00:20.6  +30:00:00         4.1     1.50  84.9
        05:02  00:00:38.7  +30:00:00         4.1     1.99  84.4

      03:27-13:01  Fast  (574 min)
        UTC    RA          Dec        Arcsec/min  Airmass   Moon
        03:27  07:10:51.7  +09:46:32       219.2     2.00  164.4
        05:27  07:41:10.0  +09:58:01       227.7     1.34  165.2
        07:27  08:12:08.5  +09:59:10       228.5     1.12  163.5
        09:27  08:42:40.9  +09:49:50       221.5     1.09  159.9
        11:27  09:11:46.2  +09:31:22       208.0     1.23  155.5
        13:00  09:32:49.6  +09:12:19       194.3     1.55  152.0

      No window found for:
        Southern

      Requests: 14 of 50

      """
  })
}

test "when the budget runs out, the unrefined spans are reported and not scheduled" {
  with_setup(setup_for(["Fast", "Vulcan"], 4), () => {
    run = plan()
    expect run.exit_code == 1 and Peers.arrivals_ms.size == 4
    expect run.stdout == """
      Dark from 2027-01-08 02:05 to 2027-01-08 13:01 UTC

      04:05-06:05  Fast  (120 min)
        UTC    RA          Dec        Arcsec/min  Airmass   Moon
        04:05  07:20:19.3  +09:51:12       222.7     1.70  164.9
        06:04  07:50:41.8  +09:59:31       228.8     1.24  165.0

      No window found for:
        Vulcan

      Unrefined spans, left out of the schedule:
        02:05-04:05  Fast    the request budget ran out
        06:05-13:01  Fast    the request budget ran out
        02:05-13:01  Vulcan  the server doesn't know this target

      Requests: 4 of 4

      """
  })
}

test "with no budget there's no request, and the whole night is unrefined" {
  Peers.catalog = bent_and_still
  with_setup(setup_for(["B"], 0), () => {
    (options, left_out) = each(
      ("", "No window found for:\n  B"),
      ("--order", "Left out of the order:\n  B  positions are missing"),
    )
    run = run_command("setup.json 2027-01-07 {options}")
    expect run.exit_code == 1 and Peers.arrivals_ms.is_empty()
    expect run.stdout == """
      Dark from 2027-01-08 02:05 to 2027-01-08 13:01 UTC

      {left_out}

      Unrefined spans, left out of the schedule:
        02:05-13:01  B  the request budget ran out

      Requests: 0 of 0

      """
  })
}

test "a night that never gets dark costs no request" {
  with_setup(setup_for(["Slow"]).set("site.latitude", 60), () => {
    expect run_command("setup.json 2027-06-21")
      == CommandResult { stdout: "It doesn't get dark on 2027-06-21.\n" }
    expect Peers.arrivals_ms.is_empty()
  })
}

test "a printed plan is true of the real sky, whatever the setup" (
  draw: SetupDraw,
  flyby: FlybyDraw,
  days: DaysSince1900,
) {
  setup = draw.setup()
  evening = set_drawn_sky(draw, flyby, days)
  with_setup(SetupFile.of(setup), () => {
    run = run_command("setup.json {evening} --every 1")
    printed = Printed.read(run.stdout)
    expect run.exit_code == if printed.gaps.is_empty() { 0 } else { 1 }
    expect printed.requests == Peers.arrivals_ms.size and printed.requests <= setup.server.budget
    expect printed.windows.map(window => window.start).is_sorted()
    expect_true_darkness(printed, setup)
    for entry in setup.targets { expect_true_windows(printed, setup, entry.name()) }
  })
}
