// Whole runs with --order.
import server/scenarios { Peers, run_command }
import ../helpers { FlybyDraw, star }
import ../order { SlewMinutes }
import ../printed { Printed }
import ../setup { Setup, TimedEntry }
import ./fake_server { Catalog, Curve, FakeServer }
import ./planner { headings, plan, plan_in_order, with_setup }
import ./real_sky { DaysSince1900, SetupDraw, Step, expect_true_row, set_drawn_sky }
import ./setup_file { SetupFile, setup_for }

with scenarios
with Peers = FakeServer {}

const four_stars: Catalog = Map.of_pairs([
  ("A", :flyby(star(0.0, 30.0))),
  ("B", :flyby(star(325.0, 30.0))),
  ("C", :flyby(star(325.0, 30.0))),
  ("D", :flyby(star(100.0, -70.0))),
])

test "a block slides to let a later target in, and the rest are left out with their reasons" {
  Peers.catalog = four_stars
  with_setup(setup_for(["A", "B", "C", "D"], 8).set("block_minutes", 30), () => {
    run = plan_in_order()
    expect run.exit_code == 0 and Peers.arrivals_ms.size == 4
    expect run.stdout == """
      Dark from 2027-01-08 02:05 to 2027-01-08 13:01 UTC

      02:05-02:35  B  (30 min)
        UTC    RA          Dec        Arcsec/min  Airmass  Moon
        02:05  21:40:00.0  +30:00:00         0.0     1.64  63.9
        02:34  21:40:00.0  +30:00:00         0.0     1.91  63.6

      02:37-03:07  A  (30 min)
        UTC    RA          Dec        Arcsec/min  Airmass  Moon
        02:37  00:00:00.0  +30:00:00         0.0     1.15  85.6
        03:06  00:00:00.0  +30:00:00         0.0     1.24  85.4

      Left out of the order:
        C  no room
        D  no window of 30 min

      Requests: 4 of 8

      """
  })
}

test "with no time to slew, blocks touch, and of two that tie the first-listed goes first" {
  Peers.catalog = four_stars
  setup = setup_for(["A", "B", "C", "D"], 8).with_minutes("B", 15).with_minutes("C", 15)
  with_setup(setup.set("block_minutes", 30).set("slew_minutes", 0), () => {
    expect headings(plan_in_order())
      == ["02:05-02:20  B  (15 min)", "02:20-02:35  C  (15 min)", "02:35-03:05  A  (30 min)"]
  })
}

test "a block is around its transit, and gives way to a neighbor's" {
  Peers.catalog = Map.of_pairs([("E", :flyby(star(110.0, 0.0))), ("F", :flyby(star(112.0, 0.0)))])
  with_setup(setup_for(["E"], 8).with_minutes("E", 45), () => {
    expect headings(plan_in_order()) == ["07:15-08:00  E  (45 min)"]
    setup_for(["E", "F"], 8).with_minutes("E", 45).write()
    expect headings(plan_in_order()) == ["07:07-07:52  E  (45 min)", "07:54-08:14  F  (20 min)"]
  })
}

test "a printed order is true of the real sky, whatever the setup" (
  draw: SetupDraw,
  flyby: FlybyDraw,
  days: DaysSince1900,
  lengths: [Step; 2],
  slew: u8,
) {
  setup = Setup {
    ..draw.setup(),
    targets: [
      :plain("Drawn"),
      :timed(TimedEntry { name: "Overhead", minutes: lengths[0] }),
      :plain("Moonlit"),
    ],
    block_minutes: lengths[1],
    slew_minutes: slew,
  }

  evening = set_drawn_sky(draw, flyby, days)
  with_setup(SetupFile.of(setup), () => {
    run = run_command("setup.json {evening} --order --every 1")
    printed = Printed.read(run.stdout)
    expect run.exit_code == u8(printed.gaps.size > run.stdout.count("the order doesn't need it"))
    expect printed.requests == Peers.arrivals_ms.size and printed.requests <= setup.server.budget

    blocks = printed.windows
    for i in 1..blocks.size { expect blocks[i].start - blocks[i - 1].end >= slew }
    for (name, length) in [
      ("Drawn", lengths[1]),
      ("Overhead", lengths[0]),
      ("Moonlit", lengths[1]),
    ] {
      own = blocks.filter(block => block.target == name)
      expect own.size + printed.left_out.count(((target, _)) => target == name) == 1
      expect own.all(block => block.end - block.start == length)
    }

    expect printed.rows.size == blocks.sum(block => block.end - block.start)
    for shown in printed.rows { expect_true_row(printed, setup, shown) }
  })
}

// ## Reasons that rest on unchecked positions

test "no window is marked as a guess if the target's night wasn't all checked" {
  Peers.catalog = Map.of_pairs([
    ("A", :curve(Curve { ra: [225.0, 0.0, 0.0], dec: [-5.0, 0.0, 0.0], swing: (460.0, 60.0) })),
    ("D", :flyby(star(100.0, -70.0))),
  ])

  with_setup(setup_for(["A", "D"]), () => {
    run = plan_in_order()
    expect run.exit_code == 0 and Peers.arrivals_ms.size == 2
    expect run.stdout.contains("""
      Left out of the order:
        A  no window of 20 min (on unchecked positions)
        D  no window of 20 min

      """)
    expect headings(plan()) == ["07:52-08:15  A  (23 min)"]
  })
}

test "no room is marked as a guess if the target's night wasn't all checked" {
  Peers.catalog = Map.of_pairs([
    ("S", :flyby(star(105.0, 32.0))),
    ("E", :flyby(star(110.0, 0.0))),
    ("F", :curve(Curve { ra: [20.0, 0.0, 0.0], dec: [-20.0, 0.0, 0.0], swing: (140.0, -20.0) })),
  ])

  with_setup(setup_for(["S", "E", "F"]).with_minutes("S", 540), () => {
    run = plan_in_order()
    expect run.exit_code == 0 and Peers.arrivals_ms.size == 3
    expect Printed.read(run.stdout).left_out
      == [("E", "no room"), ("F", "no room (on unchecked positions)")]
  })
}

test "a reason stands alone just when the whole night was checked, and then it's true" (
  draw: SetupDraw,
  flyby: FlybyDraw,
  days: DaysSince1900,
  length: Step,
  slew: SlewMinutes,
) {
  setup = Setup { ..draw.setup(), block_minutes: length, slew_minutes: slew }
  evening = set_drawn_sky(draw, flyby, days)
  with_setup(SetupFile.of(setup), () => {
    ordered = Printed.read(run_command("setup.json {evening} --order").stdout)
    plain = Printed.read(run_command("setup.json {evening}").stdout)
    for (target, reason) in ordered.left_out {
      if reason == "positions are missing" { continue }
      stands_alone = reason == "no room" or reason == "no window of {length} min"
      expect stands_alone or reason.ends_with(" (on unchecked positions)")
      expect stands_alone == not ordered.gaps.any(gap => gap.target == target)

      // The run without --order may have spent its budget on the other targets.
      if stands_alone and not plain.gaps.any(gap => gap.target == target) {
        fits = plain.windows.any(own => own.target == target and own.end - own.start >= length)
        expect fits == (reason == "no room")
      }
    }
  })
}
