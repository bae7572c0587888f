#!/usr/bin/env python3
# Runs the built planner against the demo server, over a real socket and by the real clock.
import itertools
import json
import math
import os
import pathlib
import re
import subprocess
import sys
import textwrap
import threading
from datetime import datetime, timedelta

DEMO = pathlib.Path(__file__).resolve().parent.parent / "demo"
sys.dont_write_bytecode = True
sys.path.insert(0, str(DEMO))
import server as demo

DEMO_SETUP = DEMO / "setup.json"
ports = itertools.count(int(os.environ["PORT"]))


def demo_setup():
    return json.loads(DEMO_SETUP.read_text())


def write_setup(setup):
    path = pathlib.Path("setup.json").resolve()
    path.write_text(json.dumps(setup))
    return path


def serve(**options):
    server = demo.Server(next(ports), **options)
    threading.Thread(target=server.serve_forever, daemon=True).start()
    return server


def start(server, *arguments, folder=None, **variables):
    settings = {
        **os.environ,
        "EPHEMERIS_URL": f"http://127.0.0.1:{server.server_port}",
        "XDG_STATE_HOME": os.path.abspath("state"),
        **variables,
    }
    command = [os.environ["PROGRAM"], *arguments]
    return subprocess.Popen(command, cwd=folder, env=settings, stdout=subprocess.PIPE, text=True)


def finish(run, exit_code, seconds=100):
    plan = run.communicate(timeout=seconds)[0]
    assert run.returncode == exit_code, (run.returncode, plan)
    return plan


def sin(degrees):
    return math.sin(math.radians(degrees))


def cos(degrees):
    return math.cos(math.radians(degrees))


# The textbook formulas, which share nothing with the planner's rotations.
def altitude_and_azimuth(site, ra, dec, at):
    days = (at - datetime.fromisoformat("2000-01-01T12:00:00+00:00")).total_seconds() / 86400
    years = days / 365.25
    ra, dec = (
        ra + years * (46.12 + 20.04 * sin(ra) * sin(dec) / cos(dec)) / 3600,
        dec + years * 20.04 * cos(ra) / 3600,
    )
    hour = 15 * (18.697374558 + 24.06570982441908 * days) + site["longitude"] - ra
    latitude = site["latitude"]
    up = sin(latitude) * sin(dec) + cos(latitude) * cos(dec) * cos(hour)
    north = cos(latitude) * sin(dec) - sin(latitude) * cos(dec) * cos(hour)
    return math.degrees(math.asin(up)), math.degrees(math.atan2(-cos(dec) * sin(hour), north)) % 360


def sexagesimal(text):
    whole, minutes, seconds = (abs(float(part)) for part in text.split(":"))
    return (whole + minutes / 60 + seconds / 3600) * (-1 if text.startswith("-") else 1)


def check_every_minute(plan, site):
    checked = 0
    for line in plan.splitlines():
        if heading := re.fullmatch(r"\S+-\S+  (.+)  \(\d+ min\)", line):
            asteroid = demo.ASTEROIDS[heading[1]]
        elif row := re.match(r"  (\d\d:\d\d)  (\S+)  (\S+)", line):
            at = datetime.fromisoformat(f"2027-01-08T{row[1]}:00+00:00")
            ra, dec = demo.position(asteroid, at)
            ra_error = ((sexagesimal(row[2]) * 15 - ra + 180) % 360 - 180) * cos(dec)
            assert math.hypot(ra_error, sexagesimal(row[3]) - dec) < 10 / 3600, line
            for moment in (at, at + timedelta(minutes=1)):
                altitude, azimuth = altitude_and_azimuth(site, *demo.position(asteroid, moment), moment)
                assert altitude >= (40 if 270 <= azimuth <= 300 else 30), line
            checked += 1
    return checked


# Runs each of README.md's commands that start the demo server, and looks for the plan below it.
def the_examples_in_the_readme():
    readme = (DEMO.parent / "README.md").read_text()
    pattern = r"demo/server.py 8765 tmp/main (.*)\n\n\S.*\n\n((?:    .*\n|\n)+)"
    examples = re.findall(pattern, readme)
    assert len(examples) == 3
    port = str(next(ports))
    settings = {**os.environ, "XDG_STATE_HOME": os.path.abspath("state")}
    for (arguments, shown), exit_code in zip(examples, (1, 0, 0)):
        command = [sys.executable, "demo/server.py", port, os.environ["PROGRAM"]]
        run = subprocess.Popen(
            command + arguments.split(), cwd=DEMO.parent, env=settings, stdout=subprocess.PIPE, text=True
        )
        plan = finish(run, exit_code)
        assert textwrap.dedent(shown).strip() in plan, plan


def three_demo_runs_at_once():
    server = serve()
    runs = [start(server, DEMO_SETUP, "2027-01-07", "--every", "1") for _ in range(3)]
    plans = [finish(run, 1) for run in runs]
    assert plans[0] == plans[1] == plans[2] and "the request budget ran out" in plans[0]
    assert len(server.arrivals) == 3 * 8 and server.refusals == 0
    assert check_every_minute(plans[0], demo_setup()["site"]) > 300


def the_demo_in_order():
    server = serve()
    setup = demo_setup()

    # Returns the lines other than rows and headings, with single spaces.
    def order(budget, exit_code, block_count):
        setup["server"]["budget"] = budget
        run = start(server, write_setup(setup), "2027-01-07", "--order", "--every", "1")
        plan = finish(run, exit_code)
        assert check_every_minute(plan, setup["site"]) == 20 * block_count
        lines = [" ".join(line.split()) for line in plan.splitlines()[1:]]
        return [line for line in lines if not re.match(r"$|UTC |\d\d:\d\d |.*:$", line)]

    assert order(8, 0, 2) == [
        "02:05-02:25 Demo Slow (20 min)",
        "09:52-10:12 Demo Fast (20 min)",
        "Demo South no window of 20 min",
        "02:05-09:05 Demo Fast the order doesn't need it",
        "11:05-13:01 Demo Fast the order doesn't need it",
        "Requests: 5 of 8",
    ]
    assert order(4, 1, 2) == [
        "02:05-02:25 Demo Slow (20 min)",
        "09:45-10:05 Demo Fast (20 min)",
        "Demo South no window of 20 min",
        "02:05-09:05 Demo Fast the order doesn't need it",
        "10:05-11:05 Demo Fast the request budget ran out",
        "11:05-13:01 Demo Fast the order doesn't need it",
        "Requests: 4 of 4",
    ]
    assert order(3, 1, 1) == [
        "02:05-02:25 Demo Slow (20 min)",
        "Demo Fast positions are missing",
        "Demo South no window of 20 min",
        "02:05-04:05 Demo Fast the order doesn't need it",
        "04:05-13:01 Demo Fast the request budget ran out",
        "Requests: 3 of 3",
    ]
    assert len(server.arrivals) == 5 + 4 + 3 and server.refusals == 0


def the_demo_with_rates():
    plan = finish(start(serve(), DEMO_SETUP, "2027-01-07", "--order", "--rates"), 0)
    row = re.search(r"Demo Fast  \(20 min\)\n.*\n(.*)", plan)[1].split()
    assert row[0] == "09:52" and "Requests: 5 of 8" in plan, plan
    assert 11.68 <= float(row[4]) <= 11.70 and -31.1 <= float(row[5]) <= -30.9, plan


def runs_from_two_folders_share_the_limit():
    server = serve(max_requests=1, window_seconds=86400)
    setup = demo_setup()
    setup["targets"] = ["Demo Slow"]
    setup["server"] = {"max_requests": 1, "window_seconds": 86400, "budget": 8}
    daily = write_setup(setup)

    for folder, state, exit_code in ("a", "state", 0), ("b", "state", 1), ("c", "~/.local/state", 1):
        os.mkdir(folder)
        variables = {"XDG_STATE_HOME": state, "LOCALAPPDATA": "apps", "HOME": os.path.abspath("home")}
        plan = finish(start(server, daily, "2027-01-07", folder=folder, **variables), exit_code)
        assert len(server.arrivals) == 1 and not os.listdir(folder), plan


# Returns a server and a setup for 100 targets that move at `speed` degrees an hour. The site should
# be near the south pole, where the night of 2027-06-21 is longest.
def serve_many_targets(speed, latitude, max_airmass):
    asteroids = {f"A{i}": (i * 3.6, -60, speed) for i in range(100)}
    setup = {
        "site": {"latitude": latitude, "longitude": 0},
        "limits": {"max_airmass": max_airmass, "min_moon_separation": 0},
        "targets": list(asteroids),
        "server": {"max_requests": 1000, "window_seconds": 2, "budget": 100},
    }
    return serve(asteroids=asteroids, max_requests=1000), setup


def start_longest_plan(*options):
    server, setup = serve_many_targets(speed=0.001, latitude=-90, max_airmass=3)
    return server, start(server, write_setup({**setup, "step_minutes": 1}), "2027-06-21", *options)


def many_targets_in_the_longest_night_at_the_finest_step():
    _, run = start_longest_plan()
    assert finish(run, 0).count("(1440 min)") == 100


def a_plan_that_waits_to_be_read_holds_up_no_other_run():
    server, paged = start_longest_plan("--every", "1")
    with paged:
        # As a pager does, this reads the top of a plan that's too long for the pipe.
        assert paged.stdout.readline().startswith("Dark from")
        finish(start(server, DEMO_SETUP, "2027-01-07"), 1, seconds=30)
        assert paged.poll() is None
        assert paged.stdout.read().count("(1440 min)") == 100


def many_fast_targets_in_order_in_the_longest_night():
    # Each circles the sky every 15 days, so it's at its southernmost in the night of 2027-06-21.
    server, setup = serve_many_targets(speed=1, latitude=-86, max_airmass=1e300)
    setup.update(tolerance_arcsec=1, block_minutes=10)

    # With nothing left after the coarse requests, the order is worked out for span after span.
    for budget, exit_code, block_count in (1000, 0, 100), (100, 1, 0):
        setup["server"]["budget"] = budget
        run = start(server, write_setup(setup), "2027-06-21", "--order")
        plan = finish(run, exit_code, seconds=30)
        assert plan.count("(10 min)") == block_count, plan
        assert plan.count("positions are missing") == 100 - block_count, plan


the_examples_in_the_readme()
three_demo_runs_at_once()
many_targets_in_the_longest_night_at_the_finest_step()
a_plan_that_waits_to_be_read_holds_up_no_other_run()
the_demo_in_order()
many_fast_targets_in_order_in_the_longest_night()
the_demo_with_rates()
runs_from_two_folders_share_the_limit()
