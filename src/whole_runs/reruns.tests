// The history, by which each run counts the earlier ones' requests. The fake server checks its
// limit at every request.
import json
import tasks
import time
import server/scenarios {
  Peers, main_host, read_file, run_command, set_disk_fault, set_peer, start_command, wait,
  write_file,
}
import ./fake_server { FakeServer }
import ./planner {
  expect_stopped, history_file, plan, plan_in, used_up, with_limit, with_planner, with_setup,
}
import ./setup_file { setup_for }

with scenarios
with Peers = FakeServer {}

// ## Counting other runs' requests

test "a second run waits for the first one's window, and no longer" {
  with_setup(setup_for(["Slow", "Southern"]), () => {
    expect plan().exit_code == 0 and plan().exit_code == 0
    expect Peers.arrivals_ms.map(ms => (ms - Peers.arrivals_ms[0]) / 1000) == [0, 0, 0, 61]
  })
}

test "a run counts the requests of an earlier one that had a shorter window" {
  with_setup(setup_for(["Slow", "Southern"]), () => {
    // One request in 20 s keeps to the server's three a minute too.
    setup_for(["Slow", "Southern", "Vulcan"]).with_server_limit(1, 20).write("gentle.json")
    expect run_command("gentle.json 2027-01-07").exit_code == 1 and plan().exit_code == 0
    expect Peers.arrivals_ms.map(ms => (ms - Peers.arrivals_ms[0]) / 1000) == [0, 21, 42, 61, 82]
  })
}

test "runs at the same time share the limit" {
  with_setup(setup_for(["Slow", "Southern"]), () => {
    runs = simulate(only: [], () => tasks.map_index(3, _ => plan()))
    expect runs.all(run => run.exit_code == 0) and Peers.arrivals_ms.size == 6
  })
}

test "a run that's killed, or whose disk or server fails, is still counted by the next" {
  with_setup(setup_for(["Slow", "Southern"]), () => {
    _ = simulate(() => plan())
    expect plan().exit_code == 0 and plan().exit_code == 0
  })
}

test "a request that arrives after its run was killed is counted from then" {
  with_setup(setup_for(["Slow", "Southern"]), () => {
    set_peer("ephemeris", :slow(25s))
    killed = start_command("setup.json 2027-01-07")
    wait(1s)
    killed.signal(:kill)

    set_peer("ephemeris", :ok)
    expect plan().exit_code == 0 and plan().exit_code == 0 and Peers.arrivals_ms.size == 5
  })
}

test "a killed run's last request is allowed for as long as it could take to arrive" {
  with_setup(setup_for(["Slow", "Southern"]), () => {
    // Its reservation is slow to save, and it arrives 30 s after it would have timed out.
    set_disk_fault(:slow(1s))
    set_peer("ephemeris", :slow(50s))
    killed = start_command("setup.json 2027-01-07")
    wait(15s)
    killed.signal(:kill)

    set_disk_fault(:ok)
    set_peer("ephemeris", :ok)
    expect plan().exit_code == 0 and plan().exit_code == 0 and Peers.arrivals_ms.size == 5

    // The next run waited for it.
    expect Peers.queries.map(query => query["target"])[..3] == ["Slow", "Slow", "Southern"]
  })
}

test "a history with more requests than the limit counts the newest" {
  with_setup(setup_for(["Slow"]), () => {
    began = Clock.now()
    arrivals = [55s, 54s, 53s, 30s, 20s, 10s].map(age => time.format(began - age))
    write_file(history_file(), json.object().put("arrivals", arrivals).finish())
    expect plan().exit_code == 0 and (Peers.arrivals_ms[0] - began.ms()) / 1000 == 31
  })
}

// ## The history's file

test "the history is kept where README.md says" {
  (variable, folder) = each(
    ("HOME=/me", "/me/.local/state"),
    ("HOME=/me LOCALAPPDATA=/apps", "/apps"),
    ("HOME=/me LOCALAPPDATA=/apps XDG_STATE_HOME=/state", "/state"),
    ("HOME=/me XDG_STATE_HOME=state", "/me/.local/state"),
    ("HOME=/me XDG_STATE_HOME=~/.local/state", "/me/.local/state"),
  )
  with_planner(variables: [], () => {
    setup_for(["Slow"]).write()
    expect run_command("{variable} setup.json 2027-01-07").exit_code == 0
    expect read_file(history_file().replace("/state", folder)) is not none
  })
}

test "the history is under the first absolute path, and with none there's no request" {
  // Each variable is unset, empty, relative or absolute.
  [xdg, apps, home]: [Str?; 3] = [
    each(none, "", "state", "~/.local/state", "/state"),
    each(none, "./apps", "/apps"),
    each(none, "", "~", "../me", "/me"),
  ]

  var command = ""
  for (name, value) in [("XDG_STATE_HOME", xdg), ("LOCALAPPDATA", apps), ("HOME", home)] {
    if value is some(text) { command.add("{name}={text} ") }
  }

  with_planner(variables: [], () => {
    setup_for(["Slow"]).write()
    run = run_command("{command}setup.json 2027-01-07")
    saved =
      main_host().edit_disk(disk => disk.files.keys().filter(name => name.contains("planner")))
    if xdg != "/state" and apps != "/apps" and home != "/me" {
      expect run.exit_code == 2 and run.stdout == "" and run.stderr.contains("HOME: ")
      expect Peers.arrivals_ms.is_empty() and saved.is_empty()
    } else {
      folder = if xdg == "/state" {
        "/state"
      } else if apps == "/apps" {
        "/apps"
      } else {
        "/me/.local/state"
      }

      expect run.exit_code == 0 and saved.has(history_file().replace("/state", folder))
      expect saved.all(name => name.starts_with(folder))
    }
  })
}

test "nothing is sent if the history is damaged" {
  with_setup(setup_for(["Slow"]), () => {
    write_file(history_file(), "nonsense")
    run = plan()
    expect run.exit_code == 2 and run.stderr.contains("is damaged") and Peers.arrivals_ms.is_empty()
  })
}

test "nothing is sent if the history can't be saved" {
  with_setup(setup_for(["Slow", "Southern"]), () => {
    main_host().edit_disk(disk => disk.free_bytes = 0)
    run = plan()
    expect run.stderr.count("can't save the history") == 1  // It doesn't go on trying.
    expect run.exit_code == 1 and run.stdout.contains("the history of requests couldn't be saved")
    expect Peers.arrivals_ms.is_empty()
  })
}

// ## A history from the future

test "a history from the far future only delays a run by two minutes" {
  with_setup(setup_for(["Slow"]), () => {
    write_file(history_file(), json.object().put("arrivals", ["2090-01-01T00:00:00Z"; 9]).finish())
    began = Clock.now()
    expect plan().exit_code == 0 and 1m < Clock.now() - began < 125s
    expect read_file(history_file()) is some(saved) and not saved.contains("2090")
  })
}

test "a history from the far future only uses up a daily limit for a day" {
  with_limit(2, 86_400, ["A"], () => {
    write_file(history_file(), json.object().put("arrivals", ["2090-01-01T00:00:00Z"; 9]).finish())
    expect_stopped(plan_in(1m), ["A"], used_up, 0)
    wait(24h + 2s)
    expect plan_in(0s).exit_code == 0
  })
}
