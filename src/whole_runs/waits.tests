// Whole runs that have to wait, for the server's limit or at its asking. The fake server checks
// both at every request.
import json
import tasks
import time
import server/scenarios {
  HostProcess, Peers, move_clock, peer_address, run_command, start_command, wait, write_file,
}
import ../helpers { moment }
import ../printed { Printed }
import ./fake_server { Answer, FakeServer, usual_catalog }
import ./planner {
  expect_stopped, headings, history_file, plan, plan_in, plan_in_order, refusing, used_up,
  with_limit,
}

with scenarios
with Peers = FakeServer {}

// ## The server's limit

test "when a daily limit is used up, the plan so far is printed at once" {
  with_limit(2, 86_400, ["A", "B", "C"], () => {
    first = plan_in(0s)
    expect_stopped(first, ["C"], used_up, 2)
    expect Printed.read(first.stdout).windows.map(window => window.target) == ["A", "B"]
    expect first.stdout.contains("Requests: 2 of 8")

    second = plan_in(0s)
    expect_stopped(second, ["A", "B", "C"], used_up, 0)
    expect [first, second].all(run => run.stderr.count("2027-01-08 20:01 UTC") == 1)

    // The requests that weren't sent took no room in the window.
    wait(24h + 2s)
    expect_stopped(plan_in(0s), ["C"], used_up, 2)
  })
}

test "a long wait ends the fetching for an order too, and says when to try again" {
  with_limit(2, 86_400, ["Fast", "Slow"], () => {
    Peers.catalog = usual_catalog
    run = plan_in_order()
    expect run.exit_code == 1 and headings(run) == ["02:05-02:25  Slow  (20 min)"]
    expect Printed.read(run.stdout).left_out == [("Fast", "positions are missing")]
    expect run.stdout.contains(used_up) and run.stderr.count("2027-01-08 20:01 UTC") == 1
  })
}

test "a limit whose window is an hour is waited for, and a longer one isn't" {
  window = each(3600, 3601)
  with_limit(2, window, ["A", "B", "C"], () => {
    if window == 3600 {
      expect plan_in(1h + 1s).exit_code == 0 and Peers.arrivals_ms.size == 3
    } else {
      expect_stopped(plan_in(0s), ["C"], used_up, 2)
    }
  })
}

test "an hourly limit is waited for even if it's too large to count request by request" {
  with_limit(5000, 3600, ["A"], () => {
    arrivals = List.filled(5000, time.format(Clock.now()))
    write_file(history_file(), json.object().put("arrivals", arrivals).finish())
    expect plan_in(1h + 1s).exit_code == 0
  })
}

// ## A wait that the server asks for

test "a 429 without Retry-After under a daily limit stops the fetching at once" {
  with_limit(9, 86_400, ["A", "B"], () => {
    Peers.script = [Answer { status: 429 }]
    first = plan_in(0s)
    expect_stopped(first, ["A", "B"], refusing, 1)
    expect first.stdout.contains("Requests: 1 of 8") and first.stderr.contains("2027-01-08 20:01")
    expect_stopped(plan_in(0s), ["A", "B"], refusing, 0)
  })
}

test "a 429 without Retry-After under an hourly limit is waited for" {
  with_limit(9, 3600, ["A"], () => {
    Peers.script = [Answer { status: 429 }]
    expect plan_in(1h + 1s).exit_code == 0
  })
}

test "the reason is the server's wait if that has over an hour left, and the time allows for both" {
  with_limit(1, 86_400, ["A"], () => {
    (seconds, reason) = each((3600, used_up), (3601, refusing))
    Peers.script = [Answer { status: 429, retry_after: seconds }]
    run = plan_in(0s)
    expect_stopped(run, ["A"], reason, 1)
    expect run.stderr.contains("2027-01-08 20:01")
  })
}

test "a run that needs no more requests isn't affected by a long wait" {
  with_limit(2, 86_400, ["A", "B"], () => {
    Peers.script = [Answer { status: 200 }, Answer { status: 200, retry_after: each(0, 7200) }]
    run = plan_in(0s)
    expect run.exit_code == 0 and run.stderr == ""
  })
}

test "a spent budget is the reason before a long wait is, unless Retry-After gave that wait" {
  with_limit(1, 86_400, ["A"], budget: 1, () => {
    (answer, reason) = each(
      (Answer { status: 408 }, "the request budget ran out"),
      (Answer { status: 429 }, "the request budget ran out"),
      (Answer { status: 429, retry_after: 7200 }, refusing),
    )
    Peers.script = [answer]
    expect_stopped(plan_in(0s), ["A"], reason, 1)
  })
}

test "a wait until a date is as long as the server meant, whether its clock is behind or ahead" {
  with_limit(9, 1, ["A"], () => {
    Peers.script = [Answer { status: 429, retry_after: 5, clock_ahead: each(-5m, 5m) }]
    expect plan().exit_code == 0 and (Peers.arrivals_ms[1] - Peers.arrivals_ms[0]) / 1000 == 5
  })
}

test "a long wait until a date that my clock has passed stops this run and the next" {
  with_limit(9, 1, ["A"], () => {
    Peers.script = [Answer { status: 429, retry_after: 7200, clock_ahead: -3h }]
    first = plan_in(0s)
    expect_stopped(first, ["A"], refusing, 1)
    expect first.stderr.contains("2027-01-07 22:01")
    expect_stopped(plan_in(0s), ["A"], refusing, 0)
  })
}

// ## A wait that the server asked an earlier run for

test "a later run stops while the wait has over an hour left, and then waits it out" {
  with_limit(9, 1, ["A"], () => {
    Peers.script = [Answer { status: 429, retry_after: 7200 }]
    first = plan_in(0s)
    expect_stopped(first, ["A"], refusing, 1)

    second = plan_in(0s)
    expect_stopped(second, ["A"], refusing, 0)
    expect second.stdout.contains("Requests: 0 of 8") and Peers.arrivals_ms.size == 1
    expect [first, second].all(run => run.stderr.contains("2027-01-07 22:01"))

    wait(90m)
    expect plan_in(30m).exit_code == 0 and Peers.arrivals_ms.size == 2
  })
}

test "a wait is forgotten 24 hours after it was asked for" {
  (window, answer) = each(
    (1, Answer { status: 429, retry_after: 31_536_000 }),
    (1, Answer { status: 429, retry_after: Int.max_value() }),
    (7 * 86_400, Answer { status: 429 }),
  )
  with_limit(9, window, ["A"], () => {
    Peers.script = [answer]
    expect plan_in(0s).stderr.contains("2027-01-08 20:01")

    wait(22h)
    second = plan_in(0s)
    expect_stopped(second, ["A"], refusing, 0)
    expect second.stderr.contains("2027-01-08 20:01")

    wait(3h)
    expect plan_in(0s).exit_code == 0
  })
}

test "a wait binds the next run even if the one that was told is killed" {
  // After a 503, the kill comes before the request has been counted.
  answer = each(
    Answer { status: 429, retry_after: 600 },
    Answer { status: 503, retry_after: 600 },
    Answer { status: 429 },
  )
  with_limit(9, 600, ["A"], () => {
    Peers.script = [answer]
    killed = start_command("setup.json 2027-01-07")
    wait(10s)
    killed.signal(:kill)

    expect plan().exit_code == 0
    expect (Peers.arrivals_ms[1] - Peers.arrivals_ms[0]) / 1000
      == if answer.retry_after is none { 601 } else { 600 }
  })
}

test "a request is still counted if its run is killed after saving the wait" {
  with_limit(1, 600, ["A"], () => {
    Peers.script = [Answer { status: 503, retry_after: 1 }]
    killed = start_command("setup.json 2027-01-07")
    wait(10s)
    killed.signal(:kill)
    expect plan().exit_code == 0 and (Peers.arrivals_ms[1] - Peers.arrivals_ms[0]) / 1000 == 631
  })
}

test "a wait that came with a run's last reply binds the next run, but only for that server" {
  with_limit(9, 1, ["A"], () => {
    Peers.script = [Answer { status: 200, retry_after: 7200 }]
    expect plan_in(0s).exit_code == 0
    expect_stopped(plan_in(0s), ["A"], refusing, 0)
    expect run_command("EPHEMERIS_URL={peer_address("other")} setup.json 2027-01-07").exit_code == 0
  })
}

test "a wait isn't made to last for good by a clock that's set back" {
  with_limit(9, 1, ["A"], () => {
    Peers.script = [Answer { status: 429, retry_after: 7200 }]
    expect_stopped(plan_in(0s), ["A"], refusing, 1)
    move_clock(-365 * 24h)
    Peers.asked_until -= 365 * 24h  // The fake server reads the same clock.
    expect_stopped(plan_in(1m), ["A"], refusing, 0)
    wait(2h)
    expect plan_in(0s).exit_code == 0
  })
}

test "runs at the same time all obey a wait that one of them was told" {
  with_limit(9, 1, ["A"], () => {
    Peers.script = [Answer { status: 429, retry_after: 7200 }]
    runs = simulate(only: [], () => tasks.map_index(3, _ => plan()))
    expect runs.all(run => run.exit_code == 1) and Peers.arrivals_ms.size == 1
  })
}

// ## Generated series of runs

table Length   | seconds: Int {
  second       | 1
  minute       | 60
  half_hour    | 1800
  hour         | 3600
  over_an_hour | 3700
  day          | 86_400
  week         | 604_800
}

table Status  | code: Int {
  ok          | 200
  forbidden   | 403
  too_many    | 429
  unavailable | 503
}

type Few = Int where 1 <= it <= 4
type Seconds = Int where -1_000_000_000 <= it <= 1_000_000_000
data AnswerDraw { status: Status, retry_after: Length?, clock_ahead: Seconds? }
data RunDraw { idle: Length, is_killed: Bool }

// Lets a run go on until it ends, or kills it in its first wait. It's never killed just as a reply
// comes, since it hasn't been told until it has read that.
fn finish(run: HostProcess, is_killed: Bool) {
  while run.wait_for_exit(if is_killed { 5s } else { 24h }) is none {
    expect is_killed
    if Peers.arrivals_ms.all(ms => Clock.now().ms() - ms > 1000) { return run.signal(:kill) }
  }
}

test "whatever the replies and kills, every wait is obeyed, and none of over an hour is begun" (
  max_requests: Few,
  window: Length,
  answers: [AnswerDraw; 4],
  runs: [RunDraw; 4],
) {
  with_limit(max_requests, window.seconds, ["A", "B"], () => {
    Peers.script = answers.map(answer => Answer {
      status: answer.status.code,
      retry_after: answer.retry_after?.seconds,
      clock_ahead: answer.clock_ahead.map(seconds => 1s * seconds),
    })

    for draw in runs {
      wait(1s * draw.idle.seconds)
      (began, earlier) = (Clock.now().ms(), Peers.arrivals_ms.size)
      run = start_command("setup.json 2027-01-07")
      finish(run, draw.is_killed)

      // A 5xx, or a killed run's last request, adds up to a minute.
      events = [began] + Peers.arrivals_ms[earlier..] + [Clock.now().ms()]
      for i in 1..events.size { expect 1ms * (events[i] - events[i - 1]) < 1h + 62s }

      if run.stdout().contains(used_up) { expect Peers.allowed_from() - Clock.now() > 1h - 62s }
      if run.stderr().cut_text("can be sent at ") is (_, some(rest)) {
        told = moment("{rest[..10]}T{rest[11..16]}:00Z")
        expect 0s <= told - max(Peers.allowed_from(), Clock.now() - 1s) < 1m + 62s
      }
    }
  })
}
