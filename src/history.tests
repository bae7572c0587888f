import system { FakeDisk }
import ./helpers { moment }

with Fs, Disk, FileInfo, FileControl = FakeDisk.new()

fn at(second: Int) -> Moment { moment("2027-01-08T00:00:00Z") + 1s * second }

// Runs as a run does: it opens the history, records some requests, and ends.
fn record_all(seconds: [Int]) {
  var history = History.open("state", "server")
  for second in seconds { history.record(at(second), 1m) }
}

fn saved() -> List<Moment> { History.open("state", "server").arrivals }

test "the newest requests are kept, however old they are" {
  record_all([0, 1, 30])
  record_all([100_000_000])
  expect saved() == [at(0), at(1), at(30), at(100_000_000)]
}

test "an earlier request is kept until it's a window old, and no longer" {
  newest = List.filled(10_000, at(30))
  History.open("state", "server").save([at(0), at(1)] + newest)
  record_all([60])
  expect saved() == [at(1)] + newest + [at(60)]

  record_all([1000])
  expect saved() == newest[1..] + [at(60), at(1000)]
}

test "a reservation is kept beside the earlier requests" {
  record_all([0, 1])
  History.open("state", "server").reserve(at(62))
  expect saved() == [at(0), at(1), at(62)]
}

test "requests are read oldest first, even if the clock was set back between them" {
  record_all([500, 10])
  expect saved() == [at(10), at(500)]
}

test "a history that can't be read isn't taken for an empty one" {
  io.make_folders("state/server.json")
  expect saved() fails io.Error { reason: :is_folder, .. }
}

test "a history that's cut short or has another shape is damaged" {
  io.make_folders("state")
  io.save(
    "state/server.json",
    each("", `{}`, `{"arrivals":["2027-01-08T00:00:00Z"`, `{"arrivals":null}`),
  )
  expect saved() fails Damaged { .. }
}

test "a history from before waits were saved still opens, with its requests" {
  io.make_folders("state")
  io.save("state/server.json", `{"arrivals":["2027-01-08T00:00:00.000Z"]}`)
  history = History.open("state", "server")
  expect history.arrivals == [at(0)] and history.wait is none
}

fn save_wait(wait: AskedWait) {
  var history = History.open("state", "server")
  history.save_wait(wait, at(30))
}

test "a wait is read back exactly, and is kept by later saves" (needs_margin: Bool) {
  wait = AskedWait { asked_at: at(0) + 1us, until: at(7200) + 999us, needs_margin }
  save_wait(wait)
  record_all([40])
  expect History.open("state", "server").wait == wait
}

test "a wait that begins in the future is saved as beginning now" {
  save_wait(AskedWait { asked_at: at(1000), until: at(1600), needs_margin: false })
  var history = History.open("state", "server")
  history.limit_to(at(100))
  _ = take history
  expect History.open("state", "server").wait
    == AskedWait { asked_at: at(100), until: at(700), needs_margin: false }
}
