import system { FakeDisk }
import ./helpers { moment }

with Fs, Disk, FileInfo, FileControl = FakeDisk.new()

fn at(second: Int) -> Moment { moment("2027-01-08T00:00:00Z") + 1s * second }

// Runs as a run does: it opens the history, records some requests, and ends.
fn record_all(seconds: [Int]) {
  var history = History.open("state", "server")
  for second in seconds { history.record(at(second), 1m) }
}

fn saved() -> List<Moment> { History.open("state", "server").arrivals }

test "the newest requests are kept, however old they are" {
  record_all([0, 1, 30])
  record_all([100_000_000])
  expect saved() == [at(0), at(1), at(30), at(100_000_000)]
}

test "an earlier request is kept until it's a window old, and no longer" {
  newest = List.filled(10_000, at(30))
  History.open("state", "server").save([at(0), at(1)] + newest)
  record_all([60])
  expect saved() == [at(1)] + newest + [at(60)]

  record_all([1000])
  expect saved() == newest[1..] + [at(60), at(1000)]
}

test "a reservation is kept beside the earlier requests" {
  record_all([0, 1])
  History.open("state", "server").reserve(at(62))
  expect saved() == [at(0), at(1), at(62)]
}

test "requests are read oldest first, even if the clock was set back between them" {
  record_all([500, 10])
  expect saved() == [at(10), at(500)]
}

test "a history that can't be read isn't taken for an empty one" {
  io.make_folders("state/server.json")
  expect saved() fails io.Error { reason: :is_folder, .. }
}

test "a history that's cut short or has another shape is damaged" {
  io.make_folders("state")
  io.save(
    "state/server.json",
    each("", `{}`, `{"arrivals":["2027-01-08T00:00:00Z"`, `{"arrivals":null}`),
  )
  expect saved() fails Damaged { .. }
}
