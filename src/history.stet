// When a server got this user's recent requests, and any wait that it asked for. They're kept on
// disk because the server's window and its wait don't end when the planner does.
import io
import json { Json }
import settings

// This many of the newest requests are kept however old they are, since a later run may have a
// longer window than the one that made them.
const always_kept = 10_000

// A wait is forgotten this long after it was asked for, so that a wrong one can't last for good.
pub const wait_kept_for: Duration = 24h

// `needs_margin` is for a wait that the server's window has to clear in.
pub data AskedWait { asked_at: Moment, until: Moment, needs_margin: Bool }

pub fn AskedWait.end(self) -> Moment { min(@until, @asked_at + wait_kept_for) }

data Saved { arrivals: List<Moment>, wait: AskedWait? = none }
Saved is Json { is_saved = true }

pub data Damaged { file: Text }

pub Damaged is Shown {
  fn text(self) -> LogLine {
    "{@file} is damaged. Wait for the server's window to pass, and then delete it"
  }
}

// Only one run at a time has a server's History. `arrivals` is oldest first.
pub type History {
  file: Path,
  lock: io.Lock,
  pub readonly arrivals: List<Moment>,
  pub readonly wait: AskedWait? = none,  // from the latest reply, and part of every save
}

// A relative path would give each working folder a history of its own.
pub fn state_folder() -> Path {
  if_absolute(settings.path("XDG_STATE_HOME/asteroid-planner"))
    else if_absolute(settings.path("LOCALAPPDATA/asteroid-planner"))
    else if_absolute(settings.path("HOME/.local/state/asteroid-planner"))
    else fail settings.invalid("HOME", "it isn't set to an absolute path")
}

fn if_absolute(take path: Path?) -> Path? {
  if path is some(given) and given.display().starts_with("/") { path } else { none }
}

// Waits for any other run that's using this server.
pub fn History.open(folder: Path, server: Str) -> History {
  io.make_folders(folder)
  lock = io.lock("{folder}/{server}.lock")
  file: Path = "{folder}/{server}.json"
  contents = io.read(file) catch io.Error { reason: :missing, .. } {
    return History { file, lock, arrivals: [] }
  }

  saved = json.decode_saved<Saved>(contents) catch _ { fail Damaged { file: "{file}" } }
  History { file, lock, arrivals: saved.arrivals.sorted(), wait: saved.wait }
}

// Saves a request that's about to be sent, as though it will arrive at `latest`. That stands if the
// run is killed before it can `record` the request.
pub fn History.reserve(self, latest: Moment) { @save(@arrivals + [latest]) }

// Saves the latest reply's wait at once, since the run may be killed before it can `record` the
// request. That request stays reserved, as though it will arrive at `latest`. A reply with no wait
// has nothing to save until then.
pub fn History.save_wait(edit self, wait: AskedWait?, latest: Moment) {
  @wait = wait
  if wait is not none { @reserve(latest) }
}

// Saves a request that has arrived by `now`. It forgets those that are a `window` older, unless
// they're among the newest.
pub fn History.record(edit self, now: Moment, window: Duration) {
  claim @arrivals.has(now)
  claim every arrival in old @arrivals {
    if now - arrival < window { @arrivals.has(arrival) }
  }

  // A later run needs as many of the newest as its limit allows, whatever its window.
  claim every i, arrival in old @arrivals {
    if i >= old @arrivals.size - 10_000 { @arrivals.has(arrival) }
  }

  var forgotten = 0
  while @arrivals.size - forgotten > always_kept and now - @arrivals[forgotten] >= window {
    forgotten += 1
  }

  @arrivals.remove_range(0, forgotten)
  @arrivals.push(now)
  @save(@arrivals)
}

// Brings back to `now` any arrival or start of a wait that's later, as it is after the clock has
// been set back. That's saved, or runs that stop without a request would each find it as recent as
// ever.
pub fn History.limit_to(edit self, now: Moment) {
  var has_changed = @arrivals.any(arrival => arrival > now)
  for edit arrival in @arrivals { arrival = min(arrival, now) }
  if @wait is some(wait) and wait.asked_at > now {
    @wait = AskedWait { ..wait, asked_at: now, until: now + (wait.until - wait.asked_at) }
    has_changed = true
  }

  if has_changed { @save(@arrivals) }
}

fn History.save(self, arrivals: [Moment]) {
  io.save(@file, json.encode(Saved { arrivals, wait: @wait }))
}
