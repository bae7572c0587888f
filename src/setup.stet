// The observer's setup file, which README.md describes.
import json { Json }
import system
import ./frames { Site }
import ./grids { SpanMinutes }
import ./limits { Limits }
import ./order { BlockMinutes, SlewMinutes }
import ./pacing { RateLimit, RequestCount }

pub type WindowSeconds = Int where 1 <= it <= 365 * 86_400
pub type Tolerance = F64 where 0.0 < it <= F64.max_value(), "must be more than 0"
pub type TargetName = Text where is_name(it), "must not be blank, or have control characters"

// A target is listed by its name alone, or with the length of its block.
pub type Entry = plain(TargetName) | timed(TimedEntry)
pub data TimedEntry { name: TargetName, minutes: BlockMinutes }

pub Entry is Json { tag = :untagged }

pub fn Entry.name(self) -> Str {
  match self {
    :plain(name) => name
    :timed(entry) => entry.name
  }
}

// They're in order of priority.
pub type Entries = List<Entry>
  where not it.is_empty() and Set.of(it.map(entry => entry.name())).size == it.size,
    "must have one or more names, with no repeats"

fn is_name(text: Str) -> Bool {
  not text.is_blank() and not text.char_list().any(c => c.is_unsafe_to_print())
}

// The server allows `max_requests` in any `window_seconds`, and one run may make `budget` in all.
pub data Server is Json { max_requests: RequestCount, window_seconds: WindowSeconds, budget: Size }

pub fn Server.rate_limit(self) -> RateLimit {
  RateLimit { max_requests: @max_requests, window: 1s * @window_seconds }
}

pub data Setup is Json {
  site: Site,
  limits: Limits,
  targets: Entries,
  server: Server,
  step_minutes: SpanMinutes = 60,
  tolerance_arcsec: Tolerance = 10.0,
  block_minutes: BlockMinutes = 20,
  slew_minutes: SlewMinutes = 2,
}

pub fn Setup.block_lengths(self) -> List<BlockMinutes> {
  claim result.size == @targets.size
  claim every i, entry in @targets {
    result[i] == if entry is :timed(timed) { timed.minutes } else { @block_minutes }
  }

  @targets.map(entry => match entry {
    :plain(_) => @block_minutes
    :timed(timed) => timed.minutes
  })
}

// What's wrong with a setup. A json.Error would hide an unknown name when it's reported, in case
// that were private, but here the person who reads it wrote the file.
pub data Mistake { message: Text }

pub Mistake is Shown {
  fn text(self) -> LogLine { system.unquoted_line(@message) }
}

// A misspelled name is an error, since it could otherwise drop a limit without a word.
pub fn Setup.parse(source: [u8]) -> Setup {
  json.decode_strict<Setup>(source, accepts_non_finite: false) catch e {
    fail Mistake { message: e.public_message() }
  }
}
