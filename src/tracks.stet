// What's known of one target's position in each minute of a night.
import ./equatorial { Position }
import ./grids { Grid }
import ./intervals { Interval }
import ./replies { Reply, agree }
import ./spans { Span }

// Why a span wasn't refined.
pub table Reason | message: Str {
  not_fetched    | "it hasn't been fetched"
  not_needed     | "the order doesn't need it"
  out_of_budget  | "the request budget ran out"
  too_fast       | "even one-minute spans exceed the tolerance"
  unknown_target | "the server doesn't know this target"
  rejected       | "the server rejected the request"
  bad_reply      | "the server's reply wasn't the positions that were asked for"
  revised        | "the server changed its positions"
  no_answer      | "the server failed to answer"
  unreachable    | "the server couldn't be reached"
  throttled      | "the server is refusing more requests"
  limit_used_up  | "the server's limit is used up"
  unrecorded     | "the history of requests couldn't be saved"
}

pub type Coverage = checked(Frozen<Span>) | unrefined(Reason)

// `tolerance` is in degrees. `replies` has all that the server has said of the target, in order.
pub type Track {
  pub readonly tolerance: F64,
  pub readonly minutes: List<Coverage>,
  replies: List<Frozen<Reply>> = [],
  is_revised: Bool = false,
}
  // A minute only has a position if it's inside a span that passed the midpoint check.
  claim every minute, coverage in @minutes {
    if coverage is :checked(span) { span.interval.has(minute) and span.miss() <= @tolerance }
  }

  // No minute has a position once any two replies have put the target in two places.
  claim @is_revised == not all_agree(@replies, @tolerance)
  claim if @is_revised {
    every coverage in @minutes { coverage is :unrefined(_) }
  }

spec fn all_agree(replies: [Frozen<Reply>], tolerance: F64) -> Bool {
  opaque

  every later in 0..replies.size {
    every earlier in 0..later { agree(replies[earlier], replies[later], tolerance) }
  }
}

pub fn Track.new(minute_count: Size, tolerance: F64) -> Track {
  Track { tolerance, minutes: List.filled(minute_count, Coverage.unrefined(:not_fetched)) }
}

// What a fetch did to a track. All that was known of the minutes in `replaced` is out of date.
// `rough` has the spans among them that failed the midpoint check, and could be fetched again.
pub data Update { replaced: Interval, rough: List<Span> = [] }

// It only touches the grid's minutes, unless the server has changed its positions.
spec fn Update.is_for(self, grid: Grid, before: Track, after: Track) -> Bool {
  (after.is_revised or (@replaced.start == grid.start and @replaced.end == grid.end()))
    and after.minutes.size == before.minutes.size
    and (every minute, coverage in after.minutes {
      @replaced.has(minute) or coverage == before.minutes[minute]
    })
    and every span in @rough {
      grid.start <= span.interval.start and span.interval.end <= grid.end()
    }
}

// Fetches a grid's positions into the track, unless the target has been given up.
pub fn Track.fetch(edit self, grid: Grid, fetch: fn() -> List<Position> fails Reason) -> Update {
  claim @minutes.size == old @minutes.size and identical(@tolerance, old @tolerance)
  claim result.is_for(grid, old self, self)
  claim if (old self).needs_every_minute() { @needs_every_minute() }

  if @is_revised { return Update { replaced: grid.interval() } }
  positions = fetch() catch reason {
    @give_up(grid.interval(), reason)
    return Update { replaced: grid.interval() }
  }

  @add_reply(Reply { grid, positions })
}

// Takes a reply's spans, or gives up the whole night if it contradicts an earlier reply. Every one
// counts, since two may each be within the tolerance of a third, but not of each other.
fn Track.add_reply(edit self, take reply: Reply) -> Update {
  require not @is_revised
  claim @minutes.size == old @minutes.size and identical(@tolerance, old @tolerance)
  claim @replies == old @replies + [Frozen.of(reply)]
  claim if (old self).needs_every_minute() { @needs_every_minute() }
  claim result.is_for(reply.grid, old self, self)

  kept = Frozen.of(reply)
  @is_revised = @replies.any(earlier => kept.contradicts(earlier, @tolerance))
  @replies.push(kept)
  if @is_revised {
    @minutes = List.filled(@minutes.size, Coverage.unrefined(:revised))
    return Update { replaced: Interval { start: 0, end: @minutes.size } }
  }

  var rough = List<Span>()
  for span in kept.grid.split(kept.positions) {
    if span.interval.start >= @minutes.size or @accept(span) { continue }
    if span.interval.length() == 1 { @give_up(span.interval, :too_fast) } else { rough.push(span) }
  }

  Update { replaced: kept.grid.interval(), rough }
}

// Takes the span's positions if it passes the midpoint check, and returns whether it did. The
// night's last span may go on past dawn.
pub fn Track.accept(edit self, span: Span) -> Bool {
  require not @is_revised
  claim result == (span.miss() <= @tolerance)

  passes = span.miss() <= @tolerance
  if passes {
    kept = Frozen.of(span)
    for minute in span.interval.start..min(span.interval.end, @minutes.size) {
      @minutes[minute] = :checked(kept)
    }
  }

  passes
}

pub fn Track.give_up(edit self, interval: Interval, reason: Reason) {
  claim @minutes.size == old @minutes.size and identical(@tolerance, old @tolerance)
  claim every minute, coverage in @minutes {
    coverage
      == if interval.has(minute) { Coverage.unrefined(reason) } else { (old @minutes)[minute] }
  }

  for minute in interval.start..min(interval.end, @minutes.size) {
    @minutes[minute] = :unrefined(reason)
  }
}

// Returns true if a span couldn't be refined, as opposed to one that nothing needed.
pub fn Track.has_failed_span(self) -> Bool {
  @minutes.any(coverage => coverage is :unrefined(reason) and reason is not :not_needed)
}

// No minute was left unrefined just because nothing needed it.
pub spec fn Track.needs_every_minute(self) -> Bool {
  every coverage in @minutes { coverage is not :unrefined(:not_needed) }
}

pub data Gap { interval: Interval, reason: Reason }

// Returns the unrefined spans, with neighbors joined if they have the same reason.
pub fn Track.gaps(self) -> List<Gap> {
  claim every minute, coverage in @minutes {
    if coverage is :unrefined(reason) {
      any gap in result { gap.interval.has(minute) and gap.reason == reason }
    }
  }

  claim every gap in result {
    gap.interval.end <= @minutes.size
      and every minute in gap.interval.start..gap.interval.end { @minutes[minute] is :unrefined(_) }
  }

  claim result.is_empty() == every coverage in @minutes { coverage is :checked(_) }

  var gaps = List<Gap>()
  for minute, coverage in @minutes {
    :unrefined(reason) = coverage else continue
    last = gaps.size - 1
    if last >= 0 and gaps[last].interval.end == minute and gaps[last].reason == reason {
      gaps[last].interval.end = minute + 1
    } else {
      gaps.push(Gap { interval: Interval { start: minute, end: minute + 1 }, reason })
    }
  }

  gaps
}
