// The windows in which a target can be observed.
import ./intervals { Interval, runs }
import ./limits { Limits, Sight }
import ./night { Night }
import ./spans { Span }
import ./tracks { Track }

// Returns none for a minute that wasn't refined.
pub fn sight_at(track: Track, night: Night, minute: Int) -> Sight? {
  require 0 <= minute < track.minutes.size and minute < night.minutes.size
  claim (result is none) == (track.minutes[minute] is :unrefined(_))

  :checked(span) = track.minutes[minute] else return none
  Sight.of(span, track.tolerance, minute, night.minutes[minute])
}

pub fn windows(track: Track, night: Night, limits: Limits) -> List<Interval> {
  require track.minutes.size == night.minutes.size

  // Every scheduled minute keeps to each limit.
  claim every window in result {
    window.end <= night.minutes.size and every minute in window.start..window.end {
      sight_at(track, night, minute) is some(sight)
        and sight.worst_airmass() <= limits.max_airmass
        and sight.worst_moon_separation() >= limits.min_moon_separation
        and every obstacle in limits.horizon { not obstacle.may_hide(sight) }
    }
  }

  // Nobody is sent to a position that wasn't checked.
  claim every window in result {
    every minute in window.start..window.end {
      track.minutes[minute] is :checked(span)
        and span.interval.has(minute)
        and span.miss() <= track.tolerance
    }
  }

  // No minute that could be used is left out. This doesn't call `allow`, so that it would notice
  // if that refused too much.
  claim every minute in 0..night.minutes.size {
    if sight_at(track, night, minute) is some(sight)
        and sight.worst_airmass() <= limits.max_airmass
        and sight.worst_moon_separation() >= limits.min_moon_separation
        and not limits.horizon.any(obstacle => obstacle.may_hide(sight)) {
      any window in result { window.has(minute) }
    }
  }

  runs(List.filled_by(night.minutes.size, minute => {
    sight_at(track, night, minute) is some(sight) and limits.allow(sight)
  }))
}

// The minute's position passed the midpoint check, and it keeps to each limit. This doesn't call
// `allow`, so that a claim would notice a slip there.
pub spec fn is_usable(track: Track, night: Night, limits: Limits, minute: Int) -> Bool {
  0 <= minute < track.minutes.size
    and minute < night.minutes.size
    and track.minutes[minute] is :checked(span)
    and span.interval.has(minute)
    and span.miss() <= track.tolerance
    and sight_at(track, night, minute) is some(sight)
    and sight.worst_airmass() <= limits.max_airmass
    and sight.worst_moon_separation() >= limits.min_moon_separation
    and every obstacle in limits.horizon { not obstacle.may_hide(sight) }
}

pub data Target { name: Text, track: Track, windows: List<Interval> }

// The windows have every minute in which the target can be observed, and no others.
pub spec fn Target.is_scheduled_by(self, night: Night, limits: Limits) -> Bool {
  opaque

  (every window in @windows {
    every minute in window.start..window.end { is_usable(@track, night, limits, minute) }
  })
    and every minute in 0..night.minutes.size {
      if is_usable(@track, night, limits, minute) {
        any window in @windows { window.has(minute) }
      }
    }
}

pub fn Target.new(name: Str, take track: Track, night: Night, limits: Limits) -> Target {
  require track.minutes.size == night.minutes.size
  claim result.is_scheduled_by(night, limits)
  claim result.name == name and identical(result.track, track)

  Target { name, windows: windows(track, night, limits), track }
}

// Estimates how many of a span's minutes would be scheduled if it were refined. It's only a guide
// to where requests are best spent.
pub fn promising_minutes(span: Span, night: Night, limits: Limits) -> Size {
  var count: Size = 0
  for minute in span.interval.start..min(span.interval.end, night.minutes.size) {
    if limits.allow(Sight.of(span, 0.0, minute, night.minutes[minute])) { count += 1 }
  }

  count
}
