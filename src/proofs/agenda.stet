// Why the costs that the order goes by are those of the final tracks.
part of agenda

// A checked minute's cost isn't left over from the positions that it had before.
spec fn is_fresh(
  cost: Cost?,
  coverage: Coverage,
  tolerance: F64,
  minute: Int,
  sky: Sky,
  limits: Limits,
) -> Bool {
  opaque

  if coverage is :checked(span) {
    Sight.of(span, tolerance, minute, sky) returns _
      and (cost is not none) == limits.allow(Sight.of(span, tolerance, minute, sky))
  }
}

spec fn Prospect.is_current_outside(
  self,
  start: Int,
  end: Int,
  night: Night,
  limits: Limits,
) -> Bool {
  skies = night.minutes
  @track.minutes.size == skies.size and @costs.size == skies.size and every minute, cost in @costs {
    start <= minute < end
      or is_fresh(cost, @track.minutes[minute], @track.tolerance, minute, skies[minute], limits)
  }
}

spec fn Prospect.is_current(self, night: Night, limits: Limits) -> Bool {
  @is_current_outside(0, 0, night, limits)
}

spec fn are_in_step(
  prospects: [Prospect],
  wishes: [Wish],
  lengths: [BlockMinutes],
  night: Night,
  limits: Limits,
  tolerance: F64,
) -> Bool {
  wishes.size == prospects.size
    and prospects.size <= lengths.size
    and every target, prospect in prospects {
      prospect.is_current(night, limits)
        and identical(prospect.track.tolerance, tolerance)
        and wishes[target].length == lengths[target]
        and wishes[target].fits_just_in(prospect.costs)
    }
}

spec fn is_on_checked(block: Block, track: Track) -> Bool {
  every minute in block.interval.start..block.interval.end {
    minute < track.minutes.size and track.minutes[minute] is :checked(_)
  }
}

spec fn is_on_usable(block: Block, track: Track, night: Night, limits: Limits) -> Bool {
  every minute in block.interval.start..block.interval.end {
    schedule.is_usable(track, night, limits, minute)
  }
}

proof fn cost_means_usable(cost: Cost?, track: Track, night: Night, limits: Limits, minute: Int) {
  require 0 <= minute < night.minutes.size and track.minutes.size == night.minutes.size
  require is_fresh(
    cost,
    track.minutes[minute],
    track.tolerance,
    minute,
    night.minutes[minute],
    limits,
  )
  require track.minutes[minute] is :checked(_)
  claim (cost is not none) == schedule.is_usable(track, night, limits, minute)

  if track.minutes[minute] is :checked(span) {
    prove Sight.of(span, track.tolerance, minute, night.minutes[minute]) returns _
    prove span.interval.has(minute) and span.miss() <= track.tolerance
    if Sight.of(span, track.tolerance, minute, night.minutes[minute]) returns sight {
      prove (cost is not none) == limits.allow(sight)
      prove schedule.sight_at(track, night, minute) is some(seen) and identical(seen, sight)
      if limits.allow(sight) {
        prove sight.worst_airmass() <= limits.max_airmass
        prove sight.worst_moon_separation() >= limits.min_moon_separation
        prove schedule.is_usable(track, night, limits, minute)
      }
    }
  }
}

// On checked minutes, a wish fits just where the target can be observed.
spec fn fits_where_usable(wish: Wish, track: Track, night: Night, limits: Limits) -> Bool {
  track.minutes.size == night.minutes.size and every block: Block {
    if block.interval.end == block.interval.start + wish.length {
      is_on_usable(block, track, night, limits)
        == (is_on_checked(block, track) and wish.fits_at(block.interval.start))
    }
  }
}

proof fn wish_is_usable(prospect: Prospect, wish: Wish, night: Night, limits: Limits) {
  require prospect.is_current(night, limits) and wish.fits_just_in(prospect.costs)
  claim fits_where_usable(wish, prospect.track, night, limits)

  prove every minute, cost in prospect.costs {
    if prospect.track.minutes[minute] is :checked(_) {
      (cost is not none) == schedule.is_usable(prospect.track, night, limits, minute)
    }
  } by {
    cost_means_usable(cost, prospect.track, night, limits, minute)
  }

  prove every block: Block {
    if block.interval.end == block.interval.start + wish.length
        and is_on_usable(block, prospect.track, night, limits) {
      wish.fits_at(block.interval.start)
    }
  } by {
    prove schedule.is_usable(prospect.track, night, limits, block.interval.end - 1)
    prove every minute in block.interval.start..block.interval.end {
      prospect.costs[minute] is not none
    }
  }
}

spec fn all_fit_where_usable(
  wishes: [Wish],
  tracks: [Track],
  lengths: [BlockMinutes],
  night: Night,
  limits: Limits,
) -> Bool {
  wishes.size == tracks.size and lengths.size == tracks.size and every target, wish in wishes {
    wish.length == lengths[target] and fits_where_usable(wish, tracks[target], night, limits)
  }
}

proof fn wishes_are_usable(
  prospects: [Prospect],
  tracks: [Track],
  wishes: [Wish],
  lengths: [BlockMinutes],
  night: Night,
  limits: Limits,
  tolerance: F64,
) {
  require are_in_step(prospects, wishes, lengths, night, limits, tolerance)
  require tracks.size == prospects.size and lengths.size == prospects.size
  require every target, track in tracks { identical(track, prospects[target].track) }
  claim all_fit_where_usable(wishes, tracks, lengths, night, limits)

  prove every target, wish in wishes { fits_where_usable(wish, tracks[target], night, limits) } by {
    wish_is_usable(prospects[target], wish, night, limits)
  }
}

proof fn blocks_are_workable(
  blocks: [Block],
  tracks: [Track],
  wishes: [Wish],
  lengths: [BlockMinutes],
  slew: Int,
  night: Night,
  limits: Limits,
) {
  require all_fit_where_usable(wishes, tracks, lengths, night, limits)
    and order.are_apart(blocks, slew)
  require every block in blocks {
    block.is_wished(wishes) and is_on_checked(block, tracks[block.target])
  }

  claim is_workable(blocks, tracks, lengths, slew, night, limits)
}

proof fn workable_is_timetable(
  tracks: [Track],
  wishes: [Wish],
  lengths: [BlockMinutes],
  slew: Int,
  night: Night,
  limits: Limits,
) {
  require all_fit_where_usable(wishes, tracks, lengths, night, limits)
  claim every other: [Block] {
    if is_workable(other, tracks, lengths, slew, night, limits) {
      order.is_timetable(other, wishes, slew, night.minutes.size)
    }
  }
}
