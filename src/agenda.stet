// Decides what to fetch for an order of work: each target's whole night in coarse spans, and then
// only the spans that a block is on.
part proofs/agenda

import ./equatorial { Position }
import ./grids { Grid, SpanMinutes }
import ./limits { Limits, Sight }
import ./night { Night, Sky }
import ./order { Block, BlockMinutes, Cost, SlewMinutes, Wish, max_cost }
import ./refinement
import ./schedule
import ./spans { Span }
import ./tracks { Coverage, Reason, Track, Update }

// Why a target has no block.
pub type Omission = no_room(Basis) | positions_missing | no_window(BlockMinutes, Basis)

// Whether a reason rests on a night that was all checked, or is only a guess.
pub type Basis = checked | unchecked

// The blocks are in time order, and the targets that were left out are in the setup's.
pub data Agenda { blocks: List<Block>, left_out: List<(Size, Omission)> }

// One telescope can follow these blocks. Each is as long as was asked, and every minute of it keeps
// to the limits on a position that was checked.
spec fn is_workable(
  blocks: [Block],
  tracks: [Track],
  lengths: [BlockMinutes],
  slew: Int,
  night: Night,
  limits: Limits,
) -> Bool {
  order.are_apart(blocks, slew) and every block in blocks {
    block.target < tracks.size
      and block.target < lengths.size
      and block.interval.end - block.interval.start == lengths[block.target]
      and every minute in block.interval.start..block.interval.end {
        schedule.is_usable(tracks[block.target], night, limits, minute)
      }
  }
}

// The blocks are workable, and no workable ones make room for a target that was left out. Each
// target either has one block, or is listed as left out.
pub spec fn Agenda.is_right_for(
  self,
  tracks: [Track],
  lengths: [BlockMinutes],
  slew: Int,
  night: Night,
  limits: Limits,
) -> Bool {
  opaque

  sequence = order.sequence_of(@blocks)
  is_workable(@blocks, tracks, lengths, slew, night, limits)
    and (every other: [Block], at: Int {
      if is_workable(other, tracks, lengths, slew, night, limits)
          and order.makes_room(other, at, @blocks) {
        sequence.has(other[at].target)
      }
    })
    and order.has_no_repeats(sequence)
    and every target in 0..tracks.size {
      sequence.has(target) != @left_out.any(((listed, _)) => listed == target)
    }
}

// What's known so far of one target. `rough` has the spans that failed the midpoint check and could
// be fetched again. They have costs too, going by the positions that they have.
type Prospect { track: Track, rough: List<Span> = [], costs: List<Cost?> }

// Returns none for a minute that breaks a limit.
fn cost_of(span: Span, tolerance: F64, minute: Int, sky: Sky, limits: Limits) -> Cost? {
  sight = Sight.of(span, tolerance, minute, sky)
  if not limits.allow(sight) { return none }

  // There's no bound on the airmass at the very horizon.
  (sight.worst_airmass() * 1e9).round().to_int_clamped(0, max_cost)
}

fn Prospect.fetch(
  edit self,
  grid: Grid,
  night: Night,
  limits: Limits,
  fetch: fn() -> List<Position> fails Reason,
) {
  proved require @is_current(night, limits)
  claim @is_current(night, limits) and identical(@track.tolerance, old @track.tolerance)

  update = @track.fetch(grid, fetch)
  @catch_up(update, night, limits)
}

// Brings the rough spans and the costs up to date with the track.
fn Prospect.catch_up(edit self, update: Update, night: Night, limits: Limits) {
  proved require @is_current_outside(update.replaced.start, update.replaced.end, night, limits)
  claim @is_current(night, limits) and identical(@track.tolerance, old @track.tolerance)

  Update { replaced, rough } = update
  @rough.retain(span => not replaced.has(span.interval.start))
  @update_costs(replaced.start, replaced.end, night, limits)
  for span in rough { @put_off(span, night, limits) }
}

// Works out the costs again from `start` up to `end`, by the checked positions alone.
fn Prospect.update_costs(edit self, start: Size, end: Int, night: Night, limits: Limits) {
  proved require @is_current_outside(start, end, night, limits)
  claim @is_current(night, limits) and identical(@track, old @track)

  for minute in start..min(end, @costs.size) {
    invariant @is_current_outside(minute, end, night, limits)

    @costs[minute] = match @track.minutes[minute] {
      :checked(span) => cost_of(span, @track.tolerance, minute, night.minutes[minute], limits)
      :unrefined(_) => none
    }
  }
}

// Leaves a span that failed the check until a block wants it.
fn Prospect.put_off(edit self, span: Span, night: Night, limits: Limits) {
  proved require @is_current(night, limits)
  claim @is_current(night, limits) and identical(@track.tolerance, old @track.tolerance)

  @rough.push(span)
  @track.give_up(span.interval, :not_needed)
  for minute in span.interval.start..min(span.interval.end, @costs.size) {
    @costs[minute] = cost_of(span, @track.tolerance, minute, night.minutes[minute], limits)
  }
}

// Returns a finer grid for the rough span that has this minute, which is then no longer rough.
fn Prospect.take_grid(edit self, minute: Int) -> Grid {
  claim identical(@track, old @track) and @costs == old @costs

  at = @rough.find_where(span => span.interval.has(minute))
    else panic("an unchecked minute only has a cost if it's in a rough span")
  span = @rough.swap_remove(at)
  refinement.finer_grid(span.interval, span.miss(), @track.tolerance)
}

// Returns the first-listed target whose block has an unchecked minute, and the earliest of those.
fn first_unchecked(blocks: [Block], prospects: [Prospect]) -> (Size, Size)? {
  claim if result is none {
    every block in blocks {
      block.target < prospects.size and is_on_checked(block, prospects[block.target].track)
    }
  }

  for block in blocks.sorted_by(block => block.target) {
    if unchecked_minute(block, prospects[block.target].track) is some(minute) {
      return (block.target, minute)
    }
  }

  none
}

fn unchecked_minute(block: Block, track: Track) -> Size? {
  claim if result is none { is_on_checked(block, track) }

  for minute in block.interval.start..block.interval.end {
    if track.minutes[minute] is :unrefined(_) { return minute }
  }

  none
}

fn left_out_of(blocks: [Block], wishes: [Wish], tracks: [Track]) -> List<(Size, Omission)> {
  claim every target in 0..wishes.size {
    order.sequence_of(blocks).has(target) != result.any(((listed, _)) => listed == target)
  }

  var left_out = List<(Size, Omission)>()
  for target, wish in wishes {
    if not blocks.any(block => block.target == target) {
      left_out.push((target, omission(wish, tracks[target])))
    }
  }

  left_out
}

fn omission(wish: Wish, track: Track) -> Omission {
  basis: Basis = if track.gaps().is_empty() { :checked } else { :unchecked }
  if wish.fits_alone() {
    :no_room(basis)
  } else if track.has_failed_span() {
    :positions_missing
  } else {
    :no_window(wish.length, basis)
  }
}

// Returns a track for each target, and their order. `lengths` has the length of each one's block.
// `fetch` is given a target's index, and returns its position at each of a grid's samples.
pub fn settle(
  lengths: [BlockMinutes],
  slew: SlewMinutes,
  night: Night,
  limits: Limits,
  step: SpanMinutes,
  tolerance: F64,
  fetch: fn(Size, Grid) -> List<Position> fails Reason,
) -> (List<Track>, Agenda) {
  require night.minutes.size > 0
  claim result.0.size == lengths.size
  claim every track in result.0 {
    track.minutes.size == night.minutes.size and identical(track.tolerance, tolerance)
  }

  claim result.1.is_right_for(result.0, lengths, slew, night, limits)

  minute_count = night.minutes.size
  var prospects = List<Prospect>(), wishes = List<Wish>()
  coarse = refinement.coarse_grid(minute_count, step)
  for target, length in lengths {
    invariant prospects.size == target
      and are_in_step(prospects, wishes, lengths, night, limits, tolerance)

    var prospect = Prospect {
      track: Track.new(minute_count, tolerance),
      costs: List.filled(minute_count, none),
    }

    prospect.fetch(coarse, night, limits, () => fetch(target, coarse))
    wishes.push(Wish(length, prospect.costs))
    prospects.push(prospect)
  }

  // Each round replaces a rough span with shorter ones or none, so this ends.
  loop {
    invariant prospects.size == lengths.size
      and are_in_step(prospects, wishes, lengths, night, limits, tolerance)

    blocks = order.arrange(wishes, slew, minute_count)
    (target, minute) = first_unchecked(blocks, prospects) else {
      tracks = prospects.map(prospect => prospect.track)
      proof wishes_are_usable(prospects, tracks, wishes, lengths, night, limits, tolerance)
      proof blocks_are_workable(blocks, tracks, wishes, lengths, slew, night, limits)
      proof workable_is_timetable(tracks, wishes, lengths, slew, night, limits)
      return (tracks, Agenda { left_out: left_out_of(blocks, wishes, tracks), blocks })
    }

    edit prospect = prospects[target]
    grid = prospect.take_grid(minute)
    prospect.fetch(grid, night, limits, () => fetch(target, grid))
    wishes[target] = Wish(lengths[target], prospect.costs)
  }
}
