// Decides what to fetch for an order of work: each target's whole night in coarse spans, and then
// only the spans that a block is on.
import ./equatorial { Position }
import ./limits { Limits, Sight }
import ./night { Night }
import ./order { Block, BlockMinutes, Cost, SlewMinutes, Wish, max_cost }
import ./refinement { Grid, SpanMinutes }
import ./schedule
import ./spans { Span }
import ./tracks { Reason, Track }

// Why a target has no block.
pub type Omission = no_room | positions_missing | no_window(BlockMinutes)

// The blocks are in time order, and the targets that were left out are in the setup's.
pub data Agenda { blocks: List<Block>, left_out: List<(Size, Omission)> }

// What's known so far of one target. `rough` has the spans that failed the midpoint check and could
// be fetched again. They have costs too, going by the positions that they have.
type Prospect { track: Track, rough: List<Span> = [], costs: List<Cost?> }

// Returns none for a minute that breaks a limit.
fn cost_of(sight: Sight, limits: Limits) -> Cost? {
  if not limits.allow(sight) { return none }

  // There's no bound on the airmass at the very horizon.
  (sight.worst_airmass() * 1e9).round().to_int_clamped(0, max_cost)
}

fn Prospect.fetch(
  edit self,
  grid: Grid,
  night: Night,
  limits: Limits,
  fetch: fn() -> List<Position> fails Reason,
) {
  rough = refinement.fetch_into(edit @track, grid, fetch)
  for span in rough { @track.give_up(span.interval, :not_needed) }

  for minute in grid.start..min(grid.end(), @costs.size) {
    sight = schedule.sight_at(@track, night, minute)
    @costs[minute] = if sight is some(checked) { cost_of(checked, limits) } else { none }
  }

  for span in rough {
    for minute in span.interval.start..min(span.interval.end, @costs.size) {
      sight = Sight.of(span, @track.tolerance, minute, night.minutes[minute])
      @costs[minute] = cost_of(sight, limits)
    }
  }

  @rough.extend(rough)
}

// Returns a finer grid for the rough span that has this minute, which is then no longer rough.
fn Prospect.take_grid(edit self, minute: Int) -> Grid {
  at = @rough.find_where(span => span.interval.has(minute))
    else panic("an unchecked minute only has a cost if it's in a rough span")
  span = @rough.swap_remove(at)
  refinement.finer_grid(span.interval, span.miss(), @track.tolerance)
}

// Returns the first-listed target whose block has an unchecked minute, and the earliest of those.
fn first_unchecked(blocks: [Block], prospects: [Prospect]) -> (Size, Size)? {
  for block in blocks.sorted_by(block => block.target) {
    for minute in block.interval.start..block.interval.end {
      if prospects[block.target].track.minutes[minute] is :unrefined(_) {
        return (block.target, minute)
      }
    }
  }

  none
}

fn omission(wish: Wish, track: Track) -> Omission {
  if wish.fits_alone() {
    :no_room
  } else if track.has_failed_span() {
    :positions_missing
  } else {
    :no_window(wish.length)
  }
}

// Returns a track for each target, and their order. `lengths` has the length of each one's block.
// `fetch` is given a target's index, and returns its position at each of a grid's samples.
pub fn settle(
  lengths: [BlockMinutes],
  slew: SlewMinutes,
  night: Night,
  limits: Limits,
  step: SpanMinutes,
  tolerance: F64,
  fetch: fn(Size, Grid) -> List<Position> fails Reason,
) -> (List<Track>, Agenda) {
  require night.minutes.size > 0

  minute_count = night.minutes.size
  var prospects = List<Prospect>(), wishes = List<Wish>()
  coarse = refinement.coarse_grid(minute_count, step)
  for target, length in lengths {
    var prospect = Prospect {
      track: Track.new(minute_count, tolerance),
      costs: List.filled(minute_count, none),
    }

    prospect.fetch(coarse, night, limits, () => fetch(target, coarse))
    wishes.push(Wish(length, prospect.costs))
    prospects.push(prospect)
  }

  // Each round replaces a rough span with shorter ones or none, so this ends.
  var blocks = order.arrange(wishes, slew, minute_count)
  while first_unchecked(blocks, prospects) is some((target, minute)) {
    edit prospect = prospects[target]
    grid = prospect.take_grid(minute)
    prospect.fetch(grid, night, limits, () => fetch(target, grid))
    wishes[target] = Wish(lengths[target], prospect.costs)
    blocks = order.arrange(wishes, slew, minute_count)
  }

  var left_out = List<(Size, Omission)>()
  for target, wish in wishes {
    if not blocks.any(block => block.target == target) {
      left_out.push((target, omission(wish, prospects[target].track)))
    }
  }

  (prospects.map(prospect => prospect.track), Agenda { blocks, left_out })
}
