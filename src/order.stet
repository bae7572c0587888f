// Shares one telescope's night among targets, by giving each an unbroken block.
//
// A new block goes in at one of the places of a sequence, where place i is just before block i. For
// each place, there's a table of the least airmass before it and after it, by the time that it's
// reached. So one pass over the tables tries every way that the other blocks could slide.
import ./intervals { Interval }

pub type BlockMinutes = Int where 1 <= it <= 24 * 60
pub type SlewMinutes = Int where 0 <= it <= 24 * 60

// A minute's airmass, in billionths. Whole numbers add up to the same in any order, so a tie is
// exact.
pub type Cost = Int where 0 <= it <= max_cost
pub const max_cost = 1_000_000 * 1_000_000_000

// What a target asks of the night. `totals` has the cost of its block at each start where that
// fits.
pub type Wish { pub readonly length: BlockMinutes, totals: List<Int?> }

// `costs` has none for each minute that the target can't use.
pub fn Wish.new(length: BlockMinutes, costs: [Cost?]) -> Wish {
  var totals = List<Int?>.filled(costs.size, none), total = 0, usable_from = 0
  for minute, entry in costs {
    some(cost) = entry else {
      total = 0
      usable_from = minute + 1
      continue
    }

    total += cost
    start = minute + 1 - length
    if start >= usable_from {
      totals[start] = total
      total -= costs[start] else panic("it was added")
    }
  }

  Wish { length, totals }
}

fn Wish.fits_at(self, start: Int) -> Bool {
  0 <= start < @totals.size and @totals[start] is not none
}

pub fn Wish.fits_alone(self) -> Bool { @totals.any(total => total is not none) }

// `target` is an index of the wishes.
pub data Block { target: Size, interval: Interval }

// Takes the targets in turn, and gives each a block if it fits among those that are already there.
// Returns the blocks in time order.
pub fn arrange(wishes: [Wish], slew: SlewMinutes, minute_count: Size) -> List<Block> {
  var sequence = List<Size>(), places = places_in(sequence, wishes, slew, minute_count)
  for target, wish in wishes {
    place = best_place(places, wish, slew) else continue
    sequence.insert(place, target)
    places = places_in(sequence, wishes, slew, minute_count)
  }

  timetable(sequence, wishes, slew, places)
}

// The blocks before a place can leave the telescope ready by `earliest`, and those after it can
// wait until `latest`. The tables have an entry for each minute from one to the other, inclusive.
type Place {
  earliest: Int,
  latest: Int,
  before: List<Int> = [],  // the least cost of the earlier blocks, if it's ready by then
  after: List<Int> = [],   // the least cost of the later blocks, if none starts until then
}

fn places_in(
  sequence: [Size],
  wishes: [Wish],
  slew: SlewMinutes,
  minute_count: Size,
) -> List<Place> {
  // The last block needs no time to slew before dawn.
  var places = List.filled(sequence.size + 1, Place { earliest: 0, latest: minute_count + slew })
  for i, target in sequence {
    wish = wishes[target]
    places[i + 1].earliest = wish.first_start(places[i].earliest) + wish.length + slew
  }

  for i, target in reverse sequence {
    wish = wishes[target]
    places[i].latest = wish.last_start(places[i + 1].latest - slew - wish.length)
  }

  places[0].before = List.filled(places[0].width(), 0)
  for i, target in sequence {
    places[i + 1].before = costs_before(places[i + 1], places[i], wishes[target], slew)
  }

  places[sequence.size].after = List.filled(places[sequence.size].width(), 0)
  for i, target in reverse sequence {
    places[i].after = costs_after(places[i], places[i + 1], wishes[target], slew)
  }

  places
}

fn Place.width(self) -> Int { @latest - @earliest + 1 }

fn Wish.first_start(self, from: Int) -> Int {
  for start in from..@totals.size {
    if @fits_at(start) { return start }
  }

  panic("each block in the sequence fits")
}

fn Wish.last_start(self, until: Int) -> Int {
  for start in reverse 0..until + 1 {
    if @fits_at(start) { return start }
  }

  panic("each block in the sequence fits")
}

// `wish` is for the block between the two places.
fn costs_before(place: Place, previous: Place, wish: Wish, slew: SlewMinutes) -> List<Int> {
  var costs = List.filled(place.width(), 0), least = Int.max_value()
  for i in 0..costs.size {
    start = place.earliest + i - slew - wish.length
    if wish.totals[start] is some(total) {
      least = min(least, previous.before[start - previous.earliest] + total)
    }

    costs[i] = least
  }

  costs
}

fn costs_after(place: Place, next: Place, wish: Wish, slew: SlewMinutes) -> List<Int> {
  var costs = List.filled(place.width(), 0), least = Int.max_value()
  for i in reverse 0..costs.size {
    start = place.earliest + i
    if wish.totals[start] is some(total) {
      least = min(least, total + next.after[start + wish.length + slew - next.earliest])
    }

    costs[i] = least
  }

  costs
}

// Returns the place where a new block makes the whole night cost least, and the later in a tie.
fn best_place(places: [Place], wish: Wish, slew: SlewMinutes) -> Size? {
  var best: Size? = none, least = 0
  for at, place in places {
    for i in 0..place.width() - wish.length - slew {
      total = wish.totals[place.earliest + i] else continue
      cost = place.before[i] + total + place.after[i + wish.length + slew]
      if best is none or cost <= least {
        best = at
        least = cost
      }
    }
  }

  best
}

fn timetable(sequence: [Size], wishes: [Wish], slew: SlewMinutes, places: [Place]) -> List<Block> {
  var blocks = List<Block>(), ready = 0
  for i, target in sequence {
    wish = wishes[target]
    start = best_start(ready, places[i], places[i + 1], wish, slew)
    blocks.push(Block { target, interval: Interval { start, end: start + wish.length } })
    ready = start + wish.length + slew
  }

  blocks
}

// Returns the first start from `ready` on at which this block and the later ones cost least.
fn best_start(ready: Int, place: Place, next: Place, wish: Wish, slew: SlewMinutes) -> Int {
  for start in ready..=place.latest {
    total = wish.totals[start] else continue
    cost = total + next.after[start + wish.length + slew - next.earliest]
    if cost == place.after[ready - place.earliest] { return start }
  }

  panic("some start has the least cost")
}
