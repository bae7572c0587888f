// Shares one telescope's night among targets, by giving each an unbroken block.
//
// A new block goes in at one of the places of a sequence, where place i is just before block i. For
// each place, there's a table of the least airmass before it and after it, by the time that it's
// reached. So one pass over the tables tries every way that the other blocks could slide.
part proofs/order

import ./intervals { Interval }

pub type BlockMinutes = Int where 1 <= it <= 24 * 60
pub type SlewMinutes = Int where 0 <= it <= 24 * 60

// A minute's airmass, in billionths. Whole numbers add up to the same in any order, so a tie is
// exact.
pub type Cost = Int where 0 <= it <= max_cost
pub const max_cost = 1_000_000 * 1_000_000_000

// The cost of some of a night's minutes.
type Total = Int where 0 <= it <= max_total
const max_total = 24 * 60 * max_cost

// A Total, or `no_fit`, which is more than any three of those. That keeps branches out of the loops
// that take most of the time.
type BlockTotal = Int where 0 <= it <= no_fit
const no_fit = 3 * max_total + 1

// What a target asks of the night. `totals` has the cost of its block at each start where that
// fits.
pub type Wish { pub readonly length: BlockMinutes, totals: List<BlockTotal> }

// `costs` has none for each minute that the target can't use.
pub fn Wish.new(length: BlockMinutes, costs: [Cost?]) -> Wish {
  claim result.length == length and result.fits_just_in(costs)

  var totals = List<BlockTotal>.filled(costs.size, no_fit), total = 0, usable_from = 0
  for minute, entry in costs {
    invariant usable_from == 0 or costs[usable_from - 1] is none
    invariant every i in usable_from..minute { costs[i] is not none }

    some(cost) = entry else {
      total = 0
      usable_from = minute + 1
      continue
    }

    total += cost
    start = minute + 1 - length
    if start >= usable_from {
      totals[start] = Total(total)
      total -= costs[start] else panic("it was added")
    }
  }

  Wish { length, totals }
}

spec fn has_costs(costs: [Cost?], start: Int, end: Int) -> Bool {
  0 <= start and end <= costs.size and every minute in start..end { costs[minute] is not none }
}

// The block fits wherever all of its minutes have costs, and nowhere else.
pub spec fn Wish.fits_just_in(self, costs: [Cost?]) -> Bool {
  every start: Int { @fits_at(start) == has_costs(costs, start, start + @length) }
}

pub fn Wish.fits_at(self, start: Int) -> Bool {
  0 <= start < @totals.size and @totals[start] <= max_total
}

pub fn Wish.fits_alone(self) -> Bool { @totals.any(total => total <= max_total) }

// `target` is an index of the wishes.
pub data Block { target: Size, interval: Interval }

// The blocks are in time order, with time to slew between any two.
pub spec fn are_apart(blocks: [Block], slew: Int) -> Bool {
  every later in 0..blocks.size {
    every earlier in 0..later {
      blocks[earlier].interval.end + slew <= blocks[later].interval.start
    }
  }
}

pub spec fn Block.is_wished(self, wishes: [Wish]) -> Bool {
  @target < wishes.size
    and @interval.end == @interval.start + wishes[@target].length
    and wishes[@target].fits_at(@interval.start)
}

pub spec fn sequence_of(blocks: [Block]) -> [Size] { blocks.map(block => block.target) }

// Apart from the one at `at`, `blocks` are for the targets in `sequence`, in that sequence.
spec fn extends(blocks: [Block], at: Int, sequence: [Size]) -> Bool {
  blocks.size == sequence.size + 1 and 0 <= at < blocks.size and every i, target in sequence {
    blocks[if i < at { i } else { i + 1 }].target == target
  }
}

// `other` has a block at `at` for some target. The rest are for the targets that are listed before
// that one and have blocks in `blocks`, and are in the same sequence, though at any times.
pub spec fn makes_room(other: [Block], at: Int, blocks: [Block]) -> Bool {
  0 <= at < other.size and extends(other, at, listed_before(other[at].target, sequence_of(blocks)))
}

pub spec fn has_no_repeats(sequence: [Size]) -> Bool {
  every target in sequence { sequence.count_of(target) == 1 }
}

spec fn listed_before(target: Int, sequence: [Size]) -> [Size] {
  sequence.filter(each => each < target)
}

pub spec fn is_timetable(blocks: [Block], wishes: [Wish], slew: Int, minute_count: Int) -> Bool {
  are_apart(blocks, slew) and every block in blocks {
    block.is_wished(wishes) and block.interval.end <= minute_count
  }
}

// Takes the targets in turn, and gives each a block if it fits among those that are already there.
// Returns the blocks in time order.
pub fn arrange(wishes: [Wish], slew: SlewMinutes, minute_count: Size) -> List<Block> {
  claim are_apart(result, slew) and has_no_repeats(sequence_of(result))
  claim every block in result { block.is_wished(wishes) }

  // A target is only left out if there's no way to make room for it.
  claim every other: [Block], at: Int {
    if is_timetable(other, wishes, slew, minute_count) and makes_room(other, at, result) {
      sequence_of(result).has(other[at].target)
    }
  }

  var sequence = List<Size>(), places = places_in(sequence, wishes, slew, minute_count)
  free = List<Total>.filled(minute_count + slew + 1, 0)
  var tables = Tables { before: [free], after: [free] }
  for target, wish in wishes {
    invariant are_bounds(places, sequence, wishes, slew, minute_count)
    invariant has_no_repeats(sequence) and every placed in sequence { placed < target }
    invariant every tried in 0..target {
      sequence.has(tried)
        or has_no_room(tried, listed_before(tried, sequence), wishes, slew, minute_count)
    }

    at = best_place(places, tables, wish, slew) else {
      proof no_place_means_no_room(target, places, sequence, wishes, slew, minute_count)
      continue
    }

    sequence.insert(at, target)
    places = places_in(sequence, wishes, slew, minute_count)
    tables.add_block(at, sequence, wishes, slew, places)
  }

  timetable(sequence, wishes, slew, tables)
}

// The blocks before a place can leave the telescope ready by `earliest`, and those after it can
// wait until `latest`.
data Place { earliest: Int, latest: Int }

fn places_in(
  sequence: [Size],
  wishes: [Wish],
  slew: SlewMinutes,
  minute_count: Size,
) -> List<Place> {
  claim are_bounds(result, sequence, wishes, slew, minute_count)

  // The last block needs no time to slew before dawn.
  var places = List.filled(sequence.size + 1, Place { earliest: 0, latest: minute_count + slew })
  for i, target in sequence {
    wish = wishes[target]
    places[i + 1].earliest = wish.first_start(places[i].earliest) + wish.length + slew
  }

  for i, target in reverse sequence {
    wish = wishes[target]
    places[i].latest = wish.last_start(places[i + 1].latest - slew - wish.length)
  }

  places
}

fn Wish.first_start(self, from: Int) -> Int {
  for start in from..@totals.size {
    if @fits_at(start) { return start }
  }

  panic("each block in the sequence fits")
}

fn Wish.last_start(self, until: Int) -> Int {
  for start in reverse 0..until + 1 {
    if @fits_at(start) { return start }
  }

  panic("each block in the sequence fits")
}

// Each has a row for each place, by minute, which is only right from its earliest to its latest.
type Tables {
  before: List<List<Total>>,  // the least cost of the earlier blocks, to be ready by that minute
  after: List<List<Total>>,   // the least cost of the later blocks, if none starts before it
}

// Brings the tables up to date with a new block at `at`. Only the rows that count it change.
fn Tables.add_block(
  edit self,
  at: Size,
  sequence: [Size],
  wishes: [Wish],
  slew: SlewMinutes,
  places: [Place],
) {
  @before.insert(at, @before[at])
  for i in at..sequence.size {
    wish = wishes[sequence[i]]
    Place { earliest, latest } = places[i + 1]
    turn = wish.length + slew
    fill_forward(
      edit @before[i + 1][earliest..latest + 1],
      @before[i][earliest - turn..],
      wish.totals[earliest - turn..],
    )
  }

  @after.insert(at, @after[at])
  for i in reverse 0..at + 1 {
    wish = wishes[sequence[i]]
    Place { earliest, latest } = places[i]
    fill_backward(
      edit @after[i][earliest..latest + 1],
      @after[i + 1][earliest + wish.length + slew..],
      wish.totals[earliest..],
    )
  }
}

// Sets each item of `row` to the least sum of the other two, at that index or an earlier one.
fn fill_forward(edit row: [Total], others: [Total], totals: [BlockTotal]) {
  require others.size >= row.size and totals.size >= row.size

  var least: Total = max_total
  for i in 0..row.size {
    least = min(least, others[i] + totals[i])
    row[i] = least
  }
}

// The same, at that index or a later one.
fn fill_backward(edit row: [Total], others: [Total], totals: [BlockTotal]) {
  require others.size >= row.size and totals.size >= row.size

  var least: Total = max_total
  for i in reverse 0..row.size {
    least = min(least, others[i] + totals[i])
    row[i] = least
  }
}

// Returns the place where a new block makes the whole night cost least, and the later in a tie.
fn best_place(places: [Place], tables: Tables, wish: Wish, slew: SlewMinutes) -> Size? {
  claim if result is none {
    every place in places { not place.has_room(wish, slew) }
  }

  var best: Size? = none, least = Int.max_value()
  turn = wish.length + slew
  for at, place in places {
    // The first place with room is always taken, until a better one is found.
    invariant best is not none or every tried in places[..at] { not tried.has_room(wish, slew) }
    invariant best is not none or least == Int.max_value()

    Place { earliest, latest } = place
    if latest - earliest < turn { continue }
    totals = wish.totals[earliest..latest - turn + 1]
    cost = least_sum(tables.before[at][earliest..], totals, tables.after[at][earliest + turn..])
      else continue
    if cost <= least {
      best = at
      least = cost
    }
  }

  best
}

// Returns the least sum of the three at one index, or none if the block fits at none.
simd fn least_sum(before: [Total], totals: [BlockTotal], after: [Total]) -> Int? {
  require before.size >= totals.size and after.size >= totals.size
  claim if result is none {
    every total in totals { total > max_total }
  }

  var least = Int.max_value()
  for i in 0..totals.size { least = min(least, before[i] + totals[i] + after[i]) }
  if least < no_fit { least } else { none }
}

fn timetable(sequence: [Size], wishes: [Wish], slew: SlewMinutes, tables: Tables) -> List<Block> {
  claim sequence_of(result) == sequence and are_apart(result, slew)
  claim every block in result { block.is_wished(wishes) }

  var blocks = List<Block>(), ready = 0
  for i, target in sequence {
    wish = wishes[target]
    start = best_start(ready, wish, slew, tables.after[i], tables.after[i + 1])
    blocks.push(Block { target, interval: Interval { start, end: start + wish.length } })
    ready = start + wish.length + slew
  }

  blocks
}

// Returns the first start from `ready` on at which a block and the later ones cost least. `with_it`
// and `after_it` are the rows of `after` on either side of the block.
fn best_start(
  ready: Int,
  wish: Wish,
  slew: SlewMinutes,
  with_it: [Total],
  after_it: [Total],
) -> Int {
  for start in ready..wish.totals.size {
    if not wish.fits_at(start) { continue }
    if wish.totals[start] + after_it[start + wish.length + slew] == with_it[ready] { return start }
  }

  panic("some start has the least cost")
}
