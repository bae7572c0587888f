// Why a target that finds no place has no room in any timetable.
part of order

// No timetable adds a block for the target to those of the sequence.
spec fn has_no_room(
  target: Int,
  sequence: [Size],
  wishes: [Wish],
  slew: Int,
  minute_count: Int,
) -> Bool {
  every other: [Block], at: Int {
    if is_timetable(other, wishes, slew, minute_count) and extends(other, at, sequence) {
      other[at].target != target
    }
  }
}

// No block can leave the telescope ready sooner than `earliest`, or start later than `latest`.
spec fn are_bounds(
  places: [Place],
  sequence: [Size],
  wishes: [Wish],
  slew: Int,
  minute_count: Int,
) -> Bool {
  places.size == sequence.size + 1
    and places[0].earliest == 0
    and places[sequence.size].latest == minute_count + slew
    and every i, target in sequence {
      target < wishes.size and every start: Int {
        if wishes[target].fits_at(start) {
          ready = start + wishes[target].length + slew
          (start < places[i].earliest or places[i + 1].earliest <= ready)
            and (ready > places[i + 1].latest or start <= places[i].latest)
        }
      }
    }
}

spec fn Place.has_room(self, wish: Wish, slew: Int) -> Bool {
  any start: Int {
    wish.fits_at(start) and @earliest <= start and start + wish.length + slew <= @latest
  }
}

proof fn no_place_means_no_room(
  target: Size,
  places: [Place],
  sequence: [Size],
  wishes: [Wish],
  slew: SlewMinutes,
  minute_count: Size,
) {
  require target < wishes.size and are_bounds(places, sequence, wishes, slew, minute_count)
  require every place in places { not place.has_room(wishes[target], slew) }
  claim has_no_room(target, sequence, wishes, slew, minute_count)

  prove every other: [Block], at: Int {
    if is_timetable(other, wishes, slew, minute_count) and extends(other, at, sequence) {
      other[at].target != target
    }
  } by {
    none_starts_sooner(other, at, at, places, sequence, wishes, slew, minute_count)
    none_ends_later(other, at, at, places, sequence, wishes, slew, minute_count)
  }
}

proof fn none_starts_sooner(
  other: [Block],
  at: Int,
  i: Int,
  places: [Place],
  sequence: [Size],
  wishes: [Wish],
  slew: SlewMinutes,
  minute_count: Size,
) {
  require are_bounds(places, sequence, wishes, slew, minute_count)
  require is_timetable(other, wishes, slew, minute_count) and extends(other, at, sequence)
  require 0 <= i <= at
  claim places[i].earliest <= other[i].interval.start
  decreases i

  if i > 0 {
    none_starts_sooner(other, at, i - 1, places, sequence, wishes, slew, minute_count)
  }
}

proof fn none_ends_later(
  other: [Block],
  at: Int,
  i: Int,
  places: [Place],
  sequence: [Size],
  wishes: [Wish],
  slew: SlewMinutes,
  minute_count: Size,
) {
  require are_bounds(places, sequence, wishes, slew, minute_count)
  require is_timetable(other, wishes, slew, minute_count) and extends(other, at, sequence)
  require at <= i < other.size
  claim other[i].interval.end + slew <= places[i].latest
  decreases other.size - i

  if i < sequence.size {
    none_ends_later(other, at, i + 1, places, sequence, wishes, slew, minute_count)
  }
}
