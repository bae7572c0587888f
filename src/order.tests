import random
import ./slow_order { Candidate }

// A digit is a minute's cost, and a dot is a minute that can't be used.
fn wish(length: BlockMinutes, minutes: Str) -> Wish {
  Wish(length, minutes.bytes.map(c => if c == '.' { none } else { Cost(Int(c - '0')) }))
}

// Draws the night, with a letter for each minute of a block. The first target is A.
fn drawn(wishes: [Wish], slew: SlewMinutes) -> Text {
  var night = List.filled(wishes[0].totals.size, u8('.'))
  for block in arrange(wishes, slew, night.size) {
    for minute in block.interval.start..block.interval.end {
      night[minute] = 'A' + u8(block.target)
    }
  }

  night.utf8_lossy()
}

test "a block goes where its airmass is lowest, and at the earliest in a tie" {
  expect drawn([wish(3, "95212359")], 2) == "..AAA..."
  expect drawn([wish(2, "9111.111")], 2) == ".AA....."
}

test "a block is never shortened or split, and the next target is tried" {
  expect drawn([wish(4, "111.111."), wish(9, "11111111"), wish(3, "....111.")], 0) == "....CCC."
}

test "earlier blocks slide to make room, and need no time to slew at dusk or dawn" {
  expect drawn([wish(3, "12345678"), wish(3, "111.....")], 2) == "BBB..AAA"
  expect drawn([wish(3, "12345678"), wish(3, "111.....")], 3) == "AAA....."
}

test "an earlier block may move to another of its windows" {
  expect drawn([wish(2, "11....99"), wish(3, "111.....")], 1) == "BBB...AA"
}

test "the airmass of every block counts, and not just the new one's" {
  expect drawn([wish(2, "991199"), wish(2, "221133")], 0) == "BBAA.."
}

test "a tie puts the new block later in the sequence" {
  expect drawn(List.filled(3, wish(2, "111111111")), 1) == "AA.BB.CC."
}

test "blocks keep their sequence, even if another would fit more" {
  // C B A would fit.
  expect drawn([wish(2, "11..99"), wish(2, "..11.."), wish(2, "11....")], 0) == "AABB.."
}

test "the longest night's highest airmass doesn't overflow" {
  worst = Wish(720, List<Cost?>.filled(1440, max_cost))
  expect arrange([worst, worst, worst], 0, 1440).map(block => block.interval.start) == [0, 720]
}

test "the order is the one that trying every timetable finds" (seed: u32) {
  var rng = random.new(seed)
  for _ in 0..10 {
    (minute_count, slew) = (1 + rng.below(16), rng.below(3))

    // With few different costs, there are many ties.
    (cost_count, gap_odds) = (1 + rng.below(5), 2 + rng.below(12))
    candidates = List.filled_by(1 + rng.below(6), _ => Candidate {
      length: 1 + rng.below(4),
      costs: List.filled_by(minute_count, _ => {
        if rng.below(gap_odds) == 0 { none } else { rng.below(cost_count) }
      }),
    })

    wishes = candidates.map(one => Wish(one.length, one.costs.map(cost => cost.map(n => Cost(n)))))
    expect arrange(wishes, slew, minute_count) == slow_order.arrange(candidates, slew)
    for target, one in wishes {
      expect one.fits_alone() == not slow_order.timetables(candidates, slew, [target], 0).is_empty()
    }
  }
}
