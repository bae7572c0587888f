// A model of the order as README.md describes it, which tries every timetable. It has to share no
// logic with order.stet, which it checks.
import ./intervals { Interval }
import ./order { Block }

// `costs` has none for each minute that the target can't use.
pub data Candidate { length: Int, costs: List<Int?> }

pub fn arrange(candidates: [Candidate], slew: Int) -> List<Block> {
  var blocks = List<Block>()
  for target in 0..candidates.size {
    sequence = blocks.map(block => block.target)
    var ways = List<(Int, List<Block>)>()
    for place in 0..=sequence.size {
      longer = sequence[..place] + [target] + sequence[place..]
      for way in timetables(candidates, slew, longer, 0) { ways.push((place, way)) }
    }

    best = ways.min_by(((place, way)) => {
      (cost(candidates, way), -place, way.map(block => block.interval.start))
    })

    if best is some((_, way)) { blocks = way }
  }

  blocks
}

// Returns every way to observe the targets in `sequence`, starting at `ready` or later.
pub fn timetables(
  candidates: [Candidate],
  slew: Int,
  sequence: [Size],
  ready: Int,
) -> List<List<Block>> {
  target = sequence.first() else return [List<Block>()]
  Candidate { length, costs } = candidates[target]
  var found = List<List<Block>>()
  for start in ready..=costs.size - length {
    if costs[start..start + length].has(none) { continue }
    block = Block { target, interval: Interval { start, end: start + length } }
    for rest in timetables(candidates, slew, sequence[1..], start + length + slew) {
      found.push([block] + rest)
    }
  }

  found
}

fn cost(candidates: [Candidate], blocks: [Block]) -> Int {
  blocks.sum(block => {
    minutes = candidates[block.target].costs[block.interval.start..block.interval.end]
    minutes.sum(minute => minute else panic("a block's minutes are usable"))
  })
}
