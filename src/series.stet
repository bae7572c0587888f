// The positions in one reply, and whether two replies put a target in two places.
import ./equatorial { Position, separation }

pub type StepSeconds = Int where 1 <= it

// The first position is for `start`, which is in seconds since the night began.
pub data Series { start: Size, step: StepSeconds, positions: List<Position> }

// Rounding in `separation` mustn't put a move of exactly the tolerance over it. These degrees are a
// few millionths of a position's last digit.
const rounding = 1e-12

fn are_apart(a: Position, b: Position, tolerance: F64) -> Bool {
  separation(a, b) > tolerance + rounding
}

// For every time that both have, their positions are within the tolerance of each other.
pub spec fn agree(earlier: Series, later: Series, tolerance: F64) -> Bool {
  opaque

  every i, a in earlier.positions {
    every k, b in later.positions {
      if earlier.start + i * earlier.step == later.start + k * later.step {
        not are_apart(a, b, tolerance)
      }
    }
  }
}

pub fn Series.contradicts(self, earlier: Series, tolerance: F64) -> Bool {
  claim result == not agree(earlier, self, tolerance)

  for k, position in @positions {
    if earlier.position_at(@start + k * @step) is some(known)
        and are_apart(known, position, tolerance) {
      return true
    }
  }

  false
}

fn Series.position_at(self, second: Int) -> Position? {
  elapsed = second - @start
  if elapsed % @step == 0 { @positions.get(elapsed / @step) } else { none }
}
