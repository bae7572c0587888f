// The positions in one reply, and whether two replies put a target in two places.
import ./equatorial { Position, separation }
import ./grids { Grid }

// There's a position for each of the grid's samples.
pub data Reply { grid: Grid, positions: List<Position> }

// Rounding in `separation` mustn't put a move of exactly the tolerance over it. These degrees are a
// few millionths of a position's last digit.
const rounding = 1e-12

fn are_apart(a: Position, b: Position, tolerance: F64) -> Bool {
  separation(a, b) > tolerance + rounding
}

// A sample's time, worded apart from `Grid.second_of`.
spec fn quarter_minute(grid: Grid, sample: Int) -> Int {
  4 * grid.start + sample * grid.span_minutes
}

// For every time that both have, their positions are within the tolerance of each other.
pub spec fn agree(earlier: Reply, later: Reply, tolerance: F64) -> Bool {
  opaque

  every i, a in earlier.positions {
    every k, b in later.positions {
      if quarter_minute(earlier.grid, i) == quarter_minute(later.grid, k) {
        not are_apart(a, b, tolerance)
      }
    }
  }
}

pub fn Reply.contradicts(self, earlier: Reply, tolerance: F64) -> Bool {
  claim result == not agree(earlier, self, tolerance)

  for k, position in @positions {
    if earlier.position_at(@grid.second_of(k)) is some(known)
        and are_apart(known, position, tolerance) {
      return true
    }
  }

  false
}

fn Reply.position_at(self, second: Int) -> Position? { @positions.get(try @grid.sample_at(second)) }
