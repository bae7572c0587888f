import time
import ./equatorial { Position, unit_vector }
import ./frames { Site }
import ./grids { Grid }
import ./intervals { Interval }
import ./limits { Limits }
import ./night { Night }
import ./spans { Span }

pub fn position(ra: F64, dec: F64) -> Position {
  Position.from_degrees(ra, dec) else panic("that's a position")
}

pub fn is_near(a: F64, b: F64, within: F64) -> Bool { (a - b).abs() <= within }

pub fn moment(text: Str) -> Moment { time.parse(text) else panic("that's a time") }

pub fn date(text: Str) -> time.Date { time.Date.parse(text) else panic("that's a date") }

// Returns a span along the equator, with these five right ascensions.
pub fn equator_span(start: Size, end: Size, degrees: [F64; 5]) -> Span {
  [a, b, c, d, e] = degrees.map(ra => position(ra, 0.0)) else panic("there are five")
  Span { interval: Interval { start, end }, samples: [a, b, c, d, e] }
}

// An asteroid that passes in a straight line. It's closest at `minute`, when it's at `ra` and `dec`
// and heading east, and `minutes_to_45` later it has moved 45 degrees.
pub data Flyby { ra: F64, dec: F64, minute: F64, minutes_to_45: F64 }

pub fn Flyby.position_at(self, second: Int) -> Position {
  along = (F64(second) / 60.0 - @minute) / @minutes_to_45
  v = unit_vector(@ra, @dec) + unit_vector(@ra + 90.0, 0.0) * along
  ra = v.y.atan2(v.x).to_degrees()
  position(if ra < 0.0 { ra + 360.0 } else { ra }, v.z.atan2(v.xy().length()).to_degrees())
}

pub fn Flyby.positions(self, grid: Grid) -> List<Position> {
  List.filled_by(
    grid.sample_count(),
    i => @position_at(grid.start * 60 + i * grid.span_minutes * 15),
  )
}

// Returns a target that stands still.
pub fn star(ra: F64, dec: F64) -> Flyby { Flyby { ra, dec, minute: 0.0, minutes_to_45: 1e12 } }

pub const usual_limits = Limits { max_airmass: 2.0, min_moon_separation: 30.0 }

pub const kitt_peak = Site { latitude: 31.96, longitude: -111.6, elevation: 2096.0 }

pub fn night_at(site: Site, evening: Str) -> Night {
  Night.find(site, date(evening), -18.0) else panic("it gets dark")
}

pub type Thousandths = Int where 0 <= it <= 1000

// Generated numbers for a flyby anywhere in the sky, from a very close one to a distant one.
pub data FlybyDraw { ra: Thousandths, dec: Thousandths, minute: Thousandths, distance: Thousandths }

pub fn FlybyDraw.flyby(self) -> Flyby {
  Flyby {
    ra: F64(@ra) * 0.36,
    dec: F64(@dec) * 0.18 - 90.0,
    minute: F64(@minute) * 0.7,
    minutes_to_45: F64(1.012).powi(@distance),
  }
}

// Returns the most arrivals that any window holds, counting both of its ends.
pub fn busiest_window(arrivals_ms: [Int], window: Duration) -> Int {
  counts = arrivals_ms.map(first => arrivals_ms.count(at => first <= at <= first + window.ms()))
  counts.max() else 0
}
