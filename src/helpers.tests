import arrays
import time
import ./equatorial { Position }
import ./intervals { Interval }
import ./spans { Span }

pub fn position(ra: F64, dec: F64) -> Position {
  Position.from_degrees(ra, dec) else panic("that's a position")
}

pub fn is_near(a: F64, b: F64, within: F64) -> Bool { (a - b).abs() <= within }

pub fn moment(text: Str) -> Moment { time.parse(text) else panic("that's a time") }

pub fn date(text: Str) -> time.Date { time.Date.parse(text) else panic("that's a date") }

// Returns a span along the equator, with these five right ascensions.
pub fn equator_span(start: Size, end: Size, degrees: [F64; 5]) -> Span {
  Span { interval: Interval { start, end }, samples: arrays.map(degrees, ra => position(ra, 0.0)) }
}
