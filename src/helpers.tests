import time
import ./equatorial { Position }

pub fn position(ra: F64, dec: F64) -> Position {
  Position.from_degrees(ra, dec) else panic("that's a position")
}

pub fn is_near(a: F64, b: F64, within: F64) -> Bool { (a - b).abs() <= within }

pub fn moment(text: Str) -> Moment { time.parse(text) else panic("that's a time") }

pub fn date(text: Str) -> time.Date { time.Date.parse(text) else panic("that's a date") }
