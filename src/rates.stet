// The steady rates that take a mount from one position to another.
import ./equatorial { Position, full_turn, half_turn, ra_difference }

// In seconds of time for each minute, and positive to the east. It isn't scaled for declination.
pub type RaRate = Decimal(3)

// In arcseconds for each minute, and positive to the north.
pub type DecRate = Decimal(2)

pub data Rates { ra: RaRate, dec: DecRate }

const mas_per_second_of_time = 15_000
const mas_per_arcsec = 1000

// A mount that starts at `from` and follows these rates is at `to` after `minutes`, without going
// over halfway around the sky. Each rate may be off by half of its last digit, which is 15
// milliarcseconds in right ascension and 10 in declination.
pub spec fn Rates.lead(self, from: Position, to: Position, minutes: Int) -> Bool {
  east = 15 * @ra.units * minutes
  ra_miss = (from.ra + east - to.ra).abs()
  dec_miss = (from.dec + 10 * @dec.units * minutes - to.dec).abs()
  2 * min(ra_miss, (ra_miss - full_turn).abs()) <= 15 * minutes
    and 2 * dec_miss <= 10 * minutes
    and 2 * (east.abs() - half_turn) <= 15 * minutes
}

// Each rate is rounded to the nearest, with a half going away from zero.
pub fn Rates.between(from: Position, to: Position, minutes: Int) -> Rates {
  require minutes >= 1
  claim result.lead(from, to, minutes)

  east = ra_difference(from.ra, to.ra)
  north = to.dec - from.dec
  Rates {
    ra: RaRate.from_ratio(east, mas_per_second_of_time * minutes, :half_up)
      else panic("a rate is at most half a turn a minute"),
    dec: DecRate.from_ratio(north, mas_per_arcsec * minutes, :half_up)
      else panic("a rate is at most half a turn a minute"),
  }
}
