// Positions on the celestial sphere, in the J2000 frame. They're whole milliarcseconds, so that
// wrapping through zero hours is exact.
import vectors { Vec3 }
import extra/space

pub const mas_per_degree = 3_600_000
pub const full_turn = 360 * mas_per_degree
pub const half_turn = 180 * mas_per_degree
const quarter_turn = 90 * mas_per_degree

pub type RightAscension = Int where 0 <= it < full_turn
pub type Declination = Int where -quarter_turn <= it <= quarter_turn

pub data Position { ra: RightAscension, dec: Declination }

// Returns none unless `ra` is from 0 to 360 and `dec` is from -90 to 90.
pub fn Position.from_degrees(ra: F64, dec: F64) -> Position? {
  ra_mas = try (ra * F64(mas_per_degree)).round().to_int(0, full_turn)
  dec_mas = try (dec * F64(mas_per_degree)).round().to_int(-quarter_turn, quarter_turn)
  Position { ra: ra_mas % full_turn, dec: dec_mas }
}

// Returns how far east `to` is from `from`, by the shorter way around. West is negative.
pub fn ra_difference(from: RightAscension, to: RightAscension) -> Int {
  claim -half_turn <= result < half_turn
  claim (from + result).floor_mod(full_turn) == to

  (to - from + half_turn).floor_mod(full_turn) - half_turn
}

// The shorter arc between two right ascensions, worded apart from `ra_difference`.
spec fn ra_distance(a: Int, b: Int) -> Int { min((a - b).abs(), full_turn - (a - b).abs()) }

// It's on the short way from one position to the other, and not past either end.
pub spec fn Position.is_between(self, from: Position, to: Position) -> Bool {
  ra_distance(from.ra, @ra) + ra_distance(@ra, to.ra) == ra_distance(from.ra, to.ra)
    and min(from.dec, to.dec) <= @dec <= max(from.dec, to.dec)
}

// Returns the position that's `part` out of `whole` of the way from `from` to `to`.
pub fn interpolate(from: Position, to: Position, part: Int, whole: Int) -> Position {
  require 0 <= part <= whole and 1 <= whole <= Int(u32.max_value())
  claim if part == 0 { result == from }
  claim if part == whole { result == to }
  claim result.is_between(from, to)

  Position {
    ra: (from.ra + ra_difference(from.ra, to.ra) * part / whole).floor_mod(full_turn),
    dec: from.dec + (to.dec - from.dec) * part / whole,
  }
}

// Returns the unit vector at a longitude and a latitude, which are in degrees.
pub fn unit_vector(longitude: F64, latitude: F64) -> Vec3<F64> {
  around = space.direction_from_degrees(longitude)
  up = space.direction_from_degrees(latitude)
  Vec3.of(around * up.x, up.y)
}

pub fn Position.direction(self) -> Vec3<F64> {
  unit_vector(F64(@ra) / F64(mas_per_degree), F64(@dec) / F64(mas_per_degree))
}

pub fn degrees_between(a: Vec3<F64>, b: Vec3<F64>) -> F64 { space.angle_between(a, b).to_degrees() }

// Returns the angle between two positions, in degrees.
pub fn separation(a: Position, b: Position) -> F64 { degrees_between(a.direction(), b.direction()) }
