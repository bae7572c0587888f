// Rotations from the frames that positions come in to the observer's horizon frame. The formulas
// are from Meeus's Astronomical Algorithms. Nutation and aberration are left out, and together come
// to under an arcminute.
import json { Json }
import vectors { Vec3, vec3 }
import extra/space { Quat }

pub type Latitude = F64 where -90.0 <= it <= 90.0
pub type Longitude = F64 where -180.0 <= it <= 180.0
pub type Elevation = F64 where -500.0 <= it <= 9000.0

// A place on the ground, in degrees north and east, and meters above sea level.
pub data Site is Json { latitude: Latitude, longitude: Longitude, elevation: Elevation = 0.0 }

const j2000 = Moment.from_seconds(946_728_000)

fn days_since_j2000(at: Moment) -> F64 { (at - j2000).float_seconds() / 86_400.0 }

pub fn centuries_since_j2000(at: Moment) -> F64 { days_since_j2000(at) / 36_525.0 }

fn about_x(degrees: F64) -> Quat<F64> { rotation(vec3(degrees, 0.0, 0.0)) }
fn about_y(degrees: F64) -> Quat<F64> { rotation(vec3(0.0, degrees, 0.0)) }
fn about_z(degrees: F64) -> Quat<F64> { rotation(vec3(0.0, 0.0, degrees)) }

fn rotation(degrees: Vec3<F64>) -> Quat<F64> {
  Quat.from_rotation_vector(degrees.map(F64.to_radians))
}

// Greenwich mean sidereal time, in degrees.
fn sidereal_angle(at: Moment) -> F64 { 280.46061837 + 360.98564736629 * days_since_j2000(at) }

// Rotates from the J2000 equator to the equator of the date.
fn precession(at: Moment) -> Quat<F64> {
  t = centuries_since_j2000(at)
  zeta = (2306.2181 + 0.30188 * t) * t / 3600.0
  z = (2306.2181 + 1.09468 * t) * t / 3600.0
  theta = (2004.3109 - 0.42665 * t) * t / 3600.0
  about_z(z).times(about_y(-theta)).times(about_z(zeta))
}

// Rotates from the equator of the date to the horizon frame, where x is south, y is east and z is
// straight up.
fn Site.equator_to_horizon(self, at: Moment) -> Quat<F64> {
  about_y(@latitude - 90.0).times(about_z(-(sidereal_angle(at) + @longitude)))
}

pub fn Site.j2000_to_horizon(self, at: Moment) -> Quat<F64> {
  @equator_to_horizon(at).times(precession(at))
}

// Rotates from the ecliptic of the date to the horizon frame.
pub fn Site.ecliptic_to_horizon(self, at: Moment) -> Quat<F64> {
  obliquity = 23.439291 - 0.0130042 * centuries_since_j2000(at)
  @equator_to_horizon(at).times(about_x(obliquity))
}

// The degrees above the horizon of a vector in the horizon frame, without refraction.
pub fn altitude(v: Vec3<F64>) -> F64 { v.z.atan2(v.xy().length()).to_degrees() }

// The degrees east of north of a vector in the horizon frame, from 0 to 360.
pub fn azimuth(v: Vec3<F64>) -> F64 { 180.0 - space.angle_of(v.xy()).to_degrees() }
