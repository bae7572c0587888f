// Where the sun and the moon are. They're worked out here, so that they cost no requests. The
// series are the largest terms from chapters 25 and 47 of Meeus's Astronomical Algorithms.
import vectors { Vec3, vec3 }
import ./equatorial { unit_vector }
import ./frames { Site, centuries_since_j2000 }

// How many degrees `moon` may be off by, from 1900 to 2100.
pub const moon_error = 0.1

const earth_radius_km = 6371.0

// The series count in terrestrial time, which has been this far ahead of UTC since 2017.
const terrestrial_time_lead: Duration = 69s

// Returns the direction of the sun, in the horizon frame.
pub fn sun(site: Site, at: Moment) -> Vec3<F64> {
  t = centuries_since_j2000(at + terrestrial_time_lead)
  anomaly = (357.52911 + 35_999.05029 * t).to_radians()
  center = 1.914602 * anomaly.sin() + 0.019993 * (2.0 * anomaly).sin()
  site.ecliptic_to_horizon(at).rotate(unit_vector(280.46646 + 36_000.76983 * t + center, 0.0))
}

// Returns the vector from the site to the moon, in km in the horizon frame. The site's distance
// from the Earth's center moves the moon by up to a degree.
pub fn moon(site: Site, at: Moment) -> Vec3<F64> {
  from_center = site.ecliptic_to_horizon(at).rotate(ecliptic_moon(at + terrestrial_time_lead))
  from_center - vec3(0.0, 0.0, earth_radius_km)
}

// A periodic term's amplitude, and then its multiples of the moon's mean elongation, the sun's mean
// anomaly, the moon's mean anomaly and the moon's argument of latitude.
type Term = (F64, [Int; 4])

const longitude_terms: List<Term> = [
  (6.288774, [0, 0, 1, 0]),
  (1.274027, [2, 0, -1, 0]),
  (0.658314, [2, 0, 0, 0]),
  (0.213618, [0, 0, 2, 0]),
  (-0.185116, [0, 1, 0, 0]),
  (-0.114332, [0, 0, 0, 2]),
  (0.058793, [2, 0, -2, 0]),
  (0.057066, [2, -1, -1, 0]),
  (0.053322, [2, 0, 1, 0]),
  (0.045758, [2, -1, 0, 0]),
  (-0.040923, [0, 1, -1, 0]),
  (-0.034720, [1, 0, 0, 0]),
  (-0.030383, [0, 1, 1, 0]),
  (0.015327, [2, 0, 0, -2]),
  (-0.012528, [0, 0, 1, 2]),
  (0.010980, [0, 0, 1, -2]),
  (0.010675, [4, 0, -1, 0]),
  (0.010034, [0, 0, 3, 0]),
  (0.008548, [4, 0, -2, 0]),
  (-0.007888, [2, 1, -1, 0]),
  (-0.006766, [2, 1, 0, 0]),
  (-0.005163, [1, 0, -1, 0]),
  (0.004987, [1, 1, 0, 0]),
  (0.004036, [2, -1, 1, 0]),
]

const latitude_terms: List<Term> = [
  (5.128122, [0, 0, 0, 1]),
  (0.280602, [0, 0, 1, 1]),
  (0.277693, [0, 0, 1, -1]),
  (0.173237, [2, 0, 0, -1]),
  (0.055413, [2, 0, -1, 1]),
  (0.046271, [2, 0, -1, -1]),
  (0.032573, [2, 0, 0, 1]),
  (0.017198, [0, 0, 2, 1]),
  (0.009266, [2, 0, 1, -1]),
  (0.008822, [0, 0, 2, -1]),
  (0.008216, [2, -1, 0, -1]),
  (0.004324, [2, 0, -2, -1]),
]

const distance_terms: List<Term> = [
  (-20_905.355, [0, 0, 1, 0]),
  (-3_699.111, [2, 0, -1, 0]),
  (-2_955.968, [2, 0, 0, 0]),
  (-569.925, [0, 0, 2, 0]),
  (246.158, [2, 0, -2, 0]),
  (-204.586, [2, -1, 0, 0]),
]

// Returns the vector from the Earth's center to the moon, in km in the ecliptic frame of the date.
fn ecliptic_moon(terrestrial_time: Moment) -> Vec3<F64> {
  t = centuries_since_j2000(terrestrial_time)
  angles = [
    297.8501921 + 445_267.1114034 * t,
    357.5291092 + 35_999.0502909 * t,
    134.9633964 + 477_198.8675055 * t,
    93.272095 + 483_202.0175233 * t,
  ]
  longitude = 218.3164477 + 481_267.88123421 * t + series(longitude_terms, angles, F64.sin)
  latitude = series(latitude_terms, angles, F64.sin)
  unit_vector(longitude, latitude) * (385_000.56 + series(distance_terms, angles, F64.cos))
}

fn series(terms: [Term], angles: [F64; 4], wave: fn(F64) -> F64) -> F64 {
  var total = 0.0
  for (amplitude, multiples) in terms {
    var angle = 0.0
    for i, multiple in multiples { angle += F64(multiple) * angles[i] }
    total += amplitude * wave(angle.to_radians())
  }

  total
}
