// Positions on the sky. Angles are whole milliarcseconds, so that going round the sky is exact.

pub const arcsecond = 1000
pub const degree = 3600 * arcsecond
pub const half_turn = 180 * degree
pub const full_turn = 360 * degree

pub type Longitude = Int where 0 <= it < full_turn
pub type Latitude = Int where -90 * degree <= it <= 90 * degree

// Right ascension is the sky's longitude, and declination is its latitude.
pub data Position { ra: Longitude, dec: Latitude }

pub fn radians(angle: Int) -> F64 { (F64(angle) / F64(degree)).to_radians() }

pub fn from_radians(angle: F64) -> Int { from_degrees(angle.to_degrees()) }

pub fn from_degrees(angle: F64) -> Int {
  (angle * F64(degree)).round().to_int_clamped(-full_turn, full_turn)
}

pub fn in_degrees(angle: Int) -> F64 { F64(angle) / F64(degree) }

pub fn in_arcseconds(angle: Int) -> F64 { F64(angle) / F64(arcsecond) }

pub fn wrapped(angle: Int) -> Longitude { angle.floor_mod(full_turn) }

// How far east `to` is of `from`, going the short way round.
pub fn longitude_gap(from: Longitude, to: Longitude) -> Int {
  claim -half_turn <= result < half_turn
  claim (from + result).floor_mod(full_turn) == to

  gap = to - from
  if gap >= half_turn { return gap - full_turn }
  if gap < -half_turn { return gap + full_turn }
  gap
}

// The angle between two positions, along a great circle.
pub fn separation(a: Position, b: Position) -> Int {
  claim (a.dec - b.dec).abs() <= least_separation(a, b) <= result <= half_turn

  // The arc is never shorter than that. Saying so keeps rounding from making it so, which lets a
  // search skip whatever is plainly too far.
  max(arc(a.dec, b.dec, longitude_gap(a.ra, b.ra)), least_separation(a, b))
}

// A bound that needs no trigonometry. An arc is at least 2/π of its gap in longitude times the
// cosine of its higher latitude, and that cosine is at least the degrees to the pole over 90.
pub fn least_separation(a: Position, b: Position) -> Int {
  degrees_to_pole = (90 * degree - max(a.dec.abs(), b.dec.abs())) / degree
  max((a.dec - b.dec).abs(), longitude_gap(a.ra, b.ra).abs() * degrees_to_pole / 150)
}

// This is the haversine formula, which keeps its precision at small angles.
fn arc(from: Latitude, to: Latitude, gap: Int) -> Int {
  north = (radians(to - from) / 2.0).sin()
  east = (radians(gap) / 2.0).sin()
  haversine = north * north + radians(from).cos() * radians(to).cos() * east * east
  from_radians(2.0 * haversine.clamp(0.0, 1.0).sqrt().asin()).clamp(0, half_turn)
}

// Turning the sky about its poles changes no separation. So a pair that straddles the wrap is
// exactly as close as the same pair anywhere else.
pub proof fn the_wrap_is_nowhere_special(a: Position, b: Position, turn: Longitude) {
  spec turned_a = Position { ..a, ra: wrapped(a.ra + turn) }
  spec turned_b = Position { ..b, ra: wrapped(b.ra + turn) }
  claim separation(turned_a, turned_b) == separation(a, b)
}
