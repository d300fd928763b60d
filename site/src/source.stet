// The objects that are loaded, and the rule for when two of them could be the same galaxy.
import ./sky { Position, arcsecond }

// Two positions this many standard errors apart, or fewer, could be of one galaxy. It isn't a
// setting, so nothing that the scientist adjusts can make a partner vanish.
pub const plausible_sigmas = 5

// The standard error of a position along each axis.
pub type Uncertainty = Int where 1 <= it <= sky.degree
pub type Radius = Int where 0 <= it <= sky.degree

pub type Side = mark | reference

// One row of an input file. The radius is that of the galaxy's light, or 0 if it isn't known.
// Either all of a field's marks name their volunteer or none does, and a reference never has one.
pub data Source {
  name: Text,
  side: Side,
  position: Position,
  sigma: Uncertainty = arcsecond,
  radius: Radius = 0,
  volunteer: Text? = none,
}

pub fn Source.is_mark(self) -> Bool { @side == :mark }

// The reaches of two sources add up to at least the distance at which they could be one galaxy.
pub fn Source.reach(self) -> Int { plausible_sigmas * @sigma + @radius }

pub fn combined_sigma(a: Source, b: Source) -> F64 { F64(a.sigma).hypot(F64(b.sigma)) }

pub fn sigmas_apart(a: Source, b: Source) -> F64 {
  F64(sky.separation(a.position, b.position)) / combined_sigma(a, b)
}

// Whether two sources that are `distance` apart could be one galaxy: they agree within their
// uncertainties, or one lies inside the other.
pub fn is_plausible(a: Source, b: Source, distance: Int) -> Bool {
  require 0 <= distance <= sky.half_turn
  claim result
    == (distance * distance <= 25 * (a.sigma * a.sigma + b.sigma * b.sigma)
      or distance <= a.radius
      or distance <= b.radius)
  claim if result { distance <= a.reach() + b.reach() }

  variance = a.sigma * a.sigma + b.sigma * b.sigma
  distance * distance <= plausible_sigmas * plausible_sigmas * variance
    or distance <= max(a.radius, b.radius)
}

pub fn names_volunteers(sources: [Source]) -> Bool { sources.any(it => it.volunteer is not none) }

pub fn mark_ids(sources: [Source]) -> List<Size> {
  var ids = List<Size>()
  for id, each in sources {
    if each.is_mark() { ids.push(id) }
  }

  ids
}
