// The arithmetic of a warp, which is an offset that can also turn and stretch the field.
import ./offset { Vote }
import ./plane { Point }

// The step from a galaxy to its mark, as it changes across the chart. `upright` and `slanted` make
// the stretch greater one way than the other.
pub data Warp {
  shift: Point = Point {},
  turn: F64 = 0.0,
  stretch: F64 = 0.0,
  upright: F64 = 0.0,
  slanted: F64 = 0.0,
}

// The warp that grows by `step` for each arcsecond along an axis, and doesn't change across it.
pub fn Warp.one_way(axis: Point, step: Point) -> Warp {
  Warp {
    turn: (step.east * axis.north - step.north * axis.east) / 2.0,
    stretch: (step.north * axis.north + step.east * axis.east) / 2.0,
    upright: (step.north * axis.north - step.east * axis.east) / 2.0,
    slanted: (step.east * axis.north + step.north * axis.east) / 2.0,
  }
}

pub fn Warp.at(self, place: Point) -> Point {
  Point {
    east: @shift.east + (@stretch - @upright) * place.east + (@slanted + @turn) * place.north,
    north: @shift.north + (@stretch + @upright) * place.north + (@slanted - @turn) * place.east,
  }
}

// The same warp, with a pivot in place of the chart's center.
pub fn Warp.about(self, pivot: Point) -> Warp { Warp { ..self, shift: @at(pivot.times(-1.0)) } }

pub fn Warp.plus(self, way: Warp, amount: F64) -> Warp {
  Warp {
    shift: @shift.plus(way.shift.times(amount)),
    turn: @turn + way.turn * amount,
    stretch: @stretch + way.stretch * amount,
    upright: @upright + way.upright * amount,
    slanted: @slanted + way.slanted * amount,
  }
}

// How firmly these pairs fix the amount of one way, as the inverse of its variance.
pub fn Warp.firmness(self, pairs: [Vote]) -> F64 {
  pairs.sum(pair => pair.weight() * @at(pair.place).dot(@at(pair.place)))
}

pub fn Warp.moves_any(self, places: [Point], distance: F64) -> Bool {
  places.any(place => @at(place).length() > distance)
}

pub fn Warp.miss(self, vote: Vote) -> Point { vote.step.minus(@at(vote.place)) }

pub fn Warp.squared_sigmas(self, vote: Vote) -> F64 { vote.weight() * @miss(vote).dot(@miss(vote)) }

pub fn Warp.supporters(self, votes: [Vote]) -> List<Vote> {
  misses = votes.map(vote => Vote { ..vote, step: @miss(vote) })
  offset.supporters(misses, Point {}).map(it => Vote { ..it, step: it.step.plus(@at(it.place)) })
}
