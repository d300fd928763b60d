// Where right guesses pile up among scattered wrong ones. The offset's votes do, and a warp's
// slopes.
import ./plane { Point }

// A pile's radius. A guess supports a value that's within this many of its own sigmas.
pub const supporting_sigmas = 3.0

// A block of three cells then takes in most of a pile.
const cell_sigmas = 1.5

// Finds the block of three cells by three that has the most guesses, and returns their middle.
// `sigma` is the typical guess's error, in the same units as its point.
pub fn highest<T>(guesses: [T], sigma: F64, point_of: fn(T) -> Point) -> Point? {
  cell_size = cell_sigmas * sigma
  var blocks = Map<(Int, Int), (Int, Point)>()
  for guess in guesses {
    point = point_of(guess)
    column = (point.east / cell_size).floor().to_int_clamped()
    row = (point.north / cell_size).floor().to_int_clamped()
    for place in 0..9 {
      edit block = blocks.get_or_insert((column + place % 3, row + place / 3), (0, Point {}))
      block = (block.0 + 1, block.1.plus(point))
    }
  }

  (count, total) = try blocks.values().max_by(block => block.0)
  total.times(1.0 / F64(count))
}

// Where the wrong guesses near a pile are counted, since a cluster makes their scatter uneven.
pub data Ring { inner: F64, outer: F64 }

// It runs from 2 to 5 times the pile's radius. That's well clear of the pile, whose own blends and
// loose fits would otherwise count against it. Its radii are in the same units as `sigma`.
pub fn Ring.around_pile(sigma: F64) -> Ring {
  Ring { inner: 2.0 * supporting_sigmas * sigma, outer: 5.0 * supporting_sigmas * sigma }
}

pub fn Ring.has(self, distance: F64) -> Bool { @inner < distance <= @outer }

// This is to a ring what the square of its radius is to a circle.
pub fn Ring.area_over_pi(self) -> F64 { @outer.powi(2) - @inner.powi(2) }

expect Ring.around_pile(0.5) == Ring { inner: 3.0, outer: 7.5 }
expect Ring.around_pile(1.0).area_over_pi() == 21.0 * supporting_sigmas.powi(2)
