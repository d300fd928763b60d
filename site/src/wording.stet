// How angles and positions are written for people.
import ./plane { Point }
import ./sky { Position }

pub const minute_sign = "\u{2032}"
pub const second_sign = "\u{2033}"

pub fn arcseconds(angle: F64, places: Int = 2) -> Text { "{angle.to_fixed(places)}{second_sign}" }

// Gives two figures of a number that's under 100.
pub fn roughly(number: F64) -> Text {
  // What's about to round up to the next power of ten needs one place less.
  number.to_fixed((1.0 - (number.abs() / 0.995).log10().floor()).to_int_clamped(0, 9))
}

pub fn round_angle(seconds: Int) -> Text {
  if seconds >= 3600 { return "{seconds / 3600}°" }
  if seconds >= 60 { "{seconds / 60}{minute_sign}" } else { "{seconds}{second_sign}" }
}

pub fn step(offset: Point) -> Text {
  across = if offset.east < 0.0 { "W" } else { "E" }
  up = if offset.north < 0.0 { "S" } else { "N" }
  "{arcseconds(offset.east.abs())} {across}, {arcseconds(offset.north.abs())} {up}"
}

// A longitude that rounds up to 360° is written as 0°.
pub fn longitude(ra: sky.Longitude, places: Int) -> Text {
  sky.in_degrees(ra).round_to(places).floor_mod(360.0).to_fixed(places)
}

pub fn latitude(dec: sky.Latitude, places: Int) -> Text {
  degrees = sky.in_degrees(dec).round_to(places)
  "{if degrees < 0.0 { "-" } else { "+" }}{degrees.abs().to_fixed(places)}"
}

pub fn position(at: Position) -> Text { "{longitude(at.ra, 5)}°, {latitude(at.dec, 5)}°" }

expect step(Point { east: -1.5, north: 2.0 }) == "1.50\u{2033} W, 2.00\u{2033} N"
expect position(Position { ra: sky.full_turn - 1, dec: -1_800_000 }) == "0.00000°, -0.50000°"
expect round_angle(120) == "2\u{2032}"
expect [0.9999, -0.00432, 12.6].map(roughly) == ["1.0", "-0.0043", "13"]
