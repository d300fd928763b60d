// Reads angles as catalogs write them.
import ./sky

// Decimal degrees, or hours as in 23:59:58.2. Some tools count from -180°, so that's wrapped.
pub fn read_longitude(text: Str) -> sky.Longitude? {
  degrees = if is_sexagesimal(text) { 15.0 * try sexagesimal(text) } else { try number(text) }
  if -180.0 <= degrees <= 360.0 { sky.wrapped(sky.from_degrees(degrees)) } else { none }
}

// Decimal degrees, or degrees as in -00:30:15.
pub fn read_latitude(text: Str) -> sky.Latitude? {
  degrees = try if is_sexagesimal(text) { sexagesimal(text) } else { number(text) }
  sky.Latitude.of(sky.from_degrees(degrees))
}

// An angle that isn't 0 is never rounded down to it.
pub fn read_arcseconds(text: Str) -> Int? {
  seconds = try number(text)
  if seconds < 0.0 { return none }
  max(sky.from_degrees(seconds / 3600.0), Int(seconds > 0.0))
}

fn number(text: Str) -> F64? { text.replace(",", ".").to_float() }

fn is_sexagesimal(text: Str) -> Bool { text.has(':') or text.has(' ') }

// The sign is read by itself, since -00 has none as a number.
fn sexagesimal(text: Str) -> F64? {
  digits = text.strip_prefix("-") else text.strip_prefix("+") else text
  spaced = digits.replace(":", " ")
  parts = spaced.words().list()
  if not 2 <= parts.size <= 3 { return none }

  var total = 0.0
  for place, part in parts {
    value = try number(part)
    is_whole = value == value.floor() or place == parts.size - 1
    if not part[0].is_digit() or not is_whole or (place > 0 and value >= 60.0) { return none }
    total += value / 60.0.powi(place)
  }

  if text.starts_with("-") { -total } else { total }
}
