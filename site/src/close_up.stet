// Lays out an enlarged view of one group.
import ./camera { Camera, Pixel }
import ./partition { Part }
import ./picture
import ./plane { Point }
import ./sky
import ./source { Side, Source }

const most_labels = 12
const letter_width = 7.0
const line_height = 14.0

// `error` is the radius of one standard error, and `extent` that of the galaxy's light.
pub data Spot { key id: Size, side: Side, at: Pixel, error: F64, extent: F64 }

// A line between two sources that are taken for one galaxy.
pub data Bond { from: Pixel, to: Pixel }

// It's centered on `at`.
pub data Label { key id: Size, side: Side, text: Text, at: Pixel }

pub fn spot(id: Size, of: Source, point: Point, camera: Camera) -> Spot {
  Spot {
    id,
    side: of.side,
    at: camera.pixel(point),
    error: sky.in_arcseconds(of.sigma) * camera.scale,
    extent: picture.extent(of) * camera.scale,
  }
}

// A galaxy's members are each joined to its last, which is its reference if it has one.
pub fn bonds(galaxies: [Part], points: [Point], camera: Camera) -> List<Bond> {
  galaxies.flat_map(galaxy => {
    to = camera.pixel(points[galaxy[galaxy.size - 1]])
    galaxy[..galaxy.size - 1].map(id => Bond { from: camera.pixel(points[id]), to })
  })
}

// Each name takes the nearest free line above or below its source.
pub fn labels(spots: [Spot], sources: [Source]) -> List<Label> {
  if spots.size > most_labels { return [] }
  var placed = List<Label>()
  for each in spots {
    direction = label_direction(each, spots)
    at = label_place(each, direction)
    var label = Label { id: each.id, side: each.side, text: sources[each.id].name, at }
    while placed.any(other => overlap(label, other)) { label.at.y += direction * 2.0 }
    placed.push(label)
  }

  placed
}

// A mark's name goes above it and a reference's below, unless it would seem to name a neighbor.
fn label_direction(own: Spot, spots: [Spot]) -> F64 {
  usual = if own.side == :mark { -1.0 } else { 1.0 }
  if is_by_another(own, usual, spots) and not is_by_another(own, -usual, spots) {
    -usual
  } else {
    usual
  }
}

fn is_by_another(own: Spot, direction: F64, spots: [Spot]) -> Bool {
  at = label_place(own, direction)
  spots.any(other => {
    is_that_way = (other.at.y - own.at.y) * direction > own.error
    is_that_way and (other.at.x - at.x).hypot(other.at.y - at.y) < other.error + 2.0 * line_height
  })
}

fn label_place(own: Spot, direction: F64) -> Pixel {
  Pixel { x: own.at.x, y: own.at.y + direction * (own.error + 10.0) }
}

fn overlap(a: Label, b: Label) -> Bool {
  half_widths = F64(a.text.char_count() + b.text.char_count()) * letter_width / 2.0
  (a.at.x - b.at.x).abs() < half_widths and (a.at.y - b.at.y).abs() < line_height
}

test "the names of marks on one spot are stacked" {
  twin = Source { name: "M1", side: :mark, position: sky.Position { ra: 0, dec: 0 } }
  lens = Camera { center: Point {}, scale: 10.0, width: 200.0, height: 200.0 }
  spots = [spot(0, twin, Point {}, lens), spot(1, twin, Point {}, lens)]
  expect labels(spots, [twin, twin]).map(label => label.at.y) == [80.0, 66.0]
}

test "a mark just below its reference is named below, and the reference above" {
  low = Source { name: "M1", side: :mark, position: sky.Position { ra: 0, dec: 0 } }
  high = Source { ..low, name: "R1", side: :reference }
  lens = Camera { center: Point {}, scale: 10.0, width: 200.0, height: 200.0 }
  spots = [spot(0, low, Point {}, lens), spot(1, high, Point { north: 4.0 }, lens)]
  expect labels(spots, [low, high]).map(label => label.at.y) == [120.0, 40.0]
}
