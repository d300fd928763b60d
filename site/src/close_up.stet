// Lays out an enlarged view of one group.
import math
import ./camera { Camera, Pixel }
import ./describing
import ./partition { Part }
import ./picture
import ./plane { Point }
import ./sky
import ./source { Side, Source }
import ./survey { Survey }

const most_labels = 12
const letter_width = 7.0
const line_height = 14.0
const most_letters = 30

// The scale and the key are in a strip this high along the bottom.
const footer_height = 28.0

// A label is tried in this many directions, at each of these distances from its ring.
const directions = 16
const gaps = [3.0, 10.0, 18.0, 28.0, 40.0, 55.0, 75.0]

// Lying over a ring is as bad as being this many pixels further away.
const covering_cost = 60.0

// `error` is the radius of one standard error, and `extent` that of the galaxy's light.
pub data Spot { key id: Size, side: Side, at: Pixel, error: F64, extent: F64 }

// A line between two sources that are taken for one galaxy.
pub data Bond { from: Pixel, to: Pixel }

// The words for one source, or for a heap of marks, whose spot is then in their middle.
data Tag { spot: Spot, text: Text }

// It's centered on `at`, and its leader runs to it from its ring.
pub data Label { key id: Size, side: Side, text: Text, at: Pixel, leader: Bond }

pub fn spot(id: Size, of: Source, point: Point, camera: Camera) -> Spot {
  Spot {
    id,
    side: of.side,
    at: camera.pixel(point),
    error: sky.in_arcseconds(of.sigma) * camera.scale,
    extent: picture.extent(of) * camera.scale,
  }
}

// A galaxy's members are each joined to its last, which is its reference if it has one.
pub fn bonds(galaxies: [Part], points: [Point], camera: Camera) -> List<Bond> {
  galaxies.flat_map(galaxy => {
    to = camera.pixel(points[galaxy[galaxy.size - 1]])
    galaxy[..galaxy.size - 1].map(id => Bond { from: camera.pixel(points[id]), to })
  })
}

// Each name takes the nearest free place round its ring, inside the picture.
pub fn labels(spots: [Spot], galaxies: [Part], survey: Survey, camera: Camera) -> List<Label> {
  tags = tags_of(spots, galaxies, survey)
  if tags.size > most_labels { return [] }
  var placed = List<Label>()
  for tag in tags {
    best = places_for(tag, label_direction(tag.spot, tags.map(it => it.spot)), camera)
      .filter(((label, _)) => not placed.any(other => overlap(label, other)))
      .min_by(((label, cost)) => if label.covers_any(spots) { cost + covering_cost } else { cost })
    if best is some((label, _)) { placed.push(label) }
  }

  placed
}

// The volunteers of one galaxy share a tag. If there would be too many tags, so do all the marks.
fn tags_of(spots: [Spot], galaxies: [Part], survey: Survey) -> List<Tag> {
  (marks, references) = (spots.filter(it => it.side == :mark), spots.filter(it => it.side != :mark))
  spot_of = Map.of(marks, it => (it.id, it))
  var tags = List<Tag>()
  for galaxy in galaxies {
    own = galaxy.filter_map(id => spot_of.get(id))
    if not own.is_empty() and describing.makers(survey, survey.marks_in(galaxy)) is some(text) {
      tags.push(heap_tag(own, text))
    } else {
      tags.append(own.map(it => name_tag(it, survey)))
    }
  }

  if tags.size > 1 and tags.size + references.size > most_labels {
    all = galaxies.flat_map(galaxy => survey.marks_in(galaxy))
    tags = [
      heap_tag(marks, describing.makers(survey, all) else all.size.with_noun("mark", "marks")),
    ]
  }

  references.map(it => name_tag(it, survey)) + tags
}

// Long ids tend to differ at their ends.
fn name_tag(own: Spot, survey: Survey) -> Tag {
  name = survey.sources[own.id].name
  letters = name.chars.list()
  if letters.size <= most_letters { return Tag { spot: own, text: name } }
  Tag {
    spot: own,
    text: "…" + letters[letters.size - most_letters + 1..].map(it => "{it}").join(""),
  }
}

fn heap_tag(heap: [Spot], text: Str) -> Tag {
  count = F64(heap.size)
  at = Pixel { x: heap.sum(it => it.at.x) / count, y: heap.sum(it => it.at.y) / count }
  Tag { spot: Spot { ..heap[0], at }, text }
}

// The places that a tag could take, each with how many pixels worse it is than the best.
fn places_for(tag: Tag, direction: F64, camera: Camera) -> List<(Label, F64)> {
  List.filled_by(directions * gaps.size, place => {
    (turn, gap) = (math.tau * F64(place % directions) / F64(directions), gaps[place / directions])
    (
      tag.label(Pixel { x: turn.sin(), y: direction * turn.cos() }, gap, camera),
      gap - 2.0 * turn.cos(),
    )
  })
}

// `way` is one pixel long.
fn Tag.label(self, way: Pixel, gap: F64, camera: Camera) -> Label {
  (across, up) = (half_width(@text), line_height / 2.0)
  from = Pixel { x: @spot.at.x + way.x * @spot.error, y: @spot.at.y + way.y * @spot.error }
  at = Pixel {
    x: (from.x + way.x * (gap + across)).clamp(across, camera.width - across),
    y: (from.y + way.y * (gap + up)).clamp(line_height, camera.height - footer_height - up),
  }

  Label {
    id: @spot.id,
    side: @spot.side,
    text: @text,
    at,
    leader: Bond { from, to: nearest_in(@text, at, from) },
  }
}

fn half_width(text: Str) -> F64 { F64(text.char_count() + 1) * letter_width / 2.0 }

// The pixel that's nearest to `other`, in the box of a text that's centered on `at`.
fn nearest_in(text: Str, at: Pixel, other: Pixel) -> Pixel {
  Pixel {
    x: other.x.clamp(at.x - half_width(text), at.x + half_width(text)),
    y: other.y.clamp(at.y - line_height / 2.0, at.y + line_height / 2.0),
  }
}

fn Label.covers_any(self, spots: [Spot]) -> Bool {
  spots.any(other => {
    nearest = nearest_in(@text, @at, other.at)
    (nearest.x - other.at.x).hypot(nearest.y - other.at.y) < other.error
  })
}

// A mark's name goes above it and a reference's below, unless it would seem to name a neighbor.
fn label_direction(own: Spot, spots: [Spot]) -> F64 {
  usual = if own.side == :mark { -1.0 } else { 1.0 }
  if is_by_another(own, usual, spots) and not is_by_another(own, -usual, spots) {
    -usual
  } else {
    usual
  }
}

fn is_by_another(own: Spot, direction: F64, spots: [Spot]) -> Bool {
  at = label_place(own, direction)
  spots.any(other => {
    is_that_way = (other.at.y - own.at.y) * direction > own.error
    is_that_way and (other.at.x - at.x).hypot(other.at.y - at.y) < other.error + 2.0 * line_height
  })
}

fn label_place(own: Spot, direction: F64) -> Pixel {
  Pixel { x: own.at.x, y: own.at.y + direction * (own.error + 10.0) }
}

fn overlap(a: Label, b: Label) -> Bool {
  half_widths = half_width(a.text) + half_width(b.text)
  (a.at.x - b.at.x).abs() < half_widths and (a.at.y - b.at.y).abs() < line_height
}
