// Works out what to draw of the sky, and where on the screen.
import ./camera { Camera, Pixel }
import ./ledger { Entry }
import ./plane { Point }
import ./sky
import ./source { Side, Source }

// A source is drawn as a spot of light, which is as large as its galaxy or its uncertainty.
pub data Glow { at: Pixel, radius: F64, side: Side }

pub type Emphasis = new | unconfirmed | pending | open

// A ring or a frame round some sources.
pub data Flag { at: Pixel, radius: F64, emphasis: Emphasis }

const flag_margin = 9.0
const pick_distance = 20.0

pub fn extent(of: Source) -> F64 { sky.in_arcseconds(max(of.radius, 2 * of.sigma)) }

// `points` has each source's place on the chart.
pub fn glows(sources: [Source], points: [Point], camera: Camera) -> List<Glow> {
  var shown = List<Glow>()
  for id, each in sources {
    radius = extent(each) * camera.scale
    at = camera.pixel(points[id])
    if camera.shows(at, margin: 3.0 * radius) { shown.push(Glow { at, radius, side: each.side }) }
  }

  shown
}

// Each new or unconfirmed galaxy gets a flag, and so does each group that's waiting for review.
pub fn flags(
  entries: [Entry],
  groups: [List<Size>],
  points: [Point],
  camera: Camera,
) -> List<Flag> {
  var found = List<Flag>(), flagged_groups = Set<Size>()
  for entry in entries {
    if entry.outcome == :new { found.push(flag_round(entry.members, :new, points, camera)) }
    if entry.outcome == :unconfirmed {
      found.push(flag_round(entry.members, :unconfirmed, points, camera))
    }

    if entry.standing == :pending and not flagged_groups.has(entry.group) {
      flagged_groups.add(entry.group)
      found.push(flag_round(groups[entry.group], :pending, points, camera))
    }
  }

  found.filter(flag => camera.shows(flag.at, margin: flag.radius))
}

pub fn flag_round(members: [Size], emphasis: Emphasis, points: [Point], camera: Camera) -> Flag {
  center = middle(members.map(id => points[id]))
  reach = members.map(id => points[id].minus(center).length()).max() else 0.0
  radius = (reach + 2.0) * camera.scale + min(flag_margin, 2.0 + 5.0 * camera.scale)
  Flag { at: camera.pixel(center), radius, emphasis }
}

pub fn middle(points: [Point]) -> Point {
  total = Point { east: points.sum(it => it.east), north: points.sum(it => it.north) }
  total.times(1.0 / F64(points.size))
}

// The source of one of these sides that's drawn nearest to a click, if any is close.
pub fn source_at(
  click: Pixel,
  sources: [Source],
  sides: [Side],
  points: [Point],
  camera: Camera,
) -> Size? {
  target = camera.point(click)
  var nearest: Size? = none, to_beat = pick_distance / camera.scale
  for id, point in points {
    distance = point.minus(target).length()
    if distance < to_beat and sides.has(sources[id].side) {
      nearest = id
      to_beat = distance
    }
  }

  nearest
}
