// The lines of longitude and latitude that cross the screen.
import ./camera { Camera, Pixel }
import ./plane { Plane, Point }
import ./sky { Position, degree }
import ./wording

const most_lines = 7
const points_on_a_line = 48

// The spacings in milliarcseconds, from a thousandth of a degree up, with their decimal places.
const spacings = [
  (3_600, 3), (7_200, 3), (18_000, 3), (36_000, 2), (72_000, 2), (180_000, 2), (360_000, 1),
  (720_000, 1), (1_800_000, 1), (degree, 0), (2 * degree, 0), (5 * degree, 0), (10 * degree, 0),
  (30 * degree, 0), (60 * degree, 0),
]

pub type Course = meridian | wrap | parallel

pub data Line { course: Course, label: Text, pixels: List<Pixel> }

// A span of longitude may begin below 0° or end above 360°, so that it's never in two pieces.
data Span { low: Int, high: Int }

pub fn lines(chart: Plane, camera: Camera) -> List<Line> {
  (across, up) = spans_in_view(chart, camera)
  pixel_of = Projection { chart, camera }
  var found = List<Line>()
  for (ra, places) in across.round_values() {
    is_wrap = sky.wrapped(ra) == 0
    found.push(Line {
      course: if is_wrap { :wrap } else { :meridian },
      label: if is_wrap { "0° = 360°" } else { "{wording.longitude(sky.wrapped(ra), places)}°" },
      pixels: up.samples().map(dec => pixel_of.at(ra, dec)),
    })
  }

  for (dec, places) in up.round_values() {
    pixels = across.samples().map(ra => pixel_of.at(ra, dec))
    found.push(Line { course: :parallel, label: "{wording.latitude(dec, places)}°", pixels })
  }

  found
}

// A parallel is named at its leftmost point on the screen. A meridian is named at the top edge or
// else the bottom one, and never where the meridians all meet at a pole. The corners are left to
// the compass, the scale and the buttons.
pub fn Line.label_at(self, camera: Camera) -> Pixel? {
  shown = @pixels.filter(pixel => camera.shows(pixel, margin: 1.0))
  if @course == :parallel {
    at = try shown.min_by(pixel => pixel.x)
    if not 36.0 < at.y < camera.height - 48.0 { return none }
    return Pixel { x: if at.x < 30.0 { 6.0 } else { at.x + 4.0 }, y: at.y - 4.0 }
  }

  (top, bottom) = (try shown.min_by(pixel => pixel.y), try shown.max_by(pixel => pixel.y))
  if top.y < 30.0 and top.x < camera.width - 120.0 { return Pixel { x: top.x + 5.0, y: 15.0 } }
  is_clear = bottom.y > camera.height - 30.0 and 140.0 < bottom.x < camera.width - 190.0
  if is_clear { Pixel { x: bottom.x + 5.0, y: camera.height - 8.0 } } else { none }
}

// Which way north is at a pixel, in radians counterclockwise from straight up. Near a pole it may
// be any way at all.
pub fn north_at(pixel: Pixel, chart: Plane, camera: Camera) -> F64 {
  here = camera.point(pixel)
  ahead = Plane { center: chart.position(here) }.position(Point { north: 1.0 })
  step = chart.point(ahead).minus(here)
  step.east.atan2(step.north)
}

data Projection { chart: Plane, camera: Camera }

fn Projection.at(self, ra: Int, dec: Int) -> Pixel {
  @camera.pixel(@chart.point(Position { ra: sky.wrapped(ra), dec }))
}

fn spans_in_view(chart: Plane, camera: Camera) -> (Span, Span) {
  middle = chart.position(camera.center)
  var across = Span { low: middle.ra, high: middle.ra }
  var up = Span { low: middle.dec, high: middle.dec }
  for place in 0..81 {
    pixel = Pixel {
      x: camera.width * F64(place % 9) / 8.0,
      y: camera.height * F64(place / 9) / 8.0,
    }

    position = chart.position(camera.point(pixel))
    across.include(middle.ra + sky.longitude_gap(middle.ra, position.ra))
    up.include(position.dec)
  }

  for pole in [-90 * degree, 90 * degree] {
    if not camera.shows(Projection { chart, camera }.at(0, pole)) { continue }
    across = Span { low: 0, high: sky.full_turn - 1 }
    up.include(pole)
  }

  (across, up)
}

fn Span.include(edit self, angle: Int) {
  @low = min(@low, angle)
  @high = max(@high, angle)
}

fn Span.round_values(self) -> List<(Int, Int)> {
  (spacing, places) = spacings.first_where(it => @high - @low <= it.0 * most_lines) else return []
  first = @low.ceil_div(spacing)
  List.filled_by(@high.floor_div(spacing) - first + 1, at => ((first + at) * spacing, places))
}

fn Span.samples(self) -> List<Int> {
  List.filled_by(points_on_a_line + 1, at => @low + (@high - @low) * at / points_on_a_line)
}
