// Which part of the chart is on the screen. As on any sky chart, north is up and east is left.
import extra/gestures { Motion }
import ./plane { Point }

pub data Pixel { x: F64, y: F64 }

// The scale is in pixels to an arcsecond.
pub data Camera { center: Point, scale: F64, width: F64, height: F64 }

// Frames these points, with `margin` arcseconds to spare on each side.
pub fn Camera.around(points: [Point], margin: F64, width: F64, height: F64) -> Camera {
  (easts, norths) = (points.map(point => point.east), points.map(point => point.north))
  low = Point { east: easts.min() else 0.0, north: norths.min() else 0.0 }
  high = Point { east: easts.max() else 0.0, north: norths.max() else 0.0 }
  span = high.minus(low)
  scale = min(width / (span.east + 2.0 * margin), height / (span.north + 2.0 * margin))
  Camera { center: low.plus(high).times(0.5), scale, width, height }
}

pub fn Camera.pixel(self, point: Point) -> Pixel {
  step = point.minus(@center).times(@scale)
  Pixel { x: @width / 2.0 - step.east, y: @height / 2.0 - step.north }
}

pub fn Camera.point(self, pixel: Pixel) -> Point {
  step = Point { east: @width / 2.0 - pixel.x, north: @height / 2.0 - pixel.y }
  @center.plus(step.times(1.0 / @scale))
}

pub fn Camera.shows(self, pixel: Pixel, margin: F64 = 0.0) -> Bool {
  -margin <= pixel.x <= @width + margin and -margin <= pixel.y <= @height + margin
}

// How the person has moved away from the view of the whole field. It's kept apart from the camera,
// so that it means the same when the window changes size.
pub data Gaze { pan: Point = Point {}, zoom: F64 = 1.0 }

const least_zoom = 0.25
const closest_scale = 80.0

pub fn Camera.with_gaze(self, gaze: Gaze) -> Camera {
  Camera { ..self, center: @center.plus(gaze.pan), scale: @scale * gaze.zoom }
}

// Whatever was under the gesture stays under it. `whole` is the view of the whole field.
pub fn Gaze.following(self, motion: Motion, whole: Camera) -> Gaze {
  held = whole.with_gaze(self).point(Pixel { x: motion.x - motion.dx, y: motion.y - motion.dy })
  zoom = (@zoom * motion.scale).clamp(least_zoom, max(closest_scale / whole.scale, 1.0))
  unpanned = whole.with_gaze(Gaze { zoom }).point(Pixel { x: motion.x, y: motion.y })
  Gaze { pan: held.minus(unpanned), zoom }
}

const round_lengths = [
  1, 2, 5, 10, 20, 30, 60, 120, 300, 600, 1200, 1800, 3600, 7200, 18000, 36000, 108000,
]

// The longest round number of arcseconds that's no more than this, or else one.
pub fn round_length(at_most: F64) -> Int {
  round_lengths.last_where(it => F64(it) <= at_most) else 1
}
