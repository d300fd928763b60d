// How the sky is being looked at. Nothing here changes a match.
import extra/gestures { Motion }
import ./camera { Camera, Gaze }
import ./session
import ./source { Side }

const margin_arcseconds = 22.0

// This is well under the three flashes a second that can trouble photosensitive people.
const blink_time = 550ms
const slide_ms = 500.0

pub table Layers | label: Str {
  both           | "Both"
  marks          | "Marks"
  catalog        | "Catalog"
}

// They're drawn in this order, so that a heap of marks can't cover its catalog galaxy.
pub fn Layers.sides(self) -> List<Side> {
  match self {
    :both => [:mark, :reference]
    :marks => [:mark]
    :catalog => [:reference]
  }
}

pub var layers = Layers.both
pub var is_blinking = false
pub var is_aligned = true
pub var shows_flags = true

// How much of the offset the picture has removed, from 0 to 1.
var alignment = 1.0
var gaze = Gaze {}
var width = 800.0
var height = 500.0

pub live recorded_points = session.field.sources.map(each => session.chart.point(each.position))
live mark_points = source.mark_ids(session.field.sources).map(id => @recorded_points[id])
live whole = Camera.around(@mark_points, margin_arcseconds, @width, @height)

pub live camera = @whole.with_gaze(@gaze)
pub live has_moved = @gaze != Gaze {}

// Where each source is drawn on the chart.
pub live points = List.filled_by(@recorded_points.size, id => {
  share = if session.field.sources[id].is_mark() { @alignment } else { 0.0 }
  @recorded_points[id].minus(session.removed_offset.times(share))
})

task blink {
  run while @is_blinking

  loop {
    @layers = if @layers == :marks { :catalog } else { :marks }
    await sleep(blink_time)
  }
}

task slide_marks {
  restart on @is_aligned

  (from, to) = (@alignment, if @is_aligned { 1.0 } else { 0.0 })
  if from == to { return }
  start = await Window.next_frame()
  loop {
    progress = ((await Window.next_frame()) - start) / slide_ms
    if progress >= 1.0 { break }
    @alignment = from + (to - from) * (1.0 - (1.0 - progress).powi(3))
  }

  @alignment = to
}

task frame_new_field {
  restart on session.field_id

  @gaze = Gaze {}
}

pub fn show(chosen: Layers) {
  @is_blinking = false
  @layers = chosen
}

pub fn toggle_blink() {
  if @is_blinking { show(:both) } else { @is_blinking = true }
}

pub fn toggle_alignment() { @is_aligned = not @is_aligned }

pub fn toggle_flags() { @shows_flags = not @shows_flags }

pub fn resize(new_width: F64, new_height: F64) {
  @width = max(new_width, 1.0)
  @height = max(new_height, 1.0)
}

// A motion that shrinks everything to nothing asks for the whole field.
pub fn follow(motion: Motion) {
  @gaze = if motion.scale == 0.0 { Gaze {} } else { @gaze.following(motion, @whole) }
}

pub fn zoom_by(factor: F64) {
  follow(Motion { x: @width / 2.0, y: @height / 2.0, scale: factor })
}

// Pans to a source, unless it's already in view.
pub fn bring_into_view(id: Size) {
  if not @camera.shows(@camera.pixel(@points[id]), margin: -16.0) {
    @gaze.pan = @points[id].minus(@whole.center)
  }
}
