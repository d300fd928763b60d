// The picture of the sky, with its controls.
import browser
import icons { Icon }
import extra/gestures
import extra/zoomable/buttons
import ./camera { Pixel }
import ./grid
import ./paint
import ./picture
import ./review
import ./session
import ./viewing { Layers }

live glows = picture.glows(session.field.sources, viewing.points, viewing.camera)
live flags = picture.flags(session.entries, session.survey.groups, viewing.points, viewing.camera)

live crosshair = review.current.map(
  case => picture.flag_round(case.members, :open, viewing.points, viewing.camera)
)

fn open_at(click: Pixel) {
  sides = viewing.layers.sides()
  found = picture.source_at(click, session.field.sources, sides, viewing.points, viewing.camera)
  if found is some(id) { review.open_source(id) }
}

fn follow_size(canvas: HTMLCanvasElement) {
  ResizeObserver(_ => {
    viewing.resize(F64(canvas.client_width), F64(canvas.client_height))
  }).observe(canvas)
}

fn draw(canvas: HTMLCanvasElement) {
  shown = viewing.camera
  sharpness = window.device_pixel_ratio
  canvas.width = (shown.width * sharpness).round().to_int_clamped(1, 16384)
  canvas.height = (shown.height * sharpness).round().to_int_clamped(1, 16384)
  pen = canvas.get_context("2d") else return
  pen.scale(sharpness, sharpness)
  paint.clear(pen, shown)
  lines = grid.lines(session.chart, shown)
  paint.grid_lines(pen, lines)
  for side in viewing.layers.sides() {
    paint.glows(pen, @glows, side, adds_up: side == :reference or not session.has_volunteers)
  }

  if viewing.shows_flags {
    for flag in @flags { paint.flag(pen, flag) }
  }

  if @crosshair is some(flag) { paint.flag(pen, flag) }
  paint.grid_labels(pen, lines, shown)
  paint.scale_bar(pen, shown)
  corner = Pixel { x: shown.width - 34.0, y: 38.0 }
  paint.compass(pen, corner, grid.north_at(corner, session.chart, shown))
}

pub view SkyView() {
  <div class="sky">
    <Canvas/>
    if viewing.layers != :both {
      <p class="showing {viewing.layers.name}">{viewing.layers.label}</p>
    }
    <buttons.Buttons
      can_zoom_in={true}
      can_zoom_out={viewing.has_moved}
      on.zoom={viewing.zoom_by(value)}
    />
  </div>
  <Legend/>
}

view Canvas() {
  var pointers = gestures.Pointers.new()

  task repaint {
    restart on viewing.camera, viewing.layers, viewing.shows_flags, @glows, @flags, @crosshair

    await next_draw()
    draw(document.element("canvas#sky"))
  }

  fn press(event: KeyEvent) {
    motion = gestures.key(event, viewing.camera.width, viewing.camera.height) else return
    event.prevent_default()
    viewing.follow(motion)
  }

  <canvas
    id="sky"
    role="img"
    tabindex="0"
    aria-label="The sky. Drag it or use the arrow keys to move, and + or - to zoom."
    on.mount={follow_size(element)}
    on.pointerdown={if event.button == 0 { @pointers.press(event) }}
    on.pointermove={if @pointers.move(event) is some(motion) { viewing.follow(motion) }}
    on.pointerup={if @pointers.lift(event) { open_at(Pixel { x: event.x, y: event.y }) }}
    on.pointercancel={@pointers.cancel(event)}
    on.wheel.prevent={viewing.follow(gestures.wheel(event, always_zooms: true))}
    on.keydown={press(event)}
  ></canvas>
}

pub view SkyToolbar() {
  <div class="toolbar">
    <div class="segmented" role="group" aria-label="What to show">
      for layers in Layers.all {
        <button
          aria-pressed={not viewing.is_blinking and viewing.layers == layers}
          on.click={viewing.show(layers)}
        >
          {layers.label}
        </button>
      }
      <button aria-pressed={viewing.is_blinking} on.click={viewing.toggle_blink()}>
        <Icon name={icons.eye}/>"Blink"
      </button>
    </div>
    <label>
      <input
        type="checkbox"
        role="switch"
        checked={viewing.is_aligned}
        on.change={viewing.toggle_alignment()}
      />
      "Remove offset"
    </label>
    <label>
      <input
        type="checkbox"
        role="switch"
        checked={viewing.shows_flags}
        on.change={viewing.toggle_flags()}
      />
      "Outlines"
    </label>
  </div>
}

view Legend() {
  <ul class="legend">
    <li><i class="dot mark"></i>"Mark"</li>
    <li><i class="dot reference"></i>"Catalog galaxy"</li>
    <li><i class="dot both"></i>"They agree"</li>
    <li><i class="ring"></i>"New"</li>
    if session.has_volunteers { <li><i class="ring faint"></i>"Unconfirmed"</li> }
    <li><i class="frame"></i>"To review"</li>
    <li class="hint">"Click any galaxy to look closer"</li>
  </ul>
}
