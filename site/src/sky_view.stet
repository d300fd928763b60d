// The picture of the sky.
import browser
import ./camera { Camera }
import ./grid
import ./paint
import ./picture
import ./session
import ./source { Side }

const margin_arcseconds = 22.0

var width = 800.0
var height = 500.0

live points = session.survey.aligned.map(position => session.chart.point(position))
live mark_points = source.mark_ids(session.field.sources).map(id => @points[id])
live camera = Camera.around(@mark_points, margin_arcseconds, @width, @height)
live glows = picture.glows(session.field.sources, @points, @camera)
live flags = picture.flags(session.entries, session.survey.groups, @points, @camera)

fn follow_size(canvas: HTMLCanvasElement) {
  ResizeObserver(_ => {
    @width = max(F64(canvas.client_width), 1.0)
    @height = max(F64(canvas.client_height), 1.0)
  }).observe(canvas)
}

fn draw(canvas: HTMLCanvasElement) {
  sharpness = window.device_pixel_ratio
  canvas.width = (@width * sharpness).round().to_int_clamped(1, 16384)
  canvas.height = (@height * sharpness).round().to_int_clamped(1, 16384)
  pen = canvas.get_context("2d") else return
  pen.scale(sharpness, sharpness)
  paint.clear(pen, @camera)
  paint.grid_lines(pen, grid.lines(session.chart, @camera), @camera)
  for side in Side.all { paint.glows(pen, @glows, side) }
  for flag in @flags { paint.flag(pen, flag) }
  paint.scale_bar(pen, @camera)
}

pub view SkyView() {
  task repaint {
    restart on @camera, @glows, @flags

    await next_draw()
    draw(document.element("canvas#sky"))
  }

  <div class="sky">
    <canvas id="sky" role="img" aria-label="The sky" on.mount={follow_size(element)}></canvas>
  </div>
  <ul class="legend">
    <li><i class="dot mark"></i>"Mark"</li>
    <li><i class="dot reference"></i>"Catalog galaxy"</li>
    <li><i class="dot both"></i>"Both"</li>
    <li><i class="ring"></i>"New"</li>
    <li><i class="frame"></i>"To review"</li>
  </ul>
}
