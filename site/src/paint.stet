// Puts a picture of the sky on a canvas.
import browser
import math { tau }
import ./camera { Camera, Pixel }
import ./grid
import ./picture { Flag, Glow }
import ./source { Side }
import ./wording

// The two sides' colors add up to white, so light shows where the marks and the catalog agree.
table light_of(side: Side) -> Str {
  :mark      => "50 160 255"
  :reference => "255 150 40"
}

const night = "#05070f"
const grid_color = "rgb(130 150 210 / 0.14)"
const wrap_color = "rgb(160 175 230 / 0.6)"
const label_color = "#8c97b8"
const label_backing = "rgb(5 7 15 / 0.85)"
const new_color = "#5ee6a0"
const unconfirmed_color = "rgb(160 175 230 / 0.45)"
const pending_color = "#ff7ac6"

// A glow fades out at this many times its radius.
const halo = 2.2

// Anything smaller is a plain dot, which is many times quicker to draw in a wide field.
const least_glow = 1.2

pub fn clear(pen: CanvasRenderingContext2D, camera: Camera) {
  pen.fill_style = night
  pen.fill_rect(0, 0, camera.width, camera.height)
  pen.font = "11px system-ui, sans-serif"
}

pub fn grid_lines(pen: CanvasRenderingContext2D, lines: [grid.Line]) {
  pen.line_width = 1
  for line in lines {
    pen.stroke_style = if line.course == :wrap { wrap_color } else { grid_color }
    pen.set_line_dash(if line.course == :wrap { [5.0, 5.0] } else { [] })
    pen.begin_path()
    for pixel in line.pixels { pen.line_to(pixel.x, pixel.y) }
    pen.stroke()
  }

  pen.set_line_dash([])
}

// Each is on a patch of night, so that it can be read over whatever has been drawn there.
pub fn grid_labels(pen: CanvasRenderingContext2D, lines: [grid.Line], camera: Camera) {
  for line in lines {
    at = line.label_at(camera) else continue
    pen.fill_style = label_backing
    pen.fill_rect(at.x - 3.0, at.y - 11.0, pen.measure_text(line.label).width + 6.0, 14)
    pen.fill_style = label_color
    pen.fill_text(line.label, at.x, at.y)
  }
}

// Unless it `adds_up`, a glow covers what's under it, so that a heap of them keeps its color.
pub fn glows(pen: CanvasRenderingContext2D, all: [Glow], side: Side, adds_up: Bool) {
  light = pen.create_radial_gradient(0, 0, 0, 0, 0, halo)
  for (distance, strength) in [(0.0, 1.0), (0.16, 0.95), (0.34, 0.45), (0.6, 0.12), (1.0, 0.0)] {
    light.add_color_stop(distance, "rgb({light_of(side)} / {strength})")
  }

  pen.global_composite_operation = if adds_up { :lighter } else { :source_over }
  pen.fill_style = light
  for glow in all {
    if glow.side != side or glow.radius < least_glow { continue }
    pen.save()
    pen.transform(glow.radius, 0, 0, glow.radius, glow.at.x, glow.at.y)
    pen.fill_rect(-halo, -halo, 2.0 * halo, 2.0 * halo)
    pen.restore()
  }

  pen.fill_style = "rgb({light_of(side)})"
  for glow in all {
    if glow.side == side and glow.radius < least_glow {
      pen.fill_rect(glow.at.x - 0.8, glow.at.y - 0.8, 1.6, 1.6)
    }
  }

  pen.global_composite_operation = :source_over
}

// The kinds of flag differ in shape as well as in color.
pub fn flag(pen: CanvasRenderingContext2D, shown: Flag) {
  (x, y, radius) = (shown.at.x, shown.at.y, shown.radius)
  pen.line_width = 1.5
  pen.begin_path()
  match shown.emphasis {
    :new => {
      pen.stroke_style = new_color
      pen.arc(x, y, radius, 0, tau)
    }
    :unconfirmed => {
      pen.stroke_style = unconfirmed_color
      pen.set_line_dash([2.0, 3.0])
      pen.arc(x, y, radius, 0, tau)
    }
    :pending => {
      pen.stroke_style = pending_color
      pen.round_rect(x - radius, y - radius, 2.0 * radius, 2.0 * radius, 3)
    }
    :open => {
      pen.stroke_style = "white"
      for (dx, dy) in [(1.0, 0.0), (-1.0, 0.0), (0.0, 1.0), (0.0, -1.0)] {
        pen.move_to(x + dx * (radius + 4.0), y + dy * (radius + 4.0))
        pen.line_to(x + dx * (radius + 26.0), y + dy * (radius + 26.0))
      }
    }
  }

  pen.stroke()
  pen.set_line_dash([])
}

pub fn scale_bar(pen: CanvasRenderingContext2D, shown: Camera) {
  seconds = camera.round_length(120.0 / shown.scale)
  pen.fill_style = label_color
  pen.fill_rect(14, shown.height - 14.0, F64(seconds) * shown.scale, 2)
  pen.fill_text(wording.round_angle(seconds), 14, shown.height - 20.0)
}

pub fn compass(pen: CanvasRenderingContext2D, at: Pixel, north: F64) {
  pen.stroke_style = label_color
  pen.fill_style = label_color
  pen.line_width = 1
  for (letter, angle) in [("N", north), ("E", north + tau / 4.0)] {
    (dx, dy) = (-angle.sin(), -angle.cos())
    pen.begin_path()
    pen.move_to(at.x, at.y)
    pen.line_to(at.x + 16.0 * dx, at.y + 16.0 * dy)
    pen.stroke()
    pen.fill_text(letter, at.x + 24.0 * dx - 4.0, at.y + 24.0 * dy + 4.0)
  }
}
