// Small strokes that all of the paintings share.
import browser
import math { tau }
import ../rules/point { Point }

pub type Pen = CanvasRenderingContext2D

// Wherever the queen's scent shows, it's this violet.
pub const royal_color = "#9b5cf6"

pub fn pen_of(canvas: HTMLCanvasElement) -> Pen {
  canvas.get_context("2d") else panic("this browser can't draw on a canvas")
}

// A canvas off the page, for a picture that's painted once and stamped many times.
pub fn spare_canvas(width: F64, height: F64) -> HTMLCanvasElement {
  canvas = document.create_element("canvas")
  canvas.width = max(width.ceil(), 1.0)
  canvas.height = max(height.ceil(), 1.0)
  canvas
}

pub fn oval(pen: Pen, x: F64, y: F64, long: F64, wide: F64, color: Str) {
  pen.fill_style = color
  pen.begin_path()
  pen.ellipse(x, y, long, wide, 0, 0, tau)
  pen.fill()
}

pub fn dot(pen: Pen, at: Point, radius: F64, color: Str) {
  oval(pen, at.x, at.y, radius, radius, color)
}

// A disc that shades from one color in its middle to another at its rim.
pub fn glow(pen: Pen, at: Point, radius: F64, inner: Str, outer: Str) {
  shading = pen.create_radial_gradient(at.x, at.y, 0, at.x, at.y, radius)
  shading.add_color_stop(0, inner)
  shading.add_color_stop(1, outer)
  pen.fill_style = shading
  pen.begin_path()
  pen.arc(at.x, at.y, radius, 0, tau)
  pen.fill()
}

pub fn begin_line(pen: Pen, width: F64, color: Str) {
  pen.stroke_style = color
  pen.line_width = width
  pen.line_cap = :round
  pen.line_join = :round
  pen.begin_path()
}

pub fn ring(pen: Pen, at: Point, radius: F64, width: F64, color: Str) {
  begin_line(pen, width, color)
  pen.arc(at.x, at.y, radius, 0, tau)
  pen.stroke()
}

pub fn trace_polygon(pen: Pen, at: Point, corners: [Point], scale: F64 = 1.0) {
  pen.begin_path()
  for corner in corners {
    pen.line_to(at.x + corner.x * scale, at.y + corner.y * scale)
  }

  pen.close_path()
}
