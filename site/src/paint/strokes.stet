// Strokes that all the pictures use.
import browser
import math { tau }
import ../rules/vector { Vector }

pub type Pen = CanvasRenderingContext2D

// The color of the valve, and of whatever a press would do right now.
pub const valve_color = "#ff6b5e"

// The color of whatever leads to a pearl.
pub const gold = "#ffe07a"

// Gives the canvas one pixel for each of the screen's, and returns its size in CSS pixels. The pen
// is left drawing in CSS pixels, on a clean canvas.
pub fn fit(pen: Pen) -> Vector {
  canvas = pen.canvas
  size = Vector { x: F64(canvas.client_width), y: F64(canvas.client_height) }
  ratio = min(window.device_pixel_ratio, 2.0)
  (width, height) = (pixels(size.x * ratio), pixels(size.y * ratio))
  if canvas.width != width { canvas.width = width }
  if canvas.height != height { canvas.height = height }
  pen.set_transform(ratio, 0, 0, ratio, 0, 0)
  pen.clear_rect(0, 0, size.x, size.y)
  pen.line_cap = :round
  pen.line_join = :round
  size
}

fn pixels(length: F64) -> Int { length.round().to_int_clamped(1, 8192) }

pub fn trace_line(pen: Pen, points: [Vector]) {
  pen.begin_path()
  for point in points { pen.line_to(point.x, point.y) }
}

// A line with its corners rounded off.
pub fn trace_curve(pen: Pen, points: [Vector]) {
  pen.begin_path()
  for i, point in points {
    end = (point + (points.get(i + 1) else point)) / 2.0
    pen.quadratic_curve_to(point.x, point.y, end.x, end.y)
  }
}

pub fn trace_shape(pen: Pen, corners: [Vector]) {
  trace_line(pen, corners)
  pen.close_path()
}

pub fn trace_circle(pen: Pen, center: Vector, radius: F64) {
  pen.begin_path()
  pen.arc(center.x, center.y, radius, 0, tau)
}

pub fn fill(pen: Pen, color: Str) {
  pen.fill_style = color
  pen.fill()
}

pub fn stroke(pen: Pen, color: Str, width: F64) {
  pen.stroke_style = color
  pen.line_width = width
  pen.stroke()
}

pub fn disc(pen: Pen, center: Vector, radius: F64, color: Str) {
  trace_circle(pen, center, radius)
  fill(pen, color)
}

// A soft light. The color has to have six hex digits, so that an opacity can follow them.
pub fn glow(pen: Pen, center: Vector, radius: F64, color: Str, strength: F64) {
  light = pen.create_radial_gradient(center.x, center.y, 0, center.x, center.y, radius)
  light.add_color_stop(0, faded(color, strength))
  light.add_color_stop(0.4, faded(color, strength * 0.35))
  light.add_color_stop(1, faded(color, 0.0))
  pen.fill_style = light
  pen.fill_rect(center.x - radius, center.y - radius, 2.0 * radius, 2.0 * radius)
}

pub fn faded(color: Str, opacity: F64) -> Text {
  color + (opacity * 255.0).to_int_clamped(0, 255).hex(2)
}

// Sets the fill to a blend that runs straight down.
pub fn shade_down(pen: Pen, top: F64, bottom: F64, colors: [Str]) {
  blend = pen.create_linear_gradient(0, top, 0, bottom)
  for i, color in colors { blend.add_color_stop(F64(i) / F64(colors.size - 1), color) }
  pen.fill_style = blend
}

// Text that's centered on a point. It's scaled from a fixed font, since browsers round small ones.
pub fn label(pen: Pen, text: Str, center: Vector, height: F64, color: Str, angle: F64 = 0.0) {
  pen.save()
  pen.translate(center.x, center.y)
  pen.rotate(angle)
  pen.scale(height / 20.0, height / 20.0)
  pen.font = "700 20px system-ui, sans-serif"
  pen.text_align = :center
  pen.fill_style = color
  pen.fill_text(text, 0, 7)
  pen.restore()
}
