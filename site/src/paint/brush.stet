// Plain shapes, drawn in the tunnel's own meters.
import browser
import math { tau }
import ./camera { Camera }

pub type Pen = CanvasRenderingContext2D

pub data Color { red: u8, green: u8, blue: u8 }

pub fn rgb(red: u8, green: u8, blue: u8) -> Color { Color { red, green, blue } }

pub fn Color.css(self, opacity: F64 = 1.0) -> Text {
  "rgb({@red} {@green} {@blue} / {opacity.to_fixed(3)})"
}

// Gives a canvas a pixel for each of the screen's, and returns its pen, which draws in CSS pixels.
// Returns none if the canvas has no room.
pub fn sharp_pen(canvas: HTMLCanvasElement) -> Pen? {
  density = min(window.device_pixel_ratio, 2.0)
  width = (F64(canvas.client_width) * density).round().to_int_clamped()
  height = (F64(canvas.client_height) * density).round().to_int_clamped()
  if width == 0 or height == 0 { return none }
  if canvas.width != width { canvas.width = width }
  if canvas.height != height { canvas.height = height }

  pen = try canvas.get_context("2d")
  pen.set_transform(density, 0, 0, density, 0, 0)
  pen.line_cap = :round
  pen.line_join = :round
  pen
}

// A canvas that's off the page, for a picture that's drawn once and stamped many times.
pub fn new_stamp(width: Int, height: Int) -> Pen {
  canvas = document.create_element("canvas")
  canvas.width = width
  canvas.height = height
  canvas.get_context("2d") else panic("a new canvas has a 2D context")
}

// From here on the pen draws in meters, with y pointing up.
pub fn look_through(pen: Pen, camera: Camera) {
  pen.scale(camera.scale, -camera.scale)
  pen.translate(-camera.left, -camera.top)
}

// Paints with the origin moved to a point, and then puts the pen back as it was.
pub fn shifted(pen: Pen, x: F64, y: F64, paint: fn()) {
  pen.save()
  pen.translate(x, y)
  paint()
  pen.restore()
}

pub fn box(pen: Pen, x: F64, y: F64, width: F64, height: F64, color: Str, corner: F64 = 0.0) {
  pen.fill_style = color
  pen.begin_path()
  pen.round_rect(x, y, width, height, corner)
  pen.fill()
}

pub fn disc(pen: Pen, x: F64, y: F64, radius: F64, color: Str) {
  pen.fill_style = color
  pen.begin_path()
  pen.arc(x, y, radius, 0, tau)
  pen.fill()
}

pub fn line(pen: Pen, points: [(F64, F64)], width: F64, color: Str) {
  trace_path(pen, points)
  stroke(pen, width, color)
}

pub fn polygon(pen: Pen, points: [(F64, F64)], color: Str) {
  trace_path(pen, points)
  pen.fill_style = color
  pen.fill()
}

pub fn trace_path(pen: Pen, points: [(F64, F64)]) {
  pen.begin_path()
  for (x, y) in points { pen.line_to(x, y) }
}

pub fn stroke(pen: Pen, width: F64, color: Str) {
  pen.line_width = width
  pen.stroke_style = color
  pen.stroke()
}

pub fn glow(pen: Pen, x: F64, y: F64, radius: F64, color: Color, opacity: F64) {
  light = pen.create_radial_gradient(x, y, 0, x, y, radius)
  light.add_color_stop(0, color.css(opacity))
  light.add_color_stop(0.35, color.css(opacity * 0.35))
  light.add_color_stop(1, color.css(0.0))
  pen.fill_style = light
  pen.fill_rect(x - radius, y - radius, radius * 2.0, radius * 2.0)
}

// A number from 0 to 1 that looks random, and is always the same for a seed.
pub fn scatter(seed: F64) -> F64 { ((seed * 12.9898).sin() * 43758.5453).floor_mod(1.0) }
