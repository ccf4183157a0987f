// Small strokes that all the pictures share. Points are in pixels.
import browser
import math { tau }
import ../rules/vector { Vector }

pub type Pen = CanvasRenderingContext2D

// The color of the page's panels, which is `--night` in style.css.
pub const night = "#0b1030"

// Sizes the canvas for the screen's density, and returns a pen that works in CSS pixels.
pub fn pen_for(canvas: HTMLCanvasElement, size: Vector) -> Pen? {
  density = min(window.device_pixel_ratio, 2.0)
  width = (size.x * density).to_int_clamped(1, 16384)
  height = (size.y * density).to_int_clamped(1, 16384)
  if canvas.width != width { canvas.width = width }
  if canvas.height != height { canvas.height = height }
  pen = try canvas.get_context("2d")
  pen.set_transform(density, 0, 0, density, 0, 0)
  pen.line_cap = :round
  pen.line_join = :round
  pen.text_align = :center
  pen.text_baseline = :middle
  pen
}

pub fn outline(pen: Pen, points: [Vector]) {
  pen.begin_path()
  for point in points { pen.line_to(point.x, point.y) }
}

pub fn line(pen: Pen, points: [Vector], color: Str, width: F64) {
  outline(pen, points)
  pen.stroke_style = color
  pen.line_width = width
  pen.stroke()
}

pub fn shape(pen: Pen, points: [Vector], color: Str) {
  outline(pen, points)
  pen.fill_style = color
  pen.fill()
}

pub fn disc(pen: Pen, center: Vector, radius: F64, color: Str) {
  pen.begin_path()
  pen.arc(center.x, center.y, radius, 0, tau)
  pen.fill_style = color
  pen.fill()
}

pub fn ring(pen: Pen, center: Vector, radius: F64, color: Str, width: F64) {
  pen.begin_path()
  pen.arc(center.x, center.y, radius, 0, tau)
  pen.stroke_style = color
  pen.line_width = width
  pen.stroke()
}

// A soft light that fades to nothing at `radius`. `rgb` is three numbers, such as "255 200 0".
pub fn glow(pen: Pen, center: Vector, radius: F64, rgb: Str, strength: F64) {
  light = pen.create_radial_gradient(center.x, center.y, 0, center.x, center.y, radius)
  light.add_color_stop(0, "rgb({rgb} / {strength})")
  light.add_color_stop(0.4, "rgb({rgb} / {strength * 0.35})")
  light.add_color_stop(1, "rgb({rgb} / 0)")
  pen.fill_style = light
  pen.fill_rect(center.x - radius, center.y - radius, 2.0 * radius, 2.0 * radius)
}

// Fills a shape with colors that are spread evenly between two points.
pub fn shade(pen: Pen, points: [Vector], from: Vector, to: Vector, colors: [Str]) {
  gradient = pen.create_linear_gradient(from.x, from.y, to.x, to.y)
  for i, color in colors {
    gradient.add_color_stop(F64(i) / F64(colors.size - 1), color)
  }

  outline(pen, points)
  pen.fill_style = gradient
  pen.fill()
}

// Text that's wider than `room` is narrowed to fit.
pub fn write(pen: Pen, text: Str, at: Vector, color: Str, size: F64 = 13.0, room: F64? = none) {
  pen.font = "600 {size.round()}px system-ui, sans-serif"
  pen.fill_style = color
  pen.fill_text(text, at.x, at.y, max_width: room)
}

// Writes on a dark lozenge, to be read over anything.
pub fn tag(pen: Pen, text: Str, at: Vector, color: Str, size: F64 = 12.0) {
  reach = Vector { x: size * 0.25 * F64(text.char_count()) }
  line(pen, [at - reach, at + reach], night, size * 1.45)
  write(pen, text, at, color, size: size)
}

// A repeatable number from 0 to 1, for scattering stars, trees and snow without storing them.
pub fn scatter(index: Int, salt: F64) -> F64 {
  ((F64(index) * 127.1 + salt * 311.7).sin() * 43758.5453).floor_mod(1.0)
}
