// Small strokes that every part of the picture uses.
import browser
import math { tau }
import ../rules/vector { Vector }

pub type Pen = CanvasRenderingContext2D

// Adds an opacity from 0 to 1 to a color that's written as #rrggbb.
pub fn tint(color: Str, opacity: F64) -> Text {
  "{color}{(opacity * 255.0).to_int_clamped(0, 255).hex(2)}"
}

// A number from 0 to 1 that looks random, but is the same in every frame.
pub fn noise(n: Int, salt: F64) -> F64 {
  ((F64(n) * 12.9898 + salt * 78.233).sin() * 43758.5453).floor_mod(1.0)
}

pub fn disc(pen: Pen, center: Vector, radius: F64, color: Str) {
  pen.fill_style = color
  pen.begin_path()
  pen.arc(center.x, center.y, radius, 0, tau)
  pen.fill()
}

pub fn ring(pen: Pen, center: Vector, radius: F64, color: Str, width: F64) {
  pen.stroke_style = color
  pen.line_width = width
  pen.begin_path()
  pen.arc(center.x, center.y, radius, 0, tau)
  pen.stroke()
}

pub fn line(pen: Pen, points: [Vector], color: Str, width: F64) {
  pen.stroke_style = color
  pen.line_width = width
  pen.begin_path()
  for point in points { pen.line_to(point.x, point.y) }
  pen.stroke()
}

pub fn glow(pen: Pen, center: Vector, radius: F64, color: Str, opacity: F64) {
  light = pen.create_radial_gradient(center.x, center.y, 0, center.x, center.y, radius)
  light.add_color_stop(0, tint(color, opacity))
  light.add_color_stop(0.35, tint(color, opacity * 0.35))
  light.add_color_stop(1, tint(color, 0.0))
  pen.fill_style = light
  pen.fill_rect(center.x - radius, center.y - radius, radius * 2.0, radius * 2.0)
}

pub fn words(pen: Pen, text: Str, center: Vector, size: F64, color: Str) {
  pen.font = "600 {size}px system-ui, sans-serif"
  pen.text_align = :center
  pen.text_baseline = :middle
  pen.fill_style = color
  pen.fill_text(text, center.x, center.y + size * 0.06)
}

// Words on a dark pill, which can be read over anything.
pub fn tag(pen: Pen, text: Str, center: Vector, size: F64, color: Str) {
  width = size * (F64(text.char_count()) * 0.58 + 1.2)
  pen.fill_style = "#03141fd9"
  pen.begin_path()
  pen.round_rect(center.x - width / 2.0, center.y - size * 0.85, width, size * 1.7, size)
  pen.fill()
  words(pen, text, center, size, color)
}
