// The few shapes that every picture here is made of. All lengths are in CSS pixels.
import browser
import math { tau }
import ../rules/vector { Vector }

pub type Pen = CanvasRenderingContext2D

// Sizes and wipes a canvas, and gives a pen that draws `sharpness` pixels for each CSS pixel.
pub fn prepare(canvas: HTMLCanvasElement, size: Vector, sharpness: F64) -> Pen {
  canvas.width = max((size.x * sharpness).round(), 1.0)
  canvas.height = max((size.y * sharpness).round(), 1.0)
  pen = canvas.get_context("2d") else panic("this browser has no 2D canvas")
  pen.scale(sharpness, sharpness)
  pen.line_cap = :round
  pen.line_join = :round
  pen.text_align = :center
  pen.text_baseline = :middle
  pen
}

pub fn trace_circle(pen: Pen, center: Vector, radius: F64) {
  pen.begin_path()
  pen.arc(center.x, center.y, radius, 0, tau)
}

pub fn trace_line(pen: Pen, points: [Vector]) {
  pen.begin_path()
  for point in points { pen.line_to(point.x, point.y) }
}

pub fn disc(pen: Pen, center: Vector, radius: F64, color: Str) {
  trace_circle(pen, center, radius)
  pen.fill_style = color
  pen.fill()
}

pub fn ring(pen: Pen, center: Vector, radius: F64, color: Str, width: F64 = 1.0) {
  trace_circle(pen, center, radius)
  stroke(pen, color, width)
}

pub fn line(pen: Pen, points: [Vector], color: Str, width: F64 = 1.0) {
  trace_line(pen, points)
  stroke(pen, color, width)
}

pub fn polygon(pen: Pen, corners: [Vector], color: Str) {
  trace_line(pen, corners)
  pen.fill_style = color
  pen.fill()
}

pub fn border(pen: Pen, corners: [Vector], color: Str, width: F64 = 1.0) {
  trace_line(pen, corners)
  pen.close_path()
  stroke(pen, color, width)
}

fn stroke(pen: Pen, color: Str, width: F64) {
  pen.stroke_style = color
  pen.line_width = width
  pen.stroke()
}

// A disc that shades from one color in the middle to another at the edge.
pub fn glow(pen: Pen, center: Vector, radius: F64, middle: Str, edge: Str) {
  shading = pen.create_radial_gradient(center.x, center.y, 0, center.x, center.y, radius)
  shading.add_color_stop(0, middle)
  shading.add_color_stop(1, edge)
  trace_circle(pen, center, radius)
  pen.fill_style = shading
  pen.fill()
}

pub fn label(pen: Pen, text: Str, at: Vector, color: Str, size: F64 = 12.0) {
  set_font(pen, size)
  pen.fill_style = color
  pen.fill_text(text, at.x, at.y)
}

// A rim for a label that's about to be drawn.
pub fn outline_label(pen: Pen, text: Str, at: Vector, color: Str, size: F64) {
  set_font(pen, size)
  pen.stroke_style = color
  pen.line_width = 3.0
  pen.stroke_text(text, at.x, at.y)
}

pub fn label_width(pen: Pen, text: Str, size: F64) -> F64 {
  set_font(pen, size)
  pen.measure_text(text).width
}

fn set_font(pen: Pen, size: F64) { pen.font = "600 {size}px system-ui, sans-serif" }
