// Small helpers for drawing on a canvas.
import browser
import math { tau }
import ./camera { Point }

pub type Pen = CanvasRenderingContext2D

// Gives the canvas as many pixels as it covers, up to two each way for each of CSS's, and scales
// the pen to draw in CSS's. Returns the width and the height.
pub fn fit(canvas: HTMLCanvasElement, pen: Pen) -> (F64, F64) {
  (width, height) = (F64(canvas.client_width), F64(canvas.client_height))
  ratio = min(window.device_pixel_ratio, 2.0)
  (across, down) =
    ((width * ratio).to_int_clamped(1, 8192), (height * ratio).to_int_clamped(1, 8192))
  if canvas.width != across { canvas.width = across }
  if canvas.height != down { canvas.height = down }
  pen.set_transform(ratio, 0, 0, ratio, 0, 0)
  (width, height)
}

// Keeps a still picture on a canvas. `paint` is given its width and height, and is called again
// whenever its size or `version` changes.
pub fn keep_painted(canvas: HTMLCanvasElement, paint: fn(Pen, F64, F64), version: fn() -> Int) {
  pen = canvas.get_context("2d") else return
  var painted: (F64, F64, Int, Int)? = none
  loop {
    (width, height) = fit(canvas, pen)
    wanted = (width, height, Int(canvas.width), version())
    if painted != wanted { paint(pen, width, height) }
    painted = wanted
    _ = await Window.next_frame()
  }
}

pub fn trace_line(pen: Pen, points: [Point]) {
  pen.begin_path()
  for point in points { pen.line_to(point.x, point.y) }
}

pub fn fill_shape(pen: Pen, points: [Point], paint: Str) {
  trace_line(pen, points)
  pen.fill_style = paint
  pen.fill()
}

pub fn stroke_line(pen: Pen, points: [Point], paint: Str, width: F64) {
  trace_line(pen, points)
  stroke(pen, paint, width)
}

pub fn stroke(pen: Pen, paint: Str, width: F64) {
  pen.stroke_style = paint
  pen.line_width = width
  pen.line_cap = :round
  pen.line_join = :round
  pen.stroke()
}

pub fn fill_circle(pen: Pen, center: Point, radius: F64, paint: Str) {
  pen.begin_path()
  pen.arc(center.x, center.y, radius, 0, tau)
  pen.fill_style = paint
  pen.fill()
}

// A soft light. `paint` has to be six hex digits, since an opacity is added to it.
pub fn glow(pen: Pen, center: Point, radius: F64, paint: Str, strength: F64) {
  light = pen.create_radial_gradient(center.x, center.y, 0, center.x, center.y, radius)
  light.add_color_stop(0, faded(paint, strength))
  light.add_color_stop(0.4, faded(paint, strength * 0.35))
  light.add_color_stop(1, faded(paint, 0.0))
  pen.fill_style = light
  pen.fill_rect(center.x - radius, center.y - radius, radius * 2.0, radius * 2.0)
}

pub fn faded(paint: Str, opacity: F64) -> Text {
  "{paint}{(opacity * 255.0).to_int_clamped(0, 255).hex(2)}"
}

// A number from 0 to 1 that looks random, and is always the same for the same `n`.
pub fn scatter(n: Int) -> F64 { ((F64(n) * 12.9898).sin() * 43_758.5453).floor_mod(1.0) }
