// Small helpers for painting on a canvas in the vault's own units.
import browser
import math { tau }
import ./plane { Point }

// The stage is a square that holds the vault, its wall and the sun's track.
pub const stage_width = 1170.0

// The ground that the vault is buried in, as in style.css.
pub const earth = "#0d0b0a"

pub type Pen = CanvasRenderingContext2D

// Setting a canvas's size throws its memory away, so this does that only if the size has changed.
pub fn resize(canvas: HTMLCanvasElement, pixels: Int) {
  if canvas.width == pixels and canvas.height == pixels { return }
  canvas.width = pixels
  canvas.height = pixels
}

// Wipes a canvas that covers the stage, and returns a pen whose origin is the middle of the vault.
pub fn begin(canvas: HTMLCanvasElement, pixels: Int) -> Pen? {
  resize(canvas, pixels)
  pen = try canvas.get_context("2d")
  scale = F64(pixels) / stage_width
  pen.set_transform(scale, 0, 0, scale, F64(pixels) / 2.0, F64(pixels) / 2.0)
  pen.clear_rect(-stage_width / 2.0, -stage_width / 2.0, stage_width, stage_width)
  pen.line_cap = :round
  pen.line_join = :round
  pen
}

pub fn line(pen: Pen, places: [Point], color: Str, width: F64, dashes: [F64] = []) {
  pen.begin_path()
  for place in places { pen.line_to(place.x, place.y) }
  pen.stroke_style = color
  pen.line_width = width
  pen.set_line_dash(dashes)
  pen.stroke()
  pen.set_line_dash(List<F64>())
}

pub fn disc(pen: Pen, center: Point, radius: F64, color: Str) {
  pen.begin_path()
  pen.arc(center.x, center.y, radius, 0, tau)
  pen.fill_style = color
  pen.fill()
}

pub fn label(pen: Pen, text: Str, center: Point, color: Str, size: F64) {
  pen.font = "{size}px Palatino, 'Times New Roman', serif"
  pen.text_align = :center
  pen.text_baseline = :middle
  pen.fill_style = color
  pen.fill_text(text, center.x, center.y)
}
