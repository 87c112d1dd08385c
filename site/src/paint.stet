// Small helpers for painting on a canvas in the vault's own units.
import browser
import math { tau }
import ./plane { Point }

// The stage is a square that holds the vault, its wall and the sun's track.
pub const stage_width = 1170.0

// The ground that the vault is buried in, as in style.css.
pub const earth = "#0d0b0a"

pub type Context = CanvasRenderingContext2D

// Setting a canvas's size throws its memory away, so this does that only if the size has changed.
pub fn resize(canvas: HTMLCanvasElement, pixels: Int) {
  if canvas.width == pixels and canvas.height == pixels { return }
  canvas.width = pixels
  canvas.height = pixels
}

// Wipes a canvas that covers the stage, and puts its context's origin in the middle of the vault.
pub fn begin(canvas: HTMLCanvasElement, pixels: Int) -> Context? {
  resize(canvas, pixels)
  context = try canvas.get_context("2d")
  scale = F64(pixels) / stage_width
  context.set_transform(scale, 0, 0, scale, F64(pixels) / 2.0, F64(pixels) / 2.0)
  context.clear_rect(-stage_width / 2.0, -stage_width / 2.0, stage_width, stage_width)
  context.line_cap = :round
  context.line_join = :round
  context
}

pub fn line(context: Context, places: [Point], color: Str, width: F64, dashes: [F64] = []) {
  context.begin_path()
  for place in places { context.line_to(place.x, place.y) }
  context.stroke_style = color
  context.line_width = width
  context.set_line_dash(dashes)
  context.stroke()
  context.set_line_dash(List<F64>())
}

pub fn disc(context: Context, center: Point, radius: F64, color: Str) {
  context.begin_path()
  context.arc(center.x, center.y, radius, 0, tau)
  context.fill_style = color
  context.fill()
}

pub fn label(context: Context, text: Str, center: Point, color: Str, size: F64) {
  context.font = "{size}px Palatino, 'Times New Roman', serif"
  context.text_align = :center
  context.text_baseline = :middle
  context.fill_style = color
  context.fill_text(text, center.x, center.y)
}
