// Paints the vault's stones, which never change.
import browser
import math { tau }
import random
import ./paint { Context }
import ./plane { point }
import ./vault

const wall_thickness = 26.0

pub fn paint_vault(context: Context) {
  var chance = random.new(7)
  paint.disc(context, point(0, 0), vault.radius + wall_thickness + 2.0, "#050506")

  // The floor is laid in rings round one middle stone.
  for ring in 0..5 {
    inner = F64(ring) * 100.0
    course(context, inner, inner + 100.0, max(ring * 7, 1), 3.4, 1.4, edit chance)
  }

  course(context, vault.radius + 1.0, vault.radius + wall_thickness, 56, 14.0, 5.0, edit chance)
}

// A ring of stones, whose lightness is a percentage from `darkest` to `darkest + variety`.
fn course(
  context: Context,
  inner: F64,
  outer: F64,
  stones: Int,
  darkest: F64,
  variety: F64,
  edit chance: random.Rng,
) {
  start = chance.float() * tau
  for i in 0..stones {
    from = start + tau * F64(i) / F64(stones)
    to = from + tau / F64(stones)
    context.begin_path()
    context.arc(0, 0, outer, from, to)
    if stones > 1 { context.arc(0, 0, inner, to, from, true) }
    context.close_path()
    context.fill_style = "hsl(228 9% {darkest + chance.float() * variety}%)"
    context.fill()
    context.stroke_style = "#030304"
    context.line_width = 2
    context.stroke()
  }
}
