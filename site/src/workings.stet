// Paints how a drawing was cut into arcs, and the path of one ray.
import browser
import ./fittings
import ./paint { Context }
import ./plan { Piece }
import ./plane { Point, angle_between }
import ./probe { Probe }
import ./reflection { Bounce }
import ./vault

// style.css has these too, for the key.
const left_color = "#4fd8c4"
const right_color = "#c9a0ff"

const ray_color = "#fff6e0"

pub fn paint_arcs(context: Context, pieces: [Piece]) {
  for piece in pieces {
    color = if piece.arc.turn() > 0.0 { right_color } else { left_color }
    if piece.mirror.fits { paint.line(context, piece.arc.points(16), color, 3.5) }
  }

  for piece in pieces {
    for cut in [piece.arc.start, piece.arc.end] {
      paint.disc(context, cut, 5, paint.earth)
      paint.disc(context, cut, 3, "#fff")
    }
  }
}

pub fn paint_probe(context: Context, pieces: [Piece], followed: Probe) {
  strip = pieces[followed.piece_index].mirror
  if followed.fits { paint.line(context, strip.line, "#e4f2ff", 4) }
  if strip.screen is some(plate) { fittings.paint_screen(context, plate, ray_color) }

  if followed.path.first() is some(first) {
    bounce = first.bounce
    entry = bounce.at - bounce.incoming * vault.distance_to_wall(bounce.at, -bounce.incoming)
    paint_angles(context, bounce)
    paint.line(context, [entry, bounce.at] + followed.path.map(ray => ray.end()), ray_color, 2)
  }

  paint.disc(context, followed.target, 9, ray_color)
  paint.disc(context, followed.target, 5.5, paint.earth)
}

fn paint_angles(context: Context, bounce: Bounce) {
  paint_wedge(context, bounce, -bounce.incoming, "rgb(255 246 224 / 0.4)")
  paint_wedge(context, bounce, bounce.outgoing, "rgb(246 170 60 / 0.6)")
  paint.line(context, [bounce.at, bounce.at + bounce.normal * 90.0], "#e4f2ff", 1.5, dashes: [
    4.0, 6.0,
  ])
}

// Fills the angle between the normal and `way`.
fn paint_wedge(context: Context, bounce: Bounce, way: Point, color: Str) {
  from = bounce.normal.y.atan2(bounce.normal.x)
  sweep = angle_between(bounce.normal, way)
  context.begin_path()
  context.move_to(bounce.at.x, bounce.at.y)
  context.arc(bounce.at.x, bounce.at.y, 60, from, from + sweep, sweep < 0.0)
  context.fill_style = color
  context.fill()
}
