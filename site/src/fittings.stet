// Paints the mirrors that fit, with a glowing one's sunbeams and a crisp one's screen.
import browser
import ./mirror { Mirror }
import ./motion
import ./paint { Context }
import ./plan { Piece }
import ./plane { Point }
import ./progress { Progress }
import ./rays
import ./screen { Screen }
import ./stroke { Kind }
import ./sun
import ./vault

const silver = "rgb(170 200 226 / 0.6)"
const shadow = "rgb(0 0 0 / 0.3)"
const slate = "rgb(132 128 124)"

pub fn paint_glowing(context: Context, pieces: [Piece], progress: Progress, time: sun.Time) {
  paint_mirrors(context, pieces, :glow, progress, (strip, outline, is_up) => {
    if is_up { paint_sunbeams(context, strip, time) }
    paint.line(context, outline, shadow, 4.5)
  })
}

// These get no sunbeams, which would be far longer than they are.
pub fn paint_crisp(context: Context, pieces: [Piece], progress: Progress) {
  paint_mirrors(context, pieces, :crisp, progress, (strip, _, _) => {
    if strip.screen is some(plate) { paint_screen(context, plate, slate) }
  })
}

// Paints each mirror of one kind as far as it has gone up, over whatever `paint_beneath` paints.
// That's given the mirror, its outline so far, and whether it's all the way up.
fn paint_mirrors(
  context: Context,
  pieces: [Piece],
  kind: Kind,
  progress: Progress,
  paint_beneath: fn(Mirror, [Point], Bool),
) {
  context.global_alpha = opacity_for(pieces)
  for i, piece in pieces {
    share = progress.share_of(i)
    if piece.kind != kind or not piece.mirror.fits or share == 0.0 { continue }
    whole = thinned(piece.mirror.line)
    outline = motion.first_part(whole, share)
    paint_beneath(piece.mirror, outline, share == 1.0)
    paint.line(context, outline, silver, 1.7)
  }

  context.global_alpha = 1
}

// A thicket of mirrors is fainter, so that it doesn't hide the drawing.
fn opacity_for(pieces: [Piece]) -> F64 { min((30.0 / F64(pieces.size + 1)).sqrt(), 1.0) }

// The floor is all but black too, so a plate needs a rim to be seen.
pub fn paint_screen(context: Context, plate: Screen, rim: Str) {
  inset = (plate.to - plate.from).normalize_or_zero()
  context.line_cap = :butt
  paint.line(context, [plate.from, plate.to], rim, 4.5)
  paint.line(context, [plate.from + inset, plate.to - inset], "#000", 2.5)
  context.line_cap = :round
}

// A few of the traced rays, on the last of their way down from the roof to a mirror.
fn paint_sunbeams(context: Context, strip: Mirror, time: sun.Time) {
  sunlight = sun.light_direction(time)
  beams = (plane.length_of(thinned(strip.line)) / 11.0).to_int_clamped(2, 40)
  arrivals = rays.trace(strip, sunlight, stride: max(strip.facets.size / beams, 1))

  // Three faint lines of different lengths make a beam that fades.
  context.stroke_style = "rgb(255 232 190 / 0.045)"
  context.line_width = 1.2
  for length in [20.0, 42.0, 70.0] {
    context.begin_path()
    for ray in arrivals {
      (at, incoming) = (ray.bounce.at, ray.bounce.incoming)
      if incoming != sunlight.vector() { continue }
      from = at - incoming * min(length, vault.distance_to_wall(at, -incoming))
      context.move_to(from.x, from.y)
      context.line_to(at.x, at.y)
    }

    context.stroke()
  }
}

// A mirror has far more corners than a canvas can show.
pub fn thinned(line: [Point]) -> List<Point> {
  List.filled_by(25, i => line[i * (line.size - 1) / 24])
}
