// Paints mirrors, screens, chalk, and marks on arcs that have no room for a mirror. Crisp mirrors
// and their screens lie under the light, and the rest over it.
import browser
import ./mirror { Mirror }
import ./motion
import ./paint { Context }
import ./plan { Piece }
import ./plane { Point, point }
import ./progress { Progress }
import ./rays
import ./screen { Screen }
import ./sun
import ./vault

const silver = "rgb(170 200 226 / 0.6)"
const slate = "rgb(132 128 124)"
const chalk = "rgb(222 228 236 / 0.85)"
const faint_chalk = "rgb(222 228 236 / 0.4)"
const warning = "#ff6b6b"

// An arc is still chalk as far as its mirror hasn't gone up.
pub fn paint_pieces(
  context: Context,
  pieces: [Piece],
  time: sun.Time,
  progress: Progress,
  shows_mirrors: Bool,
) {
  // Once they're all up, every piece that doesn't fit is marked. No other ever is.
  claim every piece in pieces {
    if progress == :all_up and not piece.mirror.fits { paint_misfit(piece: piece) called }
  }

  claim before paint_misfit(_, piece) { not piece.mirror.fits }

  if shows_mirrors { paint_mirrors(context, pieces, time, progress) }
  for i, piece in pieces {
    share = progress.share_of(i)
    if share < 1.0 {
      paint.line(
        context,
        motion.first_part(piece.arc.reversed().points(16), 1.0 - share),
        faint_chalk,
        2,
      )
    }

    if share > 0.0 and not piece.mirror.fits { paint_misfit(context, piece) }
  }
}

fn paint_mirrors(context: Context, pieces: [Piece], time: sun.Time, progress: Progress) {
  context.global_alpha = opacity_for(pieces)
  for i, piece in pieces {
    share = progress.share_of(i)
    if piece.kind == :crisp or not piece.mirror.fits { continue }
    if share == 1.0 { paint_sunbeams(context, piece.mirror, time) }
    paint_mirror(context, motion.first_part(thinned(piece.mirror.line), share))
  }

  context.global_alpha = 1
}

// These stand right on the line, so painting them over its light would cut it to pieces. They get
// no sunbeams, which would be far longer than they are.
pub fn paint_crisp_fittings(context: Context, pieces: [Piece], progress: Progress) {
  context.global_alpha = opacity_for(pieces)
  for i, piece in pieces {
    (plate, share) = (piece.mirror.screen else continue, progress.share_of(i))
    if share == 0.0 { continue }
    paint_screen(context, plate, slate)
    paint.line(context, motion.first_part(thinned(piece.mirror.line), share), silver, 1.7)
  }

  context.global_alpha = 1
}

// The floor is all but black too, so a plate needs a rim to be seen.
pub fn paint_screen(context: Context, plate: Screen, rim: Str) {
  inset = (plate.to - plate.from).normalize_or_zero()
  context.line_cap = :butt
  paint.line(context, [plate.from, plate.to], rim, 4.5)
  paint.line(context, [plate.from + inset, plate.to - inset], "#000", 2.5)
  context.line_cap = :round
}

// A thicket of mirrors is fainter, so that it doesn't hide the drawing.
fn opacity_for(pieces: [Piece]) -> F64 { min((30.0 / F64(pieces.size + 1)).sqrt(), 1.0) }

// A few of the traced rays, on the last of their way down from the roof to a mirror.
fn paint_sunbeams(context: Context, strip: Mirror, time: sun.Time) {
  sunlight = sun.light_direction(time)
  beams = (plane.length_of(thinned(strip.line)) / 11.0).to_int_clamped(2, 40)
  arrivals = rays.trace(strip, sunlight, stride: max(strip.facets.size / beams, 1))

  // Three faint lines of different lengths make a beam that fades.
  context.stroke_style = "rgb(255 232 190 / 0.045)"
  context.line_width = 1.2
  for length in [20.0, 42.0, 70.0] {
    context.begin_path()
    for ray in arrivals {
      (at, incoming) = (ray.bounce.at, ray.bounce.incoming)
      if incoming != sunlight.vector() { continue }
      from = at - incoming * min(length, vault.distance_to_wall(at, -incoming))
      context.move_to(from.x, from.y)
      context.line_to(at.x, at.y)
    }

    context.stroke()
  }
}

fn paint_mirror(context: Context, outline: [Point]) {
  paint.line(context, outline, "rgb(0 0 0 / 0.3)", 4.5)
  paint.line(context, outline, silver, 1.7)
}

// The faint line is the mirror that the arc would have needed.
fn paint_misfit(context: Context, piece: Piece) {
  paint.line(context, thinned(piece.mirror.line), "rgb(255 107 107 / 0.4)", 1.5, dashes: [2.0, 6.0])
  paint.line(context, piece.arc.points(16), warning, 2.5, dashes: [7.0, 7.0])

  middle = piece.arc.at(0.5)
  paint.disc(context, middle, 11, warning)
  for slant in [point(4, 4), point(4, -4)] {
    paint.line(context, [middle - slant, middle + slant], "#200", 2.5)
  }
}

// The last line ends at the hand.
pub fn paint_chalk(context: Context, lines: [List<Point>]) {
  for places in lines { paint.line(context, places, chalk, 2.5) }
  if lines.last()?.last() is some(tip) { paint.disc(context, tip, 3.5, chalk) }
}

// A mirror has far more corners than the screen can show.
fn thinned(line: [Point]) -> List<Point> { List.filled_by(25, i => line[i * (line.size - 1) / 24]) }
