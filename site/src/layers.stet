// What lies over what. The stage has a canvas for each layer, and a saved picture has them all on
// one. From the bottom up, with the ids of the stage's canvases, they are:
//
//     stones     `paint_ground`
//     fittings   `paint_under_light`
//     light      the drawing's light, which lighting.stet paints
//     trail      a half-drawn stroke's light, likewise
//     marks      `paint_over_light`
import browser
import ./chalk
import ./dial
import ./fittings
import ./marks
import ./masonry
import ./paint { Context, stage_width }
import ./plan { Piece }
import ./plane { Point, point }
import ./probe { Probe }
import ./progress { Progress }
import ./sun
import ./vault
import ./workings

pub data Scene { pieces: [Piece], time: sun.Time, progress: Progress, shows_mirrors: Bool }

pub fn paint_ground(context: Context) {
  masonry.paint_vault(context)
  dial.paint_track(context)
}

// Crisp mirrors and screens stand right on the line, so over its light they'd cut it to pieces.
pub fn paint_under_light(
  context: Context,
  pieces: [Piece],
  progress: Progress,
  shows_mirrors: Bool,
) {
  if shows_mirrors { fittings.paint_crisp(context, pieces, progress) }
}

pub fn paint_over_light(
  context: Context,
  scene: Scene,
  followed: Probe?,
  chalk_lines: [List<Point>],
) {
  // Once the mirrors are all up, every piece that doesn't fit is marked. No other ever is.
  claim every piece in scene.pieces {
    if scene.progress == :all_up and not piece.mirror.fits {
      marks.paint_misfit(piece: piece) called
    }
  }

  claim before marks.paint_misfit(_, piece) { not piece.mirror.fits }

  if scene.shows_mirrors {
    fittings.paint_glowing(context, scene.pieces, scene.progress, scene.time)
  }

  paint_unlit_arcs(context, scene.pieces, scene.progress)
  if followed is some(ray) {
    workings.paint_arcs(context, scene.pieces)
    workings.paint_probe(context, scene.pieces, ray)
  }

  chalk.paint_stroke(context, chalk_lines)
  dial.paint_sun(context, scene.time)
}

// An arc is chalk until its mirror goes up, and is marked from then on if that doesn't fit.
fn paint_unlit_arcs(context: Context, pieces: [Piece], progress: Progress) {
  for i, piece in pieces {
    share = progress.share_of(i)
    if share < 1.0 { chalk.paint_rest_of(context, piece.arc, share) }
    if share > 0.0 and not piece.mirror.fits { marks.paint_misfit(context, piece) }
  }
}

// A picture is of the drawing alone. So it leaves out a half-drawn stroke, and on purpose it leaves
// out the followed ray too.
pub fn paint_picture(context: Context, scene: Scene, light: HTMLCanvasElement) {
  paint.disc(context, point(0, 0), stage_width, paint.earth)
  paint_ground(context)
  paint_under_light(context, scene.pieces, scene.progress, scene.shows_mirrors)

  // style.css blends the stage's light in the same way.
  context.global_composite_operation = :screen
  context.draw_image(light, -vault.radius, -vault.radius, 2.0 * vault.radius, 2.0 * vault.radius)
  context.global_composite_operation = :source_over

  paint_over_light(context, scene, followed: none, chalk_lines: [])
}
