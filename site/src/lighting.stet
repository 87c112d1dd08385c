// Paints the light. Each of its canvases shows a film of traced rays, and nothing else.
import browser
import ./draft
import ./film { Film, gain_for }
import ./paint
import ./plan { Piece }
import ./progress { Progress }
import ./rays
import ./sun
import ./trail { Trail }

// A sharp picture follows the draft once all is still.
const sharp_size = 900
const rays_between_pauses = 3000

pub fn paint_draft(canvas: HTMLCanvasElement, pieces: [Piece], time: sun.Time, progress: Progress) {
  var film = draft.blank()
  draft.expose(edit film, pieces, time, progress)
  show(canvas, film, plan.noon_light(pieces))
}

// It gets the exposure that it will have once it has joined the drawing's `pieces`.
pub fn paint_trail(canvas: HTMLCanvasElement, trail: Trail, pieces: [Piece], time: sun.Time) {
  show(canvas, trail.film_at(time), plan.noon_light(pieces) + plan.noon_light(trail.pieces))
}

// This pauses now and then, so that the page still answers meanwhile.
pub fn paint_sharp(canvas: HTMLCanvasElement, pieces: [Piece], time: sun.Time) {
  var film = Film(sharp_size), traced = 0
  for piece in pieces {
    for ray in rays.trace(piece.mirror, sun.light_direction(time)) { film.expose(ray) }
    traced += piece.mirror.facets.size
    if traced >= rays_between_pauses {
      traced = 0
      await sleep(1ms)
    }
  }

  show(canvas, film, plan.noon_light(pieces))
}

fn show(canvas: HTMLCanvasElement, film: Film, total_light: F64) {
  paint.resize(canvas, film.size)
  context = canvas.get_context("2d") else return
  gain = gain_for(total_light)
  image = ImageData(film.size, film.size)
  image.data.update((edit pixels) => film.develop(gain, edit pixels))
  context.put_image_data(image, 0, 0)
}
