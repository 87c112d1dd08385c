// Paints the light. Each of its canvases shows a film of traced rays, and nothing else.
import browser
import ./draft
import ./film { Film }
import ./paint
import ./plan { Piece }
import ./rays
import ./sun
import ./trail { Trail }

// A sharp picture follows the draft once all is still.
const sharp_size = 900
const rays_between_pauses = 3000

// Only the first `built` mirrors give light.
pub fn paint_draft(canvas: HTMLCanvasElement, pieces: [Piece], time: sun.Time, built: F64) {
  var light = draft.blank()
  draft.expose(edit light, pieces, time, built)
  show(canvas, light, plan.noon_light(pieces))
}

// It gets the exposure that it will have once it has joined the drawing's `pieces`.
pub fn paint_trail(canvas: HTMLCanvasElement, lit: Trail, pieces: [Piece], time: sun.Time) {
  show(canvas, lit.light_at(time), plan.noon_light(pieces) + plan.noon_light(lit.pieces))
}

// This pauses now and then, so that the page still answers meanwhile.
pub fn paint_sharp(canvas: HTMLCanvasElement, pieces: [Piece], time: sun.Time) {
  var light = Film(sharp_size), traced = 0
  for piece in pieces {
    for ray in rays.trace(piece.mirror, sun.light_at(time)) { light.expose(ray) }
    traced += piece.mirror.facets.size
    if traced >= rays_between_pauses {
      traced = 0
      await sleep(1ms)
    }
  }

  show(canvas, light, plan.noon_light(pieces))
}

fn show(canvas: HTMLCanvasElement, light: Film, total_light: F64) {
  paint.resize(canvas, light.size)
  pen = canvas.get_context("2d") else return
  gain = film.gain_for(total_light)
  image = ImageData(light.size, light.size)
  image.data.update((edit pixels) => light.develop(gain, edit pixels))
  pen.put_image_data(image, 0, 0)
}
