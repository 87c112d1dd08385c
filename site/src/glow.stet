// Paints the light. Its canvas shows a film of traced rays, and nothing else.
import browser
import ./draft
import ./film { Film }
import ./paint
import ./plan { Piece }
import ./rays
import ./sun

// A sharp picture follows the draft once all is still.
const sharp_size = 900
const rays_between_pauses = 3000

// Only the first `built` mirrors give light.
pub fn paint_draft(canvas: HTMLCanvasElement, pieces: [Piece], time: sun.Time, built: F64) {
  var light = draft.blank()
  draft.expose(edit light, pieces, time, built)
  show(canvas, light, pieces)
}

// This pauses now and then, so that the page still answers meanwhile.
pub fn paint_sharp(canvas: HTMLCanvasElement, pieces: [Piece], time: sun.Time) {
  var light = Film(sharp_size), traced = 0
  for piece in pieces {
    for ray in rays.trace(piece.mirror, sun.light_at(time)) { light.expose(ray) }
    traced += piece.mirror.facets.size
    if traced >= rays_between_pauses {
      traced = 0
      await sleep(1ms)
    }
  }

  show(canvas, light, pieces)
}

fn show(canvas: HTMLCanvasElement, light: Film, pieces: [Piece]) {
  paint.resize(canvas, light.size)
  pen = canvas.get_context("2d") else return
  gain = film.gain_for(plan.noon_light(pieces))
  image = ImageData(light.size, light.size)
  image.data.update((edit pixels) => light.develop(gain, edit pixels))
  pen.put_image_data(image, 0, 0)
}
