// Paints the light. Its canvas shows a film of traced rays, and nothing else.
import browser
import ./film { Film }
import ./motion
import ./paint
import ./plan { Piece }
import ./rays
import ./sun

// A draft is quick enough to make for every frame, and a sharp picture follows once all is still.
const draft_size = 500
const draft_rays = 3000
const sharp_size = 900
const rays_between_pauses = 3000

// Only the first `built` mirrors give light.
pub fn paint_draft(canvas: HTMLCanvasElement, pieces: [Piece], time: sun.Time, built: F64) {
  stride = plan.ray_count(pieces) / draft_rays + 1
  var light = Film(draft_size)
  for i, piece in pieces {
    traced = rays.trace(piece.mirror, sun.light_at(time), stride)
    for ray in motion.first_part(traced, motion.share_done(i, built)) { light.expose(ray) }
  }

  show(canvas, light, pieces)
}

// This pauses now and then, so that the page still answers meanwhile.
pub fn paint_sharp(canvas: HTMLCanvasElement, pieces: [Piece], time: sun.Time) {
  var light = Film(sharp_size), traced = 0
  for piece in pieces {
    for ray in rays.trace(piece.mirror, sun.light_at(time)) { light.expose(ray) }
    traced += piece.mirror.facets.size
    if traced >= rays_between_pauses {
      traced = 0
      await sleep(1ms)
    }
  }

  show(canvas, light, pieces)
}

fn show(canvas: HTMLCanvasElement, light: Film, pieces: [Piece]) {
  paint.resize(canvas, light.size)
  pen = canvas.get_context("2d") else return
  gain = film.gain_for(plan.noon_light(pieces))
  image = ImageData(light.size, light.size)
  image.data.update((edit pixels) => light.develop(gain, edit pixels))
  pen.put_image_data(image, 0, 0)
}
