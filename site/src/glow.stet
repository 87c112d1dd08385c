// Paints the light. Its canvas shows a film of traced rays, and nothing else.
import browser
import ./film { Film }
import ./paint
import ./plan { Piece }
import ./rays
import ./sun

const sharp_size = 900

pub fn paint_sharp(canvas: HTMLCanvasElement, pieces: [Piece], time: sun.Time) {
  var light = Film(sharp_size)
  for piece in pieces {
    for ray in rays.trace(piece.mirror, sun.light_at(time)) { light.expose(ray) }
  }

  show(canvas, light, pieces)
}

fn show(canvas: HTMLCanvasElement, light: Film, pieces: [Piece]) {
  paint.resize(canvas, light.size)
  pen = canvas.get_context("2d") else return
  gain = film.gain_for(pieces.sum(piece => if piece.mirror.fits {
    piece.mirror.noon_light
  } else {
    0.0
  }))

  image = ImageData(light.size, light.size)
  image.data.update((edit pixels) => light.develop(gain, edit pixels))
  pen.put_image_data(image, 0, 0)
}
