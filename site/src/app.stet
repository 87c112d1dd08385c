import browser
import ./examples { Example }
import ./film { Film }
import ./plan { plan }
import ./rays
import ./sun
import ./tracery

const size = 700

fn paint(canvas: HTMLCanvasElement, example: Example) {
  pen = canvas.get_context("2d") else return
  pieces = plan(example.strokes().map(tracery.arcs_of))
  var light = Film(size)
  for piece in pieces {
    for ray in rays.trace(piece.mirror, sun.light_at(sun.noon)) { light.expose(ray) }
  }

  gain = film.gain_for(pieces.sum(piece => piece.mirror.noon_light))
  image = ImageData(size, size)
  image.data.update((edit pixels) => light.develop(gain, edit pixels))
  pen.put_image_data(image, 0, 0)
}

view Page() {
  <canvas
    width={size}
    height={size}
    role="img"
    aria-label="A swan"
    on.mount={paint(element, :swan)}
  ></canvas>
}
