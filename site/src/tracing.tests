// The tests' own tracing of light, with no page. It checks draft.stet and lighting.stet, so it
// mustn't call them.
import ./examples { Example }
import ./film { Film }
import ./plan { Piece }
import ./rays
import ./shapes { pieces_of }
import ./sun

pub fn traced_film(pieces: [Piece], time: sun.Time, size: Size = 900, stride: Int = 1) -> Film {
  var exposed = Film(size)
  for piece in pieces {
    for ray in rays.trace(piece.mirror, sun.light_direction(time), stride) { exposed.expose(ray) }
  }

  exposed
}

// That film once it's developed, with four bytes for each cell.
pub fn traced_pixels(
  pieces: [Piece],
  time: sun.Time,
  size: Size = 900,
  stride: Int = 1,
) -> List<u8> {
  var pixels = List.filled(size * size * 4, u8(0))
  total_light = pieces.filter(piece => piece.mirror.fits).sum(piece => piece.mirror.noon_light)
  traced_film(pieces, time, size, stride).develop(film.gain_for(total_light), edit pixels)
  pixels
}

pub fn traced_example(
  example: Example,
  time: sun.Time,
  size: Size = 900,
  stride: Int = 1,
) -> List<u8> {
  traced_pixels(pieces_of(example.strokes()), time, size, stride)
}
