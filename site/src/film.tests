import ./arc { Arc }
import ./examples { Example }
import ./plane { point, rotated }
import ./rays { ray_from }
import ./shapes { lone_piece, pieces_of, round }
import ./stroke { Kind, Stroke }
import ./sun
import ./tracing { traced_film }

// The amount of light in the cell that holds a place.
pub fn amount_at(film: Film, place: Point) -> F64 {
  position = film.position_of(place)
  row = position.y.round().to_int_clamped(0, film.size - 1)
  F64(film.cells[row * film.size + position.x.round().to_int_clamped(0, film.size - 1)])
}

test "a ray leaves the same light for its length in any direction, on any size of film" {
  size = each(100, 250)
  var film = Film(size)
  film.expose(ray_from(point(20, -30), rotated(point(1, 0), F64(each(0..12)) * 0.55), 400))
  cell_area = (1000.0 / F64(size)).powi(2)
  expect (film.cells.sum(light => F64(light)) * cell_area).is_near(400.0, 12.0)
}

test "a ray lights its own path evenly, and nothing else" {
  var film = Film(100)
  film.expose(ray_from(point(-200, 105), point(1, 0), 300))
  expect amount_at(film, point(each(-195.0, -5.0, 95.0), 105)).is_near(0.1, 1e-6)
  expect film.cells.count(light => light > 0.0) == 30
}

// How many of 36 spokes are brightest where they cross the ring, and white-hot there.
fn spokes_in_focus(film: Film) -> Size {
  List.filled_by(36, i => rotated(point(1, 0), F64(i) * 0.1745)).count(spoke => {
    brightest = List.filled_by(480, r => F64(r)).max_by(r => amount_at(film, spoke * r)) else 0.0
    brightest.is_near(150.0, 4.0) and amount_at(film, spoke * brightest) > 0.8
  })
}

test "a drawn ring is the brightest thing on the floor at noon, and has melted an hour later" {
  ring = pieces_of([round(point(0, 0), 150, 0, 360)])
  at_noon = traced_film(ring, sun.noon, size: 500)
  expect spokes_in_focus(at_noon) == 36
  expect amount_at(at_noon, point(0, 0)) == 0.0
  expect spokes_in_focus(traced_film(ring, sun.noon + 60, size: 500)) <= 3
}

test "no light develops as black, and more light is never darker" {
  var pixels = List.filled(4, u8(9))
  Film(1).develop(gain_for(0), edit pixels)
  expect pixels == [0, 0, 0, 255]
  for i in 3..palette.size { expect palette[i] >= palette[i - 3] }
}

test "a busy drawing gets a lower exposure, and a lone spark no more than a sparse drawing" {
  expect gain_for(660) < gain_for(165) / 2.0 and gain_for(165) == 1.0
  expect gain_for(0) == gain_for(100)
}

// The most light that's found across the middle of an arc, which has the floor to itself.
fn peak_of(length: F64, angle: F64) -> F64 {
  arc = Arc.between(point(0, length / 2.0), point(0, -length / 2.0), angle, angle, true)
  film = traced_film([lone_piece(arc)], sun.noon)
  List.filled_by(9, i => amount_at(film, arc.at(0.5) + point(F64(i - 4), 0))).max() else 0.0
}

test "arcs of any length and turn glow about as brightly as one another" {
  peaks = [peak_of(40, 0.12), peak_of(40, 0.45), peak_of(170, 0.05), peak_of(170, 0.45)]
  expect peaks.all(peak => peak > 0.8 and peaks.all(other => other < 1.2 * peak))
}

// The most light across each of many places on a drawing's arcs, once it's exposed, dimmest first.
fn peaks_along(strokes: [Stroke], kind: Kind) -> List<F64> {
  pieces = pieces_of(strokes.map(drawn => drawn.made(kind)))
  film = traced_film(pieces, sun.noon)
  gain = gain_for(pieces.sum(piece => piece.mirror.noon_light))
  var peaks = List<F64>()
  for piece in pieces {
    for step in 0..=20 {
      fraction = F64(step) / 20.0
      (place, across) = (piece.arc.at(fraction), piece.arc.tangent(fraction).perpendicular())
      lights = List.filled_by(9, i => amount_at(film, place + across * F64(i - 4) * 0.7))
      peaks.push(gain * (lights.max() else 0.0))
    }
  }

  peaks.sort_with((a, b) => a < b)
  peaks
}

test "a crisp line is lit from end to end, and about as brightly as a glowing one" {
  strokes: List<Stroke> = each(
    [Stroke.through([point(-200, 0), point(200, 0)])],
    [Stroke.through([point(0, -150), point(0, 150)])],
    [Stroke.through([point(-60, 0), point(60, 40)])],
    Example.swan.strokes(),
    Example.heart.strokes(),
  )
  (glowing, crisp) = (peaks_along(strokes, :glow), peaks_along(strokes, :crisp))
  expect 0.8 < crisp[crisp.size / 2] / glowing[glowing.size / 2] < 1.25
  expect crisp[0] > 0.6
}
