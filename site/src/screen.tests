import ./plan { Piece }
import ./plane { distance, point }
import ./rays { Ray }
import ./shapes { crisp_line, lone_piece, pieces_of, round, scrawl, scribble }
import ./stroke { Spot, Stroke }
import ./sun

const noon_direction = sun.light_direction(sun.noon)

fn is_at_wall(place: Point) -> Bool { place.length().is_near(500.0, 1e-6) }

test "light meets a screen from either side, but not beside it, behind it or along it" {
  plate = Screen { from: point(10, -5), to: point(10, 5) }
  expect plate.distance_from(point(0, 4), point(1, 0)) == 10.0
  expect plate.distance_from(point(13, 0), point(-0.6, 0.8)) == 5.0
  expect plate.distance_from(point(0, each(-5.1, 5.1)), point(1, 0)) is none
  expect plate.distance_from(point(11, 0), point(1, 0)) is none
  expect plate.distance_from(point(10, -9), point(0, 1)) is none
}

// This measures a screen against the rays that its mirror really sends.
fn expect_snug_screen(piece: Piece) {
  expect (piece.mirror.screen is not none) == piece.mirror.fits
  plate = piece.mirror.screen else return
  ends = [plate.from, plate.to]
  expect ends.all(end => end.length() < 500.000001) and plate.from != plate.to

  // Every facet is lit. Light that strikes the mirror again doesn't come straight to the screen.
  paths = piece.mirror.facets.map(facet => rays.path_from(piece.mirror, facet, noon_direction))
  expect paths.all(path => not path.is_empty())
  traced = paths.filter(path => path.size == 1).map(path => path[0])
  for ray in traced {
    expect if ray.ends_on_screen {
      plane.distance_to_line(ray.end(), ends) < 1e-6
    } else {
      is_at_wall(ray.end()) and ends.any(is_at_wall)
    }
  }

  for end in ends {
    expect is_at_wall(end) or traced.any(ray => distance(ray.end(), end) <= 2.0)
  }

  // The light leaves by one end of the arc, and goes a little way past it.
  (first, last) = (traced[0], traced[traced.size - 1])
  is_forward = first.bounce.outgoing.dot(piece.arc.tangent(0)) > 0.0
  (exit, leaving) = if is_forward { (piece.arc.end, last) } else { (piece.arc.start, first) }
  expect 0.0 < (leaving.end() - exit).dot(leaving.bounce.outgoing) <= 4.0
  expect plane.distance_to_line(exit, ends) <= 4.0
}

test "a screen is just past its arc, and catches all the noon light with little to spare" (
  first: Spot,
  second: Spot,
  seed: u64,
) {
  for drawn in [scribble(first, [second]), scrawl(seed, 60)] {
    for piece in pieces_of([drawn.made(:crisp)]) { expect_snug_screen(piece) }
  }
}

test "a screen is snug for an arc that's long, lopsided or bent past a right angle" {
  (chord, start_angle, end_angle) =
    each((20.0, 1.0, 1.0), (170.0, 0.2, 0.7), (170.0, 0.7, 0.2), (170.0, 0.0, 0.0))
  end = plane.rotated(point(0, -chord), F64(each(-3..=3)) * 0.5)
  arc = Arc.between(-end / 2.0, end / 2.0, start_angle, end_angle, each(true, false))
  piece = lone_piece(arc, :crisp)
  expect piece.mirror.fits
  expect_snug_screen(piece)
}

// These lean so little that their light runs down the page, and skims its mirror.
test "a screen is snug for a line whose rays strike its mirror again, and catches those too" {
  piece = pieces_of([crisp_line(point(0, 0), point(-each(10.0, 11.0, 14.0), -160))])[0]
  expect_snug_screen(piece)
  traced = rays.trace(piece.mirror, noon_direction)
  expect traced.size > piece.mirror.facets.size and not traced.any(ray => is_at_wall(ray.end()))
}

test "the wall cuts a screen short, and its piece is still lit" {
  pieces = pieces_of([crisp_line(point(-400, -130), point(-400, -290))])
  for piece in pieces { expect_snug_screen(piece) }
  expect pieces.any(
    piece => piece.mirror.screen is some(plate) and [plate.from, plate.to].any(is_at_wall)
  )
}

// No spot is further out than these, and their sparks reach to a unit from the wall.
test "a tap right by the wall still has its screen" {
  [piece] = pieces_of([Stroke { spots: [Spot { x: 0, y: -495 }], kind: :crisp }])[..]
    else panic("a tap is one piece")
  expect piece.mirror.fits
  expect_snug_screen(piece)
}

test "a marked piece has no screen and no rays, and a glowing one has no screen" {
  marked = pieces_of([crisp_line(point(0, 494), point(0, 400))])[0].mirror
  expect not marked.fits and marked.screen is none and rays.trace(marked, noon_direction).is_empty()
  expect pieces_of([round(point(0, 0), 150, 0, 360)]).all(piece => piece.mirror.screen is none)
}

// Whether the ray starts on one side of the screen and ends well on the other, between its ends.
fn passes_through(ray: Ray, plate: Screen) -> Bool {
  (along, way) = ((plate.to - plate.from).normalize_or_zero(), ray.bounce.outgoing)
  (before, after) = (along.cross(ray.bounce.at - plate.from), along.cross(ray.end() - plate.from))
  before * after < 0.0
    and after.abs() > 1e-6
    and way.cross(plate.from - ray.bounce.at) * way.cross(plate.to - ray.bounce.at) < 0.0
}

test "at any hour, no ray passes through its own screen" (seed: u64, minutes: i8, time: sun.Time) {
  for piece in pieces_of([scrawl(seed, 100).made(:crisp)]) {
    plate = piece.mirror.screen else continue
    for hour in [time, sun.noon + Int(minutes)] {
      traced = rays.trace(piece.mirror, sun.light_direction(hour), stride: 3)
      expect not traced.any(ray => passes_through(ray, plate))
    }
  }
}

test "a glowing line's light passes a crisp line's screen" {
  glowing = Stroke.through([point(-200, 0), point(200, 0)])
  alone = pieces_of([glowing])
  both = pieces_of([glowing, crisp_line(point(0, 0), point(0, 150))])
  expect both[..alone.size] == alone

  plate = both[alone.size].mirror.screen else panic("it should fit")
  traced = both[..alone.size].flat_map(piece => rays.trace(piece.mirror, noon_direction))
  expect traced.any(ray => passes_through(ray, plate)) and traced.all(ray => is_at_wall(ray.end()))
}

test "a crisp line's light keeps within 30 units of it at noon, and reaches the wall at 15:00" {
  end = each(point(200, 0), point(0, 150))
  drawn = crisp_line(-end, end)
  for piece in pieces_of([drawn]) {
    for ray in rays.trace(piece.mirror, noon_direction) {
      expect [ray.bounce.at, ray.end()].all(at => plane.distance_to_line(at, drawn.places()) < 30.0)
    }

    later = rays.trace(piece.mirror, sun.light_direction(15 * 60))
    expect not later.is_empty() and later.all(ray => is_at_wall(ray.end()))
  }
}
