import ./plan { Piece }
import ./plane { distance, point }
import ./screen { Screen }
import ./shapes { mug, pieces_of, round, scribble, wave }
import ./stroke { Kind, Spot }
import ./sun

const noon_direction = sun.light_direction(sun.noon)

// A ray with one unit of light, sent straight back from a mirror that faces along `way`.
pub fn ray_from(at: Point, way: Point, length: F64) -> Ray {
  (some(back), some(normal)) = (Direction.of(-way), Direction.of(way)) else panic("no direction")
  Ray { bounce: Bounce(at, back, normal), length, light: 1, ends_on_screen: false }
}

fn distance_to(ray: Ray, place: Point) -> F64 {
  plane.distance_to_line(place, [ray.bounce.at, ray.end()])
}

test "a mug's rays graze the curve that Huygens found, the nephroid" {
  rays = trace(mug(50, 130), noon_direction)
  expect rays.size == 400
  for ray in rays {
    (x, y) = (ray.bounce.at.x / 300.0, ray.bounce.at.y / 300.0)
    expect distance_to(ray, point(300.0 * x * x * x, 300.0 * y * (1.5 - y * y))) < 0.01
    expect ray.end().length().is_near(vault.radius, 1e-6)
  }
}

test "light that skims a mug's side strikes it again, and never passes through" {
  strip = mug(5, 175)
  path = path_from(strip, strip.facets[50], noon_direction)
  expect path.size == 3
  for i in 1..path.size {
    expect path[i].bounce.at == path[i - 1].end()
      and path[i].bounce.at.length().is_near(300.0, 0.01)
    expect distance(path[i].bounce.incoming, path[i - 1].bounce.outgoing) < 1e-12
  }
}

// Light that enters a mug `angle` below its rim strikes it again at every `2 * angle` further on.
// From 21° that's at 63°, 105° and 147°, and from 11° it would be eight times in all.
test "light bounces up to four times, and is absorbed where it would bounce a fifth" {
  strip = mug(0.8, 160.8)
  leaving = path_from(strip, strip.facets[50], noon_direction)
  expect leaving.map(ray => degrees_round(ray.bounce.at)) == [21.0, 63.0, 105.0, 147.0]
  expect leaving[3].end().length().is_near(vault.radius, 1e-6)

  absorbed = path_from(strip, strip.facets[25], noon_direction)
  expect absorbed.map(ray => degrees_round(ray.end())) == [33.0, 55.0, 77.0, 99.0]
  expect absorbed[3].end().length().is_near(300.0, 0.01)
}

fn degrees_round(place: Point) -> F64 { place.y.atan2(place.x).to_degrees().round() }

test "a mirror shades itself from a low sun" {
  strip = mug(30, 150)
  expect path_from(strip, strip.facets[20], sun.light_direction(sun.dawn)).is_empty()
  expect not path_from(strip, strip.facets[20], sun.light_direction(9 * 60)).is_empty()
}

test "fewer rays carry the same light" {
  expect trace(mug(50, 130), noon_direction, stride: each(1, 2, 3, 7))
    .sum(ray => ray.light)
    .is_near(1.0, 0.01)
}

fn expect_lit_all_along(piece: Piece) {
  rays = trace(piece.mirror, noon_direction)
  for place in piece.arc.points(10) { expect rays.any(ray => distance_to(ray, place) < 0.25) }
}

test "at noon, rays graze every part of each arc" (first: Spot, rest: List<Spot>, kind: Kind) {
  for piece in pieces_of([scribble(first, rest[..min(rest.size, 2)]).made(kind)]) {
    if piece.mirror.fits { expect_lit_all_along(piece) }
  }
}

test "at noon, rays graze every part of curves that run in every direction" {
  kind = each(Kind.glow, Kind.crisp)
  circle = round(point(0, 0), each(25.0, 90.0, 260.0), 7, 367)
  for piece in pieces_of([circle.made(kind), wave(4, 80).made(kind)]) {
    expect piece.mirror.fits
    expect_lit_all_along(piece)
  }
}

test "at any hour, every ray leaves a mirror at the angle that it arrived" (time: sun.Time) {
  for piece in pieces_of([round(point(30, 0), 120, 0, 200)]) {
    for ray in trace(piece.mirror, sun.light_direction(time), stride: 40) {
      expect plane.distance_to_line(ray.bounce.at, piece.mirror.line) < 1e-6
      expect ray.bounce.angle_in().is_near(ray.bounce.angle_out(), 1e-6)
      expect ray.bounce.angle_in() < 90.0 and ray.end().length() < vault.radius + 1e-6
    }
  }
}

// From 21°, light strikes this mug at 63°, 105° and 147°. The screen sticks out from it in between.
test "a screen ends a ray on either face, after any bounce" {
  (degrees, legs) = each((42.0, 1), (84.0, 2), (126.0, 3), (168.0, 4))
  outward = plane.rotated(point(1, 0), degrees.to_radians())
  (from, to) = each((outward * 250.0, outward * 299.0), (outward * 299.0, outward * 250.0))
  strip = mug(0.8, 160.8).with_screen(Screen { from, to })
  path = path_from(strip, strip.facets[50], noon_direction)
  expect path.map(ray => ray.ends_on_screen) == List.filled(legs - 1, false) + [true]
  expect degrees_round(path[legs - 1].end()) == degrees
}

test "a screen casts no shadow on its mirror" {
  rays = trace(
    mug(50, 130).with_screen(Screen { from: point(-400, 0), to: point(400, 0) }),
    noon_direction,
  )
  expect rays.size == 400 and rays.sum(ray => ray.light).is_near(1.0, 1e-9)
}
