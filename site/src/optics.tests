// Compares the tracer with a plain one, which takes no shortcut. That knows only a mirror's
// corners and screen, searches every step between them for the nearest crossing, and reflects light
// by angles.
import ./arc { Arc }
import ./mirror { Mirror }
import ./plane { Point, distance, point, rotated }
import ./rays
import ./screen { Screen }
import ./shapes { lone_piece, mug, pieces_of, scrawl, scribble }
import ./stroke { Kind, Spot, Stroke }
import ./sun

data Crossing { step: Int, distance: F64 }

// Step `i` runs from corner `i` to the next. Light sets out from the step `own`.
fn nearest_crossing(line: [Point], own: Int, from: Point, way: Point) -> Crossing? {
  var crossings = List<Crossing>()
  for step in 0..line.size - 1 {
    (start, side) = (line[step] - from, line[step + 1] - line[step])
    (ahead, share) = (start.cross(side) / way.cross(side), start.cross(way) / way.cross(side))
    if step != own and ahead > 0.0 and 0.0 <= share <= 1.0 {
      crossings.push(Crossing { step, distance: ahead })
    }
  }

  crossings.min_by(crossing => crossing.distance)
}

fn angle_of(way: Point) -> F64 { way.y.atan2(way.x) }

fn to_wall(from: Point, way: Point) -> Point {
  nearest_to_middle = from - way * from.dot(way)
  nearest_to_middle + way * (500.0 * 500.0 - nearest_to_middle.length_squared()).sqrt()
}

// The places where the light that falls on the middle of a step bounces, and then where it ends.
fn plain_path(line: [Point], screen: Screen?, first_step: Int, time: sun.Time) -> List<Point> {
  plate: List<Point> = if screen is some(ends) { [ends.from, ends.to] } else { [] }
  var step = first_step, at = (line[step] + line[step + 1]) / 2.0, way = -sun.bearing(time)
  side = line[step + 1] - line[step]
  is_on_silver = side.cross(way) * side.cross(point(0, 1)) > 0.0
  if not is_on_silver or nearest_crossing(line, step, at, -way) is not none { return [] }

  var path: List<Point> = [at]
  for _ in 0..4 {
    way = rotated(point(1, 0), 2.0 * angle_of(line[step + 1] - line[step]) - angle_of(way))
    on_mirror = nearest_crossing(line, step, at, way)
    if nearest_crossing(plate, -1, at, way) is some(stop)
        and stop.distance < (on_mirror?.distance else 1e9) {
      return path + [at + way * stop.distance]
    }

    crossing = on_mirror else return path + [to_wall(at, way)]
    (step, at) = (crossing.step, at + way * crossing.distance)
    path.push(at)
  }

  path
}

fn expect_plain_paths(strip: Mirror, time: sun.Time, every_nth: Int) {
  for step in 0..strip.facets.size by every_nth {
    traced = rays.path_from(strip, strip.facets[step], sun.light_direction(time))
    plain = plain_path(strip.line, strip.screen, step, time)
    expect traced.size == max(plain.size - 1, 0)
    for i, ray in traced {
      expect distance(ray.bounce.at, plain[i]) < 1e-6 and distance(ray.end(), plain[i + 1]) < 1e-6
    }
  }
}

// The stroke's mirrors, both when it's glowing and when it's crisp.
fn mirrors_of(drawn: Stroke) -> List<Mirror> {
  pieces = pieces_of(Kind.all.map(kind => drawn.made(kind)))
  pieces.map(piece => piece.mirror).filter(strip => strip.fits)
}

test "at any hour, the mirrors of any stroke send light where the plain tracer does" (
  first: Spot,
  second: Spot,
  third: Spot,
  time: sun.Time,
) {
  for strip in mirrors_of(scribble(first, [second, third])) { expect_plain_paths(strip, time, 17) }
}

// A tight arc has a deep mirror, which shades itself and strikes its own light most often.
test "all through the day, the deepest mirrors send light where the plain tracer does" {
  end = rotated(point(0, -20), F64(each(-2..=2)) * 0.5)
  arc = Arc.between(point(0, 0), end, 1.0, 1.0, each(true, false))
  strip = lone_piece(arc, each(Kind.glow, Kind.crisp)).mirror
  expect strip.fits
  for time in sun.dawn..=sun.dusk by 20 { expect_plain_paths(strip, time, 23) }
}

test "every facet of a mug sends light where the plain tracer does" {
  expect_plain_paths(mug(5, 175), each(sun.dawn, 9 * 60 + 1, sun.noon, 17 * 60), 1)
}

// A planned screen is seldom met from behind or after several bounces, but one in a mug often is.
test "a mug with a screen anywhere near it sends light where the plain tracer does" (
  from: Spot,
  to: Spot,
  time: sun.Time,
) {
  screen = Screen { from: from.place() * 0.7 + 0.3, to: to.place() * 0.7 + 0.3 }
  expect_plain_paths(mug(5, 175).with_screen(screen), time, 7)
}

// The tracer's shortcut needs this: each facet leans in over the silvered face of the one before.
fn expect_hollow(strip: Mirror) {
  for i in 1..strip.facets.size {
    (before, after) = (strip.facets[i - 1], strip.facets[i])
    expect (after.to - before.to).dot(before.normal.vector()) > 0.0
  }
}

test "every mirror that fits is hollow" (first: Spot, second: Spot, seed: u64) {
  for drawn in [scribble(first, [second]), scrawl(seed, 60)] {
    for strip in mirrors_of(drawn) { expect_hollow(strip) }
  }
}

// Rounding matters most where a mirror hardly has to turn the light.
test "a mirror is hollow even if its arc runs almost along the sunlight" {
  end = rotated(point(0, each(10.0, 160.0)), F64(each(-10..=10)) * 0.03)
  arc = Arc.between(point(0, 400) - end, point(0, 400), 0.0, 0.1, each(true, false))
  strip = lone_piece(arc, each(Kind.glow, Kind.crisp)).mirror
  if strip.fits { expect_hollow(strip) }
}
