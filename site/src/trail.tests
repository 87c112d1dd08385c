import random
import ./examples { Example }
import ./film { amount_at }
import ./plane { Point, point, rotated }
import ./shapes { pieces_of, round, wave }
import ./stroke { Kind }
import ./tracing { traced_film }

fn first_spots(drawn: Stroke, count: Int) -> Stroke {
  Stroke { spots: drawn.spots[..count], kind: drawn.kind }
}

fn trail_of(drawn: Stroke) -> Trail {
  var trail = Trail()
  for count in 1..=drawn.spots.size { trail.follow(first_spots(drawn, count)) }
  trail
}

// A hand that wanders about at a steady speed, and turns back once it's `radius` from the middle.
fn wandering(seed: u64, radius: F64, kind: Kind) -> Stroke {
  var chance = random.new(seed), at = point(0, 0), bend = 0.0
  var step = rotated(point(4.0 + 30.0 * chance.float(), 0), chance.float() * 6.3)
  var drawn = Stroke(at, kind)
  for _ in 0..40 {
    bend = 0.8 * bend + (chance.float() - 0.5) * 0.3
    step = rotated(step, bend)
    if (at + step).length() > radius { step = -step }
    at += step
    drawn.extend_to(at)
  }

  drawn
}

// The light at places up to 5 units from this one.
fn light_round(place: Point, exposed: Film) -> List<F64> {
  List.filled_by(49, i => amount_at(exposed, place + point(F64(i % 7 - 3), F64(i / 7 - 3)) * 1.15))
}

// All the light near these places, once it's exposed. Softness spreads it, but doesn't change it.
fn brightness(places: [Point], exposed: Film, pieces: [Piece]) -> F64 {
  film.gain_for(plan.noon_light(pieces)) * places.sum(place => light_round(place, exposed).sum())
}

test "after every move, the arcs run unbroken from the start to near the hand" (seed: u64) {
  drawn = wandering(seed, 490, :crisp)
  var trail = Trail()
  for count in 1..=drawn.spots.size {
    trail.follow(first_spots(drawn, count))
    places = drawn.places()[..count]

    // The pointer can be 7 units past the last spot, and that's still within the 40.
    expect plane.length_of(places[trail.reached..]) < 33.0

    // Where a stroke doubles back, a spark can stand in for an arc. Its ends are 4 units out.
    var at = places[0]
    for piece in trail.pieces {
      expect plane.distance(piece.arc.start, at) <= 8.0
      at = piece.arc.end
    }

    expect plane.distance(at, places[trail.reached]) <= 5.0
  }
}

test "a move changes no mirror but those of the last stretch" {
  drawn = round(point(0, 0), 200, 0, 360).made(each(Kind.glow, Kind.crisp))
  var trail = Trail()
  for count in 1..=drawn.spots.size {
    before = trail.pieces
    trail.follow(first_spots(drawn, count))
    changed = before.filter(piece => not trail.pieces.has(piece))
    expect changed.sum(piece => piece.arc.length()) < 115.0
  }
}

test "a tap or a twitch gives no light" {
  expect trail_of(Stroke.through([point(0, 0), point(each(0.0, 7.0, 19.0), 0)])).pieces.is_empty()
}

test "at any hour, the light is just that of its mirrors' rays" {
  (kind, time) = (each(Kind.glow, Kind.crisp), each(720, 721, 540))
  trail = trail_of(wave(3, 40).made(kind))
  expect 0 < trail.kept < trail.pieces.size and trail.pieces.all(piece => piece.kind == kind)
  expect trail.film_at(time) == traced_film(trail.pieces, time, size: 500)
}

test "a line shines about as brightly as it will when it's finished" {
  set_time_limit(2m)
  shape: Stroke = each(
    Stroke.through([point(-200, 0), point(200, 0)]),
    Stroke.through(List.filled_by(50, i => point(0, F64(i) * 7.0 - 150.0))),
    round(point(0, 0), 150, 0, 180),
    round(point(100, -100), 25, 360, 0),
    wave(4, 60),
    Example.fish.strokes()[0],
    Example.spiral.strokes()[0],
  )
  drawn = shape.made(each(Kind.glow, Kind.crisp))
  (trail, finished) = (trail_of(drawn), pieces_of([drawn]))
  places = trail.pieces.flat_map(piece => piece.arc.points(8))
  shining = brightness(places, trail.film_at(sun.noon), trail.pieces)
  expect 0.8 < shining / brightness(places, traced_film(finished, sun.noon), finished) < 1.25
}

test "away from the wall, a line has no dark gap" (seed: u64, kind: Kind) {
  set_time_limit(2m)
  drawn = wandering(seed, 300, kind)
  trail = trail_of(drawn)
  exposed = trail.film_at(sun.noon)
  expect trail.pieces.all(piece => piece.mirror.fits)
  for place in drawn.places()[..=trail.reached] {
    expect light_round(place, exposed).any(amount => amount > 0.3)
  }
}
