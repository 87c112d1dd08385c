import math { tau }
import random
import ./plane { distance, point }
import ./shapes { round, scribble, wave }
import ./stroke { Spot, Stroke }
import ./tracery { chain_of }
import ./vault

fn pieces_of(drawn: Stroke) -> List<Piece> { plan([chain_of(drawn)]) }

test "a circle's mirrors all fit, and keep clear of it" {
  pieces = pieces_of(round(point(0, 0), each(60.0, 150.0, 250.0), 0, 360))
  for piece in pieces {
    expect piece.mirror.fits
    expect piece.mirror.line.all(corner => piece.arc.distance_to(corner) > 40.0)
  }
}

test "no mirror fits for a stroke along the top of the wall" {
  expect pieces_of(round(point(0, 0), 494, -130, -50)).all(piece => not piece.mirror.fits)
}

test "a later stroke leaves the earlier mirrors where they were" {
  first = chain_of(wave(3, 60))
  alone = plan([first])
  expect plan([first, chain_of(round(point(0, 300), 100, 0, 300))])[..alone.size] == alone
}

test "two strokes in the same place get mirrors in different places" {
  chain = chain_of(round(point(0, 0), 150, 60, 110))
  [first, second] = plan([chain, chain])[..] else panic("there should be two pieces")
  expect plane.distance_to_line(second.mirror.line[100], first.mirror.line) > 15.0
}

// This tries slacks one at a time, where the planner solves for them.
fn has_roomy_mirror(arc: Arc) -> Bool {
  family = Family(arc, 40)
  places = arc.points(40)
  for slack in -700..2500 by 3 {
    line = family.mirror(F64(slack))
    if line.any(corner => corner.length() > vault.radius - 6.0) { continue }
    throws = List.filled_by(41, i => (places[i] - line[i]).dot(arc.tangent(F64(i) / 40.0)))
    if throws.all(throw => throw > caustic.least_throw + 1.0) { return true }
  }

  false
}

test "a piece is marked only if no mirror for it would fit" (first: Spot, rest: List<Spot>) {
  for piece in pieces_of(scribble(first, rest[..min(rest.size, 3)])) {
    if piece.mirror.fits { continue }
    expect not has_roomy_mirror(piece.arc) and not has_roomy_mirror(piece.arc.reversed())
  }
}

// The furthest that the arc's nearest mirror reaches from the middle. This finds that mirror by
// halving, and keeps a hair further back than the 50 units that README.md asks for.
fn least_reach(arc: Arc) -> F64 {
  (family, places) = (Family(arc, 60), arc.points(60))
  var too_near = -2000.0, clear = 2000.0
  for _ in 0..40 {
    slack = (too_near + clear) / 2.0
    line = family.mirror(slack)
    throws = List.filled_by(61, i => (places[i] - line[i]).dot(arc.tangent(F64(i) / 60.0)))
    if throws.all(throw => throw > 50.1) { clear = slack } else { too_near = slack }
  }

  family.mirror(clear).map(corner => corner.length()).max() else panic("a mirror has corners")
}

test "an arc that's slid to the wall is lit for as long as a mirror fits" (seed: u64) {
  var chance = random.new(seed)
  for _ in 0..10 {
    outward = plane.rotated(point(1, 0), chance.float() * tau)
    half = plane.rotated(point(5.0 + chance.float() * 60.0, 0), chance.float() * tau)
    (lead, trail) = (chance.float() * 0.45, chance.float() * 0.45)
    var lit: Arc? = none, inside = 0.0, outside = 500.0 - half.length()
    for _ in 0..12 {
      middle = outward * (inside + outside) / 2.0
      arc = Arc.between(middle - half, middle + half, lead, trail, true)
      if min(least_reach(arc), least_reach(arc.reversed())) < 499.5 {
        (lit, inside) = (arc, middle.length())
      } else {
        outside = middle.length()
      }
    }

    expect plan([Chain { arcs: [lit else panic("there's room in the middle")] }])[0].mirror.fits
  }
}

test "a piece is lit if its one mirror only just fits" {
  drawn = Stroke.through([point(46, 444), point(54, 414), point(56, 383)])
  expect pieces_of(drawn).map(piece => piece.mirror.fits) == [true]
}

test "every step of a mirror that fits is a facet" (first: Spot, rest: List<Spot>) {
  for piece in pieces_of(scribble(first, rest[..min(rest.size, 3)])) {
    if piece.mirror.fits {
      expect piece.mirror.facets.size == piece.mirror.line.size - 1
    }
  }
}

// The planner measures this at only some corners, so those between may come a hair nearer.
test "a mirror stands 50 units back from the place that it lights" (first: Spot, rest: List<Spot>) {
  for piece in pieces_of(scribble(first, rest[..min(rest.size, 3)])) {
    if not piece.mirror.fits { continue }
    for i, place in piece.arc.points(piece.mirror.line.size - 1) {
      expect distance(place, piece.mirror.line[i]) > 49.9
    }
  }
}

test "a mirror that can't fit adds nothing to the rays or to the exposure" {
  lit = pieces_of(wave(2, 40))
  both = lit + pieces_of(round(point(0, 0), 494, -130, -50))
  expect both.size > lit.size
  expect ray_count(both) == ray_count(lit) and noon_light(both) == noon_light(lit)
}
