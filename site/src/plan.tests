import math { tau }
import random
import ./caustic { Family }
import ./plane { Point, distance, point }
import ./shapes {
  crisp_line, distance_to_arc, lone_piece, pieces_of, round, scrawl, scribble, wave,
}
import ./stroke { Spot, Stroke }
import ./vault

test "a circle's mirrors all fit, and keep clear of it" {
  pieces = pieces_of([round(point(0, 0), each(60.0, 150.0, 250.0), 0, 360)])
  for piece in pieces {
    expect piece.mirror.fits
    expect piece.mirror.line.all(corner => distance_to_arc(corner, piece.arc) > 40.0)
  }
}

test "no mirror fits for a stroke along the top of the wall" {
  expect pieces_of([round(point(0, 0), 494, -130, -50)]).all(piece => not piece.mirror.fits)
}

test "a later stroke leaves the earlier mirrors where they were" {
  first = wave(3, 60)
  alone = pieces_of([first])
  expect pieces_of([first, round(point(0, 300), 100, 0, 300)])[..alone.size] == alone
}

test "two strokes in the same place get mirrors in different places" {
  drawn = round(point(0, 0), 150, 60, 110)
  [first, second] = pieces_of([drawn, drawn])[..] else panic("there should be two pieces")
  expect plane.distance_to_line(second.mirror.line[100], first.mirror.line) > 15.0
}

// This tries slacks one at a time, where the planner solves for them.
fn has_roomy_mirror(arc: Arc) -> Bool {
  family = Family(arc, 40)
  places = arc.points(40)
  for slack in -700..2500 by 3 {
    line = family.mirror(F64(slack))
    if line.any(corner => corner.length() > vault.radius - 6.0) { continue }
    throws = List.filled_by(41, i => (places[i] - line[i]).dot(arc.tangent(F64(i) / 40.0)))
    if throws.all(throw => throw > 51.0) { return true }
  }

  false
}

test "a piece is marked only if no mirror for it would fit" (first: Spot, rest: List<Spot>) {
  for piece in pieces_of([scribble(first, rest[..min(rest.size, 3)])]) {
    if piece.mirror.fits { continue }
    expect not has_roomy_mirror(piece.arc) and not has_roomy_mirror(piece.arc.reversed())
  }
}

// The furthest that the arc's nearest mirror reaches from the middle. This finds that mirror by
// halving, and keeps a hair further back than the 50 units that README.md asks for.
fn least_reach(arc: Arc) -> F64 {
  (family, places) = (Family(arc, 60), arc.points(60))
  var too_near = -2000.0, clear = 2000.0
  for _ in 0..40 {
    slack = (too_near + clear) / 2.0
    line = family.mirror(slack)
    throws = List.filled_by(61, i => (places[i] - line[i]).dot(arc.tangent(F64(i) / 60.0)))
    if throws.all(throw => throw > 50.1) { clear = slack } else { too_near = slack }
  }

  family.mirror(clear).map(corner => corner.length()).max() else panic("a mirror has corners")
}

test "an arc that's slid to the wall is lit for as long as a mirror fits" (seed: u64) {
  var chance = random.new(seed)
  for _ in 0..10 {
    outward = plane.rotated(point(1, 0), chance.float() * tau)
    half = plane.rotated(point(5.0 + chance.float() * 60.0, 0), chance.float() * tau)
    (start_angle, end_angle) = (chance.float() * 0.45, chance.float() * 0.45)
    var lit: Arc? = none, inside = 0.0, outside = 500.0 - half.length()
    for _ in 0..12 {
      middle = outward * (inside + outside) / 2.0
      arc = Arc.between(middle - half, middle + half, start_angle, end_angle, true)
      if min(least_reach(arc), least_reach(arc.reversed())) < 499.5 {
        (lit, inside) = (arc, middle.length())
      } else {
        outside = middle.length()
      }
    }

    expect lone_piece(lit else panic("there's room in the middle")).mirror.fits
  }
}

test "a piece is lit if its one mirror only just fits" {
  drawn = Stroke.through([point(46, 444), point(54, 414), point(56, 383)])
  expect pieces_of([drawn]).map(piece => piece.mirror.fits) == [true]
}

test "every step of a mirror that fits is a facet" (first: Spot, rest: List<Spot>, kind: Kind) {
  for piece in pieces_of([scribble(first, rest[..min(rest.size, 3)]).made(kind)]) {
    if piece.mirror.fits {
      expect piece.mirror.facets.size == piece.mirror.line.size - 1
    }
  }
}

// The planner measures this at only some corners, so those between may come a hair nearer.
test "a mirror stands 50 units back from the place that it lights" (first: Spot, rest: List<Spot>) {
  for piece in pieces_of([scribble(first, rest[..min(rest.size, 3)])]) {
    if not piece.mirror.fits { continue }
    for i, place in piece.arc.points(piece.mirror.line.size - 1) {
      expect distance(place, piece.mirror.line[i]) > 49.9
    }
  }
}

test "a mirror that can't fit adds nothing to the rays or to the exposure" {
  lit = pieces_of([wave(2, 40)])
  both = lit + pieces_of([round(point(0, 0), 494, -130, -50)])
  expect both.size > lit.size
  expect ray_count(both) == ray_count(lit) and noon_light(both) == noon_light(lit)
}

// How far back along the arc's direction each corner of a mirror is. These are negative if the
// light runs against the arc.
fn throws_of(arc: Arc, line: [Point]) -> List<F64> {
  steps = line.size - 1
  List.filled_by(line.size, i => {
    fraction = F64(i) / F64(steps)
    (arc.at(fraction) - line[i]).dot(arc.tangent(fraction))
  })
}

fn least_of(throws: [F64]) -> F64 { throws.min() else panic("a mirror has corners") }

// The mirror that comes within 8 units of an arc, for light that runs along it. This finds it by
// halving, where the planner solves for it.
fn close_mirror(arc: Arc, steps: Size) -> List<Point> {
  family = Family(arc, steps)
  var too_near = -2000.0, clear = 2000.0
  for _ in 0..60 {
    slack = (too_near + clear) / 2.0
    if least_of(throws_of(arc, family.mirror(slack))) > 8.0 {
      clear = slack
    } else {
      too_near = slack
    }
  }

  family.mirror(clear)
}

fn expect_nearer_close_mirror(piece: Piece) {
  steps = piece.mirror.line.size - 1
  totals = [piece.arc, piece.arc.reversed()].filter_map(arc => {
    line = close_mirror(arc, steps)
    if line.all(corner => corner.length() <= 500.0) {
      some(throws_of(arc, line).sum())
    } else {
      none
    }
  })

  expect piece.mirror.fits == not totals.is_empty()
  least_total = totals.min() else return
  throws = throws_of(piece.arc, piece.mirror.line).map(throw => throw.abs())
  expect least_of(throws).is_near(8.0, 0.1) and throws.sum().is_near(least_total, 0.1)
}

test "a crisp mirror comes within 8 units, and is the nearer of those that fit" (
  first: Spot,
  second: Spot,
  seed: u64,
) {
  for drawn in [scribble(first, [second]), scrawl(seed, 40)] {
    pieces = pieces_of([drawn.made(:crisp)])
    for piece in pieces[..min(pieces.size, 3)] { expect_nearer_close_mirror(piece) }
  }
}

test "all round the wall, a crisp mirror is the nearer of those that fit, if either does" {
  pieces = pieces_of([round(point(0, 0), each(440.0, 470.0, 494.0), 0, 360).made(:crisp)])
  for piece in pieces { expect_nearer_close_mirror(piece) }
}

test "a crisp line's light runs up the page, or the way that it was drawn if it's level" {
  (end, runs_forward) = each(
    (point(200, 0), true),
    (point(-200, 0), true),
    (point(0, -150), true),
    (point(0, 150), false),
    (point(200, 9), false),
  )
  for piece in pieces_of([crisp_line(-end, end)]) {
    expect throws_of(piece.arc, piece.mirror.line).all(throw => (throw > 0.0) == runs_forward)
  }
}

test "a crisp stroke has the arcs of a glowing one" (first: Spot, second: Spot, third: Spot) {
  drawn = scribble(first, [second, third])
  expect pieces_of([drawn.made(:crisp)]).map(piece => piece.arc)
    == pieces_of([drawn]).map(piece => piece.arc)
}

test "near the wall a crisp tap fits where a glowing one doesn't, but a crisp line may not" {
  expect not pieces_of([Stroke(point(0, 450))])[0].mirror.fits
  expect pieces_of([Stroke(point(0, 450), kind: :crisp)])[0].mirror.fits
  expect pieces_of([crisp_line(point(0, 494), point(0, 400))]).map(piece => piece.mirror.fits)
    == [false]
}

test "a stroke of either kind leaves every earlier piece as it was" (
  kinds: (Kind, Kind),
  seed: u64,
) {
  first = wave(2, 60).made(kinds.0)
  alone = pieces_of([first])
  expect pieces_of([first, scrawl(seed, 200).made(kinds.1)])[..alone.size] == alone
}
