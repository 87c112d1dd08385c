import math { pi }
import random
import ./plane { distance, point }
import ./shapes { distance_to_arc, round, scrawl, scribble, wave }
import ./stroke { Spot }

// Where the chain of arcs changes its direction of bend.
fn changes(arcs: [Arc]) -> List<Point> {
  var found = List<Point>()
  for i in 1..arcs.size {
    if arcs[i - 1].turn().sign() != arcs[i].turn().sign() { found.push(arcs[i].start) }
  }

  found
}

test "a gentle curve is one arc, which bends as the stroke does" {
  [clockwise] = arcs_of(round(point(0, 0), 150, 0, 50))[..] else panic("it was cut")
  expect clockwise.turn().to_degrees().is_near(50.0, 6.0)
  [counter] = arcs_of(round(point(0, 0), 150, 50, 0))[..] else panic("it was cut")
  expect counter.turn().to_degrees().is_near(-50.0, 6.0)
}

test "a gentle S is two arcs" {
  expect arcs_of(wave(2, 12)).map(arc => arc.turn() > 0.0) == [false, true]
}

test "a wave is cut at each change of bend, however tall it is" {
  found = changes(arcs_of(wave(4, each(15.0, 40.0, 90.0))))
  expect found.size == 3
  for i, place in found {
    expect distance(place, point(-150.0 + 150.0 * F64(i), 0)) < 8.0
  }
}

test "a circle is cut into short arcs that all bend one way" {
  arcs = arcs_of(round(point(20, 30), 120, 0, 360))
  expect arcs.size == 8 and changes(arcs).is_empty()
  expect arcs.all(arc => distance(arc.at(0.5), point(20, 30)).is_near(120.0, 1.5))
}

test "a small loop to the left has no arc that bends right" {
  expect arcs_of(round(point(3, 7), 12, 360, 0)).all(arc => arc.turn() < 0.0)
}

// This goes from the hand to the arcs, so it covers the smoothing that the claims leave out.
test "a curve of any size that bends only one way gets arcs that bend that way" (seed: u64) {
  var chance = random.new(seed)
  for radius in [8.0, 12.0, 16.0, 24.0, 48.0, 96.0, 192.0] {
    center = point(chance.float(), chance.float())
    (from, sweep) = (chance.float() * 360.0, 120.0 + chance.float() * 240.0)
    for side in [1.0, -1.0] {
      drawn = round(center, radius * (1.0 + chance.float()), from, from + side * sweep)
      expect arcs_of(drawn).all(arc => arc.turn().sign() == side)
    }
  }
}

test "a ruled line gets a slight bow" {
  [arc] = arcs_of(Stroke.through([point(0, 0), point(160, 0)]))[..] else panic("it was cut")
  expect arc.at(0.5).y.abs().is_near(2.0, 0.01)
}

test "a ruled line bows to the right, whichever way it runs" {
  end = plane.rotated(point(330, 0), F64(each(0..24)) * 0.27)
  expect arcs_of(Stroke.through([point(7, 3), end])).all(arc => arc.turn() > 0.0)
}

test "a tap is one tiny arc" {
  expect arcs_of(Stroke(point(40, 50))) == [Arc.dot(point(40, 50))]
}

test "the arcs follow any stroke from end to end" (first: Spot, rest: List<Spot>) {
  drawn = scribble(first, rest[..min(rest.size, 8)])
  places = drawn.places()
  arcs = arcs_of(drawn)
  expect distance(arcs[0].start, places[0]) <= 4.0
  expect distance(arcs[arcs.size - 1].end, places[places.size - 1]) <= 5.0
  for i, arc in arcs {
    expect 0.05 < arc.turn().abs() <= 2.0
    if i > 0 { expect distance(arcs[i - 1].end, arc.start) <= 9.0 }
    if places.size > 1 { expect plane.distance_to_line(arc.at(0.5), places) < 8.0 }
  }
}

test "a wave of 12° is cut, and one of 2° is only a wobble" {
  expect changes(arcs_of(wave(4, 5))).size == 3
  expect changes(
    arcs_along(List.filled_by(151, i => point(F64(i) * 4.0, 0.8 * (F64(i) * 0.084).sin())))
  ).is_empty()
}

fn expect_arcs_bend_with_spans(drawn: Stroke) {
  for line in smoothing.smooth_lines(drawn.places()) {
    leans_to_left = turns_of(line).sum() < -1e-9
    expect arcs_along(line).map(arc => arc.turn() < 0.0) == spans_of(line)
      .map(span => span.bend == :left or (span.bend == :straight and leans_to_left))
  }
}

test "a span that's too short to see still gets an arc that bends its way" {
  side = each(1.0, -1.0)
  expect_arcs_bend_with_spans(Stroke.through([
    point(2.0 * side, 6),
    point(10.0 * side, 12),
    point(5.0 * side, 3),
  ]))
}

test "each arc of a scrawl bends as its span does, however small that is" (seed: u64) {
  expect_arcs_bend_with_spans(scrawl(seed, each(10.0, 40.0, 600.0)))
}

// A stroke 800 units long, as a slow hand would leave it, with a spot at every chance.
fn slowly(tilt: F64, height_at: fn(F64) -> F64) -> Stroke {
  Stroke.through(List.filled_by(801, i => {
    x = F64(i - 400)
    plane.rotated(point(x, height_at(x)), tilt)
  }))
}

// Rounding a stroke to whole units breaks a bend like this into many, each of less than 4°.
test "a long curve of 15° bends its own way" {
  side = each(1.0, -1.0)
  arcs = arcs_of(slowly(each(0.0, 0.3, 0.8), x => side * x * x / 6000.0))
  expect arcs.all(arc => arc.turn().sign() == side)
}

test "a long S of 9° each way is cut where its bend changes" {
  side = each(1.0, -1.0)
  arcs = arcs_of(slowly(each(0.0, 0.3, 0.8), x => side * 10.0 * (x * pi / 400.0).sin()))
  [cut] = changes(arcs)[..] else panic("it should change its bend once")
  expect cut.length() < 60.0 and arcs[0].turn().sign() == side
}

// The furthest that any stretch of these steps turns to one side, in degrees.
fn most_turned(turns: [F64], side: F64) -> F64 {
  var most = 0.0
  for from in 0..turns.size {
    for to in from + 1..=turns.size { most = max(most, side * turns[from..to].sum()) }
  }

  most.to_degrees()
}

test "however a line shakes, it's cut for every bend of 4° and for no smaller one" (seed: u64) {
  var chance = random.new(seed)
  shake = each(0.01, 0.04, 0.2)
  turns = List.filled_by(60, _ => (chance.float() - 0.5) * shake)
  for run in spans.runs(bends_of(turns)) {
    part = turns[run.from..run.to]
    expect if run.bend == :left {
      most_turned(part, -1) > 4.0
    } else {
      most_turned(part, -1) < 4.02
    }

    expect if run.bend == :right { most_turned(part, 1) > 4.0 } else { most_turned(part, 1) < 4.02 }
  }
}

test "a line is cut once it runs past 170 units, and a curve once it turns past about 50°" {
  expect [168.0, 172.0].map(x => arcs_of(Stroke.through([point(0, 0), point(x, 0)])).size) == [1, 2]

  // Smoothing would straighten its ends, so this curve is given as it is, a degree at each step.
  curve = List.filled_by(55, i => plane.rotated(point(140, 0), F64(i).to_radians()))
  expect arcs_along(curve[..=50]).size == 1 and arcs_along(curve).size == 2
}

// A wandering line, whose bend drifts from one step to the next.
fn meander(seed: u64) -> List<Point> {
  var chance = random.new(seed), line: List<Point> = [point(-200, 0)], angle = 0.0, turn = 0.0
  for _ in 0..100 {
    turn = (turn + (chance.float() - 0.5) * 0.06) * 0.9
    angle += turn
    line.push(line[line.size - 1] + plane.rotated(point(4, 0), angle))
  }

  line
}

test "no arc stands for more than 170 units or 52° of a line, or strays 3.5 from it" (seed: u64) {
  line = meander(seed)
  arcs = arcs_along(line)
  for i, span in spans_of(line) {
    part = line[span.from..=span.to]
    turned = angle_between(heading(line, span.from), heading(line, span.to))
    expect plane.length_of(part) <= 170.0 and turned.abs().to_degrees() < 52.0
    expect part.all(place => distance_to_arc(place, arcs[i]) <= 3.5)
  }
}
