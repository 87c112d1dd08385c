// Turns a stroke into a chain of simple arcs.
import ./arc { Arc }
import ./plane { Point, angle_between }
import ./smoothing
import ./spans { Bend, Span }
import ./stroke { Kind, Stroke }

// A bend that turns through less than 4° in all is the hand wobbling, and counts as straight.
const wobble = 0.07

// A mirror grows quickly with its arc's turn and length, so longer bends are cut into several arcs.
const most_turn = 0.9
const most_length = 170.0

// An arc is cut in two if the stroke strays further from it than this.
const most_stray = 3.5

// The arcs of one stroke, and how they're to be lit.
pub data Chain { arcs: List<Arc>, kind: Kind = :glow }

pub fn chain_of(drawn: Stroke) -> Chain { Chain { arcs: arcs_of(drawn), kind: drawn.kind } }

pub fn arcs_of(drawn: Stroke) -> List<Arc> {
  // The arcs are those of the stroke's smooth lines, in order, and a tap is a dot.
  spec smoothed = smoothing.smooth_lines(drawn.places())
  claim if smoothed.is_empty() {
    identical(result, [Arc.dot(drawn.spots[0].place())])
  } else {
    identical(result, smoothed.flat_map(line => arcs_along(line)))
  }

  places = drawn.places()
  lines = smoothing.smooth_lines(places)
  if lines.is_empty() { return [Arc.dot(places[0])] }
  lines.flat_map(line => arcs_along(line))
}

fn arcs_along(line: [Point]) -> List<Arc> {
  // Each span becomes exactly one arc, which bends its way. A straight one bows as its line leans.
  claim result.size == spans_of(line).size
  claim every i, span in spans_of(line) {
    result[i].joins(
      line[span.from],
      line[span.to],
      span.bend == :right or (span.bend == :straight and not leans_left(line)),
    )
  }

  spans_of(line).map(span => arc_over(line, span))
}

fn spans_of(line: [Point]) -> List<Span> {
  claim spans.cover(result, line.size - 1)
  claim every span in result { spans.bends_one_way(span, bends_of(turns_of(line))) }

  turns = turns_of(line)
  spans.split(bends_of(turns), span => {
    if is_simple(line, turns, span) { none } else { middle(turns, span) }
  })
}

// The angle through which each step turns, which is positive if that's to the right.
fn turns_of(line: [Point]) -> List<F64> {
  List.filled_by(line.size - 1, i => angle_between(heading(line, i), heading(line, i + 1)))
}

fn heading(line: [Point], i: Int) -> Point { line[min(i + 1, line.size - 1)] - line[max(i - 1, 0)] }

fn bends_of(turns: [F64]) -> List<Bend> {
  var bends = List.filled(turns.size, Bend.straight), last_bend_end = 0
  for run in spans.runs(turns.map(turn => if turn < 0.0 { Bend.left } else { Bend.right })) {
    // A shaky hand breaks a gentle bend into runs that are each too slight to count. So a run that
    // falls short takes in the steps before it, as far back as the last bend.
    var from = run.from, turned = turns[run.from..run.to].sum()
    while turned.abs() < wobble and from > last_bend_end {
      from -= 1
      turned += turns[from]
    }

    if turned.abs() >= wobble {
      bends[from..run.to].fill(if turned < 0.0 { Bend.left } else { Bend.right })
      last_bend_end = run.to
    }
  }

  // Where a straight stretch lies between two opposite bends, the second begins in the middle of
  // it.
  for run in spans.runs(bends) {
    bent = bends[..run.from].find_last_where(bend => bend != :straight) else continue
    bends[(bent + 1 + run.from) / 2] = run.bend
  }

  bends
}

fn arc_over(line: [Point], span: Span) -> Arc {
  claim result.joins(line[span.from], line[span.to], bows_right(line, span.bend))

  chord = line[span.to] - line[span.from]
  side = if bows_right(line, span.bend) { 1.0 } else { -1.0 }
  start_angle = side * angle_between(heading(line, span.from), chord)
  end_angle = side * angle_between(chord, heading(line, span.to))
  Arc.between(line[span.from], line[span.to], start_angle, end_angle, side > 0.0)
}

fn bows_right(line: [Point], bend: Bend) -> Bool {
  if bend == :straight { not leans_left(line) } else { bend == :right }
}

// Smoothing can flatten a short piece of a tight curve until it counts as straight, but it still
// leans the way that it was drawn. The margin is for rounding, so that a ruled line doesn't lean.
fn leans_left(line: [Point]) -> Bool {
  heading(line, 0).cross(heading(line, line.size - 1)) < -1e-9
}

fn is_simple(line: [Point], turns: [F64], span: Span) -> Bool {
  part = line[span.from..=span.to]
  if turns[span.from..span.to].sum().abs() > most_turn { return false }
  if plane.length_of(part) > most_length { return false }
  outline = arc_over(line, span).points(16)
  part.all(place => plane.distance_to_line(place, outline) <= most_stray)
}

// The cut that shares a span's turn and length most evenly between its halves.
fn middle(turns: [F64], span: Span) -> Int {
  half = turns[span.from..span.to].sum(effort) / 2.0
  var cut = span.from + 1, spent = effort(turns[span.from])
  while cut < span.to - 1 and spent + effort(turns[cut]) / 2.0 < half {
    spent += effort(turns[cut])
    cut += 1
  }

  cut
}

fn effort(turn: F64) -> F64 { turn.abs() / most_turn + smoothing.spacing / most_length }
