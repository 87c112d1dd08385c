// A simple arc is a piece of a parabola, so it can bend only one way.
import ./plane { Point, angle_between, distance, point }

// Places on an arc are named by a fraction, which is 0 at its start and 1 at its end. The tangents
// at those two meet at `control`.
pub data Arc { start: Point, control: Point, end: Point }

// Rays can't crowd along a line that's dead straight, so every arc bows out by about this much.
const least_bow = 2.0

// An arc that leans far more at one end than at the other would put all its bend in one spot.
const most_lopsided = 3.0

// The arc from `start` to `end` whose tangents there make about these angles with its chord.
pub fn Arc.between(
  start: Point,
  end: Point,
  start_angle: F64,
  end_angle: F64,
  bends_right: Bool,
) -> Arc {
  claim result.joins(start, end, bends_right)

  chord = distance(start, end)
  if chord < 1.0 {
    return if bends_right { Arc.dot(start) } else { Arc.dot(start).reversed() }
  }

  least = min(4.0 * least_bow / chord, 0.12)
  first = max(start_angle, end_angle / most_lopsided).clamp(least, 1.0)
  second = max(end_angle, start_angle / most_lopsided).clamp(least, 1.0)

  // This is the law of sines, in the triangle that the chord makes with the two tangents.
  share = second.sin() / (first + second).sin()
  Arc.bowed(start, end, first.cos() * share, first.sin() * share, bends_right)
}

// The arc whose control point lies `along` the chord and `aside` from it, as shares of its length.
fn Arc.bowed(start: Point, end: Point, along: F64, aside: F64, bends_right: Bool) -> Arc {
  proved require not (distance(start, end) < 1.0)
  claim result.joins(start, end, bends_right)

  // No arc in the vault reaches these limits. They make its bend certain, whatever the sines gave.
  forward = along.max_ignoring_nan(0.0).min_ignoring_nan(1.0)
  bow = aside.max_ignoring_nan(0.001).min_ignoring_nan(1.0)
  chord = end - start
  prove 0.0 <= forward <= 1.0 and 0.001 <= bow <= 1.0
  prove if is_in_square(start) and is_in_square(end) {
    chord.x * chord.x + chord.y * chord.y >= 0.99
  }

  control = start + chord * forward + chord.perpendicular() * if bends_right { -bow } else { bow }
  Arc { start, control, end }
}

// The arc runs from one place to the other, and bends the given way. Between two places that are
// less than a unit apart, it's a dot.
pub spec fn Arc.joins(self, from: Point, to: Point, bends_right: Bool) -> Bool {
  bend = (@control - @start).cross(@end - @control)
  (if distance(from, to) < 1.0 {
    identical(self, Arc.dot(from)) or identical(self, Arc.dot(from).reversed())
  } else {
    identical(@start, from) and identical(@end, to)
  })
    and if is_in_square(from) and is_in_square(to) {
      if bends_right { bend > 0.0 } else { bend < 0.0 }
    }
}

// Far outside the square that holds the vault, rounding could swallow a bend.
spec fn is_in_square(place: Point) -> Bool { place.x.abs() <= 500.0 and place.y.abs() <= 500.0 }

// An arc so small that its light looks like a single spark. It bends right.
pub fn Arc.dot(at: Point) -> Arc {
  Arc { start: at + point(0, -4), control: at + point(3, 0), end: at + point(0, 4) }
}

pub fn Arc.at(self, fraction: F64) -> Point {
  @start.mix(@control, fraction).mix(@control.mix(@end, fraction), fraction)
}

// The direction of the arc at a place, with a length of 1.
pub fn Arc.tangent(self, fraction: F64) -> Point {
  (@control - @start).mix(@end - @control, fraction).normalize_or_zero()
}

// The angle in radians through which it turns, which is positive if it bends right.
pub fn Arc.turn(self) -> F64 { angle_between(@control - @start, @end - @control) }

pub fn Arc.reversed(self) -> Arc { Arc { start: @end, control: @control, end: @start } }

// The ends of `steps` steps along the arc.
pub fn Arc.points(self, steps: Size) -> List<Point> {
  List.filled_by(steps + 1, i => @at(F64(i) / F64(steps)))
}

pub fn Arc.length(self) -> F64 { plane.length_of(@points(16)) }
