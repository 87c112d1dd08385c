// Points and directions on the vault's floor, as seen from above. The origin is the middle of the
// vault, and y points down the screen.
import vectors { Vec2, vec2 }

pub type Point = Vec2<F64>

pub fn point(x: F64, y: F64) -> Point { vec2(x, y) }

pub fn distance(a: Point, b: Point) -> F64 { (b - a).length() }

// A line is a list of points, joined by straight steps.
pub fn length_of(line: [Point]) -> F64 {
  var length = 0.0
  for i in 1..line.size { length += distance(line[i - 1], line[i]) }
  length
}

pub fn distance_to_line(place: Point, line: [Point]) -> F64 {
  var nearest = F64.infinity()
  for i in 1..line.size {
    step = line[i] - line[i - 1]
    along = (place - line[i - 1]).dot(step) / max(step.length_squared(), 1e-12)
    nearest = min(nearest, distance(place, line[i - 1] + step * along.clamp(0.0, 1.0)))
  }

  nearest
}

// The angle in radians that turns `from` to point along `to`. It's positive for a turn to the
// right, which is clockwise on the screen.
pub fn angle_between(from: Point, to: Point) -> F64 { from.cross(to).atan2(from.dot(to)) }

pub fn rotated(vector: Point, angle: F64) -> Point {
  vector.rotate(point(angle.cos(), angle.sin()))
}

// A vector of length 1, to within rounding.
pub type Direction { pub readonly x: F64, pub readonly y: F64 }
  claim @x.abs() <= 1.1 and @y.abs() <= 1.1
  claim (@x * @x + @y * @y - 1.0).abs() <= 1e-14

// Returns none for a vector that's too short or too long to give a direction accurately.
pub fn Direction.of(vector: Point) -> Direction? {
  claim if result is some(way) {
    vector.cross(way.vector()).abs() <= 1e-14 * vector.length() and vector.dot(way.vector()) > 0.0
  }

  (x, y) = (vector.x, vector.y)
  if not (x.abs() <= 1e6 and y.abs() <= 1e6) { return none }
  length = (x * x + y * y).sqrt()
  if length < 1e-6 { return none }
  Direction { x: x / length, y: y / length }
}

pub fn Direction.vector(self) -> Point { point(@x, @y) }

expect Direction.of(point(3, -4))?.vector() == point(0.6, -0.8)
expect Direction.of(point(0, 0)) is none
expect Direction.of(point(F64.nan(), 1)) is none
expect angle_between(point(1, 0), point(0, 5)).to_degrees() == 90.0
expect distance(rotated(point(2, 0), 90.0.to_radians()), point(0, 2)) < 1e-12
expect distance_to_line(point(5, 4), [point(0, 0), point(10, 0)]) == 4.0
expect distance_to_line(point(13, 4), [point(0, 0), point(10, 0)]) == 5.0
