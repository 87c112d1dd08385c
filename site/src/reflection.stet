// The law of reflection.
import ./plane { Direction, Point, point }

// The part of `way` that runs straight out from a surface, and the part that runs along it. For a
// direction, those are the cosine and the sine of its angle from the normal.
fn outward(way: Point, normal: Point) -> F64 { way.x * normal.x + way.y * normal.y }
fn sideways(way: Point, normal: Point) -> F64 { way.x * normal.y - way.y * normal.x }

// Light meeting a mirror and leaving it. Only `Bounce.new` can make one.
pub type Bounce {
  pub readonly at: Point,
  pub readonly normal: Point,
  pub readonly incoming: Point,
  pub readonly outgoing: Point,
}
  // The two angles are equal, and on opposite sides of the normal.
  claim (outward(@outgoing, @normal) + outward(@incoming, @normal)).abs() <= 1e-12
  claim (sideways(@outgoing, @normal) - sideways(@incoming, @normal)).abs() <= 1e-12
  // Those would hold of any ray at all if the normal were zero.
  claim (outward(@normal, @normal) - 1.0).abs() <= 1e-12
  // The way out has a length of 1. The loose range is for the prover, which needs one to start
  // from.
  claim (outward(@outgoing, @outgoing) - 1.0).abs() <= 2e-13
  claim @outgoing.x.abs() <= 7.0 and @outgoing.y.abs() <= 7.0

pub fn Bounce.new(at: Point, incoming: Direction, normal: Direction) -> Bounce {
  claim identical(result.at, at)
  claim result.incoming == incoming.vector() and result.normal == normal.vector()

  twice_inward = 2.0 * (incoming.x * normal.x + incoming.y * normal.y)
  outgoing = point(incoming.x - twice_inward * normal.x, incoming.y - twice_inward * normal.y)
  Bounce { at, normal: normal.vector(), incoming: incoming.vector(), outgoing }
}

// The way that the light goes on, with its length put right so that rounding can't build up.
pub fn Bounce.onward(self) -> Direction {
  claim never panics
  claim (result.x - @outgoing.x).abs() <= 1e-12 and (result.y - @outgoing.y).abs() <= 1e-12

  Direction.of(@outgoing) else panic("a reflection keeps its length")
}

// The angles in degrees between the normal and the ray, before and after the mirror.
pub fn Bounce.angle_in(self) -> F64 { degrees_from_normal(-@incoming, @normal) }
pub fn Bounce.angle_out(self) -> F64 { degrees_from_normal(@outgoing, @normal) }

fn degrees_from_normal(way: Point, normal: Point) -> F64 {
  plane.angle_between(normal, way).abs().to_degrees()
}
