// The mirrors that would gather the noon sun along an arc.
//
// A ray that grazes the arc must have come along its tangent there, so the mirror lies somewhere
// back along that tangent. Call that distance the throw. The rays make one wave, so the path from
// the sun to the mirror to the arc has to grow exactly as fast as the arc does. With y pointing
// along the sunlight, that is
//
//     (place.y - throw * tangent.y) + throw = walked + slack
//
// where `walked` is the distance along the arc, and `slack` is any constant. So each slack gives
// one mirror, and more slack puts it further off.
import ./arc { Arc }
import ./plane { Point, distance }
import ./vault

// `slacks` looks at only some points of a mirror, so it leaves this much room for those between.
const wall_margin = 4.0

data Graze { place: Point, tangent: Point, walked: F64 }

// The mirrors whose light runs along an arc from its start to its end.
pub type Family { grazes: List<Graze> }

// Each mirror will have `steps` + 1 points.
pub fn Family.new(arc: Arc, steps: Size) -> Family {
  var grazes = List<Graze>(), walked = 0.0, previous = arc.start
  for i, place in arc.points(steps) {
    walked += distance(previous, place)
    previous = place
    grazes.push(Graze { place, tangent: arc.tangent(F64(i) / F64(steps)), walked })
  }

  Family { grazes }
}

pub fn Family.mirror(self, slack: F64) -> List<Point> {
  @grazes.map(graze => graze.place - graze.tangent * graze.throw(slack))
}

// How far back along its rays a mirror stands, on average.
pub fn Family.mean_throw(self, slack: F64) -> F64 {
  @grazes.sum(graze => graze.throw(slack)) / F64(@grazes.size)
}

// The slack of the nearest mirror that stands `throw` back, and of the furthest that keeps inside
// the wall. If the first is the greater, no mirror does both.
pub fn Family.slacks(self, throw: F64) -> (F64, F64) {
  var least = -F64.infinity(), most = F64.infinity()
  for graze in @grazes {
    room = vault.distance_to_wall(graze.place, -graze.tangent) - wall_margin
    least = max(least, graze.slack(throw))
    most = min(most, graze.slack(room))
  }

  (least, most)
}

// This is 0 for a ray that keeps the sun's direction, and 2 for one that's sent straight back.
fn Graze.deflection(self) -> F64 { 1.0 - @tangent.y }

// A ray that isn't deflected needs a mirror that's infinitely far off. The floor on the divisor
// makes that merely very far.
fn Graze.throw(self, slack: F64) -> F64 { (@walked + slack - @place.y) / max(@deflection(), 1e-9) }

fn Graze.slack(self, throw: F64) -> F64 { throw * @deflection() + @place.y - @walked }
