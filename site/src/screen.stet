// A screen is a straight black plate, which stops a crisp mirror's light once that has lit its arc.
import ./arc { Arc }
import ./plane { Point }
import ./reflection { Bounce }
import ./vault

pub data Screen { from: Point, to: Point }

// A screen stands this far past its arc, and reaches this far past the outermost ray on each side.
const gap = 2.5
const spare = 1.5

// The screen that catches the light from these bounces, which runs along an arc from its start to
// its end.
pub fn Screen.past(arc: Arc, bounces: [Bounce]) -> Screen {
  // It faces the middle of the fan of rays, so it's across them all however far the arc turns.
  leaving = arc.tangent(1)
  ahead = (arc.tangent(0) + leaving).normalize_or_zero()
  side = ahead.perpendicular()

  // The last ray arrives here. It's inside the wall, so that never cuts a screen to nothing.
  foot = arc.end + leaving * min(gap, vault.distance_to_wall(arc.end, leaving) / 2.0)
  var least = 0.0, most = 0.0
  for bounce in bounces {
    offset = arrival(bounce.at - foot, bounce.outgoing, ahead)
    (least, most) = (min(least, offset), max(most, offset))
  }

  Screen {
    from: foot - side * min(spare - least, vault.distance_to_wall(foot, -side)),
    to: foot + side * min(spare + most, vault.distance_to_wall(foot, side)),
  }
}

// How far to the side a ray arrives, on the line through the origin that's square to `ahead`.
fn arrival(from: Point, way: Point, ahead: Point) -> F64 {
  (from - way * (from.dot(ahead) / way.dot(ahead))).dot(ahead.perpendicular())
}

// How far light goes before it meets either face, or none if it never does.
pub fn Screen.distance_from(self, place: Point, way: Point) -> F64? {
  plate = @to - @from
  approach = way.cross(plate)
  if approach == 0.0 or way.cross(@from - place) * way.cross(@to - place) > 0.0 { return none }

  distance = (@from - place).cross(plate) / approach
  if distance >= 0.0 { distance } else { none }
}
