// A screen is a straight black plate, which stops a crisp mirror's light once that has lit its arc.
import ./arc { Arc }
import ./plane { Point }
import ./reflection { Bounce }
import ./vault

pub data Screen { from: Point, to: Point }

// A screen stands this far past its arc, and reaches this far past the outermost ray on each side.
const gap = 2.5
const spare = 1.5

// The screen that catches the light from these bounces, which runs along an arc from its start to
// its end.
pub fn Screen.past(arc: Arc, bounces: [Bounce]) -> Screen {
  // It faces the middle of the fan of rays, so it's across them all however far the arc turns.
  leaving = arc.tangent(1)
  ahead = (arc.tangent(0) + leaving).normalize_or_zero()
  side = ahead.perpendicular()

  // The last ray arrives here. It's inside the wall, so that never cuts a screen to nothing.
  foot = arc.end + leaving * min(gap, vault.distance_to_wall(arc.end, leaving) / 2.0)
  var least = 0.0, most = 0.0
  for bounce in bounces {
    offset = arrival(bounce.at - foot, bounce.outgoing, ahead)
    (least, most) = (min(least, offset), max(most, offset))
  }

  Screen {
    from: foot - side * min(spare - least, vault.distance_to_wall(foot, -side)),
    to: foot + side * min(spare + most, vault.distance_to_wall(foot, side)),
  }
}

// How far to the side a ray arrives, on the line through the origin that's square to `ahead`.
fn arrival(from: Point, way: Point, ahead: Point) -> F64 {
  (from - way * (from.dot(ahead) / way.dot(ahead))).dot(ahead.perpendicular())
}

// How far light goes before it meets either face, or none if it never does.
pub fn Screen.distance_from(self, place: Point, way: Point) -> F64? {
  plate = @to - @from
  approach = way.cross(plate)
  if approach.abs() < 1e-12 or way.cross(@from - place) * way.cross(@to - place) > 0.0 {
    return none
  }

  distance = (@from - place).cross(plate) / approach
  if distance >= 0.0 { distance } else { none }
}

// This checks `distance_from` by where a ray's two ends lie, which it never works out itself.
pub proof fn stops_light(plate: Screen, place: Point, way: Point, length: F64) {
  spec ahead = plate.distance_from(place, way)

  // Light that goes no further than that distance hasn't passed through the screen.
  claim (ahead is some(distance) and distance < length) or not plate.is_passed(place, way, length)

  // Light that goes just that far has come to the screen, and not short of it or beside it.
  claim if ahead == length { plate.is_met(place, way, length) }

  if plate.is_in_scale(place, way, length) {
    height_falls_evenly(plate, place, way, length)
    (height, approach) = (plate.height_of(place), way.cross(plate.to - plate.from))
    if approach.abs() >= 1e-12 { height_runs_out(height, approach, length) }
  }
}

proof fn height_falls_evenly(plate: Screen, place: Point, way: Point, length: F64) {
  require plate.is_in_scale(place, way, length)

  spec height = plate.height_of(place)
  spec approach = way.cross(plate.to - plate.from)
  claim height.abs() <= 3e6 and approach.abs() <= 5000.0
  claim (plate.height_of(place + way * length) - (height - approach * length)).abs() <= 1e-7
}

proof fn height_runs_out(height: F64, approach: F64, length: F64) {
  require height.abs() <= 3e6, 1e-12 <= approach.abs() <= 5000.0, 0.0 <= length <= 1200.0

  spec distance = height / approach
  spec left = height - approach * length
  claim if length == distance { left.abs() <= 1e-7 }
  claim if height > 1e-6 and left < -1e-7 { 0.0 <= distance < length }
  claim if height < -1e-6 and left > 1e-7 { 0.0 <= distance < length }
}

// A ray sets out on one side of the screen, and ends on the other after going between its ends.
pub spec fn Screen.is_passed(self, place: Point, way: Point, length: F64) -> Bool {
  (before, after) = (@height_of(place), @height_of(place + way * length))
  @is_in_scale(place, way, length)
    and not @is_to_one_side(place, way)
    and ((before > 1e-6 and after < -1e-6) or (before < -1e-6 and after > 1e-6))
}

// A ray ends on the screen's line, and between its ends.
pub spec fn Screen.is_met(self, place: Point, way: Point, length: F64) -> Bool {
  if @is_in_scale(place, way, length) {
    @height_of(place + way * length).abs() <= 1e-6 and not @is_to_one_side(place, way)
  }
}

// How far a place is from the screen's line, times its width. The sign tells the sides apart.
spec fn Screen.height_of(self, place: Point) -> F64 { (@from - place).cross(@to - @from) }

// Both of its ends are on the same side of a ray's line.
spec fn Screen.is_to_one_side(self, place: Point, way: Point) -> Bool {
  way.cross(@from - place) * way.cross(@to - place) > 0.0
}

// Anything in the vault is well within these bounds, which keep rounding small.
spec fn Screen.is_in_scale(self, place: Point, way: Point, length: F64) -> Bool {
  is_within(@from, 600.0)
    and is_within(@to, 600.0)
    and is_within(place, 600.0)
    and is_within(way, 2.0)
    and 0.0 <= length <= 1200.0
}

spec fn is_within(place: Point, bound: F64) -> Bool {
  place.x.abs() <= bound and place.y.abs() <= bound
}
