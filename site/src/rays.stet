// Traces sunlight off a mirror. Nothing here knows what was drawn.
//
// Each mirror hangs at its own height under its own slit in the roof, so its light passes the other
// mirrors. But it can shade itself, and its light can strike it again.
import ./mirror { Facet, Mirror }
import ./plane { Direction, Point }
import ./reflection { Bounce }
import ./vault

// Light that skims along a mirror could bounce on for a long time, and after this it's absorbed.
const most_bounces = 4

// Light on its way from a bounce to the next thing that it meets. It has no direction but the one
// that its bounce gives it.
pub data Ray { bounce: Bounce, length: F64, light: F64 }

pub fn Ray.end(self) -> Point { @bounce.at + @bounce.outgoing * @length }

// Sends sunlight at one facet in every `stride`, which then stands for those that are skipped.
pub fn trace(strip: Mirror, sunlight: Direction, stride: Int = 1) -> List<Ray> {
  require stride >= 1
  claim if not strip.fits { result.is_empty() }

  var found = List<Ray>()
  if not strip.fits { return found }
  for i in 0..(strip.facets.size + stride / 2) / stride {
    facet = strip.facets[i * stride + (stride - 1) / 2]
    follow(strip, facet, sunlight, F64(stride), edit found)
  }

  found
}

// The path of the light that falls on one facet, which is empty if none does.
pub fn path_from(strip: Mirror, facet: Facet, sunlight: Direction) -> List<Ray> {
  claim if not strip.fits { result.is_empty() }

  var found = List<Ray>()
  if strip.fits { follow(strip, facet, sunlight, 1.0, edit found) }
  found
}

fn follow(strip: Mirror, facet: Facet, sunlight: Direction, weight: F64, edit found: List<Ray>) {
  light = facet.light_caught(sunlight) * weight
  if light <= 0.0 or first_hit(strip, facet.middle(), -sunlight.vector()) is not none { return }

  var bounce = Bounce(facet.middle(), sunlight, facet.normal)
  for _ in 0..most_bounces {
    hit = first_hit(strip, bounce.at, bounce.outgoing)
    length = hit?.distance else vault.distance_to_wall(bounce.at, bounce.outgoing)
    ray = Ray { bounce, length, light }
    found.push(ray)
    normal = hit?.normal else return
    incoming = Direction.of(bounce.outgoing) else panic("a reflection keeps its length")
    bounce = Bounce(ray.end(), incoming, normal)
  }
}

data Hit { distance: F64, normal: Direction }

// Where a line from the silvered face of a mirror meets that face again.
fn first_hit(strip: Mirror, from: Point, way: Point) -> Hit? {
  // A mirror that gathers light is hollow. So a line that leads away from the facets at both its
  // ends leads away from all of them, and that's the usual case.
  (first, last) = (try strip.facets.first(), try strip.facets.last())
  if way.dot(first.normal.vector()) > 0.0 and way.dot(last.normal.vector()) > 0.0 { return none }

  for facet in strip.facets {
    approach = way.dot(facet.normal.vector())
    if approach >= 0.0 or way.cross(facet.from - from) * way.cross(facet.to - from) > 0.0 {
      continue
    }

    distance = (facet.from - from).dot(facet.normal.vector()) / approach
    if distance > 0.0 { return Hit { distance, normal: facet.normal } }
  }

  none
}
