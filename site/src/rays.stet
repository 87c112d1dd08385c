// Traces sunlight off a mirror. Nothing here knows what was drawn.
//
// Each mirror hangs at its own height under its own slit in the roof, so its light passes the other
// mirrors. But it can shade itself, and its light can strike it again. If it has a screen, that
// ends any of its light that meets it. The sunlight comes from above, so a screen casts no shadow.
import ./mirror { Facet, Mirror }
import ./plane { Direction, Point }
import ./reflection { Bounce }
import ./screen
import ./vault

// Light that skims along a mirror could bounce on for a long time, and after this it's absorbed.
const most_bounces = 4

// Light on its way from a bounce to the next thing that it meets. It has no direction but the one
// that its bounce gives it, and no other file can make one.
pub type Ray {
  pub readonly bounce: Bounce,
  pub readonly length: F64,
  pub readonly light: F64,
  pub readonly ends_on_screen: Bool,
}

pub fn Ray.end(self) -> Point { @bounce.at + @bounce.outgoing * @length }

// The ray is sunlight that has just left the middle of this facet.
spec fn Ray.starts_on(self, facet: Facet, sunlight: Direction) -> Bool {
  identical(@bounce.at, facet.from.mix(facet.to, 0.5))
    and @bounce.incoming == sunlight.vector()
    and @bounce.normal == facet.normal.vector()
}

// The ray carries on with the light of the one before it, which no screen has stopped.
spec fn Ray.takes_over_from(self, last: Ray, strip: Mirror) -> Bool {
  identical(@light, last.light) and last.leads_to(@bounce, strip) and not last.ends_on_screen
}

// The bounce is where the ray ends, takes its direction, and has the normal of a facet.
spec fn Ray.leads_to(self, next: Bounce, strip: Mirror) -> Bool {
  identical(next.at, @end())
    and (next.incoming.x - @bounce.outgoing.x).abs() <= 1e-12
    and (next.incoming.y - @bounce.outgoing.y).abs() <= 1e-12
    and any facet in strip.facets { next.normal == facet.normal.vector() }
}

spec fn Ray.reaches_wall(self) -> Bool {
  identical(@length, vault.distance_to_wall(@bounce.at, @bounce.outgoing))
}

// The ray doesn't pass through its mirror's screen, and is said to end on that only if it does.
spec fn Ray.heeds_screen_of(self, strip: Mirror) -> Bool {
  (at, way) = (@bounce.at, @bounce.outgoing)
  if strip.screen is some(plate) {
    not plate.is_passed(at, way, @length)
      and (not @ends_on_screen or plate.is_met(at, way, @length))
  } else {
    not @ends_on_screen
  }
}

// Sends sunlight at one facet in every `stride`, which then stands for those that are skipped.
pub fn trace(strip: Mirror, sunlight: Direction, stride: Int = 1) -> List<Ray> {
  require stride >= 1
  claim if not strip.fits { result.is_empty() }

  // No ray comes from nowhere.
  claim every i, ray in result {
    (any facet in strip.facets { ray.starts_on(facet, sunlight) })
      or (i > 0 and ray.takes_over_from(result[i - 1], strip))
  }

  // None passes through the mirror's screen, or is stopped by it anywhere else.
  claim every ray in result { ray.heeds_screen_of(strip) }

  // With none skipped, each facet sends its light once.
  claim if stride == 1 {
    identical(result, strip.facets.flat_map(facet => path_from(strip, facet, sunlight)))
  }

  var found = List<Ray>()
  for i in 0..(strip.facets.size + stride / 2) / stride {
    facet = strip.facets[i * stride + (stride - 1) / 2]
    found.append(path_from(strip, facet, sunlight, weight: F64(stride)))
  }

  found
}

// The path of the light that falls on one facet, which is empty if none does.
pub fn path_from(strip: Mirror, facet: Facet, sunlight: Direction, weight: F64 = 1.0) -> List<Ray> {
  proved require any own in strip.facets { identical(own, facet) }
  claim result.is_empty()
    == (not strip.fits
      or facet.light_caught(sunlight) * weight <= 0.0
      or is_shaded(strip, facet, sunlight))
  claim if result.first() is some(first) { first.starts_on(facet, sunlight) }
  claim every i in 1..result.size { result[i].takes_over_from(result[i - 1], strip) }

  // The screen ends whatever meets it.
  claim every ray in result { ray.heeds_screen_of(strip) }

  // Other light goes on to the wall, unless it has bounced four times.
  claim result.size <= 4
  claim if result.last() is some(last) {
    result.size == 4 or last.reaches_wall() or last.ends_on_screen
  }

  var path = List<Ray>()
  light = facet.light_caught(sunlight) * weight
  if not strip.fits or light <= 0.0 or is_shaded(strip, facet, sunlight) { return path }

  var bounce = Bounce(facet.middle(), sunlight, facet.normal)
  for _ in 0..most_bounces {
    invariant if path.last() is some(last) { last.leads_to(bounce, strip) }

    hit = first_hit(strip, bounce.at, bounce.outgoing)
    length = hit?.distance else vault.distance_to_wall(bounce.at, bounce.outgoing)
    ray = ray_up_to(length, strip, bounce, light)
    path.push(ray)
    if ray.ends_on_screen { break }
    normal = hit?.normal else break
    bounce = Bounce(ray.end(), bounce.onward(), normal)
  }

  path
}

// The ray that goes this far from a bounce, unless it meets the mirror's screen first.
fn ray_up_to(length: F64, strip: Mirror, bounce: Bounce, light: F64) -> Ray {
  claim result.heeds_screen_of(strip)
  claim identical(result.bounce, bounce) and identical(result.light, light)
  claim if result.ends_on_screen {
    not (length < result.length)
  } else {
    identical(result.length, length)
  }

  whole = Ray { bounce, length, light, ends_on_screen: false }
  plate = strip.screen else return whole
  proof screen.stops_light(plate, bounce.at, bounce.outgoing, length)
  distance = plate.distance_from(bounce.at, bounce.outgoing) else return whole
  proof screen.stops_light(plate, bounce.at, bounce.outgoing, distance)
  if length < distance { whole } else { Ray { ..whole, length: distance, ends_on_screen: true } }
}

fn is_shaded(strip: Mirror, facet: Facet, sunlight: Direction) -> Bool {
  first_hit(strip, facet.middle(), -sunlight.vector()) is not none
}

data Hit { distance: F64, normal: Direction }

// Where a line from the silvered face of a mirror meets that face again.
fn first_hit(strip: Mirror, from: Point, way: Point) -> Hit? {
  claim if result is some(hit) {
    hit.distance > 0.0 and any facet in strip.facets { identical(hit.normal, facet.normal) }
  }

  // A mirror that gathers light is hollow. So a line that leads away from the facets at both its
  // ends leads away from all of them, and that's the usual case. optics.tests checks both.
  (first, last) = (try strip.facets.first(), try strip.facets.last())
  if way.dot(first.normal.vector()) > 0.0 and way.dot(last.normal.vector()) > 0.0 { return none }

  for facet in strip.facets {
    approach = way.dot(facet.normal.vector())
    if approach >= 0.0 or way.cross(facet.from - from) * way.cross(facet.to - from) > 0.0 {
      continue
    }

    distance = (facet.from - from).dot(facet.normal.vector()) / approach
    if distance > 0.0 { return Hit { distance, normal: facet.normal } }
  }

  none
}
