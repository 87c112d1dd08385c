// Picks out one ray to follow. Each arc has a row of stops along it, and they're numbered through
// the whole drawing.
import ./plan { Piece }
import ./plane { Point }
import ./rays { Ray }
import ./sun

pub const stops_an_arc = 15

// `target` is the place on the arc that the ray's facet was made to light.
pub data Probe { piece_index: Int, target: Point, path: List<Ray>, bends_right: Bool, fits: Bool }

fn fraction_of(stop: Int) -> F64 { (F64(stop % stops_an_arc) + 0.5) / F64(stops_an_arc) }

fn place_of(pieces: [Piece], stop: Int) -> Point {
  pieces[stop / stops_an_arc].arc.at(fraction_of(stop))
}

// Returns none if no stop is within `reach`.
pub fn nearest_stop(pieces: [Piece], place: Point, reach: F64) -> Int? {
  var nearest: Int? = none, least = reach
  for stop in 0..pieces.size * stops_an_arc {
    gap = plane.distance(place, place_of(pieces, stop))
    if gap < least { (nearest, least) = (stop, gap) }
  }

  nearest
}

pub fn at_stop(pieces: [Piece], stop: Int, time: sun.Time) -> Probe? {
  piece = try pieces.get(stop / stops_an_arc)
  facets = piece.mirror.facets
  facet = try facets.get((fraction_of(stop) * F64(facets.size)).to_int_clamped())
  Probe {
    piece_index: stop / stops_an_arc,
    target: place_of(pieces, stop),
    path: rays.path_from(piece.mirror, facet, sun.light_direction(time)),
    bends_right: piece.arc.turn() > 0.0,
    fits: piece.mirror.fits,
  }
}

pub fn Probe.story(self) -> Text {
  side = if @bends_right { "right" } else { "left" }
  "Arc {@piece_index + 1} bends {side}. {@fate()}"
}

// Both angles are measured from the traced ray, and so is whether it finds its target.
fn Probe.fate(self) -> Text {
  if not @fits {
    return "Its mirror would run through the wall, so it has no rays."
  }

  ray = @path.first() else return "This part of its mirror is in shade."
  miss = plane.distance_to_line(@target, [ray.bounce.at, ray.end()])
  ending = if miss < 0.3 { "grazes the arc" } else { "misses its mark" }
  (before, after) = (ray.bounce.angle_in().to_fixed(1), ray.bounce.angle_out().to_fixed(1))
  stop = if @path.any(leg => leg.ends_on_screen) { " Its path ends on the screen." } else { "" }
  "This ray comes in at {before}° to the normal, leaves at {after}°, and {ending}.{stop}"
}
