// A stroke, as the hand drew it.
import ./plane { Point, point }
import ./vault

// Strokes are kept in whole units, so a link can hold one exactly and rebuild the same mirrors.
pub type Coordinate = Int where -500 <= it <= 500
pub data Spot { x: Coordinate, y: Coordinate }

// The chalk can't get quite as far as the wall.
const reach = vault.radius - 6.0

// Spots closer together than this add nothing but the hand's shaking.
const least_step = 6.0

// This is at least 3,600 units, which is once round the vault and more.
pub const most_spots = 600

// The nearest spot to `place` that the chalk can reach.
pub fn Spot.near(place: Point) -> Spot {
  inside = place * min(reach / max(place.length(), 1.0), 1.0)
  Spot {
    x: inside.x.round().to_int_clamped(-500, 500),
    y: inside.y.round().to_int_clamped(-500, 500),
  }
}

// Rounding can leave a spot a little past the chalk's reach.
pub fn Spot.is_within_reach(self) -> Bool { @place().length() <= reach + 1.0 }

pub fn Spot.place(self) -> Point { point(F64(@x), F64(@y)) }

// A glowing stroke's light flares from its mirrors to the wall. A crisp one's keeps to its line.
pub table Kind | label: Str {
  glow         | "Glow"
  crisp        | "Crisp"
}

pub data Stroke { spots: List<Spot>, kind: Kind } where 1 <= spots.size <= most_spots

pub fn Stroke.new(start: Point, kind: Kind = :glow) -> Stroke {
  Stroke { spots: [Spot.near(start)], kind }
}

// The stroke that a hand would leave by passing through each of these places.
pub fn Stroke.through(places: [Point], kind: Kind = :glow) -> Stroke {
  require not places.is_empty()

  var stroke = Stroke(places[0], kind)
  for place in places { stroke.extend_to(place) }
  stroke
}

pub fn Stroke.made(self, kind: Kind) -> Stroke { Stroke { spots: @spots, kind } }

pub fn Stroke.is_full(self) -> Bool { @spots.size == most_spots }

pub fn Stroke.extend_to(edit self, place: Point) {
  spot = Spot.near(place)
  step = plane.distance(@spots[@spots.size - 1].place(), spot.place())
  if step >= least_step and @spots.size < most_spots { @spots.push(spot) }
}

pub fn Stroke.places(self) -> List<Point> { @spots.map(spot => spot.place()) }

expect Spot.near(point(10.4, -20.6)) == Spot { x: 10, y: -21 }
expect Spot.near(point(0, 9000)) == Spot { x: 0, y: 494 }

expect Stroke.through([point(0, 0), point(3, 0), point(7, 0)]).places()
  == [point(0, 0), point(7, 0)]

expect Stroke.through(List.filled_by(700, i => point(F64(i % 2) * 50.0, 0))).is_full()
