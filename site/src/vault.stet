// The vault is a round room, 1,000 units across.
import ./plane { Point, point }

pub const radius = 500.0

pub fn holds(place: Point) -> Bool { place.x * place.x + place.y * place.y <= radius * radius }

// How far it is from a place in the vault to the wall, going along a vector of length 1.
pub fn distance_to_wall(from: Point, way: Point) -> F64 {
  ahead = from.dot(way)
  max(ahead * ahead + radius * radius - from.length_squared(), 0.0).sqrt() - ahead
}

expect holds(point(300, 400)) and not holds(point(300, 401))
expect distance_to_wall(point(100, 0), point(-1, 0)) == 600.0
expect distance_to_wall(point(300, 100), point(0, 1)) == 300.0
