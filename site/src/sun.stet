// The sun crosses the top of the screen from left to right, a quarter of a degree each minute.
import ./plane { Direction, Point, point }

// A time of day, in minutes since midnight.
pub type Time = Int where dawn <= it <= dusk

pub const dawn = 6 * 60
pub const dusk = 18 * 60

// Every mirror is shaped for the sun at noon.
pub const noon = 12 * 60

const degrees_a_minute = 0.25

// The vector of length 1 from the middle of the vault toward the sun.
pub fn bearing(time: Time) -> Point {
  angle = (F64(time - noon) * degrees_a_minute).to_radians()
  point(angle.sin(), -angle.cos())
}

// The way that sunlight travels.
pub fn light_direction(time: Time) -> Direction {
  Direction.of(-bearing(time)) else panic("a bearing has a length of 1")
}

// The time at which the sun comes nearest to a place.
pub fn time_toward(place: Point) -> Time {
  minutes = place.x.atan2(-place.y).to_degrees() / degrees_a_minute
  (F64(noon) + minutes).round().to_int_clamped(dawn, dusk)
}

pub fn clock_text(time: Time) -> Text { "{time / 60}:{(time % 60).zero_pad(2)}" }

expect light_direction(noon).vector() == point(0, 1)
expect plane.distance(bearing(dawn), point(-1, 0)) < 1e-12
expect time_toward(point(70, -70)) == 15 * 60
expect time_toward(point(-10, 400)) == dawn and time_toward(point(10, 400)) == dusk
expect clock_text(9 * 60 + 5) == "9:05"

test "pointing at the sun gives its time" {
  time = each(dawn..=dusk)
  expect time_toward(bearing(time)) == time
}
