// Paints the sun, and its track round the top of the vault.
import browser
import math { pi, tau }
import ./paint { Context }
import ./plane { Point }
import ./sun { Time }

const track_radius = 556.0
const faint_gold = "rgb(246 197 114 / 0.3)"

// This is generous, for the sake of fingers, but leaves out the inner half of the wall.
pub fn is_on_track(place: Point) -> Bool { place.y < 50.0 and 514.0 < place.length() < 640.0 }

// On a phone the sun is smaller than the finger that reaches for it.
pub fn is_finger_on_sun(place: Point, time: Time) -> Bool {
  plane.distance(place, sun.bearing(time) * track_radius) < 100.0
}

pub fn paint_track(context: Context) {
  context.begin_path()
  context.arc(0, 0, track_radius, pi, tau)
  context.stroke_style = faint_gold
  context.line_width = 1.5
  context.stroke()

  for hour in 6..=18 {
    place = sun.bearing(hour * 60) * track_radius
    if hour % 3 == 0 {
      paint.disc(context, place, 20, paint.earth)
      paint.label(context, "{hour}", place, if hour == 12 { "#f6c572" } else { "#a0937f" }, 25)
    } else {
      paint.disc(context, place, 3, "#7d6540")
    }
  }
}

pub fn paint_sun(context: Context, time: Time) {
  center = sun.bearing(time) * track_radius
  paint.disc(context, center, 27, paint.earth)
  paint.disc(context, center, 14.5, "#ffe2a0")
  for i in 0..12 {
    spoke = plane.rotated(sun.bearing(time), F64(i) * tau / 12.0)
    paint.line(context, [center + spoke * 20.0, center + spoke * 26.0], "#f6c572", 2.5)
  }
}
