// What the visitor has chosen to see besides the light.
import ./plane { Point }
import ./probe
import ./sky
import ./studio

pub var shows_mirrors = true
pub var shows_workings = false

// The drawing may have shrunk since this was chosen.
var chosen_stop = probe.stops_an_arc / 2

pub live last_stop = max(studio.pieces.size * probe.stops_an_arc - 1, 0)
pub live stop = min(@chosen_stop, @last_stop)

pub live followed = if @shows_workings {
  probe.at_stop(studio.pieces, @stop, sky.time)
} else {
  none
}

pub fn show_mirrors(is_on: Bool) { @shows_mirrors = is_on }

pub fn show_workings(is_on: Bool) { @shows_workings = is_on }

pub fn follow(next_stop: Int) { @chosen_stop = next_stop }

pub fn follow_near(place: Point) {
  if @shows_workings and probe.nearest_stop(studio.pieces, place, 45) is some(near) { follow(near) }
}
