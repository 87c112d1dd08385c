// Turns the browser's pointer events on the stage into places in the vault.
import browser
import ./paint { stage_width }
import ./plane { Point, point }

// On a Mac, a click with Ctrl opens a menu.
pub fn is_plain_press(event: PointerEvent) -> Bool { event.button == 0 and not event.ctrl }

pub fn place_of(event: PointerEvent) -> Point {
  (point(event.x / event.width, event.y / event.height) - 0.5) * stage_width
}

// Every place that the pointer has passed since its last event.
pub fn path_of(event: PointerEvent) -> List<Point> {
  moves = moves_merged_in(event)
  if moves.is_empty() { return [place_of(event)] }
  moves.map(step => {
    back = point(step.client_x - event.client_x, step.client_y - event.client_y)
    place_of(event) + back * (stage_width / event.width)
  })
}

// While the page is busy, the browser merges many moves into one event. Not every browser can say
// what they were.
fn moves_merged_in(event: PointerEvent) -> List<browser.PointerEvent> {
  own = browser.event_of(event.handle)?.as<browser.PointerEvent>() else return []
  if own.supports("getCoalescedEvents") { own.get_coalesced_events() } else { [] }
}
