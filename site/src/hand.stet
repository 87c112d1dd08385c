// What the pointer is doing on the stage. Only the first finger down counts.
import ./paint { stage_width }
import ./plane { Point, point }
import ./stroke { Stroke }
import ./studio
import ./vault

type Gesture = idle | drawing(Stroke)

var gesture = Gesture.idle
var pointer_id = 0

// The stroke that's being drawn.
pub live chalk: List<Point> = if @gesture is :drawing(drawn) { drawn.places() } else { [] }

pub live is_out_of_chalk = @gesture is :drawing(drawn) and drawn.is_full()

fn place_of(event: PointerEvent) -> Point {
  (point(event.x / event.width, event.y / event.height) - 0.5) * stage_width
}

pub fn press(event: PointerEvent) {
  if event.button != 0 or (@gesture is not :idle and event.id != @pointer_id) { return }
  @pointer_id = event.id
  place = place_of(event)
  if vault.holds(place) {
    studio.make_way()
    @gesture = :drawing(Stroke(place))
  }
}

pub fn move(event: PointerEvent) {
  if event.id != @pointer_id { return }
  if edit @gesture is :drawing(drawn) { drawn.extend_to(place_of(event)) }
}

pub fn lift(event: PointerEvent) {
  if event.id != @pointer_id { return }
  if replace(edit @gesture, :idle) is :drawing(drawn) { studio.add(drawn) }
}

pub fn lose(event: PointerEvent) {
  if event.id == @pointer_id { give_up() }
}

pub fn give_up() { @gesture = :idle }
