// What the pointer is doing on the stage. Only the first one down counts, except that a pen on the
// floor takes over from a finger.
import browser
import page
import ./contacts { Contacts }
import ./dial
import ./lens
import ./motion
import ./paint { stage_width }
import ./plane { Point, point }
import ./sky
import ./stroke { Kind, Stroke }
import ./studio
import ./trail { Trail }
import ./vault

// A stroke's trail is part of its gesture, so it goes however that ends. There's none for a visitor
// who wants less motion.
type Gesture = idle | drawing(Stroke, Trail?) | moving_sun

var gesture = Gesture.idle
var pointer_id = 0
var touching = Contacts()
var is_over_track = false
var panel_height_at_press: F64? = none

// The kind of the next stroke. One that's half drawn keeps the kind that it began with.
pub var next_kind = Kind.glow

pub live cursor: Literal = match @gesture {
  :moving_sun => "grabbing"
  :idle if @is_over_track => "grab"
  else => "crosshair"
}

// The stroke that's being drawn.
pub live chalk: List<Point> = if @gesture is :drawing(drawn, _) { drawn.places() } else { [] }

pub live trail: Trail? = if @gesture is :drawing(_, trail) { trail } else { none }

pub live is_out_of_chalk = @gesture is :drawing(drawn, _) and drawn.is_full()

// The panel sets the page's length, so a change to its height can scroll the page, or add or remove
// a scroll bar. Either would move the vault under the hand, so it keeps this height for a gesture.
pub live panel_height: F64? = if @gesture is :idle { none } else { @panel_height_at_press }

fn place_of(event: PointerEvent) -> Point {
  (point(event.x / event.width, event.y / event.height) - 0.5) * stage_width
}

// While the page is busy, the browser merges many moves into one event. Not every browser can say
// what they were.
fn moves_merged_in(event: PointerEvent) -> List<browser.PointerEvent> {
  own = browser.event_of(event.handle)?.as<browser.PointerEvent>() else return []
  if own.supports("getCoalescedEvents") { own.get_coalesced_events() } else { [] }
}

// Every place that the pointer has passed since its last event.
fn path_of(event: PointerEvent) -> List<Point> {
  moves = moves_merged_in(event)
  if moves.is_empty() { return [place_of(event)] }
  moves.map(step => {
    back = point(step.client_x - event.client_x, step.client_y - event.client_y)
    place_of(event) + back * (stage_width / event.width)
  })
}

pub fn choose(kind: Kind) { @next_kind = kind }

pub fn press(event: PointerEvent) {
  // On a Mac, a click with Ctrl opens a menu.
  if event.button != 0 or event.ctrl { return }
  place = place_of(event)
  is_on_floor = vault.holds(place)
  if event.pen { @touching.land_pen(event.id, is_on_floor) }
  if event.touch { @touching.land_finger(event.id) }

  // A resting finger loses what it held, and can take nothing.
  if @touching.is_resting(@pointer_id) { give_up() }
  if @touching.is_resting(event.id) { return }
  if @gesture is not :idle and event.id != @pointer_id { return }

  @pointer_id = event.id
  @panel_height_at_press = page.rect(".panel")?.height
  if event.touch and dial.is_finger_on_sun(place, sky.time) {
    sky.stop()
    @gesture = :moving_sun
  } else if is_on_floor {
    studio.make_way()
    sky.return_to_noon()
    first_trail: Trail? = if motion.is_wanted() { Trail() } else { none }
    @gesture = :drawing(Stroke(place, kind: @next_kind), first_trail)
  } else if dial.is_on_track(place) {
    sky.pull_toward(place)
    @gesture = :moving_sun
  }
}

pub fn move(event: PointerEvent) {
  if @touching.is_resting(event.id) { return }
  place = place_of(event)
  @is_over_track = dial.is_on_track(place)
  if @gesture is :idle { lens.follow_near(place) }
  if event.id != @pointer_id { return }
  if @gesture is :moving_sun { sky.pull_toward(place) }
  if edit @gesture is :drawing(drawn, trail_if_any) {
    for passed in path_of(event) { drawn.extend_to(passed) }
    if edit trail_if_any is some(trail) { trail.follow(drawn) }
  }
}

pub fn lift(event: PointerEvent) {
  // What joins the drawing is the stroke that was in hand, whatever its trail was.
  claim before studio.add(added) { old @gesture is :drawing(drawn, _) and added == drawn }

  @touching.lift(event.id)
  if event.id != @pointer_id { return }
  if replace(edit @gesture, :idle) is :drawing(drawn, _) { studio.add(drawn) }
}

pub fn lose(event: PointerEvent) {
  @touching.lift(event.id)
  if event.id == @pointer_id { give_up() }
}

// A menu would take the pointer's release, and a phone asks for one whenever a finger rests.
pub fn hold_off_menu(event: PointerEvent) {
  if @gesture is not :idle or @touching.has_pen_or_resting_finger() { event.prevent_default() }
}

pub fn give_up() { @gesture = :idle }
