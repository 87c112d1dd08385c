// What the visitor's hand is doing on the stage. contacts.stet decides which pointers count.
import page
import ./contacts { Contacts, Role }
import ./dial
import ./lens
import ./motion
import ./plane { Point }
import ./pointing
import ./sky
import ./stroke { Kind, Stroke }
import ./studio
import ./trail { Trail }
import ./vault

// A stroke has no trail for a visitor who wants less motion.
type Work = drawing(Stroke, Trail?) | moving_sun

// All that lasts from a press to its lift, and goes however that ends.
data Gesture { pointer_id: Int, panel_height: F64?, work: Work }

var gesture: Gesture? = none
var touching = Contacts()
var is_over_track = false

// The kind of the next stroke. One that's half drawn keeps the kind that it began with.
pub var next_kind = Kind.glow

pub live cursor: Literal = match @gesture?.work {
  some(:moving_sun) => "grabbing"
  none if @is_over_track => "grab"
  else => "crosshair"
}

// The stroke that's being drawn.
pub live chalk: List<Point> = if @gesture?.work is some(:drawing(drawn, _)) {
  drawn.places()
} else {
  []
}

pub live trail: Trail? = if @gesture?.work is some(:drawing(_, trail)) { trail } else { none }

pub live is_out_of_chalk = @gesture?.work is some(:drawing(drawn, _)) and drawn.is_full()

// The panel sets the page's length, so a change to its height can scroll the page, or add or remove
// a scroll bar. Either would move the vault under the hand, so it keeps this height for a gesture.
pub live panel_height: F64? = @gesture?.panel_height

pub fn choose(kind: Kind) { @next_kind = kind }

fn role_of(id: Int) -> Role { @touching.role_of(id, holder: @gesture?.pointer_id) }

pub fn press(event: PointerEvent) {
  if not pointing.is_plain_press(event) { return }
  place = pointing.place_of(event)
  land(event, place)

  // A pointer that still holds the gesture was lifted without the page's hearing of it.
  if role_of(event.id) is :free | :holding { begin_gesture(event, place) }
}

// A finger that this leaves resting loses its gesture.
fn land(event: PointerEvent, place: Point) {
  if event.pen {
    @touching.land_pen(event.id, is_on_floor: vault.holds(place))
  }

  if event.touch { @touching.land_finger(event.id) }
  if @gesture?.pointer_id is some(holder) and role_of(holder) == :resting { give_up() }
}

fn begin_gesture(event: PointerEvent, place: Point) {
  height = page.rect(".panel")?.height
  work = begin_work(place, is_finger: event.touch) else return
  @gesture = Gesture { pointer_id: event.id, panel_height: height, work }
}

// Returns none at a place where there's nothing to do.
fn begin_work(place: Point, is_finger: Bool) -> Work? {
  if is_finger and dial.is_finger_on_sun(place, sky.time) {
    sky.stop()
    :moving_sun
  } else if vault.holds(place) {
    studio.clear_opening_swan()
    sky.return_to_noon()
    :drawing(Stroke(place, kind: @next_kind), if motion.is_wanted() { Trail() } else { none })
  } else if dial.is_on_track(place) {
    sky.pull_toward(place)
    :moving_sun
  } else {
    none
  }
}

pub fn move(event: PointerEvent) {
  place = pointing.place_of(event)
  match role_of(event.id) {
    :resting => return
    :waiting => {}
    :free => lens.follow_near(place)
    :holding => carry_on(event)
  }

  @is_over_track = dial.is_on_track(place)
}

fn carry_on(event: PointerEvent) {
  if edit @gesture is some(held) {
    match edit held.work {
      :moving_sun => sky.pull_toward(pointing.place_of(event))
      :drawing(drawn, trail_if_any) => {
        for passed in pointing.path_of(event) { drawn.extend_to(passed) }
        if edit trail_if_any is some(trail) { trail.follow(drawn) }
      }
    }
  }
}

pub fn lift(event: PointerEvent) {
  // What joins the drawing is the stroke that was in hand, whatever its trail was.
  claim before studio.add(added) {
    (old @gesture)?.work is some(:drawing(drawn, _)) and added == drawn
  }

  if release(event.id) is some(:drawing(drawn, _)) { studio.add(drawn) }
}

// The browser has taken the pointer away, so its stroke is dropped.
pub fn lose(event: PointerEvent) { _ = release(event.id) }

// The pointer leaves the stage. If it held the gesture, this ends that and returns its work.
fn release(id: Int) -> Work? {
  role = role_of(id)
  @touching.lift(id)
  if role == :holding { @gesture.take()?.work } else { none }
}

// A menu would take the pointer's release, and a phone asks for one whenever a finger rests.
pub fn hold_off_menu(event: PointerEvent) {
  if @gesture is not none or @touching.has_pen_or_resting_finger() { event.prevent_default() }
}

pub fn give_up() { @gesture = none }
