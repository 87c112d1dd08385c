// The drawing, and the mirrors that are made for it.
import extra/undo
import widgets/toasts
import ./drawing { Drawing }
import ./examples { Example }
import ./motion
import ./plan { plan }
import ./progress { Progress }
import ./stroke { Kind, Stroke }

pub var current = drawing_of(:swan)
pub live pieces = plan(@current.chains)
pub live misfit_count = @pieces.count(piece => not piece.mirror.fits)

// The page opens on a swan of its own, which makes way for the visitor's first stroke. A swan that
// the visitor has chosen, converted or brought back with Undo is theirs, and stays.
pub var is_opening_swan = true

pub var progress = Progress.going_up(0.0)

type Pace = in_turn | at_once

task raise_first_mirrors { raise_mirrors(:in_turn) }

action raise_mirrors(pace: Pace) {
  restart if running

  count = F64(@current.arc_count())
  if pace == :in_turn and count > 0.0 and motion.is_wanted() {
    @progress = :going_up(0.0)
    var watch = await motion.start(), share = 0.0
    while share < 1.0 {
      share = await watch.next_share_of(min(0.35 + 0.07 * count, 2.2))
      @progress = :going_up(count * share)
    }
  }

  @progress = :all_up
}

var history = undo.History<Drawing>.new(max_steps: 200)
pub live can_undo = @history.can_undo()
pub live can_redo = @history.can_redo()

fn drawing_of(example: Example) -> Drawing {
  Drawing.of(example.strokes()) else panic("every example fits in the vault")
}

// The swan comes back as it is when the page opens, but as a step of Undo.
pub fn show_opening_swan() { change_to(drawing_of(:swan), is_opening_swan: true) }

pub fn clear_opening_swan() {
  if @is_opening_swan { clear() }
}

pub fn clear() { change_to(Drawing()) }

pub fn show_example(example: Example) { change_to(drawing_of(example)) }

// The swan isn't worth an Undo to someone who came for another drawing, and has seen nothing else.
pub fn show_linked(take linked: Drawing) {
  is_untouched = @is_opening_swan and not @can_undo and not @can_redo
  change_to(linked)
  if is_untouched { @history.clear() }
}

pub fn make_all(kind: Kind) { change_to(@current.made(kind)) }

// The stroke has been shining, so its mirrors don't wait their turn to go up.
pub fn add(drawn: Stroke) {
  var next = @current
  if next.add(drawn) {
    change_to(next, pace: :at_once)
  } else {
    toasts.show("That stroke would take the vault past its {drawing.most_arcs} mirrors.")
  }
}

fn change_to(take next: Drawing, pace: Pace = :in_turn, is_opening_swan: Bool = false) {
  @is_opening_swan = is_opening_swan
  if next != @current { @history.record(replace(edit @current, next)) }
  raise_mirrors(pace)
}

pub fn go_back() {
  if @history.undo(edit @current) { finish_step() }
}

pub fn go_forward() {
  if @history.redo(edit @current) { finish_step() }
}

// What Undo or Redo brings back is the visitor's own, and its mirrors go up at once.
fn finish_step() {
  @is_opening_swan = false
  raise_mirrors(:at_once)
}
