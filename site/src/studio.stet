// The drawing, and the mirrors that are made for it.
import extra/undo
import widgets/toasts
import ./drawing { Drawing }
import ./examples { Example }
import ./plan { plan }
import ./stroke { Stroke }

pub var current = drawing_of(:swan)
pub live pieces = plan(@current.chains)
pub live misfit_count = @pieces.count(piece => not piece.mirror.fits)

// The page opens on a drawing of its own, which makes way for the visitor's first stroke.
pub var is_opening = true

var history = undo.History<Drawing>.new(max_steps: 200)
pub live can_undo = @history.can_undo()
pub live can_redo = @history.can_redo()

fn drawing_of(example: Example) -> Drawing {
  Drawing.of(example.strokes()) else panic("every example fits in the vault")
}

pub fn make_way() {
  if @is_opening { clear() }
}

pub fn clear() { change_to(Drawing()) }

pub fn show(example: Example) { change_to(drawing_of(example)) }

pub fn add(drawn: Stroke) {
  var next = @current
  if next.add(drawn) {
    change_to(next)
  } else {
    toasts.show("That stroke would take the vault past its {drawing.most_arcs} mirrors.")
  }
}

fn change_to(take next: Drawing) {
  @is_opening = false
  if next != @current { @history.record(replace(edit @current, next)) }
}

pub fn go_back() { @history.undo(edit @current) }

pub fn go_forward() { @history.redo(edit @current) }
