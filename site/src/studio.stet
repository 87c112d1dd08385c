// The drawing, and the mirrors that are made for it.
import widgets/toasts
import ./drawing { Drawing }
import ./examples { Example }
import ./plan { plan }
import ./stroke { Stroke }

pub var current = drawing_of(:swan)
pub live pieces = plan(@current.chains)
pub live misfit_count = @pieces.count(piece => not piece.mirror.fits)

// The page opens on a drawing of its own, which makes way for the visitor's first stroke.
pub var is_opening = true

fn drawing_of(example: Example) -> Drawing {
  Drawing.of(example.strokes()) else panic("every example fits in the vault")
}

pub fn make_way() {
  if @is_opening { change_to(Drawing()) }
}

pub fn add(drawn: Stroke) {
  var next = @current
  if next.add(drawn) {
    change_to(next)
  } else {
    toasts.show("That stroke would take the vault past its {drawing.most_arcs} mirrors.")
  }
}

fn change_to(take next: Drawing) {
  @is_opening = false
  @current = next
}
