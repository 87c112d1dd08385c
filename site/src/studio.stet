// The drawing, and the mirrors that are made for it.
import ./drawing { Drawing }
import ./examples { Example }
import ./plan { plan }

pub var current = drawing_of(:swan)
pub live pieces = plan(@current.chains)

fn drawing_of(example: Example) -> Drawing {
  Drawing.of(example.strokes()) else panic("every example fits in the vault")
}
