// Picks a crisp arc's mirror, which stands close to it, and cuts its screen.
import ./arc { Arc }
import ./mirror { Mirror }
import ./placement { Placement, as_lit, facets_for, family_of, has_room, light_for, prefer }
import ./rays
import ./screen { Screen }
import ./sun

// The mirror comes just this near, so that its rays have no room to fan out before their arc.
const crisp_throw = 8.0

// A glowing line is also lit by the flare of its other arcs, which a crisp one has to make up for.
const extra_light = 1.2

// It pays no heed to other mirrors, since it has only one place for each direction.
pub fn choose(arc: Arc) -> Placement {
  claim result.fits() or not has_room(arc, :crisp)

  (forward, forward_throw) = nearest_and_its_mean_throw(arc, false)
  (backward, backward_throw) = nearest_and_its_mean_throw(arc, true)

  // A level arc's two mirrors are equally near, and then the light runs the way that the stroke
  // did, and not as rounding happens to fall.
  is_forward_nearer = forward_throw <= backward_throw + 1e-6
  if is_forward_nearer { prefer(forward, backward) } else { prefer(backward, forward) }
}

pub fn build(placed: Placement) -> Mirror {
  strip = Mirror(placed.line(), light_for(placed.arc) * extra_light)
  if not strip.fits { return strip }
  strip.with_screen(screen_for(strip, as_lit(placed.arc, placed.is_reversed)))
}

fn nearest_and_its_mean_throw(arc: Arc, is_reversed: Bool) -> (Placement, F64) {
  family = family_of(arc, is_reversed, facets_for(arc))
  (slack, _) = family.slacks(crisp_throw)
  (Placement { arc, is_reversed, slack }, family.mean_throw(slack))
}

// A mirror that light only skims runs close beside its arc, and some of its rays strike it again
// before they get to the end. The screen is cut for the others, which come straight.
fn screen_for(strip: Mirror, arc: Arc) -> Screen {
  noon = sun.light_direction(sun.noon)
  paths = strip.facets.map(facet => rays.path_from(strip, facet, noon))
  Screen.past(arc, paths.filter(path => path.size == 1).map(path => path[0].bounce))
}
