// Searches for a glowing arc's mirror, which stands well back where the floor is least crowded.
import ./arc { Arc }
import ./crowding { Crowding }
import ./mirror { Mirror }
import ./placement { Placement, facets_for, family_of, has_room, light_for, outline_steps, prefer }
import ./plane { Point }

// The mirror stands at least this far back along its rays. One that light only skims can still run
// close beside its arc.
const glow_throw = 50.0

const candidates_each_way = 12

// Candidates are compared by their outlines, and only the best is worked out in full.
data Candidate { placed: Placement, cost: F64 }

pub fn choose(arc: Arc, floor: Crowding) -> Placement {
  claim result.fits() or not has_room(arc, :glow)

  roomy = candidates(arc, false, floor) + candidates(arc, true, floor)
  if roomy.min_by(candidate => candidate.cost) is some(best) and best.placed.fits() {
    return best.placed
  }

  // The last resort is the nearest mirror, for the direction that keeps it more toward the middle.
  (forward, forward_reach) = nearest_and_its_reach(arc, false)
  (backward, backward_reach) = nearest_and_its_reach(arc, true)
  if forward_reach <= backward_reach {
    prefer(forward, backward)
  } else {
    prefer(backward, forward)
  }
}

pub fn build(placed: Placement) -> Mirror { Mirror(placed.line(), light_for(placed.arc)) }

// Mirrors whose outlines keep clear of the wall, from the nearest to the furthest.
fn candidates(arc: Arc, is_reversed: Bool, floor: Crowding) -> List<Candidate> {
  family = family_of(arc, is_reversed, outline_steps)
  (least, most) = family.slacks(glow_throw)
  if least > most { return [] }

  List.filled_by(candidates_each_way, i => {
    slack = least + (most - least) * F64(i) / F64(candidates_each_way - 1)
    placed = Placement { arc, is_reversed, slack }
    Candidate { placed, cost: cost_of(family.mirror(slack), floor) }
  })
}

// A good mirror is short, and keeps away from the drawing and the other mirrors.
fn cost_of(outline: [Point], floor: Crowding) -> F64 {
  outline.sum(place => floor.at(place)) / F64(outline.size) + plane.length_of(outline) / 250.0
}

// A mirror's reach is the sum of its corners' distances from the middle of the vault.
fn nearest_and_its_reach(arc: Arc, is_reversed: Bool) -> (Placement, F64) {
  family = family_of(arc, is_reversed, facets_for(arc))
  (slack, _) = family.slacks(glow_throw)
  (Placement { arc, is_reversed, slack }, family.mirror(slack).sum(place => place.length()))
}
