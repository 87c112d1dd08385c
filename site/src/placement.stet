// Where an arc's mirror stands. This is what glowing and crisp mirrors have in common.
import ./arc { Arc }
import ./caustic { Family }
import ./plane { Point }
import ./stroke { Kind }
import ./vault

// Light can run along an arc in either direction. Each has a family of mirrors, and the slack picks
// one of them.
pub data Placement { arc: Arc, is_reversed: Bool, slack: F64 }

// A rough outline of a mirror has this many steps.
pub const outline_steps = 24

// The arc's nearest mirror is inside the wall, for light in one direction or the other. Any other
// mirror lies further back along the same rays, so if neither of those fits, none does.
pub spec fn has_room(arc: Arc, kind: Kind) -> Bool {
  throw = if kind == :crisp { 8.0 } else { 50.0 }
  (forward, backward) = (Family(arc, facets_for(arc)), Family(arc.reversed(), facets_for(arc)))
  forward.mirror(forward.slacks(throw).0).all(corner => vault.holds(corner))
    or backward.mirror(backward.slacks(throw).0).reversed().all(corner => vault.holds(corner))
}

pub fn family_of(arc: Arc, is_reversed: Bool, steps: Size) -> Family {
  Family(as_lit(arc, is_reversed), steps)
}

// The arc, running the way that its light does.
pub fn as_lit(arc: Arc, is_reversed: Bool) -> Arc {
  if is_reversed { arc.reversed() } else { arc }
}

// The corners of the whole mirror.
pub fn Placement.line(self) -> List<Point> { @corners(facets_for(@arc)) }

pub fn Placement.outline(self) -> List<Point> { @corners(outline_steps) }

// These run in the same order as the arc, whichever way the light does.
fn Placement.corners(self, steps: Size) -> List<Point> {
  line = family_of(@arc, @is_reversed, steps).mirror(@slack)
  if @is_reversed { line.reversed() } else { line }
}

// An outline can't tell whether a mirror only just fits, so that's always asked of the whole one.
pub fn Placement.fits(self) -> Bool { @line().all(corner => vault.holds(corner)) }

// Returns the favorite, unless only the other fits.
pub fn prefer(favorite: Placement, other: Placement) -> Placement {
  if favorite.fits() or not other.fits() { favorite } else { other }
}

// Each facet sends one ray, and a wider fan needs more of them.
pub fn facets_for(arc: Arc) -> Size { 120 + (arc.turn().abs() * 360.0).to_int_clamped(0, 720) }

// A caustic's brightness goes as its light over the root of its length times its turn. So with this
// much light, every arc glows about as brightly as the next. A dot gets more, so that it's noticed.
pub fn light_for(arc: Arc) -> F64 { (max(arc.length(), 24.0) * arc.turn().abs()).sqrt() }
