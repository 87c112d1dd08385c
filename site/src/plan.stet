// Chooses one mirror for each arc.
import ./arc { Arc }
import ./caustic { Family }
import ./crowding { Crowding }
import ./mirror { Mirror }
import ./plane { Point }
import ./rays
import ./screen { Screen }
import ./stroke { Kind }
import ./sun
import ./tracery { Chain }
import ./vault

pub data Piece { arc: Arc, kind: Kind, mirror: Mirror }

// Light can run along an arc in either direction, and each direction has a family of mirrors.
data Choice { is_reversed: Bool, slack: F64, cost: F64 }

// Choices are compared by rough outlines, and only the best is built in full.
const outline_steps = 24
const choices_each_way = 12

// The arc's nearest mirror is inside the wall, for light in one direction or the other. Any other
// mirror lies further back along the same rays, so if neither of those fits, none does.
spec fn has_room(arc: Arc, kind: Kind) -> Bool {
  throw = if kind == :crisp { 8.0 } else { 50.0 }
  (forward, backward) = (Family(arc, facets_for(arc)), Family(arc.reversed(), facets_for(arc)))
  forward.mirror(forward.slacks(throw).0).all(corner => vault.holds(corner))
    or backward.mirror(backward.slacks(throw).0).reversed().all(corner => vault.holds(corner))
}

spec fn is_screened_rightly(strip: Mirror, kind: Kind) -> Bool {
  (strip.screen is not none) == (kind == :crisp and strip.fits)
}

// Each chain is the arcs of one stroke. A stroke's mirrors depend only on it and the strokes before
// it, so drawing another never moves them.
pub fn plan(chains: [Chain]) -> List<Piece> {
  // Each arc gets exactly one mirror, even if that doesn't fit.
  claim identical(result.map(piece => piece.arc), chains.flat_map(chain => chain.arcs))

  // It's lit in the way that its stroke asks for.
  claim result.map(piece => piece.kind) == chains.flat_map(chain => chain.arcs.map(_ => chain.kind))

  // No piece is left dark while there's room for its mirror.
  claim every piece in result { piece.mirror.fits or not has_room(piece.arc, piece.kind) }

  // Each crisp mirror that fits has a screen, and no other mirror does.
  claim every piece in result { is_screened_rightly(piece.mirror, piece.kind) }

  var pieces = List<Piece>(), floor = Crowding()
  for chain in chains { pieces.append(plan_chain(chain, edit floor)) }

  pieces
}

fn plan_chain(chain: Chain, edit floor: Crowding) -> List<Piece> {
  claim identical(result.map(piece => piece.arc), chain.arcs)
  claim result.map(piece => piece.kind) == chain.arcs.map(_ => chain.kind)
  claim every piece in result { piece.mirror.fits or not has_room(piece.arc, piece.kind) }
  claim every piece in result { is_screened_rightly(piece.mirror, piece.kind) }

  for arc in chain.arcs {
    for place in arc.points(6) { floor.reserve(place, 110.0, 12.0) }
  }

  var pieces = List<Piece>()
  for done, arc in chain.arcs {
    invariant identical(pieces.map(piece => piece.arc), chain.arcs[..done])

    pieces.push(Piece { arc, kind: chain.kind, mirror: place_mirror(arc, chain.kind, edit floor) })
  }

  pieces
}

// One ray is sent at each facet of each mirror that fits.
pub fn ray_count(pieces: [Piece]) -> Int {
  pieces.sum(piece => if piece.mirror.fits { piece.mirror.facets.size } else { 0 })
}

pub fn noon_light(pieces: [Piece]) -> F64 {
  pieces.sum(piece => if piece.mirror.fits { piece.mirror.noon_light } else { 0.0 })
}

fn place_mirror(arc: Arc, kind: Kind, edit floor: Crowding) -> Mirror {
  claim result.fits or not has_room(arc, kind)
  claim is_screened_rightly(result, kind)

  best = if kind == :crisp { choose_close(arc) } else { choose(arc, floor) }
  for place in line_of(arc, best, outline_steps) { floor.reserve(place, 36.0, 5.0) }
  strip = Mirror(line_of(arc, best, facets_for(arc)), light_for(arc, kind))
  if kind == :glow or not strip.fits { return strip }
  strip.with_screen(screen_for(strip, as_lit(arc, best.is_reversed)))
}

// A mirror that light only skims runs close beside its arc, and some of its rays strike it again
// before they get to the end. The screen is cut for the others, which come straight.
fn screen_for(strip: Mirror, arc: Arc) -> Screen {
  noon = sun.light_direction(sun.noon)
  paths = strip.facets.map(facet => rays.path_from(strip, facet, noon))
  Screen.past(arc, paths.filter(path => path.size == 1).map(path => path[0].bounce))
}

// An outline can't tell whether a mirror only just fits, so that's always asked of the whole one.
fn choose(arc: Arc, floor: Crowding) -> Choice {
  claim fits(arc, result) or not has_room(arc, :glow)

  roomy = roomy_choices(arc, false, floor) + roomy_choices(arc, true, floor)
  if roomy.min_by(choice => choice.cost) is some(best) and fits(arc, best) { return best }

  better_of(arc, nearest_choice(arc, false), nearest_choice(arc, true))
}

// A crisp mirror pays no heed to the others, since it has only one place for each direction.
fn choose_close(arc: Arc) -> Choice {
  claim fits(arc, result) or not has_room(arc, :crisp)

  better_of(arc, close_choice(arc, false), close_choice(arc, true))
}

fn better_of(arc: Arc, forward: Choice, backward: Choice) -> Choice {
  match (fits(arc, forward), fits(arc, backward)) {
    (true, false) => forward
    (false, true) => backward
    else => if forward.cost <= backward.cost { forward } else { backward }
  }
}

fn fits(arc: Arc, choice: Choice) -> Bool {
  line_of(arc, choice, facets_for(arc)).all(corner => vault.holds(corner))
}

// Mirrors whose outlines keep clear of the wall, from the nearest to the furthest.
fn roomy_choices(arc: Arc, is_reversed: Bool, floor: Crowding) -> List<Choice> {
  family = family_of(arc, is_reversed, outline_steps)
  (least, most) = family.slacks()
  if least > most { return [] }

  List.filled_by(choices_each_way, i => {
    slack = least + (most - least) * F64(i) / F64(choices_each_way - 1)
    Choice { is_reversed, slack, cost: cost_of(family.mirror(slack), floor) }
  })
}

// This is the last resort, and its cost is how far it reaches.
fn nearest_choice(arc: Arc, is_reversed: Bool) -> Choice {
  family = family_of(arc, is_reversed, facets_for(arc))
  (slack, _) = family.slacks()
  Choice { is_reversed, slack, cost: family.mirror(slack).sum(place => place.length()) }
}

// Its cost is how far back it stands. A level arc's two mirrors are equally near, and then the
// light runs the way that the stroke did, and not as rounding happens to fall.
fn close_choice(arc: Arc, is_reversed: Bool) -> Choice {
  family = family_of(arc, is_reversed, facets_for(arc))
  (slack, _) = family.slacks(caustic.crisp_throw)
  Choice {
    is_reversed,
    slack,
    cost: family.mean_throw(slack) + if is_reversed { 1e-6 } else { 0.0 },
  }
}

fn family_of(arc: Arc, is_reversed: Bool, steps: Size) -> Family {
  Family(as_lit(arc, is_reversed), steps)
}

// The arc, running the way that its light does.
fn as_lit(arc: Arc, is_reversed: Bool) -> Arc {
  if is_reversed { arc.reversed() } else { arc }
}

// A good mirror is short, and keeps away from the drawing and the other mirrors.
fn cost_of(outline: [Point], floor: Crowding) -> F64 {
  outline.sum(place => floor.at(place)) / F64(outline.size) + plane.length_of(outline) / 250.0
}

// A mirror's line runs in the same order as its arc, whichever way the light does.
fn line_of(arc: Arc, choice: Choice, steps: Size) -> List<Point> {
  line = family_of(arc, choice.is_reversed, steps).mirror(choice.slack)
  if choice.is_reversed { line.reversed() } else { line }
}

// Each facet sends one ray, and a wider fan needs more of them.
fn facets_for(arc: Arc) -> Size { 120 + (arc.turn().abs() * 360.0).to_int_clamped(0, 720) }

// A caustic's brightness goes as its light over the root of its length times its turn. So with this
// much light, every arc glows about as brightly as the next. A dot gets more, so that it's noticed.
fn light_for(arc: Arc, kind: Kind) -> F64 {
  light = (max(arc.length(), 24.0) * arc.turn().abs()).sqrt()

  // A glowing line is also lit by the flare of its other arcs, which a crisp one has to make up
  // for.
  if kind == :crisp { light * 1.2 } else { light }
}
