// Plans a drawing, with one mirror for each arc.
import ./arc { Arc }
import ./crisp_mirror
import ./crowding { Crowding }
import ./glow_mirror
import ./mirror { Mirror }
import ./placement { has_room }
import ./stroke { Kind }
import ./tracery { Chain }

pub data Piece { arc: Arc, kind: Kind, mirror: Mirror }

spec fn is_screened_rightly(strip: Mirror, kind: Kind) -> Bool {
  (strip.screen is not none) == (kind == :crisp and strip.fits)
}

// Each chain is the arcs of one stroke. A stroke's mirrors depend only on it and the strokes before
// it, so drawing another never moves them.
pub fn plan(chains: [Chain]) -> List<Piece> {
  // Each arc gets exactly one mirror, even if that doesn't fit.
  claim identical(result.map(piece => piece.arc), chains.flat_map(chain => chain.arcs))

  // It's lit in the way that its stroke asks for.
  claim result.map(piece => piece.kind) == chains.flat_map(chain => chain.arcs.map(_ => chain.kind))

  // No piece is left dark while there's room for its mirror.
  claim every piece in result { piece.mirror.fits or not has_room(piece.arc, piece.kind) }

  // Each crisp mirror that fits has a screen, and no other mirror does.
  claim every piece in result { is_screened_rightly(piece.mirror, piece.kind) }

  var pieces = List<Piece>(), floor = Crowding()
  for chain in chains { pieces.append(plan_chain(chain, edit floor)) }

  pieces
}

fn plan_chain(chain: Chain, edit floor: Crowding) -> List<Piece> {
  claim identical(result.map(piece => piece.arc), chain.arcs)
  claim result.map(piece => piece.kind) == chain.arcs.map(_ => chain.kind)
  claim every piece in result { piece.mirror.fits or not has_room(piece.arc, piece.kind) }
  claim every piece in result { is_screened_rightly(piece.mirror, piece.kind) }

  for arc in chain.arcs {
    for place in arc.points(6) { floor.reserve(place, 110.0, 12.0) }
  }

  var pieces = List<Piece>()
  for done, arc in chain.arcs {
    invariant identical(pieces.map(piece => piece.arc), chain.arcs[..done])

    pieces.push(Piece { arc, kind: chain.kind, mirror: place_mirror(arc, chain.kind, edit floor) })
  }

  pieces
}

// One ray is sent at each facet of each mirror that fits.
pub fn ray_count(pieces: [Piece]) -> Int {
  pieces.sum(piece => if piece.mirror.fits { piece.mirror.facets.size } else { 0 })
}

pub fn noon_light(pieces: [Piece]) -> F64 {
  pieces.sum(piece => if piece.mirror.fits { piece.mirror.noon_light } else { 0.0 })
}

fn place_mirror(arc: Arc, kind: Kind, edit floor: Crowding) -> Mirror {
  claim result.fits or not has_room(arc, kind)
  claim is_screened_rightly(result, kind)

  placed = match kind {
    :glow => glow_mirror.choose(arc, floor)
    :crisp => crisp_mirror.choose(arc)
  }

  for place in placed.outline() { floor.reserve(place, 36.0, 5.0) }
  match kind {
    :glow => glow_mirror.build(placed)
    :crisp => crisp_mirror.build(placed)
  }
}
