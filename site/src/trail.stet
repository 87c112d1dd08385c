// The mirrors that light a stroke while it's being drawn. They're never part of the drawing.
//
// Planning the whole stroke at each move would cut it afresh, so all its light would flicker, and a
// long one would fall behind the hand. So it's planned a stretch at a time, as if each were a
// stroke. Only the last stretch, the tip, is ever planned again.
import ./draft
import ./film { Film }
import ./plan { Piece, plan }
import ./plane { Point }
import ./stroke { Stroke }
import ./sun
import ./tracery

// A shorter tip would flash like a spark, so it gets no mirror yet.
const least_tip = 20.0

// This is about as long as a finished stroke's arcs, so the line flares about as much.
const full_stretch = 110.0

// The pieces reach the stroke's spot at `reached`. The first `kept` of them stop at `tip_from`, and
// their noon light is on `kept_film`.
pub type Trail {
  pub readonly pieces: List<Piece> = [],
  pub readonly reached: Int = 0,
  tip_from: Int = 0,
  kept: Int = 0,
  kept_film: Film,
}
  claim 0 <= @tip_from <= @reached and 0 <= @kept <= @pieces.size

pub fn Trail.new() -> Trail { Trail { kept_film: draft.blank() } }

// Catches up with its stroke, which may have grown since the last call.
pub fn Trail.follow(edit self, drawn: Stroke) {
  require @reached < drawn.spots.size

  // The pieces reach the hand, unless the whole tip is shorter than 20 units.
  claim @reached == drawn.spots.size - 1
    or plane.length_of(drawn.spots[@tip_from..].map(spot => spot.place())) < 20.0

  // They reach further only by taking on the arcs of the whole tip.
  spec whole_tip = Stroke { spots: drawn.spots[old @tip_from..], kind: drawn.kind }
  claim (@reached == old @reached and identical(@pieces, old @pieces))
    or identical(@pieces[old @kept..].map(piece => piece.arc), tracery.arcs_of(whole_tip))

  // Those before the tip stay as they are.
  claim @kept >= old @kept and identical(@pieces[..old @kept], old @pieces[..old @kept])

  last = drawn.spots.size - 1
  tip = Stroke { spots: drawn.spots[@tip_from..], kind: drawn.kind }
  length = plane.length_of(tip.places())
  if last == @reached or length < least_tip { return }

  @pieces.truncate(@kept)
  @pieces.append(plan([tracery.chain_of(tip)]))
  @reached = last
  if length >= full_stretch {
    draft.expose(edit @kept_film, @pieces[@kept..], sun.noon)
    (@kept, @tip_from) = (@pieces.size, last)
  }
}

// The lines that get no light, given the places of its stroke. The last ends at the hand.
pub fn Trail.unlit(self, places: [Point]) -> List<List<Point>> {
  var lines = @pieces.filter(piece => not piece.mirror.fits).map(piece => piece.arc.points(16))
  lines.push(places[@reached..])
  lines
}

// At noon only the tip has to be traced, however long the stroke is.
pub fn Trail.film_at(self, time: sun.Time) -> Film {
  is_noon = time == sun.noon
  var film = if is_noon { @kept_film } else { draft.blank() }
  draft.expose(edit film, @pieces[if is_noon { @kept } else { 0 }..], time)
  film
}
