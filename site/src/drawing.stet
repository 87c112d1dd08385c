// All that has been drawn on the floor.
import ./plane
import ./stroke { Kind, Stroke }
import ./tracery { Chain }

// With more mirrors than this, the floor is all glare and the page is slow.
pub const most_arcs = 200

// `chains` has the arcs of each stroke. The claims here give the limit as README.md does, so that
// they don't follow a slip in `most_arcs`.
pub type Drawing { pub readonly strokes: List<Stroke>, pub readonly chains: List<Chain> }
  claim @chains.size == @strokes.size
  claim every i, drawn in @strokes { identical(@chains[i].arcs, tracery.arcs_of(drawn)) }
  claim every i, drawn in @strokes { @chains[i].kind == drawn.kind }
  claim @chains.sum(chain => chain.arcs.size) <= 200

pub fn Drawing.new() -> Drawing { Drawing { strokes: [], chains: [] } }

// Returns none if the strokes need too many mirrors.
pub fn Drawing.of(strokes: [Stroke]) -> Drawing? {
  claim if result is some(drawing) { drawing.strokes == strokes }

  var whole = Drawing()
  for each_stroke in strokes {
    if not whole.add(each_stroke) { return none }
  }

  whole
}

pub fn Drawing.is_empty(self) -> Bool { @strokes.is_empty() }

pub fn Drawing.arc_count(self) -> Int { @chains.sum(chain => chain.arcs.size) }

pub fn Drawing.is_all(self, kind: Kind) -> Bool { @strokes.all(drawn => drawn.kind == kind) }

// The same strokes and arcs, all of one kind.
pub fn Drawing.made(self, kind: Kind) -> Drawing {
  claim result.strokes.size == @strokes.size and result.is_all(kind)
  claim every i, drawn in @strokes { result.strokes[i].spots == drawn.spots }

  Drawing {
    strokes: @strokes.map(drawn => drawn.made(kind)),
    chains: @chains.map(chain => Chain { arcs: chain.arcs, kind }),
  }
}

// Returns false if the stroke would need too many mirrors.
pub fn Drawing.add(edit self, drawn: Stroke) -> Bool {
  claim if result { @strokes == old @strokes + [drawn] } else { identical(self, old self) }
  claim result == (old @chains.sum(chain => chain.arcs.size) + tracery.arcs_of(drawn).size <= 200)

  added = tracery.chain_of(drawn)
  if @arc_count() + added.arcs.size > most_arcs { return false }
  @strokes.push(drawn)
  @chains.push(added)
  true
}

test "the vault takes 200 arcs and no more" {
  dot = Stroke(plane.point(0, 0))
  var full = Drawing.of(List.filled(200, dot)) else panic("200 dots should fit")
  expect not full.add(dot) and full.arc_count() == 200
  expect Drawing.of(List.filled(201, dot)) is none
}
