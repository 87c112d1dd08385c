// Strokes, pieces and mirrors that several files' tests use.
import math { pi }
import random
import ./arc { Arc }
import ./mirror { Mirror }
import ./plan { Piece, plan }
import ./plane { Point, point }
import ./stroke { Kind, Spot, Stroke }
import ./tracery { Chain, chain_of }

// Part of a circle, from one angle to another, in degrees clockwise from the right.
pub fn round(center: Point, radius: F64, from: F64, to: F64) -> Stroke {
  Stroke.through(List.filled_by(61, i => {
    center + plane.rotated(point(radius, 0), (from + (to - from) * F64(i) / 60.0).to_radians())
  }))
}

// A sine wave that runs to the right from x = -300, and changes its bend every 150 units.
pub fn wave(humps: Size, height: F64) -> Stroke {
  Stroke.through(List.filled_by(humps * 15 + 1, i => {
    point(-300.0 + F64(i) * 10.0, height * (F64(i) * pi / 15.0).sin())
  }))
}

// Generated spots make a jagged stroke, which may run anywhere in the vault.
pub fn scribble(first: Spot, rest: [Spot]) -> Stroke {
  Stroke.through([first.place()] + rest.map(spot => spot.place()))
}

// A jagged stroke in a square of this width, in the middle of the vault.
pub fn scrawl(seed: u64, width: F64) -> Stroke {
  var chance = random.new(seed)
  Stroke.through(List.filled_by(6, _ => (point(chance.float(), chance.float()) - 0.5) * width))
}

// A ruled crisp line.
pub fn crisp_line(from: Point, to: Point) -> Stroke { Stroke.through([from, to], kind: :crisp) }

// The plan of a drawing that has just these strokes, each of its own kind.
pub fn pieces_of(strokes: [Stroke]) -> List<Piece> { plan(strokes.map(chain_of)) }

// The plan of an arc that has the floor to itself.
pub fn lone_piece(arc: Arc, kind: Kind = :glow) -> Piece {
  [piece] = plan([Chain { arcs: [arc], kind }])[..] else panic("an arc is one piece")
  piece
}

// How far a place is from an arc, to within a small part of its bow.
pub fn distance_to_arc(place: Point, arc: Arc) -> F64 {
  plane.distance_to_line(place, arc.points(16))
}

// The far side of a mug, with a radius of 300, from one angle to another.
pub fn mug(from: F64, to: F64) -> Mirror {
  Mirror(
    List.filled_by(401, i => {
      plane.rotated(point(300, 0), (from + (to - from) * F64(i) / 400.0).to_radians())
    }),
    1,
  )
}
