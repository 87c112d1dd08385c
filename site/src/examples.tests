import ./plan { plan }
import ./rays
import ./sun
import ./tracery { chain_of }

test "every mirror of every example fits" {
  example = Example.all[each(0..Example.all.size)]
  expect plan(example.strokes().map(chain_of)).all(piece => piece.mirror.fits)
}

test "Hello is crisp, and the other examples glow" {
  example = Example.all[each(0..Example.all.size)]
  expect example.strokes().all(drawn => (drawn.kind == :crisp) == (example == :hello))
}

test "at noon, there's a dark gap between each letter of Hello and the next" {
  strokes = Example.hello.strokes()
  letters = [0, 3, 7, 9, 11, strokes.size]
  var right_edge = -500.0
  for i in 1..letters.size {
    pieces = plan(strokes[letters[i - 1]..letters[i]].map(chain_of))
    traced = pieces.flat_map(piece => rays.trace(piece.mirror, sun.light_at(sun.noon)))
    lit = traced.map(ray => ray.bounce.at.x) + traced.map(ray => ray.end().x)
    expect lit.all(x => x > right_edge + 25.0)
    right_edge = lit.max() else panic("the letter is dark")
  }
}
