import ./plan { plan }
import ./tracery { chain_of }

test "every mirror of every example fits" {
  example = Example.all[each(0..Example.all.size)]
  expect plan(example.strokes().map(chain_of)).all(piece => piece.mirror.fits)
}
