import crc
import ./rays
import ./shapes { pieces_of }
import ./sun
import ./tracing { traced_pixels }

test "every mirror of every example fits" {
  example = Example.all[each(0..Example.all.size)]
  expect pieces_of(example.strokes()).all(piece => piece.mirror.fits)
}

test "Hello is crisp, and the other examples glow" {
  example = Example.all[each(0..Example.all.size)]
  expect example.strokes().all(drawn => (drawn.kind == :crisp) == (example == :hello))
}

test "at noon, there's a dark gap between each letter of Hello and the next" {
  strokes = Example.hello.strokes()
  letters = [0, 3, 7, 9, 11, strokes.size]
  var right_edge = -500.0
  for i in 1..letters.size {
    pieces = pieces_of(strokes[letters[i - 1]..letters[i]])
    traced = pieces.flat_map(piece => rays.trace(piece.mirror, sun.light_direction(sun.noon)))
    lit = traced.map(ray => ray.bounce.at.x) + traced.map(ray => ray.end().x)
    expect lit.all(x => x > right_edge + 25.0)
    right_edge = lit.max() else panic("the letter is dark")
  }
}

// The sums were taken from the page as it was before a line shone while it was being drawn.
test "each example has the same mirrors and light as it always had" {
  set_time_limit(2m)
  (example, mirrors, light) = each(
    (Example.swan, 1914674991, 2179479196),
    (Example.heart, 2768084525, 2571225364),
    (Example.fish, 1357793916, 143432636),
    (Example.moon, 687517932, 2193700397),
    (Example.spiral, 4229919409, 2702551225),
    (Example.hello, 3183185073, 1321132725),
  )
  pieces = pieces_of(example.strokes())
  corners = pieces.flat_map(piece => piece.mirror.line)
  outline = corners.map(at => "{at.x.to_fixed(6)},{at.y.to_fixed(6)}").join(" ")
  expect Int(crc.crc32(0, outline)) == mirrors
  expect Int(crc.crc32(0, traced_pixels(pieces, sun.noon))) == light
}
