import ./arc { Arc }
import ./plane { point }
import ./shapes { crisp_line, lone_piece, pieces_of, round }

// The middle of this arc runs straight across the sunlight, so its ray has to turn through 90°.
fn level_arc(y: F64) -> List<Piece> {
  [lone_piece(Arc.between(point(-60, y), point(60, y), 0.1, 0.1, true))]
}

test "the middle ray of a level arc meets its mirror at 45°" {
  expect at_stop(level_arc(0), 7, sun.noon)?.story()
    == "Arc 1 bends right. This ray comes in at 45.0° to the normal, leaves at 45.0°, and grazes the arc."
}

test "a ray misses once the sun has moved, and in the end its facet is in shade" {
  expect at_stop(level_arc(0), 7, sun.noon + 5)?.story().ends_with("misses its mark.") == true
  expect [sun.dawn, sun.dusk].count(time => at_stop(level_arc(0), 7, time)?.path.is_empty() == true)
    == 1
}

test "an arc with no room for its mirror has no ray to follow" {
  expect at_stop(level_arc(-488), 7, sun.noon)?.story()
    == "Arc 1 bends right. Its mirror would run through the wall, so it has no rays."
}

test "only a stop that's within reach is picked" {
  expect nearest_stop(level_arc(0), point(1, 20), 30) == 7
  expect nearest_stop(level_arc(0), point(1, 40), 30) is none
  expect at_stop([], 0, sun.noon) is none
}

test "at noon every stop's ray finds its own mark, whichever way the light runs" {
  pieces = pieces_of([round(point(0, 0), 150, 0, 360)])
  for stop in 0..pieces.size * stops_an_arc {
    expect at_stop(pieces, stop, sun.noon)?.story().ends_with("grazes the arc.") == true
  }
}

// This arc climbs at 30°, so the ray at its middle turns through 60° or 120°.
test "the story gives the ray's own angles, and not always 45°" {
  end = plane.rotated(point(60, 0), (-30.0).to_radians())
  expect at_stop([lone_piece(Arc.between(-end, end, 0.1, 0.1, false))], 7, sun.noon)?.story()
    == "Arc 1 bends left. This ray comes in at 30.0° to the normal, leaves at 30.0°, and grazes the arc."
}

test "a crisp ray's story says that it ends on the screen, when it does and not otherwise" {
  pieces = pieces_of([crisp_line(point(-200, 0), point(200, 0))])
  for stop in 0..pieces.size * stops_an_arc {
    expect at_stop(pieces, stop, sun.noon)
        ?.story()
        .ends_with("grazes the arc. Its path ends on the screen.")
      == true

    later = at_stop(pieces, stop, 15 * 60) else panic("every stop has a probe")
    expect later.story().ends_with("misses its mark.")
    expect later.path.last()?.end().length().is_near(500.0, 1e-6) == true
  }

  // So near noon, a ray misses its mark and still meets the screen.
  expect at_stop(pieces, 7, sun.noon + 5)
      ?.story()
      .ends_with("misses its mark. Its path ends on the screen.")
    == true
}

test "a crisp ray's story says that it ends on the screen, even after a second bounce" {
  pieces = pieces_of([crisp_line(point(0, 0), point(-11, -160))])
  probes =
    List.filled_by(stops_an_arc, stop => at_stop(pieces, stop, sun.noon) else panic("no probe"))
  expect probes.any(followed => followed.path.size > 1)
  expect probes.all(followed => followed.story().ends_with("Its path ends on the screen."))
}
