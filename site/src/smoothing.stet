// Takes the shake out of a stroke, and leaves its corners sharp.
import ./plane { Point, distance, length_of }

// The distance between one point of a smoothed line and the next, roughly.
pub const spacing = 4.0

// This is as sharp as a turn of about 57°, within three points on either side.
const corner_sharpness = 0.12
const corner_reach = 3

// This many passes blur a line over about ten units.
const passes = 12

// The smooth lines between a stroke's corners.
pub fn smooth_lines(places: [Point]) -> List<List<Point>> {
  // They run from one end of the stroke to the other, and each begins where the last one ended.
  claim result.is_empty() == (length_of(places) < spacing)
  claim every smooth in result { smooth.size >= 2 }
  claim every i in 1..result.size { identical(result[i].first(), result[i - 1].last()) }
  claim if not result.is_empty() {
    identical(result[0].first(), places.first())
      and identical(result[result.size - 1].last(), places.last())
  }

  line = evenly_spaced(places)
  if line.size < 2 { return [] }

  var lines = List<List<Point>>(), from = 0
  for corner in corners(line) {
    invariant lines.is_empty() or identical(lines[lines.size - 1].last(), line.get(from))
    invariant every i in 1..lines.size { identical(lines[i].first(), lines[i - 1].last()) }

    lines.push(blurred(line[from..=corner]))
    from = corner
  }

  lines.push(blurred(line[from..]))
  lines
}

// A fast hand leaves few points and a slow one leaves many, so this spreads them evenly.
fn evenly_spaced(places: [Point]) -> List<Point> {
  claim result.is_empty() == (length_of(places) < spacing)
  claim result.is_empty() or (result.size >= 2 and have_same_ends(result, places))

  length = length_of(places)
  if length < spacing { return [] }
  steps = (length / spacing).round().to_int_clamped(1, 1_000_000)
  step = length / F64(steps)

  var line: List<Point> = [places[0]], walked = 0.0
  for i in 1..places.size {
    leg = distance(places[i - 1], places[i])
    while line.size < steps and F64(line.size) * step < walked + leg {
      line.push(places[i - 1].mix(places[i], (F64(line.size) * step - walked) / leg))
    }

    walked += leg
  }

  line.push(places[places.size - 1])
  line
}

// The positions of the corners, in order. Of several sharp points in a row, it takes the sharpest.
fn corners(line: [Point]) -> List<Int> {
  claim every corner in result { 0 < corner < line.size - 1 }
  claim every i in 1..result.size { result[i - 1] < result[i] }

  var found = List<Int>()
  for i in corner_reach..line.size - corner_reach {
    if sharpness(line, i) < corner_sharpness { continue }
    if found.last() is some(previous) and i - previous <= corner_reach {
      if sharpness(line, i) > sharpness(line, previous) { found[found.size - 1] = i }
    } else {
      found.push(i)
    }
  }

  found
}

// How much of the way past a point a shortcut would save. That's 0 on a straight line, and 1 where
// the line doubles back.
fn sharpness(line: [Point], i: Int) -> F64 {
  near = line[i - corner_reach..=i + corner_reach]
  1.0 - distance(near[0], near[near.size - 1]) / length_of(near)
}

spec fn have_same_ends(a: [Point], b: [Point]) -> Bool {
  identical(a.first(), b.first()) and identical(a.last(), b.last())
}

fn blurred(line: [Point]) -> List<Point> {
  claim result.size == line.size and have_same_ends(result, line)

  var smooth = line.map(place => place)
  for _ in 0..passes {
    var before = smooth[0]
    for i in 1..smooth.size - 1 {
      here = smooth[i]
      smooth[i] = (before + here * 2.0 + smooth[i + 1]) / 4.0
      before = here
    }
  }

  smooth
}
