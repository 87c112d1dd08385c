import math
import ./plane { point }
import ./shapes { scribble }
import ./stroke { Spot }
import ./vault

test "a square is cut at its three corners, and its sides stay straight" {
  square = [point(0, 0), point(100, 0), point(100, 100), point(0, 100), point(0, 0)]
  lines = smooth_lines(square)
  expect lines.size == 4
  for i, line in lines {
    expect distance(line[0], square[i]) < 1e-9
    expect distance(line[line.size - 1], square[i + 1]) < 1e-9
    expect length_of(line).is_near(100.0, 1e-9)
  }
}

test "a stroke that doubles back has one corner" {
  expect smooth_lines([point(0, 0), point(80, 0), point(20, 0)]).map(line => line.size) == [21, 16]
}

test "a circle has no corners, and keeps its size" {
  circle = List.filled_by(41, i => plane.rotated(point(100, 0), F64(i) * math.tau / 40.0))
  [line] = smooth_lines(circle)[..] else panic("it was cut")
  expect line.all(place => place.length().is_near(100.0, 1.0))
}

test "a shaky line comes out straight" {
  shaky = List.filled_by(31, i => point(F64(i) * 7.0, if i % 2 == 0 { 0.0 } else { 2.0 }))
  [line] = smooth_lines(shaky)[..] else panic("it was cut")
  expect line[6..line.size - 6].all(place => place.y.is_near(1.0, 0.1))
}

test "a stroke that goes nowhere has no lines" {
  expect smooth_lines([point(3, 3)]).is_empty()
  expect smooth_lines([point(3, 3), point(3, 3)]).is_empty()
}

// The proof that an arc bends its span's way takes this for granted.
test "a smoothed stroke stays inside the vault" (first: Spot, rest: List<Spot>) {
  for line in smooth_lines(scribble(first, rest[..min(rest.size, 8)]).places()) {
    expect line.all(place => vault.holds(place))
  }
}

test "a turn of 62° is a corner, and one of 52° is smoothed over" {
  side = each(1.0, -1.0)
  expect [52.0, 62.0].map(degrees => {
    end = plane.rotated(point(80, 0), side * degrees.to_radians())
    smooth_lines([point(-80, 0), point(0, 0), end]).size
  }) == [1, 2]
}
