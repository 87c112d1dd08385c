fn ends(spans: [Span]) -> List<Int> { spans.map(span => span.to) }

test "a straight stretch is no change of bend" {
  expect runs([:straight, :left, :straight, :left]) == [Span { from: 0, to: 4, bend: :left }]
  expect runs([:straight, :straight]) == [Span { from: 0, to: 2, bend: :straight }]
  expect runs([]).is_empty()
}

test "a change of bend is found across a straight stretch" {
  expect ends(runs([:left, :straight, :right, :right, :left])) == [2, 4, 5]
}

test "long spans are cut again until they're short enough" {
  bends: List<Bend> = List.filled(8, Bend.left) + [Bend.right]
  halves =
    split(bends, span => if span.to - span.from > 2 { (span.from + span.to) / 2 } else { none })
  expect ends(halves) == [2, 4, 6, 8, 9]
}

test "a cut that isn't inside its span is ignored" {
  expect ends(split([:left, :left], span => span.to)) == [2]
}
