// Decides where to cut a line, given the way that each of its steps bends.

pub type Bend = left | straight | right

// The steps of a line from `from` up to `to`. It's `straight` only if none of its run bends.
pub data Span { from: Int, to: Int, bend: Bend }

// The spans follow one another from the first step to the last, with no gap and no overlap.
pub spec fn cover(spans: [Span], steps: Int) -> Bool {
  (if spans.is_empty() {
    steps == 0
  } else {
    spans[0].from == 0 and spans[spans.size - 1].to == steps
  })
    and (every span in spans { 0 <= span.from < span.to <= steps })
    and (every i in 1..spans.size { spans[i - 1].to == spans[i].from })
}

pub spec fn bends_one_way(span: Span, bends: [Bend]) -> Bool {
  every i in span.from..span.to { bends[i] == :straight or bends[i] == span.bend }
}

// Cuts wherever the direction of bend changes, and nowhere else.
pub fn runs(bends: [Bend]) -> List<Span> {
  claim cover(result, bends.size)
  claim every run in result { bends_one_way(run, bends) }
  claim every i in 1..result.size { are_opposite(result[i - 1].bend, result[i].bend) }
  claim every run in result {
    any i in run.from..run.to { bends[i] == run.bend }
  }

  var found = List<Span>()
  for i, bend in bends {
    last = found.size - 1
    if found.is_empty() or are_opposite(found[last].bend, bend) {
      found.push(Span { from: i, to: i + 1, bend })
    } else {
      found[last].to = i + 1
      if bend != :straight { found[last].bend = bend }
    }
  }

  found
}

table are_opposite(a: Bend, b: Bend) -> Bool {
  :left  | :right => true
  :right | :left  => true
  _      | _      => false
}

// Cuts the line into runs, and then cuts a span again for as long as `next_cut` names a place
// inside it.
pub fn split(bends: [Bend], next_cut: fn(Span) -> Int?) -> List<Span> {
  claim cover(result, bends.size)
  claim every span in result { bends_one_way(span, bends) }

  // Even a span whose own steps are all straight bends as the run that it was cut from does.
  claim every span in result {
    any run in runs(bends) {
      run.from <= span.from and span.to <= run.to and run.bend == span.bend
    }
  }

  // No span holds both a left turn and a right turn.
  claim every span in result {
    every i in span.from..span.to {
      every j in span.from..span.to { not (bends[i] == :left and bends[j] == :right) }
    }
  }

  var spans = runs(bends), at = 0
  while at < spans.size {
    span = spans[at]
    if next_cut(span) is some(cut) and span.from < cut < span.to {
      spans[at] = Span { ..span, to: cut }
      spans.insert(at + 1, Span { ..span, from: cut })
    } else {
      at += 1
    }
  }

  spans
}
