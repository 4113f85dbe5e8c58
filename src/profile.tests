import ./model { most }

// The offsets cross the edges of words and of a leaf, and leave long stretches that are all alike.
type Near = Int where 0 <= it < 20

table Place | offset: Int {
  start     | 0
  word      | 54
  later     | 250
  leaf      | 4090
  far       | 8400
}

data Mark { use: Use, from: (Place, Near), to: (Place, Near)? }

fn Mark.span(self) -> Span {
  from = @from.0.offset + @from.1
  to = if @to is some((place, near)) { place.offset + near } else { from }
  Span { from: min(from, to), to: max(from, to) + 1 }
}

test "each offset gets the most of its uses, in the fewest segments" (
  marks: List<Mark>,
  within: Mark,
) {
  var profile = Profile.new(), uses = List.filled(8500, Use.untouched)
  for mark in marks {
    profile.add(mark.use, mark.span())
    for at in mark.span().from..mark.span().to { uses[at] = most([uses[at], mark.use]) }
  }

  expect profile.end == (uses.find_last_where(use => use != :untouched) else -1) + 1
  for span in [Span { from: 0, to: uses.size }, within.span()] {
    segments = profile.segments(span.from, span.to).list()
    expect segments.flat_map(segment => List.filled(segment.span.size(), segment.use))
      == uses[span.from..span.to]
    expect segments[0].span.from == span.from
    for index in 1..segments.size {
      expect segments[index].span.from == segments[index - 1].span.to
      expect segments[index].use != segments[index - 1].use
    }
  }
}
