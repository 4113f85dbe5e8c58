// An offset close to the edge of a word, a leaf or a branch.
data Edge { units: Units, level: Level, nudge: Nudge }
type Units = Int where 0 <= it <= 3
type Level = Int where 0 <= it <= 9
type Nudge = Int where -2 <= it <= 2

fn Edge.offset(self) -> Size { max((@units << (6 * @level)) + @nudge, 0) }

fn between(a: Edge, b: Edge) -> Span {
  Span { from: min(a.offset(), b.offset()), to: max(a.offset(), b.offset()) + 1 }
}

fn plain_union(spans: [Span]) -> List<Span> {
  var union = List<Span>()
  for span in spans.sorted_by(span => span.from) {
    if edit union.last() is some(last) and span.from <= last.to {
      last.to = max(last.to, span.to)
    } else {
      union.push(span)
    }
  }

  union
}

test "a set holds just what was added" (pairs: List<(Edge, Edge)>) {
  var set = OffsetSet.new(), added = List<Span>()
  for (a, b) in pairs {
    span = between(a, b)
    was_there =
      plain_union(added).any(old_span => { old_span.from <= span.from and span.to <= old_span.to })

    expect set.has_all(span) == was_there
    set.add(span)
    added.push(span)
    expect set.has_all(span)
    expect set.spans().list() == plain_union(added)
  }
}

test "a part that's filled piece by piece collapses, but not while a byte is missing" {
  size = 1 << 18
  missing = each(0, 4095, 70_000, size - 1)
  var set = OffsetSet.new()
  for from in 0..size by 64 {
    if not from <= missing < from + 64 { set.add(Span { from, to: from + 64 }) }
  }

  for from in missing / 64 * 64..missing / 64 * 64 + 64 {
    if from != missing { set.add(Span { from, to: from + 1 }) }
  }

  expect set.spans().list().sum(span => span.size()) == size - 1
  expect not set.has_all(Span { from: 0, to: size })
  set.add(Span { from: missing, to: missing + 1 })
  expect set.root is :full
  expect set.spans().list() == [Span { from: 0, to: size }]
}

test "the largest block fits" {
  var set = OffsetSet.new()
  set.add(Span { from: (1 << 56) - 1, to: 1 << 56 })
  set.add(Span { from: 0, to: (1 << 56) - 1 })
  expect set.spans().list() == [Span { from: 0, to: 1 << 56 }]
}
