type Small = Int where 0 <= it <= 300
type Step = allocate(Small) | free(u8)

// The sizes of all the blocks, and of those that were live when the most bytes first were.
data History { all: List<Size> = [], at_peak: List<Size> = [] }

fn History.bytes(self, count: fn(Size) -> Int) -> Bytes {
  Bytes { at_peak: @at_peak.sum(count), in_total: @all.sum(count) }
}

fn play(steps: [Step], size_of: fn(Small) -> Size) -> (Sizes, History) {
  var sizes = Sizes.new(), history = History {}, live = List<Size>()
  for step in steps {
    match step {
      :allocate(n) => {
        sizes.allocate(size_of(n))
        live.push(size_of(n))
        history.all.push(size_of(n))
      }
      :free(pick) => if not live.is_empty() { sizes.free(live.remove(Int(pick) % live.size)) }
    }

    if live.sum(size => Int(size)) > history.at_peak.sum(size => Int(size)) {
      history.at_peak = live
    }
  }

  (sizes, history)
}

const spans = [Span { from: 3, to: 10 }, Span { from: 40, to: 41 }, Span { from: 130, to: 270 }]

fn size_in_spans(size: Size) -> Int { spans.sum(span => max(min(span.to, size) - span.from, 0)) }

fn counted_in(span: Span) -> Int { size_in_spans(span.to) - size_in_spans(span.from) }

test "counts are exact if sizes differ by more than 3%" (steps: List<Step>, offset: Small) {
  (sizes, history) = play(steps, n => if n < 64 { n } else { n / 10 * 10 })
  expect sizes.allocated == history.bytes(size => size)
  expect sizes.bytes_from(offset) == history.bytes(size => max(size - offset, 0))
  expect sizes.bytes_counted(counted_in) == history.bytes(size_in_spans)
  if not history.all.is_empty() {
    expect history.all.min() == sizes.smallest and history.all.max() == sizes.largest
  }
}

test "counts are never too high, and are low by at most 1/32 of the bytes" (
  steps: List<Step>,
  offset: Small,
) {
  (sizes, history) = play(steps, n => 250 + n % 30)
  for (counted, exact) in [
    (sizes.bytes_from(offset), history.bytes(size => max(size - offset, 0))),
    (sizes.bytes_counted(counted_in), history.bytes(size_in_spans)),
  ] {
    expect exact.at_peak - sizes.allocated.at_peak / 32 <= counted.at_peak <= exact.at_peak
    expect exact.in_total - sizes.allocated.in_total / 32 <= counted.in_total <= exact.in_total
  }
}

test "totals go past 64 bits" {
  var sizes = Sizes.new()
  for _ in 0..1000 {
    sizes.allocate(1 << 56)
    sizes.free(1 << 56)
  }

  expect sizes.bytes_from(0) == Bytes { at_peak: 1 << 56, in_total: i128(1000) * (1 << 56) }
}
