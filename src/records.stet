// Finds an array of records in a profile, and what was done with each of their fields.
import ./offsets { OffsetSet, Span }
import ./runs { Run, flatten }
import ./site { Use }
import ./stride

// The fields cover one record, and each has the most use that it had in any of them.
pub data Records { start: Size, stride: Size, count: Size, fields: List<Run> } where stride > 0

pub fn Records.span(self) -> Span { Span { from: @start, to: @start + @stride * @count } }

// Returns how many of the offsets below this one lie in these fields of some record.
pub fn Records.bytes_below(self, offset: Size, fields: [Span]) -> Int {
  covered = offset.clamp(@start, @span().to) - @start
  (whole, rest) = (covered / @stride, covered % @stride)
  fields.sum(field => whole * field.size() + rest.clamp(field.from, field.to) - field.from)
}

// A pattern with more fields than this is taken for noise.
const max_fields = 1024

pub fn find(runs: [Run]) -> Records? {
  guess = try stride.guess(runs)
  pattern = Pattern {
    origin: guess.first,
    stride: guess.stride,
    fields: fold(runs, Span { from: guess.first, to: guess.last }, guess.stride),
  }

  if not 1 < pattern.fields.size <= max_fields { return none }

  start = pattern.start(runs[..runs.partition_point(run => run.span.to <= guess.first)])
  touched = runs.last_where(run => run.use != :untouched) else panic("a pattern has two uses")
  end = pattern.end(runs[runs.partition_point(run => run.span.to <= guess.last)..])
  count = min((end - start) / guess.stride, (touched.span.to - start).ceil_div(guess.stride))
  span = Span { from: start, to: start + count * guess.stride }
  Records { start, stride: guess.stride, count, fields: fold(runs, span, guess.stride) }
}

// Lays the records in the span on top of each other.
fn fold(runs: [Run], span: Span, stride: Size) -> List<Run> {
  var by_use = Use.all.map(_ => OffsetSet.new())
  for run in runs {
    from = max(run.span.from, span.from)
    size = min(run.span.to, span.to) - from
    if size > 0 {
      by_use[Int(run.use)].add_wrapped((from - span.from) % stride, size, stride)
    }
  }

  flatten(stride, use => by_use[Int(use)].spans())
}

// Fields that repeat without end on both sides of `origin`. A header or a trailer shows up as a
// byte that has more use than the pattern gives it.
type Pattern { origin: Size, stride: Size, fields: List<Run> }

// Returns where the header ends, given the runs before the origin.
fn Pattern.start(self, before: [Run]) -> Size {
  for run in reverse before {
    header_end = @misfits(run)?.to else continue
    aligned = header_end.round_up(@stride.gcd(8))
    return if aligned <= @origin { aligned } else { header_end }
  }

  0
}

// Returns where the trailer starts, given the runs after the last repeat.
fn Pattern.end(self, after: [Run]) -> Size {
  for run in after {
    if @misfits(run) is some(trailer) { return trailer.from }
  }

  after[after.size - 1].span.to
}

// Returns a span from the first byte of the run that doesn't fit the pattern to the last.
fn Pattern.misfits(self, run: Run) -> Span? {
  var first = run.span.to, end = run.span.from
  for field in @fields {
    if field.use.at_least(run.use) == field.use { continue }
    (from, to) = (@origin + field.span.from, @origin + field.span.to)
    earliest = (run.span.from - to).floor_div(@stride) + 1
    latest = (run.span.to - 1 - from).floor_div(@stride)
    if earliest > latest { continue }
    first = min(first, max(run.span.from, from + earliest * @stride))
    end = max(end, min(run.span.to, to + latest * @stride))
  }

  if first < end { Span { from: first, to: end } } else { none }
}
