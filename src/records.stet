// Finds an array of records in a profile, and what was done with each of their fields.
import ./offsets { Span }
import ./profile { Profile, Segment }
import ./stride

// The fields cover one record, and each has the most use that it had in any of them.
pub data Records { start: Size, stride: Size, count: Size, fields: List<Segment> } where stride > 0

pub fn Records.span(self) -> Span { Span { from: @start, to: @start + @stride * @count } }

// Returns how many of the span's offsets lie in these fields of some record.
pub fn Records.bytes_in(self, span: Span, fields: [Span]) -> Int {
  @bytes_below(span.to, fields) - @bytes_below(span.from, fields)
}

fn Records.bytes_below(self, offset: Size, fields: [Span]) -> Int {
  covered = offset.clamp(@start, @span().to) - @start
  (whole, rest) = (covered / @stride, covered % @stride)
  fields.sum(field => whole * field.size() + rest.clamp(field.from, field.to) - field.from)
}

// No byte of any record in the span had more use than its field is given.
pub spec fn covers(fields: [Segment], profile: Profile, span: Span, stride: Int) -> Bool {
  stride > 0 and every field in fields {
    every at in span.from..span.to {
      if field.span.has((at - span.from) % stride) { profile.use_at(at).is_at_most(field.use) }
    }
  }
}

// A pattern with more fields than this is taken for noise.
const max_fields = 1024

// `size` is where the profile's untouched tail ends.
pub fn find(profile: Profile, size: Size) -> Records? {
  claim if result is some(array) { covers(array.fields, profile, array.span(), array.stride) }

  guess = try stride.guess(profile, size)
  pattern = Pattern {
    origin: guess.first,
    stride: guess.stride,
    fields: try fold(profile, Span { from: guess.first, to: guess.last }, guess.stride),
  }

  if pattern.fields.size == 1 { return none }

  start = pattern.start(profile)
  end = pattern.end(profile, Span { from: guess.last, to: size })
  count = min((end - start) / guess.stride, (profile.end - start).ceil_div(guess.stride))
  span = Span { from: start, to: start + count * guess.stride }
  Records { start, stride: guess.stride, count, fields: try fold(profile, span, guess.stride) }
}

// Leaves out the records that start at `offset` or beyond. Returns none if that's all of them.
pub fn Records.before(self, offset: Int, profile: Profile) -> Records? {
  proved require covers(@fields, profile, @span(), @stride)
  claim if result is some(array) { covers(array.fields, profile, array.span(), array.stride) }

  // It keeps just the records that start before the offset.
  claim (result is none) == (offset <= @start)
  claim if result is some(array) {
    array.start == @start
      and array.stride == @stride
      and min(offset, @span().to) <= array.span().to < offset + @stride
  }

  if offset <= @start { return none }
  count = (offset - @start).ceil_div(@stride)
  if count >= @count { return self }

  // Fewer records can have more fields. If they have too many, those of the whole array still hold.
  span = Span { from: @start, to: @start + count * @stride }
  Records {
    start: @start,
    stride: @stride,
    count,
    fields: fold(profile, span, @stride) else @fields,
  }
}

// Lays the records in the span on top of each other. Returns none if that makes too many fields.
fn fold(profile: Profile, span: Span, stride: Size) -> List<Segment>? {
  require stride > 0
  claim if result is some(fields) { covers(fields, profile, span, stride) }

  var record = Profile.new()
  for segment in profile.segments(span.from, span.to) {
    invariant every at in span.from.._rest.from {
      profile.use_at(at).is_at_most(record.use_at((at - span.from) % stride))
    }

    add_wrapped(edit record, segment, span.from, stride)
  }

  var fields = List<Segment>()
  for field in record.segments(0, stride) {
    if fields.size == max_fields { return none }
    fields.push(field)
  }

  fields
}

// Adds a segment to one record, of those that begin at `start`.
fn add_wrapped(edit record: Profile, segment: Segment, start: Size, stride: Size) {
  require start <= segment.span.from < segment.span.to, stride > 0
  claim every at: Size { (old record).use_at(at).is_at_most(record.use_at(at)) }
  claim every at in segment.span.from..segment.span.to {
    segment.use.is_at_most(record.use_at((at - start) % stride))
  }

  (first, rest) = offsets.wrapped((segment.span.from - start) % stride, segment.span.size(), stride)
  record.add(segment.use, first)
  if rest is some(span) { record.add(segment.use, span) }
}

// Fields that repeat without end on both sides of `origin`. A header or a trailer shows up as a
// byte that has more use than the pattern gives it.
type Pattern { origin: Size, stride: Size, fields: List<Segment> }

// Returns where the header ends.
fn Pattern.start(self, profile: Profile) -> Size {
  var header_end: Size = 0
  for segment in profile.segments(0, @origin) {
    if @misfits(segment) is some(header) { header_end = header.to }
  }

  aligned = header_end.round_up(@stride.gcd(8))
  if aligned <= @origin { aligned } else { header_end }
}

// Returns where the trailer starts, given the offsets after the last repeat.
fn Pattern.end(self, profile: Profile, after: Span) -> Size {
  for segment in profile.segments(after.from, after.to) {
    if @misfits(segment) is some(trailer) { return trailer.from }
  }

  after.to
}

// Returns a span from the first byte of the segment that doesn't fit the pattern to the last.
fn Pattern.misfits(self, segment: Segment) -> Span? {
  var first = segment.span.to, end = segment.span.from
  for field in @fields {
    if field.use.at_least(segment.use) == field.use { continue }
    (from, to) = (@origin + field.span.from, @origin + field.span.to)
    earliest = (segment.span.from - to).floor_div(@stride) + 1
    latest = (segment.span.to - 1 - from).floor_div(@stride)
    if earliest > latest { continue }
    first = min(first, max(segment.span.from, from + earliest * @stride))
    end = max(end, min(segment.span.to, to + latest * @stride))
  }

  if first < end { Span { from: first, to: end } } else { none }
}
