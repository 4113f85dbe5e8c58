// Which of a block's bytes were copied in, and from where.
import sorted
import ./offsets { Span }

// Says that the byte at each offset in the span came from `offset + shift` in the source.
pub data Link { span: Span, source: Size, shift: Int } where span.from < span.to

// Returns the part of the link that lies between two offsets.
pub fn Link.within(self, from: Int, to: Int) -> Link? {
  claim every at in @span.from..@span.to {
    (from <= at < to) == (result is some(part) and part.span.from <= at < part.span.to)
  }

  claim if result is some(part) {
    part.source == @source
      and part.shift == @shift
      and @span.from <= part.span.from
      and part.span.to <= @span.to
  }

  (low, high) = (max(@span.from, from), min(@span.to, to))
  if low >= high { return none }
  Link { ..self, span: Span { from: low, to: high } }
}

// Returns the link for the same bytes, after they've been copied this much further on.
pub fn Link.moved(self, by: Int) -> Link {
  claim result.span.from == @span.from + by and result.span.to == @span.to + by
  claim result.source == @source and result.span.from + result.shift == @span.from + @shift

  Link {
    span: Span { from: @span.from + by, to: @span.to + by },
    source: @source,
    shift: @shift - by,
  }
}

// Returns where the bytes are in the source.
pub fn Link.origin(self) -> Span { Span { from: @span.from + @shift, to: @span.to + @shift } }

// Links that don't overlap. Most blocks have one or none, which needs no allocation.
pub type Links = empty | one(Link) | many(Box<ByEnd>)

type ByEnd = sorted.SortedMap<Int, Link>

pub fn Links.size(self) -> Int {
  match self {
    :empty => 0
    :one(_) => 1
    :many(by_end) => by_end.size
  }
}

// The link mustn't overlap any that's there.
pub fn Links.add(edit self, link: Link) {
  match edit self {
    :empty => self = :one(link)
    :one(first) => {
      var by_end: ByEnd = sorted.SortedMap.new()
      _ = by_end.put(first.span.to, first)
      _ = by_end.put(link.span.to, link)
      self = :many(Box.of(by_end))
    }
    :many(by_end) => _ = by_end.put(link.span.to, link)
  }
}

// Visits the part of each link that lies in the span, in ascending order.
pub fn Links.each_within(self, span: Span, visit: fn(Link)) {
  match self {
    :empty => {}
    :one(link) => if link.within(span.from, span.to) is some(part) { visit(part) }
    :many(by_end) => for entry in by_end.iter().greater_than(span.from) {
      visit(entry.value.within(span.from, span.to) else return)
    }
  }
}

// Removes the part of each link that lies in the span, and visits it, in ascending order. `visit`
// is also told how many links are left of that one: up to two, with one on each side.
pub fn Links.cut(edit self, span: Span, visit: fn(Link, Int)) {
  while @take_first_within(span) is some(link) {
    var remnants = 0
    for remnant in [link.within(0, span.from), link.within(span.to, link.span.to)] {
      @add(remnant else continue)
      remnants += 1
    }

    visit(link.within(span.from, span.to) else panic("the link is in the span"), remnants)
    if link.span.to >= span.to { return }
  }
}

fn Links.take_first_within(edit self, span: Span) -> Link? {
  match edit self {
    :empty => none
    :one(only) => {
      link = copy only
      _ = try link.within(span.from, span.to)
      self = :empty
      link
    }
    :many(by_end) => {
      var later = by_end.iter().greater_than(span.from)
      link = copy (try later.next()).value
      _ = try link.within(span.from, span.to)
      _ = by_end.remove(link.span.to)
      if by_end.is_empty() { self = :empty }
      link
    }
  }
}
