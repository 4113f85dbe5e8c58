// Which of a block's bytes were copied in, and from where.
import sorted
import ./offsets { Span }

// Says that the byte at each offset in the span came from `offset + shift` in the source.
pub data Link { span: Span, source: Size, shift: Int } where span.from < span.to

// Returns the part of the link that lies between two offsets.
pub fn Link.within(self, from: Int, to: Int) -> Link? {
  claim every at in @span.from..@span.to {
    (from <= at < to) == (result is some(part) and part.span.from <= at < part.span.to)
  }

  claim if result is some(part) {
    part.source == @source
      and part.shift == @shift
      and @span.from <= part.span.from
      and part.span.to <= @span.to
  }

  (low, high) = (max(@span.from, from), min(@span.to, to))
  if low >= high { return none }
  Link { ..self, span: Span { from: low, to: high } }
}

// Returns the link for the same bytes, after they've been copied this much further on.
pub fn Link.moved(self, by: Int) -> Link {
  claim result.span.from == @span.from + by and result.span.to == @span.to + by
  claim result.source == @source and result.span.from + result.shift == @span.from + @shift

  Link {
    span: Span { from: @span.from + by, to: @span.to + by },
    source: @source,
    shift: @shift - by,
  }
}

// Returns where the bytes are in the source.
pub fn Link.origin(self) -> Span { Span { from: @span.from + @shift, to: @span.to + @shift } }

// Links that don't overlap. Most blocks have one or none, which needs no allocation.
pub type Links = empty | one(Link) | many(Box<ByEnd>)

type ByEnd = sorted.SortedMap<Int, Link>

pub fn Links.size(self) -> Int {
  match self {
    :empty => 0
    :one(_) => 1
    :many(by_end) => by_end.size
  }
}

// The link mustn't overlap any that's there.
pub fn Links.add(edit self, link: Link) {
  match edit self {
    :empty => self = :one(link)
    :one(first) => {
      var by_end: ByEnd = sorted.SortedMap.new()
      _ = by_end.put(first.span.to, first)
      _ = by_end.put(link.span.to, link)
      self = :many(Box.of(by_end))
    }
    :many(by_end) => _ = by_end.put(link.span.to, link)
  }
}

// Adds links whose bytes have been copied this much further on.
pub fn Links.add_all(edit self, links: [Link], by: Int) {
  for link in links { @add(link.moved(by)) }
}

// Lists the part of each link that lies in the span, in ascending order.
pub fn Links.list_within(self, span: Span, edit parts: List<Link>) {
  parts.clear()
  match self {
    :empty => {}
    :one(link) => if link.within(span.from, span.to) is some(part) { parts.push(part) }
    :many(by_end) => for entry in by_end.iter().greater_than(span.from) {
      parts.push(entry.value.within(span.from, span.to) else return)
    }
  }
}

// Removes the part of the first link that lies in the span. Returns it, and how many links are left
// of that one: up to two, with one on each side.
pub fn Links.cut_first(edit self, span: Span) -> (Link, Size)? {
  link = try @take_first_within(span)
  (before, after) = (link.within(0, span.from), link.within(span.to, link.span.to))
  if before is some(remnant) { @add(remnant) }
  if after is some(remnant) { @add(remnant) }
  part = link.within(span.from, span.to) else panic("the link is in the span")
  (part, Int(before is not none) + Int(after is not none))
}

fn Links.take_first_within(edit self, span: Span) -> Link? {
  match edit self {
    :empty => none
    :one(only) => {
      link = copy only
      _ = try link.within(span.from, span.to)
      self = :empty
      link
    }
    :many(by_end) => {
      var later = by_end.iter().greater_than(span.from)
      link = copy (try later.next()).value
      _ = try link.within(span.from, span.to)
      _ = by_end.remove(link.span.to)
      if by_end.is_empty() { self = :empty }
      link
    }
  }
}
