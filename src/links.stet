// Which of a block's bytes were copied in, and from where.
import sorted
import ./offsets { Offset, Span }

// Says that the byte at each offset in the span came from `offset + shift` in the source.
pub data Link { span: Span, source: Size, shift: Int }
  where span.from < span.to and -span.from <= shift <= (1 << 56) - span.to

// The place that one byte came from.
pub data Hop { source: Size, at: Offset }

pub spec fn Link.hop(self, at: Int) -> Hop? {
  if @span.has(at) { Hop { source: @source, at: at + @shift } } else { none }
}

pub spec fn ascends(links: [Link]) -> Bool {
  every j in 0..links.size {
    every i in 0..j { links[i].span.to <= links[j].span.from }
  }
}

// Returns where a byte came from, by the last of the links that has it.
pub spec fn hop_in(links: [Link], at: Int) -> Hop? {
  opaque

  claim if result is not none {
    any link in links { link.hop(at) == result }
  }

  claim if result is none {
    every link in links { not link.span.has(at) }
  }

  claim if ascends(links) {
    every link in links {
      if link.span.has(at) { link.hop(at) == result }
    }
  }

  last = links.last() else return none
  last.hop(at) else hop_in(links[..links.size - 1], at)
}

pub spec fn count_in(links: [Link], source: Int) -> Int {
  links.count(link => link.source == source)
}

// Returns the part of the link that lies between two offsets.
pub fn Link.within(self, from: Int, to: Int) -> Link? {
  claim every at in @span.from..@span.to {
    (from <= at < to) == (result is some(part) and part.span.from <= at < part.span.to)
  }

  claim if result is some(part) {
    part.source == @source
      and part.shift == @shift
      and @span.from <= part.span.from
      and part.span.to <= @span.to
  }

  (low, high) = (max(@span.from, from), min(@span.to, to))
  if low >= high { return none }
  Link { ..self, span: Span { from: low, to: high } }
}

// Returns the link for the same bytes, after they've been copied this much further on.
pub fn Link.moved(self, by: Int) -> Link {
  claim result.span.from == @span.from + by and result.span.to == @span.to + by
  claim result.source == @source and result.span.from + result.shift == @span.from + @shift

  Link {
    span: Span { from: @span.from + by, to: @span.to + by },
    source: @source,
    shift: @shift - by,
  }
}

// Returns where the bytes are in the source.
pub fn Link.origin(self) -> Span { Span { from: @span.from + @shift, to: @span.to + @shift } }

// Links that don't overlap. Most blocks have one or none, which needs no allocation.
pub type Links = empty | one(Link) | many(Box<ByEnd>)

// `room` is the most links that the map has held, since it keeps the memory for them.
type ByEnd { links: sorted.SortedMap<Int, Link> = sorted.SortedMap.new(), room: Int = 0 }
  claim @links.is_valid() and every entry in @links.entries() { entry.key == entry.value.span.to }
  claim every a in @links.entries() {
    every b in @links.entries() {
      if a.key < b.key { a.key <= b.value.span.from }
    }
  }

spec fn ByEnd.hop(self, at: Int) -> Hop? {
  opaque

  claim if result is not none {
    any entry in @links.entries() { entry.value.hop(at) == result }
  }

  claim every entry in @links.entries() {
    if entry.value.span.has(at) { entry.value.hop(at) == result }
  }

  (try @links.entries().first_where(entry => entry.value.span.has(at))).value.hop(at)
}

spec fn ByEnd.count_to(self, source: Int) -> Int {
  @links.entries().count(entry => entry.value.source == source)
}

// Returns where the byte at this offset came from.
pub spec fn Links.hop(self, at: Int) -> Hop? {
  claim if result is some(hop) { @count_to(hop.source) > 0 and 0 <= at < 1 << 56 }

  match self {
    :empty => none
    :one(link) => link.hop(at)
    :many(by_end) => by_end.hop(at)
  }
}

pub spec fn Links.count_to(self, source: Int) -> Int {
  claim result >= 0

  match self {
    :empty => 0
    :one(link) => Int(link.source == source)
    :many(by_end) => by_end.count_to(source)
  }
}

pub fn Links.size(self) -> Int {
  match self {
    :empty => 0
    :one(_) => 1
    :many(by_end) => by_end.links.size
  }
}

fn ByEnd.add(edit self, link: Link) {
  proved require every at: Size {
    if link.span.has(at) { @hop(at) is none }
  }

  claim @links.size == old @links.size + 1
  claim every at: Size { @hop(at) == (link.hop(at) else (old self).hop(at)) }
  claim every source: Size {
    @count_to(source) == (old self).count_to(source) + Int(link.source == source)
  }

  prove every entry in @links.entries() {
    entry.key <= link.span.from or link.span.to <= entry.value.span.from
  }

  _ = @links.put(link.span.to, link)
  @room = max(@room, @links.size)
}

pub fn Links.add(edit self, link: Link) {
  proved require every at: Size {
    if link.span.has(at) { @hop(at) is none }
  }

  claim @size() == (old self).size() + 1
  claim every at: Size { @hop(at) == (link.hop(at) else (old self).hop(at)) }
  claim every source: Size {
    @count_to(source) == (old self).count_to(source) + Int(link.source == source)
  }

  match edit self {
    :empty => self = :one(link)
    :one(first) => {
      var by_end = ByEnd {}
      by_end.add(first)
      by_end.add(link)
      self = :many(Box.of(by_end))
    }
    :many(by_end) => by_end.add(link)
  }
}

// Adds links whose bytes have been copied this much further on.
pub fn Links.add_all(edit self, links: [Link], by: Int) {
  proved require ascends(links)
  proved require every at: Size { @hop(at) is none or hop_in(links, at - by) is none }
  claim @size() == (old self).size() + links.size
  claim every at: Size { @hop(at) == (hop_in(links, at - by) else (old self).hop(at)) }
  claim every at: Size {
    if hop_in(links, at) is not none { 0 <= at + by < 1 << 56 }
  }

  claim every source: Size {
    @count_to(source) == (old self).count_to(source) + count_in(links, source)
  }

  for link in links { @add(link.moved(by)) }
}

// Lists the part of each link that lies in the span, in ascending order.
pub fn Links.list_within(self, span: Span, edit parts: List<Link>) {
  claim ascends(parts)
  claim every at: Size {
    hop_in(parts, at) == if span.has(at) { @hop(at) } else { none }
  }

  parts.clear()
  match self {
    :empty => {}
    :one(link) => if link.within(span.from, span.to) is some(part) { parts.push(part) }
    :many(by_end) => by_end.list_within(span, edit parts)
  }
}

fn ByEnd.list_within(self, span: Span, edit parts: List<Link>) {
  proved require parts.size == 0
  claim ascends(parts)
  claim every at: Size {
    hop_in(parts, at) == if span.has(at) { @hop(at) } else { none }
  }

  spec var done: Int = span.from
  for entry in @links.iter().greater_than(span.from) {
    invariant every at: Size {
      hop_in(parts, at) == if span.has(at) and at < done { @hop(at) } else { none }
    }

    invariant every later in _rest.entries() {
      later.key > done
        and @links.entries().has(later)
        and (parts.size == 0 or later.value.span.from >= done)
    }

    invariant every other in @links.entries() { other.key <= done or _rest.entries().has(other) }
    invariant every j in 0.._rest.entries().size {
      every i in 0..j { _rest.entries()[i].key < _rest.entries()[j].key }
    }

    parts.push(entry.value.within(span.from, span.to) else return)
    spec done = entry.key
  }
}

// Returns the whole of the first link that has a byte in the span.
pub fn Links.first_meeting(self, span: Span) -> Link? {
  claim if result is none {
    every at: Size {
      if span.has(at) { @hop(at) is none }
    }
  }

  claim if result is some(link) {
    every at: Size {
      if link.span.has(at) { @hop(at) == link.hop(at) }
    }
  }

  link = match self {
    :empty => return none
    :one(only) => only
    :many(by_end) => {
      var later = by_end.links.iter().greater_than(span.from)
      copy (try later.next()).value
    }
  }

  if link.within(span.from, span.to) is none { none } else { link }
}

// Returns the part of a link that lies in the span, if cutting it out would leave two pieces.
pub fn Links.middle(self, span: Span) -> Link? {
  claim if result is some(part) {
    part.span == span and every at: Size {
      if span.has(at) { @hop(at) == part.hop(at) }
    }
  }

  link = try @first_meeting(span)
  if link.span.from < span.from and span.to < link.span.to { Link { ..link, span } } else { none }
}

// Removes the part of the first link that lies in the span. Returns it, and how many links are left
// of that one: up to two, with one on each side.
pub fn Links.cut_first(edit self, span: Span) -> (Link, Size)? {
  claim if result is none {
    identical(self, old self) and every at: Size {
      if span.has(at) { @hop(at) is none }
    }
  }

  claim if result is some((part, remnants)) {
    span.from <= part.span.from
      and part.span.to <= span.to
      and remnants <= 2
      and (every at: Size {
        if span.from <= at < part.span.to {
          @hop(at) is none and (old self).hop(at) == part.hop(at)
        } else {
          @hop(at) == (old self).hop(at)
        }
      })
      and every source: Size {
        @count_to(source)
          == (old self).count_to(source) + if part.source == source { remnants - 1 } else { 0 }
      }
  }

  link = try @take_first_within(span)
  (before, after) = (link.within(0, span.from), link.within(span.to, link.span.to))
  if before is some(remnant) { @add(remnant) }
  if after is some(remnant) { @add(remnant) }
  part = link.within(span.from, span.to) else panic("the link is in the span")
  (part, Int(before is not none) + Int(after is not none))
}

fn Links.take_first_within(edit self, span: Span) -> Link? {
  claim if result is none {
    identical(self, old self) and every at: Size {
      if span.has(at) { @hop(at) is none }
    }
  }

  claim if result is some(link) {
    max(link.span.from, span.from) < min(link.span.to, span.to)
      and (every at: Size {
        if span.from <= at < link.span.from { @hop(at) is none }
      })
      and (every at: Size {
        if link.span.has(at) {
          @hop(at) is none and (old self).hop(at) == link.hop(at)
        } else {
          @hop(at) == (old self).hop(at)
        }
      })
      and every source: Size {
        @count_to(source) == (old self).count_to(source) - Int(link.source == source)
      }
  }

  match edit self {
    :empty => none
    :one(only) => {
      link = copy only
      _ = try link.within(span.from, span.to)
      self = :empty
      link
    }
    :many(by_end) => {
      link = try by_end.take_first_within(span)
      if by_end.links.is_empty() { self = :empty }
      link
    }
  }
}

fn ByEnd.take_first_within(edit self, span: Span) -> Link? {
  var later = @links.iter().greater_than(span.from)
  link = copy (try later.next()).value
  _ = try link.within(span.from, span.to)
  _ = @links.remove(link.span.to)

  // A copy of the map has no spare room.
  if 0 < 3 * @links.size < @room { self = ByEnd { links: copy @links, room: @links.size } }
  link
}
