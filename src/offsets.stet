// Sets of offsets within a block.

pub type Offset = Int where 0 <= it < 1 << 56

// The offsets from `from` up to, but not including, `to`.
pub data Span { from: Size, to: Size }

pub fn Span.size(self) -> Int { @to - @from }

pub spec fn Span.has(self, at: Int) -> Bool { @from <= at < @to }

// A tree of bitmaps, in which a part that's empty or full takes no memory. So the cost of a huge
// block depends on how finely it's used, and not on its size.
pub type OffsetSet { root: Node = :empty, root_bits: Int = leaf_bits }
  claim is_level(@root_bits) and @root.fits(@root_bits)

// A node covers a power of two of offsets. Its list may leave out empty items at the end.
type Node = empty | full | leaf(List<u64>) | branch(List<Node>)

const fanout_bits = 6
const fanout = 1 << fanout_bits
const leaf_bits = 6 + fanout_bits
const all_ones = u64.max_value()

pub spec fn OffsetSet.has(self, at: Size) -> Bool {
  opaque
  at < 1 << @root_bits and @root.has(@root_bits, at)
}

spec fn is_level(bits: Int) -> Bool { leaf_bits <= bits <= 60 and bits % fanout_bits == 0 }

spec fn Node.fits(self, bits: Int) -> Bool {
  match self {
    :empty | :full => true
    :leaf(words) => bits == leaf_bits and words.size <= fanout
    :branch(children) => bits > leaf_bits
      and children.size <= fanout
      and every child in children { child.fits(bits - fanout_bits) }
  }
}

spec fn Node.has(self, bits: Int, at: Int) -> Bool {
  match self {
    :empty => false
    :full => true
    :leaf(words) => leaf_has(words, at)
    :branch(children) => branch_has(children, bits - fanout_bits, at)
  }
}

spec fn branch_has(children: [Node], child_bits: Int, at: Int) -> Bool {
  if not is_level(child_bits) or at < 0 { return false }
  index = at >> child_bits
  index < children.size and children[index].has(child_bits, at - (index << child_bits))
}

spec fn leaf_has(words: [u64], at: Int) -> Bool {
  0 <= at < 64 * words.size and (words[at / 64] >> (at % 64)) & 1 == 1
}

pub fn OffsetSet.new() -> OffsetSet {
  claim every at: Size { not result.has(at) }

  OffsetSet {}
}

pub fn OffsetSet.add(edit self, span: Span) {
  require span.from < span.to
  claim every at: Size { @has(at) == ((old self).has(at) or span.has(at)) }

  while span.to > 1 << @root_bits {
    invariant every at: Size {
      (at < 1 << @root_bits and @root.has(@root_bits, at)) == (old self).has(at)
    }

    if @root is not :empty { @root = :branch([replace(edit @root, :empty)]) }
    @root_bits += fanout_bits
  }

  @root.add(@root_bits, span.from, span.to)
}

pub fn OffsetSet.add_all(edit self, other: OffsetSet) {
  claim every at: Size {
    @has(at) == ((old self).has(at) or (everything.has(at) and other.has(at)))
  }

  for span in other.spans() {
    invariant every at: Size {
      @has(at) == ((old self).has(at) or (at < _rest.from and other.has(at)))
    }

    @add(span)
  }
}

// Adds `size` offsets, starting at `from` and going back to 0 at `period`.
pub fn OffsetSet.add_wrapped(edit self, from: Size, size: Size, period: Size) {
  require from < period, size > 0
  claim every at: Size {
    if (old self).has(at) { @has(at) }
  }

  claim every step in 0..size { @has((from + step) % period) }

  (first, rest) = wrapped(from, size, period)
  @add(first)
  if rest is some(span) { @add(span) }
}

// Returns the part of those offsets that's before the period's end, and any that goes back to 0.
pub fn wrapped(from: Size, size: Size, period: Size) -> (Span, Span?) {
  require from < period

  to = from + min(size, period)
  rest = if to > period { Span { from: 0, to: to - period } } else { none }
  (Span { from, to: min(to, period) }, rest)
}

pub fn OffsetSet.has_all(self, span: Span) -> Bool {
  require span.from < span.to
  claim if result {
    every at in span.from..span.to { @has(at) }
  }

  span.to <= 1 << @root_bits and @root.has_all(@root_bits, span.from, span.to)
}

pub fn OffsetSet.is_empty(self) -> Bool {
  claim if result {
    every at: Size { not @has(at) }
  }

  @root is :empty
}

pub const everything = Span { from: 0, to: 1 << 56 }

// Returns a part of the set as spans in ascending order, no two of which touch.
pub fn OffsetSet.spans(self, within: Span = everything) -> Spans {
  Spans { set: self, from: within.from, to: within.to }
}

pub type Spans { pub readonly set: read OffsetSet, pub readonly from: Size, pub readonly to: Size }

pub Spans is Iterator {
  fn next(edit self) -> Span? {
    claim identical(@set, old @set) and @to == old @to and @from >= old @from
    claim if result is some(span) {
      old @from <= span.from < span.to and span.to == @from and @from <= @to
    } else {
      @from >= @to
    }

    claim every at in old @from..@from { @set.has(at) == (result is some(span) and span.has(at)) }

    @skip(false)
    from = @from
    @skip(true)
    if from < @from { Span { from, to: @from } } else { none }
  }
}

// Moves past the offsets that are in the set, or past those that aren't.
fn Spans.skip(edit self, is_in: Bool) {
  claim identical(@set, old @set) and @to == old @to and old @from <= @from <= max(old @from, @to)
  claim every at in old @from..@from { @set.has(at) == is_in }
  claim @from >= @to or @set.has(@from) != is_in

  while @from < @to {
    invariant every at in old @from..@from { @set.has(at) == is_in }

    stretch = @set.stretch_at(@from)
    word = if is_in { stretch.word } else { ~stretch.word }
    @from = min(end_of_ones(word, @from, stretch.to), @to)
    if @from < stretch.to { return }
  }
}

// The offsets from some point up to `to`, each of which is in the set if its bit in the word is.
// The word is all ones or all zeros, unless `to` is the next multiple of 64.
pub data Stretch { word: u64, to: Int }

pub spec fn Stretch.is_for(self, offset: Int) -> Bool {
  offset < @to and @to % 64 == 0 and (@word == 0 or @word == all_ones or @to <= offset + 64)
}

pub fn OffsetSet.stretch_at(self, offset: Size) -> Stretch {
  claim result.is_for(offset)
  claim every at: Size {
    if offset <= at < result.to { @has(at) == has_bit(result.word, at) }
  }

  if offset >= 1 << @root_bits { return Stretch { word: 0, to: 1 << 60 } }
  @root.stretch_at(@root_bits, offset)
}

pub fn has_bit(word: u64, offset: Size) -> Bool { (word >> (offset % 64)) & 1 == 1 }

// Returns the first offset, from `from` up to `to`, whose bit in a stretch's word isn't set.
pub fn end_of_ones(word: u64, from: Size, to: Int) -> Int {
  proved require Stretch { word, to }.is_for(from)
  claim from <= result <= to and (result == to or (word >> (result % 64)) & 1 == 0)
  claim every at: Size {
    if from <= at < result { has_bit(word, at) }
  }

  zeros = ~word >> (from % 64)
  if zeros == 0 { to } else { from + zeros.trailing_zeros() }
}

// Returns a word in which just the bits from `from` up to `to` are set.
fn mask(from: Int, to: Int) -> u64 {
  require 0 <= from < to <= 64
  claim every bit in 0..64 { ((result >> bit) & 1 == 1) == (from <= bit < to) }

  (all_ones <<% from) & (all_ones >> (64 - to))
}

// Returns the bits of the word with this index that lie between two offsets.
fn word_mask(index: Int, from: Int, to: Int) -> u64 {
  claim every bit in 0..64 {
    ((result >> bit) & 1 == 1) == (from <= 64 * index + bit < to)
  }

  mask(max(from - 64 * index, 0), min(to - 64 * index, 64))
}

fn Node.add(edit self, bits: Int, from: Int, to: Int) {
  proved require is_level(bits) and @fits(bits) and 0 <= from < to <= 1 << bits
  claim @fits(bits)
  claim every at in 0..1 << bits {
    @has(bits, at) == ((old self).has(bits, at) or from <= at < to)
  }

  if self is :full { return }
  if to - from == 1 << bits {
    self = :full
    return
  }

  if self is :empty {
    self = if bits == leaf_bits { :leaf([]) } else { :branch([]) }
  }

  is_full = match edit self {
    :leaf(words) => add_to_leaf(edit words, from, to)
    :branch(children) => add_to_branch(edit children, bits - fanout_bits, from, to)
    :empty | :full => panic("both cases were handled above")
  }

  if is_full { self = :full }
}

// Returns true if this has filled the leaf.
fn add_to_leaf(edit words: List<u64>, from: Int, to: Int) -> Bool {
  proved require words.size <= fanout and 0 <= from < to <= 1 << leaf_bits
  claim words.size <= fanout
  claim every at in 0..1 << leaf_bits {
    leaf_has(words, at) == (leaf_has(old words, at) or from <= at < to)
  }

  claim if result {
    every at in 0..1 << leaf_bits { leaf_has(words, at) }
  }

  last = (to - 1) >> 6

  // A list's room doubles, so from any other size a leaf could take more than a bit for each
  // offset.
  if last >= words.size { words.grow_to(1 << u64(last).bit_width(), 0) }
  var has_filled_word = false
  for index in (from >> 6)..last + 1 {
    invariant every at in 0..1 << leaf_bits {
      leaf_has(words, at) == (leaf_has(old words, at) or (from <= at < to and at < 64 * index))
    }

    word = words[index] | word_mask(index, from, to)
    if word == all_ones and word != words[index] { has_filled_word = true }
    words[index] = word
  }

  has_filled_word and words.size == fanout and words.all(word => word == all_ones)
}

// Returns true if this has filled the branch.
fn add_to_branch(edit children: List<Node>, child_bits: Int, from: Int, to: Int) -> Bool {
  proved require is_level(child_bits) and 0 <= from < to <= fanout << child_bits
  proved require children.size <= fanout and every child in children { child.fits(child_bits) }
  claim children.size <= fanout and every child in children { child.fits(child_bits) }
  claim every at in 0..fanout << child_bits {
    branch_has(children, child_bits, at)
      == (branch_has(old children, child_bits, at) or from <= at < to)
  }

  claim if result {
    every at in 0..fanout << child_bits { branch_has(children, child_bits, at) }
  }

  last = (to - 1) >> child_bits
  children.grow_to(last + 1, :empty)
  var has_filled_child = false
  for index in (from >> child_bits)..last + 1 {
    invariant every at in 0..fanout << child_bits {
      branch_has(children, child_bits, at)
        == (branch_has(old children, child_bits, at)
          or (from <= at < to and at >> child_bits < index))
    }

    edit child = children[index]
    if child is :full { continue }
    base = index << child_bits
    child.add(child_bits, max(from - base, 0), min(to - base, 1 << child_bits))
    if child is :full { has_filled_child = true }
  }

  has_filled_child and children.size == fanout and children.all(child => child is :full)
}

fn Node.has_all(self, bits: Int, from: Int, to: Int) -> Bool {
  proved require is_level(bits) and @fits(bits) and 0 <= from < to <= 1 << bits
  claim if result {
    every at in from..to { @has(bits, at) }
  }

  match self {
    :empty => return false
    :full => {}
    :leaf(words) => for index in (from >> 6)..((to - 1) >> 6) + 1 {
      invariant every at in from..min(to, 64 * index) { leaf_has(words, at) }

      if index >= words.size or word_mask(index, from, to) & ~words[index] != 0 { return false }
    }
    :branch(children) => {
      child_bits = bits - fanout_bits
      for index in (from >> child_bits)..((to - 1) >> child_bits) + 1 {
        invariant every at in from..to {
          if at >> child_bits < index { branch_has(children, child_bits, at) }
        }

        child = children.get(index) else return false
        base = index << child_bits
        if not child.has_all(child_bits, max(from - base, 0), min(to - base, 1 << child_bits)) {
          return false
        }
      }
    }
  }

  true
}

fn Node.stretch_at(self, bits: Int, offset: Int) -> Stretch {
  proved require is_level(bits) and @fits(bits) and 0 <= offset < 1 << bits
  claim result.is_for(offset) and result.to <= 1 << bits
  claim every at in offset..result.to { @has(bits, at) == ((result.word >> (at % 64)) & 1 == 1) }

  nothing = Stretch { word: 0, to: 1 << bits }
  match self {
    :empty => nothing
    :full => Stretch { word: all_ones, to: 1 << bits }
    :leaf(words) => {
      index = offset >> 6
      Stretch { word: words.get(index) else return nothing, to: 64 * (index + 1) }
    }
    :branch(children) => {
      child_bits = bits - fanout_bits
      index = offset >> child_bits
      child = children.get(index) else return nothing
      base = index << child_bits
      inner = child.stretch_at(child_bits, offset - base)
      Stretch { word: inner.word, to: base + inner.to }
    }
  }
}

// Adds a span to the end of a list, or lengthens the last one if they touch.
pub fn push_joined(edit spans: List<Span>, span: Span) {
  if edit spans.last() is some(last) and last.to == span.from {
    last.to = span.to
  } else {
    spans.push(span)
  }
}
