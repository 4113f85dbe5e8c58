// Finds the live block behind an address.
import sorted
import ./trace { Region }

// Where a live block is, and which slot holds its history.
pub data Placed { region: Region, slot: Size }

// Returns the last address that the block occupies. An empty block occupies one, so that it can be
// told from the others when it's freed.
pub fn Placed.last(self) -> u64 { @region.start + u64(max(@region.size, 1) - 1) }

fn Placed.has(self, address: u64) -> Bool { @region.start <= address <= @last() }

pub spec fn Placed.meets(self, first: Int, last: Int) -> Bool {
  @region.start <= last and first <= @last()
}

// An empty region counts as one address here too.
pub spec fn Placed.is_in_the_way(self, region: Region) -> Bool {
  @meets(region.start, region.start + max(region.size, 1) - 1)
}

pub spec fn Placed.has_bytes(self, from: Int, to: Int) -> Bool {
  max(@region.start, from) < min(@region.end(), to)
}

pub spec fn Placed.overlaps(self, region: Region) -> Bool { @has_bytes(region.start, region.end()) }

// True if `found` is the lowest of the blocks that occupy any of these addresses, or else there's
// none.
pub spec fn is_first_within(
  found: Placed?,
  blocks: SpecSet<Placed>,
  first: Int,
  last: Int,
) -> Bool {
  (if found is some(block) { blocks.has(block) and block.meets(first, last) })
    and every other: Placed {
      if blocks.has(other) and other.meets(first, last) {
        found is some(block) and block.region.start <= other.region.start
      }
    }
}

const page_bits = 10
const max_small_size = 4096

fn page_of(address: u64) -> u64 { address >> page_bits }

spec fn Placed.is_small(self) -> Bool { @region.size <= max_small_size }

spec fn Placed.is_in(self, page: Int) -> Bool {
  @is_small() and page_of(@region.start) <= page <= page_of(@last())
}

spec fn ascends(blocks: [Placed]) -> Bool {
  every j in 0..blocks.size {
    every i in 0..j { blocks[i].last() < blocks[j].region.start }
  }
}

fn position(blocks: [Placed], address: u64) -> Int {
  proved require ascends(blocks)
  claim 0 <= result <= blocks.size
  claim every i in 0..blocks.size { (blocks[i].last() < address) == (i < result) }

  blocks.partition_point(block => block.last() < address)
}

// A list of blocks for each page that has any, and those pages in order.
type Pages {
  lists: Map<u64, List<Placed>> = Map(),
  order: sorted.SortedMap<u64, ()> = sorted.SortedMap.new(),
}
  claim every _, blocks in @lists { blocks.size > 0 and ascends(blocks) }
  claim @order.is_valid() and every page: u64 { @order.has(page) == @lists.has(page) }

spec fn Pages.has(self, page: u64, block: Placed) -> Bool {
  @lists.get(page) is some(blocks) and blocks.has(block)
}

// Returns the page's first block that isn't wholly below the address.
fn Pages.first_in(self, page: u64, address: u64) -> Placed? {
  claim if result is some(block) { @has(page, block) and address <= block.last() }
  claim every other: Placed {
    if @has(page, other) and address <= other.last() {
      result is some(block) and block.region.start <= other.region.start
    }
  }

  blocks = try @lists.get(page)
  copy try blocks.get(position(blocks, address))
}

// Returns the next page that has a block, and the first of them.
fn Pages.first_after(self, page: u64) -> (u64, Placed)? {
  claim if result is some((next, block)) { page < next and @has(next, block) }
  claim every later: u64, other: Placed {
    if page < later and @has(later, other) {
      result is some((next, block))
        and (next < later or (next == later and block.region.start <= other.region.start))
    }
  }

  var later = @order.iter().greater_than(page)
  next = (try later.next()).key
  (next, @lists[next][0])
}

fn Pages.add(edit self, page: u64, block: Placed) {
  proved require every other: Placed {
    if @has(page, other) { not other.meets(block.region.start, block.last()) }
  }

  claim every at: u64, other: Placed {
    @has(at, other) == ((old self).has(at, other) or (at == page and other == block))
  }

  edit blocks = @lists.get_or_insert(page, [])
  if blocks.is_empty() { _ = @order.put(page, ()) }
  blocks.insert(position(blocks, block.region.start), block)
}

fn Pages.remove(edit self, page: u64, block: Placed) {
  proved require @has(page, block)
  claim every at: u64, other: Placed {
    @has(at, other) == ((old self).has(at, other) and not (at == page and other == block))
  }

  edit blocks = @lists[page]
  blocks.remove(position(blocks, block.region.start))
  if blocks.is_empty() {
    @lists.swap_remove(page)
    _ = @order.remove(page)
  }
}

// Most blocks are small, and one hash lookup finds those. The few large ones
// are kept in order, so that their cost doesn't depend on their size.
pub type LiveBlocks {
  pub readonly size: Size = 0,
  pages: Pages = Pages {},
  large_by_last: sorted.SortedMap<u64, Placed> = sorted.SortedMap.new(),
  // The block that was last added or found, since accesses come in bursts.
  recent: Placed? = none,
  // Every block that has been added and not removed.
  pub readonly blocks: ProofOnly<SpecSet<Placed>> = proof_only(SpecSet<Placed>()),
}
  // No address has two blocks.
  claim every a: Placed, b: Placed {
    if @blocks.has(a) and @blocks.has(b) and a.meets(b.region.start, b.last()) { a == b }
  }
  // Each index has the blocks that it should, and no others.
  claim if @recent is some(block) { @blocks.has(block) }
  claim every page: u64, block: Placed {
    @pages.has(page, block) == (@blocks.has(block) and block.is_in(page))
  }
  claim @large_by_last.is_valid()
  claim every entry in @large_by_last.entries() {
    @blocks.has(entry.value) and not entry.value.is_small() and entry.key == entry.value.last()
  }
  claim every block: Placed {
    if @blocks.has(block) and not block.is_small() { @large_by_last.get(block.last()) == block }
  }

pub fn LiveBlocks.new() -> LiveBlocks {
  claim every block: Placed { not result.blocks.has(block) }

  LiveBlocks {}
}

pub fn LiveBlocks.all(self) -> List<Placed> {
  var blocks = @large_by_last.values()
  for page, small in @pages.lists {
    for block in small {
      if page_of(block.region.start) == page { blocks.push(block) }
    }
  }

  blocks
}

pub fn LiveBlocks.find(edit self, address: u64) -> Placed? {
  claim is_first_within(result, @blocks, address, address) and identical(@blocks, old @blocks)

  @first_within(address, address)
}

// Returns the lowest block that occupies any address from `first` to `last`.
pub fn LiveBlocks.first_within(edit self, first: u64, last: u64) -> Placed? {
  proved require first <= last
  claim is_first_within(result, @blocks, first, last) and identical(@blocks, old @blocks)

  if @recent is some(block) and block.has(first) { return block }
  var found = @first_small(first, last)
  if not (found is some(small) and small.region.start <= first) {
    found = @first_large(first, found?.region.start else last) else found
  }

  @recent = try found
  found
}

// Returns the lowest block that has a byte from `from` up to `to`, so it passes over empty ones.
pub fn LiveBlocks.first_overlapping(edit self, from: u64, to: u64) -> Placed? {
  claim identical(@blocks, old @blocks)
  claim if result is some(block) { @blocks.has(block) and block.has_bytes(from, to) }
  claim every other: Placed {
    if @blocks.has(other) and other.has_bytes(from, to) {
      result is some(block) and block.region.start <= other.region.start
    }
  }

  var next = from
  while next < to {
    invariant from <= next and identical(@blocks, old @blocks)
    invariant every other: Placed {
      if @blocks.has(other) and other.has_bytes(from, to) { other.has_bytes(next, to) }
    }

    block = try @first_within(next, to - 1)
    if block.region.size > 0 { return block }
    next = block.region.start + 1
  }

  none
}

fn LiveBlocks.first_small(self, first: u64, last: u64) -> Placed? {
  proved require first <= last
  claim if result is some(block) { @blocks.has(block) and block.meets(first, last) }
  claim every other: Placed {
    if @blocks.has(other) and other.is_small() and other.meets(first, last) {
      result is some(block) and block.region.start <= other.region.start
    }
  }

  // A block that reaches `first` is listed in that page, or else starts in a later one.
  prove every other: Placed {
    if @blocks.has(other) and other.is_small() and first <= other.last() {
      @pages.has(max(page_of(first), page_of(other.region.start)), other)
    }
  }

  block = @pages.first_in(page_of(first), first) else {
    if page_of(first) == page_of(last) { return none }
    (_, block) = try @pages.first_after(page_of(first))
    return if block.region.start <= last { block } else { none }
  }

  if block.region.start <= last { block } else { none }
}

fn LiveBlocks.first_large(self, first: u64, last: u64) -> Placed? {
  claim if result is some(block) { @blocks.has(block) and block.meets(first, last) }
  claim every other: Placed {
    if @blocks.has(other) and not other.is_small() and other.meets(first, last) {
      result is some(block) and block.region.start <= other.region.start
    }
  }

  // Most addresses that are in no block are on the stack, which is above them all.
  if (try @large_by_last.last()).key < first { return none }
  var later = @large_by_last.iter().at_least(first)
  block = (try later.next()).value
  if block.region.start <= last { block } else { none }
}

// Adds the block, unless a live one is in its way. In that case, returns the one that's in the way.
pub fn LiveBlocks.add(edit self, block: Placed) -> Placed? {
  claim is_first_within(result, old @blocks, block.region.start, block.last())
  claim every other: Placed {
    @blocks.has(other) == ((old @blocks).has(other) or (result is none and other == block))
  }

  if @first_within(block.region.start, block.last()) is some(other) { return other }
  @size += 1
  @recent = block
  @blocks = proof_only(@blocks.with_key(block))
  if block.region.size > max_small_size {
    _ = @large_by_last.put(block.last(), block)
    return none
  }

  for page in page_of(block.region.start)..page_of(block.last()) + 1 {
    invariant every at: u64, other: Placed {
      @pages.has(at, other)
        == ((old @pages).has(at, other) or (other == block and block.is_in(at) and at < page))
    }

    @pages.add(page, block)
  }

  none
}

pub fn LiveBlocks.remove(edit self, block: Placed) {
  proved require @blocks.has(block)
  claim every other: Placed {
    @blocks.has(other) == ((old @blocks).has(other) and other != block)
  }

  @size -= 1
  @recent = none
  @blocks = proof_only(@blocks.without(block))
  if block.region.size > max_small_size {
    _ = @large_by_last.remove(block.last()) else panic("only a live block is removed")
    return
  }

  for page in page_of(block.region.start)..page_of(block.last()) + 1 {
    invariant every at: u64, other: Placed {
      @pages.has(at, other) == ((old @pages).has(at, other) and not (other == block and at < page))
    }

    @pages.remove(page, block)
  }
}
