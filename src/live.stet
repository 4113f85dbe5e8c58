// Finds the live block behind an address.
import sorted
import ./trace { Region }

// Where a live block is, and which slot holds its history.
pub data Placed { region: Region, slot: Size }

// Returns the last address that the block occupies. An empty block occupies one, so that it can be
// told from the others when it's freed.
fn Placed.last(self) -> u64 { @region.start + u64(max(@region.size, 1) - 1) }

fn Placed.has(self, address: u64) -> Bool { @region.start <= address <= @last() }

const page_bits = 10
const max_small_size = 4096

fn page_of(address: u64) -> u64 { address >> page_bits }

// No two of the blocks overlap. Most are small, and one hash lookup finds those. The few large ones
// are kept in order, so that their cost doesn't depend on their size.
pub type LiveBlocks {
  pub readonly size: Size = 0,
  // The small blocks that occupy any of a page, in ascending order. No list is empty.
  pages: Map<u64, List<Placed>> = Map(),
  page_order: sorted.SortedSet<u64> = sorted.SortedSet.new(),
  large_by_last: sorted.SortedMap<u64, Placed> = sorted.SortedMap.new(),
  // The block that was last added or found, since accesses come in bursts.
  recent: Placed? = none,
}

pub fn LiveBlocks.new() -> LiveBlocks { LiveBlocks {} }

pub fn LiveBlocks.all(self) -> List<Placed> {
  var blocks = @large_by_last.values()
  for page, small in @pages {
    for block in small {
      if page_of(block.region.start) == page { blocks.push(block) }
    }
  }

  blocks
}

pub fn LiveBlocks.find(edit self, address: u64) -> Placed? { @first_within(address, address) }

// Returns the lowest block that occupies any address from `first` to `last`.
pub fn LiveBlocks.first_within(edit self, first: u64, last: u64) -> Placed? {
  if @recent is some(block) and block.has(first) { return block }
  var found = @first_small(first, last)
  if not (found is some(small) and small.region.start <= first) {
    found = @first_large(first, found?.region.start else last) else found
  }

  @recent = try found
  found
}

fn LiveBlocks.first_small(self, first: u64, last: u64) -> Placed? {
  block = @first_in_page(page_of(first), first) else {
    if page_of(first) == page_of(last) { return none }
    var later = @page_order.iter().greater_than(page_of(first))
    block = try @first_in_page(try later.next(), first)
    return if block.region.start <= last { block } else { none }
  }

  if block.region.start <= last { block } else { none }
}

// Returns the page's first block that isn't wholly below the address.
fn LiveBlocks.first_in_page(self, page: u64, address: u64) -> Placed? {
  blocks = try @pages.get(page)
  copy try blocks.get(position(blocks, address))
}

fn position(blocks: [Placed], address: u64) -> Int {
  blocks.partition_point(block => block.last() < address)
}

fn LiveBlocks.first_large(self, first: u64, last: u64) -> Placed? {
  // Most addresses that are in no block are on the stack, which is above them all.
  if (try @large_by_last.last()).key < first { return none }
  var later = @large_by_last.iter().at_least(first)
  block = (try later.next()).value
  if block.region.start <= last { block } else { none }
}

// Adds the block, unless a live one is in its way. In that case, returns the one that's in the way.
pub fn LiveBlocks.add(edit self, block: Placed) -> Placed? {
  if @first_within(block.region.start, block.last()) is some(other) { return other }
  @size += 1
  @recent = block
  if block.region.size > max_small_size {
    _ = @large_by_last.put(block.last(), block)
    return none
  }

  for page in page_of(block.region.start)..=page_of(block.last()) {
    edit blocks = @pages.get_or_insert(page, [])
    if blocks.is_empty() { _ = @page_order.add(page) }
    blocks.insert(position(blocks, block.region.start), block)
  }

  none
}

// The block must be live.
pub fn LiveBlocks.remove(edit self, block: Placed) {
  @size -= 1
  @recent = none
  if block.region.size > max_small_size {
    _ = @large_by_last.remove(block.last()) else panic("only a live block is removed")
    return
  }

  for page in page_of(block.region.start)..=page_of(block.last()) {
    edit blocks = @pages[page]
    blocks.remove(position(blocks, block.region.start))
    if blocks.is_empty() {
      @pages.swap_remove(page)
      _ = @page_order.remove(page)
    }
  }
}
