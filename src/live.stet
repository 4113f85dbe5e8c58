// Finds the live block behind an address.
import sorted
import ./trace { Region }

// Where a live block is, and which slot holds its history.
pub data Placed { region: Region, slot: Size }

// Returns the last address that the block occupies. An empty block occupies one, so that it can be
// told from the others when it's freed.
fn Placed.last(self) -> u64 { @region.start + u64(max(@region.size, 1) - 1) }

// No two of the blocks overlap.
pub type LiveBlocks { by_last: sorted.SortedMap<u64, Placed> }

pub fn LiveBlocks.new() -> LiveBlocks { LiveBlocks { by_last: sorted.SortedMap.new() } }

pub fn LiveBlocks.size(self) -> Size { @by_last.size }

pub fn LiveBlocks.all(self) -> List<Placed> { @by_last.values() }

// Returns the lowest block that occupies any address from `first` to `last`.
pub fn LiveBlocks.first_within(self, first: u64, last: u64) -> Placed? {
  var later = @by_last.iter().at_least(first)
  block = (try later.next()).value
  if block.region.start <= last { block } else { none }
}

pub fn LiveBlocks.find(self, address: u64) -> Placed? { @first_within(address, address) }

// Adds the block, unless a live one is in its way. In that case, returns the one that's in the way.
pub fn LiveBlocks.add(edit self, block: Placed) -> Placed? {
  if @first_within(block.region.start, block.last()) is some(other) { return other }
  _ = @by_last.put(block.last(), block)
  none
}

pub fn LiveBlocks.remove(edit self, block: Placed) {
  _ = @by_last.remove(block.last()) else panic("only a live block is removed")
}
