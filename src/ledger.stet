// Every site, and the blocks whose use isn't final yet.
import ./offsets { Span }
import ./pool { Pool }
import ./site { Block, Site, Use }

pub type Ledger {
  numbers: Map<List<u8>, Size> = Map(),
  sites: List<Site> = [],
  blocks: Pool<Block> = Pool.new(),
}

pub fn Ledger.new() -> Ledger { Ledger {} }

// Returns none if the name isn't UTF-8.
pub fn Ledger.site_number(edit self, name: [u8]) -> Size? {
  if @numbers.get(name) is some(number) { return number }
  number = @sites.size
  @sites.push(Site.new(try name.utf8()))
  @numbers[name] = number
  number
}

pub fn Ledger.site_name(self, slot: Size) -> Str { @sites[@blocks.at(slot).site].name }

// Starts a new history, and returns its slot.
pub fn Ledger.allocate(edit self, site: Size, size: Size) -> Size {
  @blocks.add(@sites[site].allocate(site, size))
}

pub fn Ledger.resize(edit self, slot: Size, size: Size) {
  edit block = @blocks.at(slot)
  @sites[block.site].resize(edit block, size)
}

pub fn Ledger.free(edit self, slot: Size) {
  edit block = @blocks.at(slot)
  @sites[block.site].free(edit block)
  @release(slot)
}

fn Ledger.release(edit self, slot: Size) {
  if @blocks.release(slot) {
    block = @blocks.at(slot)
    @sites[block.site].judge(block)
  }
}

// Records an access, whose offsets may lie outside the block, and returns the part that's inside.
pub fn Ledger.access(edit self, slot: Size, use: Use, from: Int, to: Int) -> Span {
  edit block = @blocks.at(slot)
  @sites[block.site].access(edit block, use, from, to)
}

pub fn Ledger.into_sites(take self) -> List<Site> {
  if @blocks.size() > 0 { panic("every block is judged before the sites are reported") }
  take @sites
}
