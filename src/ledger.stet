// Every site, and the blocks whose use isn't final yet.
import ./flows { Flows, Place }
import ./offsets { Span }
import ./pool { Pool }
import ./runs { Use }
import ./site { Block, Site }

pub type Ledger {
  numbers: Map<List<u8>, Size> = Map(),
  pub readonly sites: List<Site> = [],
  blocks: Pool<Block> = Pool.new(),
  flows: Flows = Flows.new(),
}

pub spec fn Ledger.counts_as_read(self, place: Place) -> Bool {
  opaque
  place.is_read(@sites) or any other: Place { @flows.leads(place, other) and other.is_read(@sites) }
}

pub fn Ledger.new() -> Ledger { Ledger {} }

// Returns none if the name isn't UTF-8.
pub fn Ledger.site_number(edit self, name: [u8]) -> Size? {
  if @numbers.get(name) is some(number) { return number }
  number = @sites.size
  @sites.push(Site.new(try name.utf8()))
  @numbers[name] = number
  number
}

pub fn Ledger.site_name(self, slot: Size) -> Str { @sites[@blocks.at(slot).site].name }

// Starts a new history, and returns its slot.
pub fn Ledger.allocate(edit self, site: Size, size: Size) -> Size {
  @blocks.add(@sites[site].allocate(site, size))
}

pub fn Ledger.resize(edit self, slot: Size, size: Size) {
  edit block = @blocks.at(slot)
  @sites[block.site].resize(edit block, size)
}

pub fn Ledger.free(edit self, slot: Size) {
  edit block = @blocks.at(slot)
  @sites[block.site].free(edit block)
  @release(slot)
}

// Puts off judging a block, even if it's freed, because a copy of it may yet be read.
pub fn Ledger.hold(edit self, slot: Size) { @blocks.hold(slot) }

pub fn Ledger.release(edit self, slot: Size) {
  if @blocks.release(slot) {
    block = @blocks.at(slot)
    @sites[block.site].judge(block)
  }
}

// Records an access, whose offsets may lie outside the block, and returns the part that's inside.
pub fn Ledger.access(edit self, slot: Size, use: Use, from: Int, to: Int) -> Span {
  edit block = @blocks.at(slot)
  @sites[block.site].access(edit block, use, from, to)
}

// Records a read through a copy. The block may have shrunk or been freed since it was copied.
pub fn Ledger.mark_read(edit self, slot: Size, span: Span) {
  edit block = @blocks.at(slot)
  @sites[block.site].mark(edit block, :loaded, span)
}

// Records a copy, `distance` further on in another block, that won't be followed any more.
pub fn Ledger.summarize_copy(edit self, from: Size, span: Span, to: Size, distance: Int) {
  if @is_known_read(from, span) { return }
  @flows.add(@blocks.at(from).site, span, @blocks.at(to).site, distance)
  @blocks.at(from).has_lost_copy = true
}

// Returns true if `mark_read` would change nothing.
pub fn Ledger.is_known_read(self, slot: Size, span: Span) -> Bool {
  block = @blocks.at(slot)
  block.use is :loaded and @sites[block.site].has_read(span)
}

pub fn Ledger.into_sites(take self) -> List<Site> {
  claim result.size == (old @sites).size
    and every number, site in result { site.extends((old @sites)[number]) }
  claim every place: Place {
    if place.site < result.size and (old self).counts_as_read(place) { place.is_read(result) }
  }

  if @blocks.size() > 0 { panic("every block is judged before the sites are reported") }
  reads = @flows.reads(@sites)
  for number, assumed in reads {
    invariant @sites.size == (old @sites).size
      and every index, site in @sites { site.extends((old @sites)[index]) }
    invariant every place: Place {
      if not _rest.has(place.site) and reads.get(place.site) is some(set) and set.has(place.at) {
        place.is_read(@sites)
      }
    }

    @sites[number].assume_read(assumed)
  }

  take @sites
}
