// Every site, and the blocks whose use isn't final yet.
part proofs/ledger

import ./flows { Flows, Place }
import ./footprint { Footprint }
import ./offsets { Offset, Span }
import ./pool { Pool }
import ./profile { Use }
import ./site { Block, Site, need_for }
import ./trace { Position }

// The size to try for each site that has one, by its name.
pub type TriedSizes = Map<List<u8>, Size>

pub type Ledger {
  tried_sizes: TriedSizes,
  numbers: Map<List<u8>, Size> = Map(),
  pub readonly sites: List<Site> = [],
  pub readonly blocks: Pool<Block> = Pool.new(),
  // The heap is measured only if a size is tried, since nothing else reports it.
  pub readonly footprint: Footprint?,
  flows: Flows = Flows.new(),
}
  claim every slot: Size {
    @pins(slot) >= 0
      and if @block(slot) is some(block) {
        block.site < @sites.size and 0 <= block.need <= @sites[block.site].need
      }
  }
  // Each name has one site.
  claim every name, number in @numbers {
    number < @sites.size and @sites[number].name.bytes == name
  }
  claim every number, site in @sites { @numbers.get(site.name.bytes) == number }
  claim every method except [into_sites] { @extends(old self) }

pub spec fn Ledger.block(self, slot: Size) -> Block? { @blocks.entries.get(slot)?.value }

// Returns how many of a slot's holds are for copies, and not for its block being live.
pub spec fn Ledger.pins(self, slot: Size) -> Int {
  @blocks.holds(slot) - Int(@block(slot)?.is_live else false)
}

pub spec fn Ledger.place(self, slot: Size, at: Offset) -> Place {
  Place { site: @block(slot)?.site else 0, at }
}

// True if this ledger has all the accesses and summarized copies that the earlier one has.
pub spec fn Ledger.extends(self, earlier: Ledger) -> Bool {
  opaque
  @sites.size >= earlier.sites.size
    and (every number, site in earlier.sites { @sites[number].extends(site) })
    and every from: Place, to: Place {
      if earlier.flows.leads(from, to) { @flows.leads(from, to) }
    }
}

pub spec fn Ledger.keeps_block(self, earlier: Ledger, slot: Size) -> Bool {
  was = earlier.block(slot) else return @block(slot) is none
  @block(slot) is some(now) and now.is_left_as(was)
}

pub spec fn Ledger.keeps_blocks(self, earlier: Ledger) -> Bool {
  every slot: Size { @keeps_block(earlier, slot) }
}

pub spec fn Ledger.keeps_blocks_but(self, earlier: Ledger, changed: Size) -> Bool {
  every slot: Size { slot == changed or @keeps_block(earlier, slot) }
}

pub spec fn Ledger.keeps_pins(self, earlier: Ledger) -> Bool {
  every slot: Size { @pins(slot) == earlier.pins(slot) }
}

// True if the place will be reported as read, if the trace ends with this ledger.
pub spec fn Ledger.counts_as_read(self, place: Place) -> Bool {
  opaque
  place.is_read(@sites) or any other: Place { @flows.leads(place, other) and other.is_read(@sites) }
}

pub fn Ledger.new(take tried_sizes: TriedSizes) -> Ledger {
  Ledger { footprint: if tried_sizes.is_empty() { none } else { Footprint.new() }, tried_sizes }
}

// Returns none if the name isn't UTF-8.
pub fn Ledger.site_number(edit self, name: [u8]) -> Size? {
  claim (result is not none) == is_utf8(name)
  claim if result is some(number) { number < @sites.size and @sites[number].name.bytes == name }

  if @numbers.get(name) is some(number) { return number }
  number = @sites.size
  @sites.push(Site.new(try name.utf8(), @tried_sizes.get(name)))
  @numbers[name] = number
  number
}

pub fn Ledger.site_name(self, slot: Size) -> Str { @sites[@blocks.at(slot).site].name }

// Starts a new history, and returns its slot.
pub fn Ledger.allocate(edit self, site: Size, size: Size) -> Size {
  // The slot isn't that of any block that's live, or that a copy leads to.
  claim (old self).pins(result) == 0 and (old self).block(result)?.is_live != true
  claim @block(result) is some(block)
    and block.site == site
    and block.is_live
    and block.size.now == size
    and block.use is :untouched
    and block.need == 0
  claim @keeps_blocks_but(old self, result) and @keeps_pins(old self)

  if edit @footprint is some(heap) { heap.resize(0, size, @sites[site].tried_size()) }
  @blocks.add(@sites[site].allocate(site, size))
}

pub fn Ledger.resize(edit self, slot: Size, size: Size) {
  claim @block(slot) is some(now)
    and (old self).block(slot) is some(was)
    and now.size.now == size
    and now.site == was.site
    and now.is_live == was.is_live
    and now.need == was.need
  claim @keeps_blocks_but(old self, slot) and @keeps_pins(old self)

  edit block = @blocks.at(slot)
  if edit @footprint is some(heap) {
    heap.resize(block.size.now, size, @sites[block.site].tried_size())
  }

  @sites[block.site].resize(edit block, size)
}

pub fn Ledger.free(edit self, slot: Size) {
  claim @block(slot) is some(now)
    and (old self).block(slot) is some(was)
    and now.site == was.site
    and not now.is_live
    and now.need == was.need
  claim @keeps_blocks_but(old self, slot) and @keeps_pins(old self)

  edit block = @blocks.at(slot)
  if not block.is_live { panic("a block is freed only once") }
  if edit @footprint is some(heap) {
    heap.resize(block.size.now, 0, @sites[block.site].tried_size())
  }

  @sites[block.site].free(edit block)
  @release(slot)
}

// Puts off judging a block, even if it's freed, because a copy of it may yet be read.
pub fn Ledger.hold(edit self, slot: Size) {
  claim @keeps_blocks(old self)
    and every other: Size { @pins(other) == (old self).pins(other) + Int(other == slot) }

  @blocks.hold(slot)
}

pub fn Ledger.release(edit self, slot: Size) {
  proved require @pins(slot) > 0
  claim @keeps_blocks(old self)
    and every other: Size { @pins(other) == (old self).pins(other) - Int(other == slot) }

  if @blocks.release(slot) {
    block = @blocks.at(slot)
    @sites[block.site].judge(block)
  }
}

// True if the block's site needs this much or more, and has the access's use at each offset of the
// block that it covers.
pub spec fn Ledger.has_recorded(self, slot: Size, use: Use, from: Int, to: Int, need: Int) -> Bool {
  @block(slot) is some(block)
    and @sites.get(block.site) is some(site)
    and site.need >= need
    and every at: Offset {
      if from <= at < min(to, block.size.now) { use.is_at_most(site.profile.use_at(at)) }
    }
}

// Records an access, whose offsets may lie outside the block, and returns the part that's inside.
// If it needs room, the block needs a size of `to` or more.
pub fn Ledger.access(
  edit self,
  slot: Size,
  use: Use,
  from: Int,
  to: Int,
  needs_room: Bool,
  position: Position,
) -> Span {
  claim @keeps_blocks_but(old self, slot) and @keeps_pins(old self)
  claim @block(slot) is some(now)
    and (old self).block(slot) is some(was)
    and now.site == was.site
    and now.is_live == was.is_live
    and now.size.now == was.size.now
    and now.need == max(was.need, need_for(to, needs_room))
    and result.from == max(from, 0)
    and result.to == min(to, was.size.now)
    and result.from < result.to
  claim @has_recorded(slot, use, from, to, need_for(to, needs_room))

  edit block = @blocks.at(slot)
  @sites[block.site].access(edit block, use, from, to, needs_room, position)
}

pub spec fn Ledger.has_read(self, slot: Size, span: Span) -> Bool {
  every at: Offset {
    if span.has(at) { @place(slot, at).is_read(@sites) }
  }
}

// Records a read through a copy. The block may have shrunk or been freed since it was copied.
pub fn Ledger.mark_read(edit self, slot: Size, span: Span) {
  claim @keeps_blocks(old self) and @keeps_pins(old self)
  claim @has_read(slot, span)

  edit block = @blocks.at(slot)
  @sites[block.site].mark(edit block, :loaded, span)
}

// Records a copy, `distance` further on in another block, that won't be followed any more.
pub fn Ledger.summarize_copy(edit self, from: Size, span: Span, to: Size, distance: Int) {
  claim @keeps_blocks(old self) and @keeps_pins(old self)
  claim every end: Ledger, at: Offset, copy_at: Offset {
    if end.extends(self)
        and span.has(at)
        and copy_at == at + distance
        and end.counts_as_read(@place(to, copy_at)) {
      end.counts_as_read(@place(from, at))
    }
  } by {
    if not @place(from, at).is_read(@sites) {
      flows_last(end, self, @place(from, at), @place(to, copy_at))
    }
  }

  if @is_known_read(from, span) { return }
  @flows.add(@blocks.at(from).site, span, @blocks.at(to).site, distance)
  @blocks.at(from).has_lost_copy = true
}

// Returns true if `mark_read` would change nothing.
pub fn Ledger.is_known_read(self, slot: Size, span: Span) -> Bool {
  claim if result { @has_read(slot, span) }

  block = @blocks.at(slot)
  block.use is :loaded and @sites[block.site].has_read(span)
}

pub fn Ledger.into_sites(take self) -> List<Site> {
  claim result.size == (old @sites).size
    and every number, site in result { site.extends((old @sites)[number]) }
  claim every place: Place {
    if place.site < result.size and (old self).counts_as_read(place) { place.is_read(result) }
  }

  if @blocks.size() > 0 { panic("every block is judged before the sites are reported") }
  reads = @flows.reads(@sites)
  for number, assumed in reads {
    invariant every place: Place {
      if not _rest.has(place.site) and reads.get(place.site) is some(set) and set.has(place.at) {
        place.is_read(@sites)
      }
    }

    @sites[number].assume_read(assumed)
  }

  take @sites
}
