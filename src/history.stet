// What a trace means, for the claims in replay.stet. None of this is ever run.
part of replay

// An event, and the memory that it happened to. Only the live blocks and their sites matter here.
pub spec data Step { before: Memory, event: Event }

// Returns the live block that has a byte at this address.
spec fn block_at(blocks: SpecSet<Placed>, address: Int) -> Placed? {
  opaque

  claim if result is some(block) { blocks.has(block) and block.region.has(address) }
  claim if result is none {
    every block: Placed { not (blocks.has(block) and block.region.has(address)) }
  }

  blocks.keys().first_where(block => block.region.has(address))
}

spec fn Memory.is_live(self, block: Placed) -> Bool { @live.blocks.has(block) }

spec fn Memory.site_of(self, block: Placed) -> Size { @ledger.place(block.slot, 0).site }

// Returns the site and the offset of the byte at this address, if it's in a live block.
spec fn Memory.place_at(self, address: Int) -> Place? {
  block = try block_at(@live.blocks, address)
  Place { site: @site_of(block), at: address - block.region.start }
}

// Returns where the value at this address was before the step, or none if it's a new value.
spec fn Step.source_of(self, address: u64) -> u64? {
  match @event {
    :transfer(to, from) if to.has(address) => u64.of(from.start + address - to.start)
    :realloc(from, to) if to.has(address) => {
      block = try block_at(@before.live.blocks, from + address - to.start)
      if block.region.start == from { u64(from + address - to.start) } else { none }
    }
    :store(region) | :clear(region) | :alloc(region, _) if region.has(address) => none
    else => address
  }
}

// True if the step reads this address, or copies it out of the heap, where it may be read unseen.
spec fn Step.reads(self, address: Int) -> Bool {
  match @event {
    :load(region) => region.has(address)
    :transfer(to, from) =>
      from.has(address) and @before.place_at(to.start + address - from.start) is none
    else => false
  }
}

// True if the value that's at this address before the last step has ever been at the place.
spec fn has_been_at(steps: [Step], address: u64, place: Place) -> Bool {
  step = steps.last() else return false
  here = step.before.place_at(address) else return false
  earlier = steps[..steps.size - 1]
  here == place
    or (earlier.last()?.source_of(address) is some(source) and has_been_at(earlier, source, place))
}

// True if anything read a byte at this place, directly or through any number of copies.
pub spec fn was_read(steps: [Step], place: Place) -> Bool {
  step = steps.last() else return false
  was_read(steps[..steps.size - 1], place)
    or any address: u64 { step.reads(address) and has_been_at(steps, address, place) }
}

// True if the step uses these bytes in this way.
spec fn Step.uses(self, region: Region, use: Use) -> Bool {
  match @event {
    :load(bytes) => region == bytes and use is :loaded
    :store(bytes) | :clear(bytes) => region == bytes and use is :written
    :transfer(to, from) => (region == from and use is :copied) or (region == to and use is :written)
    else => false
  }
}

// True if, for each byte of the region that's in a live block, the block's site has this use at
// its offset. If the access needs room, the site's need also goes to the end of the region.
spec fn is_recorded(
  sites: [Site],
  before: Memory,
  region: Region,
  use: Use,
  needs_room: Bool,
) -> Bool {
  every address: u64 {
    if region.has(address) and before.place_at(address) is some(place) {
      sites.get(place.site) is some(site)
        and use.is_at_most(site.profile.use_at(place.at))
        and if needs_room { site.need >= place.at + region.end() - address }
    }
  }
}

// True if the step clears exactly one whole block, at the size that it has now.
spec fn Step.clears_whole_block(self) -> Bool {
  @event is :clear(region)
    and any block: Placed { @before.is_live(block) and block.region == region }
}

// Every other access needs room.
pub spec fn Step.is_recorded(self, sites: [Site]) -> Bool {
  every region: Region, use: Use {
    if @uses(region, use) {
      is_recorded(sites, @before, region, use, not @clears_whole_block())
    }
  }
}

// True if a realloc to this region returned no block, and so was a free.
spec fn is_null(region: Region) -> Bool { region.start == 0 and region.size == 0 }

// True if the block was live before the step, and isn't the one that it frees or moves.
spec fn Step.spares(self, block: Placed) -> Bool {
  @before.is_live(block) and match @event {
    :free(address) | :realloc(address, _) => block.region.start != address
    else => true
  }
}

// True if the step allocates this block, or moves one here, and the block has the site that it
// should.
spec fn Step.makes(self, block: Placed, after: Memory) -> Bool {
  match @event {
    :alloc(region, name) => block.region == region
      and after.ledger.sites.get(after.site_of(block)) is some(site)
      and site.name.bytes == name
    :realloc(from, to) if not is_null(to) => block.region == to
      and after.site_of(block) == @before.site_of(block)
      and any moved: Placed {
        @before.is_live(moved) and moved.region.start == from and moved.slot == block.slot
      }
    else => false
  }
}

// True if the blocks that are live after the step are just those that the trace says are.
spec fn Step.leads_to(self, after: Memory) -> Bool {
  (every block: Placed {
    if @spares(block) {
      after.is_live(block) and after.site_of(block) == @before.site_of(block)
    } else if after.is_live(block) {
      @makes(block, after)
    }
  })
    and match @event {
      :alloc(region, _) => any block: Placed { after.is_live(block) and block.region == region }
      :realloc(from, to) if not is_null(to) => every moved: Placed {
        if @before.is_live(moved) and moved.region.start == from {
          after.is_live(Placed { ..moved, region: to })
        }
      }
      else => true
    }
}

// True if a block that the step doesn't touch has the history that it had, or else now counts as
// read.
spec fn Step.leaves_others(self, after: Memory) -> Bool {
  every block: Placed {
    if @spares(block) and not @meets(block) { after.ledger.keeps_block(@before.ledger, block.slot) }
  }
}

spec fn Step.meets(self, block: Placed) -> Bool {
  match @event {
    :load(region) | :store(region) | :clear(region) => block.overlaps(region)
    :transfer(to, from) => block.overlaps(to) or block.overlaps(from)
    else => false
  }
}

spec fn Memory.need_of(self, block: Placed) -> Int { @ledger.block(block.slot)?.need else 0 }

// Returns the size that the block has to have for this access, which is 0 if they share no byte.
spec fn room_for(region: Region, block: Placed) -> Int {
  if block.overlaps(region) { region.end() - block.region.start } else { 0 }
}

// True if each block needs just what it did before, or what the step's accesses need if that's
// more. Clearing all of it, and no more, needs nothing.
spec fn Step.raises_needs(self, after: Memory) -> Bool {
  every block: Placed {
    if @before.is_live(block) {
      after.need_of(block) == max(@before.need_of(block), match @event {
        :load(region) | :store(region) => room_for(region, block)
        :clear(region) if region != block.region => room_for(region, block)
        :transfer(to, from) => max(room_for(to, block), room_for(from, block))
        else => 0
      })
    }
  }
}

spec fn Step.is_followed_by(self, after: Memory) -> Bool {
  @leads_to(after) and @leaves_others(after) and @raises_needs(after)
}

// True if nothing has touched the block or been copied to it, and no copy leads back to it.
spec fn Memory.is_fresh(self, block: Placed) -> Bool {
  @ledger.block(block.slot) is some(history)
    and history.use is :untouched
    and history.need == 0
    and @ledger.pins(block.slot) == 0
    and every at: Offset { @copies.hop(block.slot, at) is none }
}

// True if the event frees a block from the inside, puts one on top of another, or has a bad name.
spec fn Memory.refuses(self, event: Event) -> Bool {
  match event {
    :alloc(region, name) => not is_utf8(name)
      or any block: Placed { @is_live(block) and block.is_in_the_way(region) }
    :free(address) => @is_inside_block(address)
    :realloc(from, to) if is_null(to) => @is_inside_block(from)
    :realloc(from, to) => @is_inside_block(from) or any block: Placed {
      @is_live(block) and block.region.start != from and block.is_in_the_way(to)
    }
    else => false
  }
}

spec fn Memory.is_inside_block(self, address: u64) -> Bool {
  any block: Placed {
    @is_live(block) and block.region.start < address <= block.last()
  }
}

// This shows that the definitions above say something: a byte that's copied and freed is still read
// through its copy.
pub proof fn reads_go_through_copies(copied: Step, freed: Step, loaded: Step, place: Place) {
  require copied.event == :transfer(Region { start: 200, size: 8 }, Region { start: 100, size: 8 })
  require freed.event == :free(100), loaded.event == :load(Region { start: 203, size: 1 })
  require copied.before.place_at(103) == place
  require freed.before.place_at(203) is not none, loaded.before.place_at(203) is not none
  claim was_read([copied, freed, loaded], place)
}
