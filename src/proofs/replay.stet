// How the replay's state stands to the history. proofs/copies.stet explains `end` and credit.
part of replay

// True if every place that the byte at this address was copied through counts as read in the end.
spec fn Memory.credits_copies(self, address: Int, end: Ledger) -> Bool {
  if block_at(@live.blocks, address) is some(block) {
    @copies.credits_byte(block.slot, address - block.region.start, end)
  }
}

// The same, and so does the place where it is now.
spec fn Memory.credits(self, address: Int, end: Ledger) -> Bool {
  if @place_at(address) is some(place) {
    end.counts_as_read(place) and @credits_copies(address, end)
  }
}

// True if the step's reads are credited, and a value is credited after it only if it was before.
spec fn Memory.passes_credit(self, step: Step) -> Bool {
  every end: Ledger, address: u64 {
    if end.extends(@ledger) {
      (if step.reads(address) { step.before.credits(address, end) })
        and if @place_at(address) is not none
            and @credits(address, end)
            and step.source_of(address) is some(source) {
              step.before.credits(source, end)
            }
    }
  }
}

spec fn Memory.has_same_blocks(self, earlier: Memory) -> Bool {
  identical(@live.blocks, earlier.live.blocks)
    and @ledger.extends(earlier.ledger)
    and every block: Placed {
      if @is_live(block) { @site_of(block) == earlier.site_of(block) }
    }
}

// What an access has done for one address, given whether it has got that far.
spec fn Memory.has_accessed(
  self,
  earlier: Memory,
  region: Region,
  access: Access,
  address: Int,
  is_done: Bool,
  end: Ledger,
) -> Bool {
  position = address - region.start
  is_kept = if @credits_copies(address, end) { earlier.credits_copies(address, end) }
  if not (is_done and region.has(address) and earlier.place_at(address) is not none) {
    return is_kept
      and if access is :copy_to and region.has(address) and @copies.credits_parcel(position, end) {
        earlier.copies.credits_parcel(position, end)
      }
  }

  match access {
    :load => earlier.credits_copies(address, end)
    :store | :clear_whole => true
    :copy_from => is_kept
      and if @copies.credits_parcel(position, end) { earlier.credits(address, end) }
    :copy_to => if @credits_copies(address, end) { earlier.copies.credits_parcel(position, end) }
  }
}

spec fn Memory.has_packed_below(self, position: Int) -> Bool {
  every at: Offset {
    if @copies.has_packed(at) { at < position }
  }
}

spec fn Memory.has_recorded(self, block: Placed, region: Region, access: Access) -> Bool {
  @ledger.has_recorded(
    block.slot,
    access.use,
    region.start - block.region.start,
    region.end() - block.region.start,
    access.need(region, block),
  )
}

spec fn Access.need(self, region: Region, block: Placed) -> Int {
  if @needs_room { room_for(region, block) } else { 0 }
}

proof fn one_block_at(memory: Memory) {
  claim every block: Placed, address: u64 {
    if memory.is_live(block) and block.region.has(address) {
      block_at(memory.live.blocks, address) == block
    }
  }
}

// True if crediting any live byte is enough for every place that its value has been at.
spec fn Memory.remembers(self, steps: [Step]) -> Bool {
  every end: Ledger, address: u64, place: Place {
    if end.extends(@ledger)
        and @place_at(address) is not none
        and @credits(address, end)
        and steps.last()?.source_of(address) is some(source)
        and has_been_at(steps, source, place) {
      end.counts_as_read(place)
    }
  }
}

spec fn has_counted_reads(ledger: Ledger, steps: [Step]) -> Bool {
  every end: Ledger, place: Place {
    if end.extends(ledger) and was_read(steps, place) { end.counts_as_read(place) }
  }
}

proof fn step_keeps_history(steps: [Step], step: Step, after: Memory) {
  require step.before.remembers(steps), has_counted_reads(step.before.ledger, steps)
  require after.passes_credit(step), after.ledger.extends(step.before.ledger)
  claim after.remembers(steps + [step]) and has_counted_reads(after.ledger, steps + [step])

  prove identical((steps + [step])[..steps.size], steps)
}

proof fn step_stays_recorded(step: Step, now: [Site], was: [Site]) {
  require now.size >= was.size, every number, site in was { now[number].extends(site) }
  claim if step.is_recorded(was) { step.is_recorded(now) }
}
