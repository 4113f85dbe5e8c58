// Applies a trace's events, one at a time, to the blocks that they name.
part history, proofs/replay

import ./budget { Budget }
import ./copies { Copies }
import ./flows { Place }
import ./footprint { HeapBytes }
import ./ledger { Ledger, TriedSizes }
import ./live { LiveBlocks, Placed }
import ./offsets { Offset, Span, everything }
import ./profile { Use }
import ./site { Site }
import ./trace { Event, Position, Region }

// An event that can't follow the ones before it. The replay can't go on after one.
pub type Refusal =
  | overlaps(start: u64, site: Text)
  | not_at_start(start: u64, site: Text)
  | site_not_utf8

pub fn Refusal.message(self) -> Text {
  match self {
    :overlaps(start, site) => "this overlaps the live block at 0x{start.hex(1)}, from {site}"
    :not_at_start(start, site) => "this is inside the live block at 0x{start.hex(1)}, from {site}"
    :site_not_utf8 => "the name of the call site isn't UTF-8"
  }
}

pub data Counts {
  events: Int = 0,
  outside: Int = 0,      // accesses that met no live block
  stray_frees: Int = 0,  // frees and reallocs that named no live block
}

// What a whole trace showed. The sites are in the order of their first allocations. There's a
// heap peak if any size was tried.
pub data Summary { counts: Counts, heap_peak: HeapBytes?, sites: List<Site> }

pub type Replay {
  memory: Memory,
  // For the claims: every event so far, and whether any was refused.
  pub readonly steps: ProofOnly<List<Step>> = proof_only([]),
  pub readonly was_refused: ProofOnly<Bool> = proof_only(false),
}
  claim @memory.has_packed_below(0)
  claim @was_refused or every step in @steps { step.is_recorded(@memory.ledger.sites) }
  claim @was_refused or (@memory.remembers(@steps) and has_counted_reads(@memory.ledger, @steps))

pub fn Replay.new(budget: Budget = Budget {}, take tried_sizes: TriedSizes = Map()) -> Replay {
  claim result.steps.size == 0 and not result.was_refused
  claim every block: Placed { not result.memory.is_live(block) }

  Replay { memory: Memory { ledger: Ledger.new(tried_sizes), copies: Copies.new(budget) } }
}

pub fn Replay.apply(edit self, event: Event, position: Position = Position {}) {
  claim fails == (old @memory).refuses(event) and @was_refused == (fails or old @was_refused)
  claim if succeeds { Step { before: old @memory, event }.is_followed_by(@memory) }
  claim if succeeds {
    identical(@steps, old @steps + [Step { before: old @memory, event }])
  }

  spec step = Step { before: @memory, event }
  @was_refused = proof_only(@was_refused or @memory.refuses(event))
  @memory.apply(event, position)
  prove if not @was_refused {
    @memory.remembers(@steps + [step]) and has_counted_reads(@memory.ledger, @steps + [step])
  } by {
    step_keeps_history(@steps, step, @memory)
  }

  prove every earlier in @steps { @was_refused or earlier.is_recorded(@memory.ledger.sites) } by {
    step_stays_recorded(earlier, @memory.ledger.sites, step.before.ledger.sites)
  }

  @steps = proof_only(@steps + [step])
}

// Blocks that are still live are judged as if they had been freed.
pub fn Replay.finish(take self) -> Summary {
  // Every access to a live block is in its site's profile, and within that site's need
  // unless it clears exactly one whole block.
  claim old @was_refused or every step in old @steps { step.is_recorded(result.sites) }

  // Whatever was read, directly or through copies, is marked as read, on any budget.
  claim every place: Place {
    if not old @was_refused and place.site < result.sites.size and was_read(old @steps, place) {
      place.is_read(result.sites)
    }
  }

  var ledger = take @memory.ledger, copies = take @memory.copies
  for block in @memory.live.all() {
    invariant copies.is_ready(ledger) and ledger.extends(old @memory.ledger)

    copies.forget(edit ledger, block.slot, everything)
    ledger.free(block.slot)
  }

  heap_peak = ledger.footprint?.peak
  sites = ledger.into_sites()
  prove every step in old @steps { old @was_refused or step.is_recorded(sites) } by {
    step_stays_recorded(step, sites, old @memory.ledger.sites)
  }

  Summary { counts: @memory.counts, heap_peak, sites }
}

// All that's stored. It's apart from Replay, whose claims don't hold partway through an event.
type Memory {
  live: LiveBlocks = LiveBlocks.new(),
  ledger: Ledger,
  copies: Copies,
  counts: Counts = Counts {},
  position: Position = Position {},  // of the event that's being applied
}
  claim @copies.is_ready(@ledger)
  // Each live block has a history, and no other block has the same one.
  claim every block: Placed {
    if @is_live(block) {
      @ledger.block(block.slot) is some(history)
        and history.is_live
        and history.size.now == block.region.size
    }
  }
  claim every a: Placed, b: Placed {
    if @is_live(a) and @is_live(b) and a.slot == b.slot { a == b }
  }
  // A freed block leaves no links behind.
  claim every slot: Size, at: Offset {
    @copies.hop(slot, at) is none or @ledger.block(slot)?.is_live == true
  }

fn Memory.apply(edit self, event: Event, position: Position) {
  proved require @has_packed_below(0)
  claim @has_packed_below(0) and @ledger.extends(old @ledger)
  claim fails == (old self).refuses(event)
  claim if succeeds { Step { before: old self, event }.is_followed_by(self) }
  claim if succeeds { Step { before: old self, event }.is_recorded(@ledger.sites) }
  claim if succeeds { @passes_credit(Step { before: old self, event }) }

  @counts.events += 1
  @position = position
  match event {
    :alloc(region, name) => @allocate(region, name)
    :realloc(from, to) => @reallocate(from, to)
    :free(address) => @free(address)
    :load(region) => @access(region, :load)
    :store(region) => @access(region, :store)
    :clear(region) => @clear(region)
    :transfer(to, from) => @transfer(to, from)
  }

  prove Step { before: old self, event }.is_followed_by(self)
  @copies.keep_within_budget(edit @ledger, @live)
}

fn Memory.allocate(edit self, region: Region, name: [u8]) {
  claim fails == (old self).refuses(:alloc(region, name)) and @ledger.extends(old @ledger)
  claim if succeeds {
    Step { before: old self, event: :alloc(region, name) }.is_followed_by(self)
  }

  claim if succeeds {
    @passes_credit(Step { before: old self, event: :alloc(region, name) })
  }

  // A new block inherits nothing, whatever had its address or its slot before.
  claim if succeeds {
    every new: Placed {
      if @is_live(new) and new.region == region { @is_fresh(new) }
    }
  }

  site = @ledger.site_number(name) else fail Refusal.site_not_utf8
  block = Placed { region, slot: @ledger.allocate(site, region.size) }
  @place(block)
  proof one_block_at(old self)
}

fn Memory.place(edit self, block: Placed) {
  proved require @ledger.block(block.slot) is some(history)
    and history.is_live
    and history.size.now == block.region.size
  proved require every other: Placed {
    if @is_live(other) { other.slot != block.slot }
  }

  claim fails == any other: Placed {
    (old self).is_live(other) and other.is_in_the_way(block.region)
  }

  claim if succeeds {
    every other: Placed {
      @is_live(other) == ((old self).is_live(other) or other == block)
    }
  }

  if @live.add(block) is some(other) { fail @overlap(other) }
}

fn Memory.overlap(self, other: Placed) -> Refusal {
  :overlaps(other.region.start, @ledger.site_name(other.slot))
}

// Returns none if there's no block there, as when the trace began after it was allocated.
fn Memory.unplace(edit self, address: u64) -> Placed? {
  claim fails == (old self).is_inside_block(address)
  claim if succeeds {
    (if result is some(block) {
      (old self).is_live(block) and block.region.start == address
    } else {
      every other: Placed {
        if @is_live(other) { other.region.start != address }
      }
    })
      and every other: Placed {
        @is_live(other) == ((old self).is_live(other) and result != other)
      }
  }

  block = @live.find(address) else {
    if address != 0 { @counts.stray_frees += 1 }
    return none
  }

  if block.region.start != address {
    fail Refusal.not_at_start(block.region.start, @ledger.site_name(block.slot))
  }

  @live.remove(block)
  block
}

fn Memory.free(edit self, address: u64) {
  claim fails == (old self).is_inside_block(address) and @ledger.extends(old @ledger)
  claim if succeeds {
    Step { before: old self, event: :free(address) }.is_followed_by(self)
  }

  claim if succeeds {
    @passes_credit(Step { before: old self, event: :free(address) })
  }

  block = @unplace(address) else {
    proof one_block_at(old self)
    return
  }

  @copies.forget(edit @ledger, block.slot, everything)
  @ledger.free(block.slot)
  proof one_block_at(old self)
}

fn Memory.reallocate(edit self, from: u64, to: Region) {
  claim fails == (old self).refuses(:realloc(from, to)) and @ledger.extends(old @ledger)
  claim if succeeds {
    Step { before: old self, event: :realloc(from, to) }.is_followed_by(self)
  }

  claim if succeeds {
    @passes_credit(Step { before: old self, event: :realloc(from, to) })
  }

  if to.start == 0 and to.size == 0 { return @free(from) }
  proof one_block_at(self)
  block = @unplace(from) else {
    // There's no site to follow this block for, but it still can't land on a live one.
    if @live.first_within(to.start, Placed { region: to, slot: 0 }.last()) is some(other) {
      fail @overlap(other)
    }

    return
  }

  @copies.forget(edit @ledger, block.slot, Span { ..everything, from: to.size })
  @ledger.resize(block.slot, to.size)
  @place(Placed { region: to, slot: block.slot })
}

fn Memory.transfer(edit self, to: Region, from: Region) {
  require to.size == from.size
  proved require @has_packed_below(0)
  claim @has_packed_below(0) and @has_same_blocks(old self)
  claim is_recorded(@ledger.sites, old self, from, :copied, true)
    and is_recorded(@ledger.sites, old self, to, :written, true)
  claim Step { before: old self, event: :transfer(to, from) }.is_followed_by(self)
  claim @passes_credit(Step { before: old self, event: :transfer(to, from) })

  @access(from, :copy_from)
  spec packed = self
  @access(to, :copy_to)
  spec delivered = self
  @copies.end_copy(edit @ledger)
  prove every end: Ledger {
    if end.extends(@ledger) { end.extends(delivered.ledger) and end.extends(packed.ledger) }
  }

  // Credit goes from the destination back to the parcel, and in the next step on to the source.
  prove every end: Ledger, address: u64 {
    if end.extends(@ledger) and to.has(address) and @credits(address, end) {
      packed.copies.credits_parcel(address - to.start, end)
    }
  }

  prove every end: Ledger, address: u64 {
    if end.extends(@ledger)
        and from.has(address)
        and @credits(to.start + address - from.start, end) {
      (old self).credits(address, end)
    }
  }
}

fn Memory.clear(edit self, region: Region) {
  proved require @has_packed_below(0)
  claim @has_packed_below(0) and @has_same_blocks(old self)
  claim Step { before: old self, event: :clear(region) }.is_recorded(@ledger.sites)
  claim Step { before: old self, event: :clear(region) }.is_followed_by(self)
  claim @passes_credit(Step { before: old self, event: :clear(region) })

  is_whole_block = @live.find(region.start)?.region == region
  @access(region, if is_whole_block { :clear_whole } else { :store })
}

// `clear_whole` is a `zero` of exactly one whole block. That length would shrink along with the
// block, so it needs no room there. Any other `zero` is a `store`.
table Access  | use: Use | needs_room: Bool {
  load        | :loaded  | true
  store       | :written | true
  clear_whole | :written | false
  copy_from   | :copied  | true
  copy_to     | :written | true
}

fn Memory.access(edit self, region: Region, access: Access) {
  proved require access is :copy_to or @has_packed_below(0)
  claim access is :copy_from | :copy_to or @has_packed_below(0)
  claim @has_same_blocks(old self)
    and is_recorded(@ledger.sites, old self, region, access.use, access.needs_room)
  claim every end: Ledger, address: u64 {
    if end.extends(@ledger) { @has_accessed(old self, region, access, address, true, end) }
  }

  // It changes the history of no other block, unless it reads a copy of that block.
  claim every slot: Size {
    @ledger.keeps_block(old @ledger, slot) or any block: Placed {
      @is_live(block) and block.slot == slot and block.overlaps(region)
    }
  }

  claim every block: Placed {
    if @is_live(block) {
      @need_of(block) == max((old self).need_of(block), access.need(region, block))
    }
  }

  if region.size == 0 { return }
  var next = region.start, is_outside = true
  loop {
    invariant region.start <= next and @has_same_blocks(old self)
    invariant access is :copy_to
      or @has_packed_below(if access is :copy_from { next - region.start } else { 0 })
    invariant every block: Placed {
      if @is_live(block) and block.region.start < next {
        next == region.start or block.region.end() <= next
      }
    }

    invariant every block: Placed {
      if @is_live(block) and block.overlaps(region) and block.region.end() <= next {
        @has_recorded(block, region, access)
      }
    }

    invariant every block: Placed {
      if @is_live(block) {
        @need_of(block) == max(
          (old self).need_of(block),
          if block.region.end() <= next { access.need(region, block) } else { 0 },
        )
      }
    }

    invariant every end: Ledger, address: u64 {
      if end.extends(@ledger) {
        @has_accessed(old self, region, access, address, address < next, end)
      }
    }

    block = @live.first_overlapping(next, region.end()) else break
    @access_block(block, region, access)
    next = block.region.end()
    is_outside = false
  }

  if is_outside { @counts.outside += 1 }
}

fn Memory.access_block(edit self, block: Placed, region: Region, access: Access) {
  proved require @is_live(block) and block.overlaps(region)
  proved require access is not :copy_from
    or @has_packed_below(max(block.region.start - region.start, 0))
  claim if access is :copy_from {
    @has_packed_below(block.region.end() - region.start)
      and every end: Ledger { @copies.keeps_parcel(old @copies, end) }
  }

  claim if access is :load | :store | :clear_whole and (old self).has_packed_below(0) {
    @has_packed_below(0)
  }

  claim @has_same_blocks(old self) and @ledger.keeps_blocks_but(old @ledger, block.slot)
  claim @has_recorded(block, region, access)
  claim @need_of(block) == max((old self).need_of(block), access.need(region, block))
  claim every end: Ledger, address: u64 {
    if end.extends(@ledger) {
      @has_accessed(old self, region, access, address, block.region.has(address), end)
    }
  }

  proof one_block_at(self)
  start = distance(block.region.start, region.start)
  end = start + region.size
  span = @ledger.access(block.slot, access.use, start, end, access.needs_room, @position)
  match access {
    :load => @copies.on_read(edit @ledger, block.slot, span)
    :store | :clear_whole => @copies.forget(edit @ledger, block.slot, span)
    :copy_from => @copies.pack(edit @ledger, block.slot, span, start)
    :copy_to => @copies.deliver(edit @ledger, block.slot, span, start)
  }
}

// The addresses must be in regions that overlap, so that the distance fits.
fn distance(from: u64, to: u64) -> Int { Int(i128(to) - i128(from)) }
