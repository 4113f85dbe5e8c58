// Applies a trace's events, one at a time, to the blocks that they name.
import ./copies { Budget, Copies }
import ./ledger { Ledger }
import ./live { LiveBlocks, Placed }
import ./offsets { Span, everything }
import ./runs { Use }
import ./site { Site }
import ./trace { Event, Region }

// An event that can't follow the ones before it. The replay can't go on after one.
pub type Refusal =
  | overlaps(start: u64, site: Text)
  | not_at_start(start: u64, site: Text)
  | site_not_utf8

pub fn Refusal.message(self) -> Text {
  match self {
    :overlaps(start, site) => "this overlaps the live block at 0x{start.hex(1)}, from {site}"
    :not_at_start(start, site) => "this is inside the live block at 0x{start.hex(1)}, from {site}"
    :site_not_utf8 => "the name of the call site isn't UTF-8"
  }
}

pub data Counts {
  events: Int = 0,
  outside: Int = 0,      // accesses that met no live block
  stray_frees: Int = 0,  // frees and reallocs that named no live block
}

// What a whole trace showed. The sites are in the order of their first allocations.
pub data Summary { counts: Counts, sites: List<Site> }

pub type Replay { live: LiveBlocks, ledger: Ledger, copies: Copies, counts: Counts }

pub fn Replay.new(budget: Budget = Budget {}) -> Replay {
  Replay {
    live: LiveBlocks.new(),
    ledger: Ledger.new(),
    copies: Copies.new(budget),
    counts: Counts {},
  }
}

pub fn Replay.apply(edit self, event: Event) {
  @counts.events += 1
  match event {
    :alloc(region, name) => {
      site = @ledger.site_number(name) else fail Refusal.site_not_utf8
      @place(Placed { region, slot: @ledger.allocate(site, region.size) })
    }
    :realloc(from, to) => @reallocate(from, to)
    :free(address) => if @unplace(address) is some(block) { @free(block.slot) }
    :load(region) => @access(region, :load)
    :store(region) => @access(region, :store)
    :transfer(to, from) => {
      @access(from, :copy_from)
      @access(to, :copy_to)
      @copies.end_copy(edit @ledger)
    }
  }

  @copies.keep_within_budget(edit @ledger, @live)
}

// Blocks that are still live are judged as if they had been freed.
pub fn Replay.finish(take self) -> Summary {
  for block in @live.all() { @free(block.slot) }
  Summary { counts: @counts, sites: (take @ledger).into_sites() }
}

fn Replay.place(edit self, block: Placed) {
  if @live.add(block) is some(other) {
    fail Refusal.overlaps(other.region.start, @ledger.site_name(other.slot))
  }
}

// Returns none if there's no block there, as when the trace began after it was allocated.
fn Replay.unplace(edit self, address: u64) -> Placed? {
  block = @live.find(address) else {
    if address != 0 { @counts.stray_frees += 1 }
    return none
  }

  if block.region.start != address {
    fail Refusal.not_at_start(block.region.start, @ledger.site_name(block.slot))
  }

  @live.remove(block)
  block
}

fn Replay.free(edit self, slot: Size) {
  @copies.forget(edit @ledger, slot, everything)
  @ledger.free(slot)
}

fn Replay.reallocate(edit self, from: u64, to: Region) {
  block = @unplace(from) else {
    // There's no site to follow this block for, but it still can't land on a live one.
    stranger = Placed { region: to, slot: 0 }
    @place(stranger)
    return @live.remove(stranger)
  }

  @place(Placed { region: to, slot: block.slot })
  @copies.forget(edit @ledger, block.slot, Span { ..everything, from: to.size })
  @ledger.resize(block.slot, to.size)
}

table Access | use: Use {
  load       | :loaded
  store      | :written
  copy_from  | :copied
  copy_to    | :written
}

fn Replay.access(edit self, region: Region, access: Access) {
  if region.size == 0 { return }
  var next = region.start, is_outside = true
  while @next_block(region, edit next) is some(block) {
    start = distance(block.region.start, region.start)
    span = @ledger.access(block.slot, access.use, start, start + region.size)
    match access {
      :load => @copies.on_read(edit @ledger, block.slot, span)
      :store => @copies.forget(edit @ledger, block.slot, span)
      :copy_from => @copies.pack(edit @ledger, block.slot, span, start)
      :copy_to => @copies.deliver(edit @ledger, block.slot, span, start)
    }

    is_outside = false
  }

  if is_outside { @counts.outside += 1 }
}

// Returns the first block that has bytes in the region at `next` or later, and moves `next` past
// it.
fn Replay.next_block(edit self, region: Region, edit next: u64) -> Placed? {
  while next < region.end() {
    block = try @live.first_within(next, region.end() - 1)
    next = block.region.start + u64(max(block.region.size, 1))
    if block.region.size > 0 { return block }
  }

  none
}

// The addresses must be in regions that overlap, so that the distance fits.
fn distance(from: u64, to: u64) -> Int { Int(i128(to) - i128(from)) }
