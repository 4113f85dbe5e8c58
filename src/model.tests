// A slow and obvious replay that keeps every byte and every block, and random traces to try it on.
import random
import ./site { Use }
import ./trace { Event, Region }

pub data ModelBlock {
  site: Text,
  start: Int,
  size: Int,
  is_live: Bool = true,
  sizes: List<Int>,             // every size that it has had
  size_at_peak: Int = 0,        // when its site first had the most live bytes
  uses: Map<Int, Use> = Map(),  // by offset
  access_ends: List<Int> = [],
  overruns: Int = 0,
}

// A block's index, and an offset in it.
pub data Byte { block: Int, offset: Int }

pub data Model {
  blocks: List<ModelBlock> = [],
  // For each byte, all the places that its present value has been copied through.
  origins: Map<Byte, List<Byte>> = Map(),
  outside: Int = 0,
  stray_frees: Int = 0,
}

pub fn most(uses: [Use]) -> Use {
  for use in [Use.loaded, Use.written, Use.copied] {
    if uses.has(use) { return use }
  }

  :untouched
}

pub fn Model.blocks_of(self, site: Str) -> List<ModelBlock> {
  @blocks.filter(block => block.site == site)
}

// Returns the use of each offset, up to the size of the site's largest block.
pub fn Model.profile(self, site: Str) -> List<Use> {
  blocks = @blocks_of(site)
  largest = blocks.flat_map(block => block.sizes).max() else 0
  List.filled_by(largest, offset => most(blocks.filter_map(block => block.uses.get(offset))))
}

fn Model.occupant(self, start: Int, size: Int) -> Int? {
  @blocks.find_where(block => {
    block.is_live
      and start < block.start + max(block.size, 1)
      and block.start < start + max(size, 1)
  })
}

// Returns false, and changes nothing, if the event contradicts the earlier ones.
pub fn Model.apply(edit self, event: Event) -> Bool {
  var next = self
  if not next.try_apply(event) { return false }
  self = next
  true
}

fn Model.try_apply(edit self, event: Event) -> Bool {
  match event {
    :alloc(Region { start, size }, name) => {
      if @occupant(Int(start), size) is not none { return false }
      site = name.utf8_lossy()
      @blocks.push(ModelBlock { site, start: Int(start), size, sizes: [size] })
      @note_peak(site)
    }
    :free(address) => if not @free(Int(address)) { return false }
    :realloc(from, Region { start, size }) => {
      moved = @occupant(Int(from), 1)
      if not @free(Int(from)) or @occupant(Int(start), size) is not none { return false }
      index = moved else return true
      @origins.retain((byte, _) => byte.block != index or byte.offset < size)
      edit block = @blocks[index]
      (block.start, block.size, block.is_live) = (Int(start), size, true)
      block.sizes.push(size)
      @note_peak(copy block.site)
    }
    :load(region) => {
      @access(region, :loaded)
      for byte in @places(region).flatten() { @mark(byte, :loaded) }
    }
    :store(region) => {
      @access(region, :written)
      @put(region, List.filled(region.size, List<Byte>()))
    }
    :transfer(to, from) => {
      @access(from, :copied)
      @access(to, :written)
      @put(to, @places(from))
    }
  }

  true
}

fn Model.free(edit self, address: Int) -> Bool {
  index = @occupant(address, 1) else {
    if address != 0 { @stray_frees += 1 }
    return true
  }

  @blocks[index].is_live = false
  @blocks[index].start == address
}

fn Model.note_peak(edit self, site: Str) {
  blocks = @blocks_of(site)
  live_bytes = blocks.sum(block => if block.is_live { block.size } else { 0 })
  if live_bytes <= blocks.sum(block => block.size_at_peak) { return }
  for edit block in @blocks {
    if block.site == site {
      block.size_at_peak = if block.is_live { block.size } else { 0 }
    }
  }
}

fn Model.byte_at(self, address: Int) -> Byte? {
  block = try @blocks.find_where(b => b.is_live and b.start <= address < b.start + b.size)
  Byte { block, offset: address - @blocks[block].start }
}

fn Model.mark(edit self, byte: Byte, use: Use) {
  edit known = @blocks[byte.block].uses.get_or_insert(byte.offset, use)
  known = most([known, use])
}

// Returns, for each address, its byte and all the places that its value has been before.
fn Model.places(self, region: Region) -> List<List<Byte>> {
  List.filled_by(region.size, at => {
    byte = @byte_at(Int(region.start) + at) else return List<Byte>()
    var places = copy (@origins.get(byte) else List<Byte>())
    places.push_unique(byte)
    places
  })
}

// A value that leaves the heap may be read there, unseen.
fn Model.put(edit self, region: Region, values: [List<Byte>]) {
  for at, places in values {
    if @byte_at(Int(region.start) + at) is some(byte) {
      @origins[byte] = places
    } else {
      for place in places { @mark(place, :loaded) }
    }
  }
}

fn Model.access(edit self, region: Region, use: Use) {
  (start, end) = (Int(region.start), Int(region.start) + region.size)
  var met = Set<Int>()
  for address in start..end {
    byte = @byte_at(address) else continue
    @mark(byte, use)
    met.add(byte.block)
  }

  if met.is_empty() and start < end { @outside += 1 }
  for index in met {
    edit block = @blocks[index]
    block.access_ends.push(end - block.start)
    if start < block.start or end > block.start + block.size { block.overruns += 1 }
  }
}

// Makes events in so few addresses that they're often reused. Reads are rare in some traces, or
// nothing would stay unread.
pub type Generator { rng: random.Rng, read_weight: Int, site_count: Int }

const site_names: List<Text> = ["a", "b", "c", "d", "e", "f", "g", "h"]

pub fn Generator.new(seed: u32) -> Generator {
  var rng = random.new(seed)
  Generator { read_weight: rng.below(5), site_count: 1 + rng.below(8), rng }
}

// Returns an event that suits the model's live blocks more often than not.
pub fn Generator.event(edit self, model: Model) -> Event {
  from constants

  live = model.blocks.filter(block => block.is_live)
  anywhere = Region { start: u64(8 * @rng.below(24)), size: @rng.below(33) }
  (target, source) = (@part_of(live), @part_of(live))
  start = if @rng.below(8) == 0 { target.start } else { u64(@rng.choice(live)?.start else 0) }
  match @rng.below(20 + @read_weight) {
    0..=4 => :alloc(anywhere, site_names[@rng.below(@site_count)].bytes)
    5..=6 => :free(start)
    7 => :realloc(start, anywhere)
    8 => :realloc(start, Region { start, size: anywhere.size })
    9..=11 => :store(target)
    12..=19 => {
      size = min(target.size, source.size)
      :transfer(Region { ..target, size }, Region { ..source, size })
    }
    else => :load(target)
  }
}

fn Generator.part_of(edit self, live: [ModelBlock]) -> Region {
  if live.is_empty() or @rng.below(12) == 0 {
    return Region { start: u64(@rng.below(200)), size: @rng.below(50) }
  }

  block = live[@rng.below(live.size)]
  offset = @rng.below(block.size / 2 + 1)
  Region { start: u64(block.start + offset), size: @rng.below(block.size - offset + 1) }
}
