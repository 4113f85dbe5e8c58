// A slow and obvious replay that keeps every byte and every block.
import ./profile { Use }
import ./sizes { Bytes }
import ./trace { Event, Region }

pub data ModelBlock {
  site: Text,
  start: i128,
  size: Int,
  is_live: Bool = true,
  sizes: List<Int>,             // every size that it has had
  size_at_peak: Int = 0,        // when its site first had the most live bytes
  uses: Map<Int, Use> = Map(),  // by offset
  access_ends: List<Int> = [],  // of every access, but for clearing the whole block
  overruns: Int = 0,
}

// A block's index, and an offset in it.
pub data Byte { block: Int, offset: Int }

// How far an access went in a block of a site. `event` counts from 1, through all the runs.
pub data Access { event: Int, site: Text, end: Int }

pub data Model {
  blocks: List<ModelBlock> = [],
  // For each byte, all the places that its present value has been copied through.
  origins: Map<Byte, List<Byte>> = Map(),
  // The site and size of each live block, after each event that gave a block a size.
  heaps: List<List<(Text, Int)>> = [],
  accesses: List<Access> = [],
  events: Int = 0,
  outside: Int = 0,
  stray_frees: Int = 0,
}

pub fn most(uses: [Use]) -> Use {
  for use in [Use.loaded, Use.written, Use.copied] {
    if uses.has(use) { return use }
  }

  :untouched
}

// Counts the blocks' bytes whose offsets pass a test.
pub fn bytes_where(blocks: [ModelBlock], is_counted: fn(ModelBlock, Int) -> Bool) -> Bytes {
  var bytes = Bytes {}
  for block in blocks {
    for at in 0..(block.sizes.max() else 0) {
      if not is_counted(block, at) { continue }
      bytes.at_peak += Int(at < block.size_at_peak)
      bytes.in_total += block.sizes.count(size => at < size)
    }
  }

  bytes
}

// Returns how far a saving may be understated: by 1/32 of each size that's that close to a smaller.
pub fn allowance(blocks: [ModelBlock]) -> Bytes {
  sizes = blocks.flat_map(block => block.sizes)
  Bytes {
    at_peak: blocks.sum(block => size_allowance(block.size_at_peak, sizes)),
    in_total: sizes.sum(size => size_allowance(size, sizes)),
  }
}

fn size_allowance(size: Int, sizes: [Int]) -> Int {
  if sizes.any(other => 0 < 32 * (size - other) < size) { size / 32 } else { 0 }
}

pub fn is_within(counted: Bytes, exact: Bytes, allowed: Bytes) -> Bool {
  exact.at_peak - allowed.at_peak <= counted.at_peak <= exact.at_peak
    and exact.in_total - allowed.in_total <= counted.in_total <= exact.in_total
}

pub fn Model.blocks_of(self, site: Str) -> List<ModelBlock> {
  @blocks.filter(block => block.site == site)
}

// Returns the use of each offset, up to the size of the site's largest block.
pub fn Model.profile(self, site: Str) -> List<Use> {
  blocks = @blocks_of(site)
  largest = blocks.flat_map(block => block.sizes).max() else 0
  List.filled_by(largest, offset => most(blocks.filter_map(block => block.uses.get(offset))))
}

fn ModelBlock.is_in_the_way(self, start: i128, size: Int) -> Bool {
  @is_live and start < @start + max(@size, 1) and @start < start + max(size, 1)
}

fn Model.occupant(self, address: i128) -> Int? {
  @blocks.find_where(block => block.is_in_the_way(address, 1))
}

// An event contradicts the earlier ones if it frees a block from the inside, or lands on another.
fn Model.refuses(self, event: Event) -> Bool {
  match event {
    :alloc(to, _) => @is_taken(to, none)
    :free(address) => @is_inside_block(address)
    :realloc(from, to) => @is_inside_block(from) or @is_taken(to, @occupant(from))
    :load(_) | :store(_) | :clear(_) | :transfer(_, _) => false
  }
}

fn Model.is_inside_block(self, address: i128) -> Bool {
  @occupant(address) is some(index) and @blocks[index].start != address
}

fn Model.is_taken(self, region: Region, leaving: Int?) -> Bool {
  for index, block in @blocks {
    if leaving != index and block.is_in_the_way(region.start, region.size) { return true }
  }

  false
}

// Returns false, and changes nothing, if the event contradicts the earlier ones.
pub fn Model.apply(edit self, event: Event) -> Bool {
  if event is :realloc(from, Region { start: 0, size: 0 }) { return @apply(:free(from)) }
  if @refuses(event) { return false }
  @events += 1
  match event {
    :alloc(Region { start, size }, name) => {
      site = name.utf8_lossy()
      @blocks.push(ModelBlock { site, start, size, sizes: [size] })
      @note_peak(site)
    }
    :free(address) => @free(address)
    :realloc(from, Region { start, size }) => {
      moved = @occupant(from)
      @free(from)
      index = moved else return true
      @origins.retain((byte, _) => byte.block != index or byte.offset < size)
      edit block = @blocks[index]
      (block.start, block.size, block.is_live) = (i128(start), size, true)
      block.sizes.push(size)
      @note_peak(copy block.site)
    }
    :load(region) => {
      @access(region, :loaded)
      for byte in @places(region).flatten() { @mark(byte, :loaded) }
    }
    :store(region) | :clear(region) => {
      @access(region, :written, is_clearing: event is :clear(_))
      @put(region, List.filled(region.size, List<Byte>()))
    }
    :transfer(to, from) => {
      @access(from, :copied)
      @access(to, :written)
      @put(to, @places(from))
    }
  }

  true
}

// The next event is the first of another run, which starts with an empty heap.
pub fn Model.end_run(edit self) {
  for edit block in @blocks { block.is_live = false }
  @origins.clear()
}

fn Model.free(edit self, address: i128) {
  if @occupant(address) is some(index) {
    @blocks[index].is_live = false
  } else if address != 0 {
    @stray_frees += 1
  }
}

// Returns the most bytes that were ever live, if these sites' blocks were no larger than these
// sizes.
pub fn Model.heap_peak(self, sizes: Map<Text, Int>) -> Int {
  @heaps.map(heap => heap.sum(((site, size)) => min(size, sizes.get(site) else size))).max() else 0
}

fn Model.note_peak(edit self, site: Str) {
  @heaps.push(@blocks.filter_map(block => if block.is_live {
    (block.site, block.size)
  } else {
    none
  }))

  blocks = @blocks_of(site)
  live_bytes = blocks.sum(block => if block.is_live { block.size } else { 0 })
  if live_bytes <= blocks.sum(block => block.size_at_peak) { return }
  for edit block in @blocks {
    if block.site == site {
      block.size_at_peak = if block.is_live { block.size } else { 0 }
    }
  }
}

fn Model.byte_at(self, address: i128) -> Byte? {
  block = try @blocks.find_where(b => b.is_live and b.start <= address < b.start + b.size)
  Byte { block, offset: Int(address - @blocks[block].start) }
}

fn Model.mark(edit self, byte: Byte, use: Use) {
  edit known = @blocks[byte.block].uses.get_or_insert(byte.offset, use)
  known = most([known, use])
}

// Returns, for each address, its byte and all the places that its value has been before.
fn Model.places(self, region: Region) -> List<List<Byte>> {
  List.filled_by(region.size, at => {
    byte = @byte_at(i128(region.start) + at) else return List<Byte>()
    var places = copy (@origins.get(byte) else List<Byte>())
    places.push_unique(byte)
    places
  })
}

// A value that leaves the heap may be read there, unseen.
fn Model.put(edit self, region: Region, values: [List<Byte>]) {
  for at, places in values {
    if @byte_at(i128(region.start) + at) is some(byte) {
      @origins[byte] = places
    } else {
      for place in places { @mark(place, :loaded) }
    }
  }
}

fn Model.access(edit self, region: Region, use: Use, is_clearing: Bool = false) {
  (start, end) = (i128(region.start), i128(region.start) + region.size)
  var met = Set<Int>()
  for at in 0..region.size {
    byte = @byte_at(start + at) else continue
    @mark(byte, use)
    met.add(byte.block)
  }

  if met.is_empty() and start < end { @outside += 1 }
  for index in met {
    edit block = @blocks[index]
    if start < block.start or end > block.start + block.size { block.overruns += 1 }
    if is_clearing and start == block.start and region.size == block.size { continue }
    block.access_ends.push(Int(end - block.start))
    @accesses.push(Access { event: @events, site: block.site, end: Int(end - block.start) })
  }
}
