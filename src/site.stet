// What's known about a call site, and about each of its blocks.
import ./offsets { OffsetSet, Span }
import ./sizes { Bytes, Gauge, Peak, Sizes }

// What was done with a byte or a block, from the least to the most. Only the most counts.
pub table Use | label: Str {
  untouched   | "untouched"
  copied      | "copied out, never read"
  written     | "written, never read"
  loaded      | "read"
}

pub fn Use.at_least(self, other: Use) -> Use {
  if Int(self) >= Int(other) { self } else { other }
}

// A block's history. It has no address, so no other block can ever share it.
pub type Block {
  pub readonly site: Size,
  pub readonly use: Use = :untouched,
  reach: Int = 0,
  size: Gauge<Size>,
  allocated: i128 = 0,  // the sum of every size that it has had
}

// A sum over blocks that have been freed. None of them can be live at a later peak.
type FreedBytes { bytes: Bytes = Bytes {}, peak: Peak = 0 }

fn FreedBytes.at(self, peak: Peak) -> Bytes {
  if peak == @peak { @bytes } else { Bytes { in_total: @bytes.in_total } }
}

fn FreedBytes.add(edit self, more: Bytes, peak: Peak) {
  self = FreedBytes { bytes: @at(peak), peak }
  @bytes.add(more)
}

pub type Site {
  pub readonly name: Text,
  pub readonly sizes: Sizes = Sizes.new(),
  // The furthest that any access has ended from the start of its block, even past the block's end.
  pub readonly reach: Int = 0,
  // How many accesses lay partly outside their block.
  pub readonly overruns: Int = 0,
  // True if some bytes count as read only because their copies were too many to follow.
  pub has_assumed_reads: Bool = false,
  offsets: List<OffsetSet> = Use.all.map(_ => OffsetSet.new()),
  block_counts: [Int; 4] = [0; 4],
  block_bytes: [FreedBytes; 4] = [FreedBytes {}; 4],
  own_tails: FreedBytes = FreedBytes {},
  shortest_reach: Int = Int.max_value(),  // among the blocks in `own_tails`
}
  claim every method { @reach >= old @reach }

pub fn Site.new(name: Str) -> Site { Site { name } }

// `number` is what the block will know this site by.
pub fn Site.allocate(edit self, number: Size, size: Size) -> Block {
  var block = Block { site: number, size: Gauge.new<Size>(0, @sizes.peak) }
  @give_size(edit block, size)
  block
}

pub fn Site.resize(edit self, edit block: Block, size: Size) {
  @sizes.free(block.size.now)
  @give_size(edit block, size)
}

fn Site.give_size(edit self, edit block: Block, size: Size) {
  block.size.set(size, @sizes.peak)
  block.allocated += size
  @sizes.allocate(size)
}

pub fn Site.free(edit self, edit block: Block) {
  tail = Bytes {
    at_peak: max(block.size.at(@sizes.peak) - block.reach, 0),
    in_total: max(block.size.now - block.reach, 0),
  }

  if block.reach > 0 and tail != Bytes {} {
    @own_tails.add(tail, @sizes.peak)
    @shortest_reach = min(@shortest_reach, block.reach)
  }

  @sizes.free(block.size.now)
  block.size.set(0, @sizes.peak)
}

// Counts a freed block by its use, once that can't change any more.
pub fn Site.judge(edit self, block: Block) {
  @block_counts[Int(block.use)] += 1
  bytes = Bytes { at_peak: block.size.at(@sizes.peak), in_total: block.allocated }
  @block_bytes[Int(block.use)].add(bytes, @sizes.peak)
}

// Records an access, whose offsets may lie outside the block, and returns the part that's inside.
pub fn Site.access(edit self, edit block: Block, use: Use, from: Int, to: Int) -> Span {
  require max(from, 0) < min(to, block.size.now)
  claim @reach == max(old @reach, to)

  if from < 0 or to > block.size.now { @overruns += 1 }
  block.reach = max(block.reach, to)
  @reach = max(@reach, to)
  inside = Span { from: max(from, 0), to: min(to, block.size.now) }
  @mark(edit block, use, inside)
  inside
}

pub fn Site.mark(edit self, edit block: Block, use: Use, span: Span) {
  block.use = block.use.at_least(use)
  @offsets[Int(use)].add(span)
}

pub fn Site.has_read(self, span: Span) -> Bool { @offsets[Int(Use.loaded)].has_all(span) }

// Returns the offsets that had this use in some block, whatever other uses they had.
pub fn Site.spans(self, use: Use) -> List<Span> { @offsets[Int(use)].spans() }

pub fn Site.blocks(self) -> Int { @block_counts.sum() }

pub fn Site.blocks_with(self, use: Use) -> Int { @block_counts[Int(use)] }

pub fn Site.bytes_of_blocks_with(self, use: Use) -> Bytes { @block_bytes[Int(use)].at(@sizes.peak) }

// Returns the bytes past each touched block's own furthest access. It's none if those blocks all
// reached as far as the site did, since one size then suits them all.
pub fn Site.uneven_tails(self) -> Bytes? {
  if @shortest_reach < @reach { @own_tails.at(@sizes.peak) } else { none }
}
