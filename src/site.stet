// What's known about a call site, and about each of its blocks.
import ./offsets { Offset, OffsetSet, Span }
import ./profile { Profile, Use }
import ./sizes { Bytes, Gauge, Peak, Sizes }
import ./trace { Position }
import ./trial { Trial }

// A block's history. It has no address, so no other block can ever share it.
pub type Block {
  pub readonly site: Size,
  pub readonly use: Use = :untouched,
  pub readonly is_live: Bool = true,
  // True if a copy of some of it is no longer being followed, and so might be read unseen.
  pub has_lost_copy: Bool = false,
  // The furthest that any access has ended from the block's start, even past its end. Clearing the
  // whole block doesn't count.
  pub readonly need: Int = 0,
  pub readonly size: Gauge<Size>,
  allocated: i128 = 0,  // the sum of every size that it has had
  largest: Size = 0,    // the largest of them
}

// True if nothing has happened to the block, unless a copy of it has been read.
pub spec fn Block.is_left_as(self, earlier: Block) -> Bool {
  @site == earlier.site
    and @is_live == earlier.is_live
    and @size.now == earlier.size.now
    and @need == earlier.need
    and (@use == earlier.use or @use is :loaded)
}

// A sum over blocks that have been freed. None of them can be live at a later peak.
type FreedBytes { bytes: Bytes = Bytes {}, peak: Peak = 0 }

fn FreedBytes.at(self, peak: Peak) -> Bytes {
  if peak == @peak { @bytes } else { Bytes { in_total: @bytes.in_total } }
}

fn FreedBytes.add(edit self, more: Bytes, peak: Peak) {
  self = FreedBytes { bytes: @at(peak), peak }
  @bytes.add(more)
}

type FreedBlocks { count: Int = 0, bytes: FreedBytes = FreedBytes {} }

fn FreedBlocks.add(edit self, count: Int, bytes: Bytes, peak: Peak) {
  @count += count
  @bytes.add(bytes, peak)
}

pub type Site {
  pub readonly name: Text,
  pub readonly sizes: Sizes = Sizes.new(),
  // The greatest need of any of its blocks. The profile goes further if they were cleared whole.
  pub readonly need: Int = 0,
  // How many accesses lay partly outside their block.
  pub readonly overruns: Int = 0,
  // True if some bytes or blocks count as read only because their copies were too many to follow.
  pub readonly has_assumed_reads: Bool = false,
  pub readonly profile: Profile = Profile.new(),
  pub readonly trial: Box<Trial>? = none,  // if a size is being tried, which is so for few sites
  // By use. Blocks that have lost a copy are kept apart, since they may yet count as read.
  judged: [FreedBlocks; 4] = [FreedBlocks {}; 4],
  doubtful: List<FreedBlocks> = [],
  own_tails: FreedBytes = FreedBytes {},
  least_need: Int = Int.max_value(),  // among the blocks in `own_tails`
}
  claim every method { @extends(old self) }
  claim @need >= 0
  // A tried size has a first miss exactly when some access doesn't fit it.
  claim if @trial is some(tried) { (tried.first_miss is not none) == (@need > tried.size()) }
  claim if @trial is some(tried) {
    every block_need in tried.needs { block_need <= @need }
  }

// A site never forgets an access.
pub spec fn Site.extends(self, earlier: Site) -> Bool {
  @name == earlier.name
    and @need >= earlier.need
    and every at: Offset { earlier.profile.use_at(at).is_at_most(@profile.use_at(at)) }
}

pub fn Site.new(name: Str, tried_size: Size? = none) -> Site {
  Site { name, trial: tried_size.map(size => Box.of(Trial.new(size))) }
}

pub fn Site.tried_size(self) -> Size? { @trial?.size() }

pub fn Site.has_miss(self) -> Bool {
  claim result == (@tried_size() is some(size) and @need > size)

  @trial?.first_miss is not none
}

// `number` is what the block will know this site by.
pub fn Site.allocate(edit self, number: Size, size: Size) -> Block {
  var block = Block { site: number, size: Gauge.new<Size>(0, @sizes.peak) }
  @give_size(edit block, size)
  block
}

pub fn Site.resize(edit self, edit block: Block, size: Size) {
  @sizes.free(block.size.now)
  @give_size(edit block, size)
}

fn Site.give_size(edit self, edit block: Block, size: Size) {
  block.size.set(size, @sizes.peak)
  block.allocated += size
  block.largest = max(block.largest, size)
  @sizes.allocate(size)
}

pub fn Site.free(edit self, edit block: Block) {
  proved require block.need <= @need

  // A tried size is judged by the block's whole need.
  claim if (old self).trial is some(was) {
    @trial is some(now) and now.needs == was.needs + [block.need]
  }

  if 0 < block.need < block.largest {
    tail = Bytes {
      at_peak: max(block.size.at(@sizes.peak) - block.need, 0),
      in_total: block.largest - block.need,
    }

    @own_tails.add(tail, @sizes.peak)
    @least_need = min(@least_need, block.need)
  }

  if edit @trial is some(tried) { tried.add_block(block.need) }
  @sizes.free(block.size.now)
  block.size.set(0, @sizes.peak)
  block.is_live = false
}

// Counts a freed block by its use, once that can't change any more.
pub fn Site.judge(edit self, block: Block) {
  is_doubtful = block.has_lost_copy and block.use != :loaded
  if is_doubtful { @doubtful.grow_to(Use.all.size, FreedBlocks {}) }
  edit alike = if is_doubtful { @doubtful[Int(block.use)] } else { @judged[Int(block.use)] }
  alike.add(
    1,
    Bytes { at_peak: block.size.at(@sizes.peak), in_total: block.allocated },
    @sizes.peak,
  )
}

// Call this at the end, with the offsets at which a lost copy may have been read. If there are any,
// every block that lost a copy counts as read.
pub fn Site.assume_read(edit self, assumed: OffsetSet) {
  claim every at: Offset {
    if assumed.has(at) { @profile.loaded.has(at) }
  }

  for span in assumed.spans() {
    invariant every at in 0.._rest.from {
      if assumed.has(at) { @profile.loaded.has(at) }
    }

    if not @has_read(span) { @has_assumed_reads = true }
    @profile.add(:loaded, span)
  }

  for use, blocks in @doubtful.take() {
    if not assumed.is_empty() { @has_assumed_reads = true }
    verdict = if assumed.is_empty() { use } else { Int(Use.loaded) }
    @judged[verdict].add(blocks.count, blocks.bytes.at(@sizes.peak), @sizes.peak)
  }
}

// Adds what a later run showed of the same site. Every block of both has been judged.
pub fn Site.add_run(edit self, later: Site) {
  require @name == later.name
  claim @extends(later) and @need == max(old @need, later.need)

  is_higher = @sizes.add_run(later.sizes)
  for use, blocks in later.judged {
    @judged[use].add(blocks.count, later.share_of(blocks.bytes, is_higher), @sizes.peak)
  }

  @own_tails.add(later.share_of(later.own_tails, is_higher), @sizes.peak)
  @least_need = min(@least_need, later.least_need)
  @need = max(@need, later.need)
  @overruns += later.overruns
  @has_assumed_reads = @has_assumed_reads or later.has_assumed_reads
  @profile.add_all(later.profile)
  if edit @trial is some(tried) {
    tried.add_run(later.trial else panic("every run tries the same sizes"))
  }
}

// A run's bytes count at the peak only if the peak is in that run.
fn Site.share_of(self, freed: FreedBytes, has_peak: Bool) -> Bytes {
  if has_peak { freed.at(@sizes.peak) } else { Bytes { in_total: freed.bytes.in_total } }
}

// Returns the size that a block has to have for an access that ends here.
pub spec fn need_for(to: Int, needs_room: Bool) -> Int {
  if needs_room { to } else { 0 }
}

// Records an access, whose offsets may lie outside the block, and returns the part that's inside.
// If it needs room, the block needs a size of `to` or more.
pub fn Site.access(
  edit self,
  edit block: Block,
  use: Use,
  from: Int,
  to: Int,
  needs_room: Bool,
  position: Position,
) -> Span {
  require max(from, 0) < min(to, block.size.now)
  claim @need == max(old @need, need_for(to, needs_room))
    and block.need == max(old block.need, need_for(to, needs_room))

  need = if needs_room { to } else { 0 }
  if from < 0 or to > block.size.now { @overruns += 1 }
  block.need = max(block.need, need)
  @need = max(@need, need)
  if edit @trial is some(tried) { tried.access(need, position) }
  inside = Span { from: max(from, 0), to: min(to, block.size.now) }
  @mark(edit block, use, inside)
  inside
}

pub fn Site.mark(edit self, edit block: Block, use: Use, span: Span) {
  block.use = block.use.at_least(use)
  @profile.add(use, span)
}

pub fn Site.has_read(self, span: Span) -> Bool { @profile.loaded.has_all(span) }

pub fn Site.blocks(self) -> Int { @judged.sum(blocks => blocks.count) }

pub fn Site.blocks_with(self, use: Use) -> Int { @judged[Int(use)].count }

pub fn Site.bytes_of_blocks_with(self, use: Use) -> Bytes {
  @judged[Int(use)].bytes.at(@sizes.peak)
}

// Returns the bytes past each block's own need, for the blocks that need any. It's none if those
// all need as much as the site does, since one size then suits them all.
pub fn Site.uneven_tails(self) -> Bytes? {
  if @least_need < @need { @own_tails.at(@sizes.peak) } else { none }
}
