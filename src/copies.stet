// Follows copied bytes, so that reading a copy also reads every place that it came from.
//
// A copy takes a snapshot of its source: the block, and the links that the block had at that
// moment. The destination gets a link to the snapshot. A snapshot outlives its block for as long as
// a link leads to it, and later changes to the block or its address don't affect it. A read follows
// the links and removes them, since they have nothing more to tell.
import ./ledger { Ledger }
import ./links { Link, Links }
import ./live { LiveBlocks }
import ./offsets { Span, everything }
import ./pool { Pool }

// A snapshot holds its block's slot in the ledger, and each link holds its snapshot.
// `depth` is the length of the longest chain that began with it when it was taken.
type Snapshot { block: Size, links: Links = :empty, depth: Size = 1 }

// How many snapshots, and links in them, may be kept: a fixed number, and some more for each block
// and link that the live heap has had at once.
pub data Budget { base: Size = default_base, per_live: Size = 4 }

pub const default_base = 250_000

pub type Copies {
  // Each live block's links, by its slot. The list only reaches the slots that have had any.
  links: List<Links> = [],
  snapshots: Pool<Snapshot> = Pool.new(),
  // The bytes of the copy that's under way, by their position in it.
  parcel: Links = :empty,
  // Links that have been taken out, and wait to be followed or dropped. Chains are too long for
  // recursion.
  loose: List<Link> = [],
  budget: Budget,
  live_links: Size = 0,
  snapshot_links: Size = 0,
  most_live: Int = 0,
}

pub fn Copies.new(budget: Budget) -> Copies { Copies { budget } }

pub fn Copies.kept(self) -> Int { @snapshots.size() + @snapshot_links }

pub fn Copies.limit(self) -> Int { @budget.base + @budget.per_live * @most_live }

// Call this after each event.
pub fn Copies.keep_within_budget(edit self, edit ledger: Ledger, live: LiveBlocks) {
  @most_live = max(@most_live, live.size + @live_links)
  if @kept() > @limit() { @shed_longest_chains(edit ledger, live) }
}

// Hands chains over to the ledger's summary, until half the budget is free. That can hide a saving,
// but never invents one.
fn Copies.shed_longest_chains(edit self, edit ledger: Ledger, live: LiveBlocks) {
  var ends = List<(Int, Size, Span)>(), parts = List<Link>()
  for block in live.all() {
    if not @has_links(block.slot) { continue }
    @links[block.slot].list_within(everything, edit parts)
    for link in parts {
      ends.push((@snapshots.at(link.source).depth, block.slot, link.span))
    }
  }

  ends.sort_by(end => -end.0)
  for (_, slot, span) in ends {
    if @kept() <= @limit() / 2 { return }
    @loosen_block(slot, span)
    @shed_loose(edit ledger, slot, 0)
  }
}

// Summarizes the loose links from index `first` on, which were taken from a block or its snapshot,
// and all that they lead to.
fn Copies.shed_loose(edit self, edit ledger: Ledger, slot: Size, first: Size) {
  @summarize_loose(edit ledger, slot, first)
  while @loose.size > first and @loose.pop() is some(link) {
    next = @loose.size
    @loosen_snapshot(link.source, everything)
    @summarize_loose(edit ledger, @snapshots.at(link.source).block, next)
    @release(edit ledger, link.source)
  }
}

fn Copies.summarize_loose(self, edit ledger: Ledger, slot: Size, first: Size) {
  for link in @loose[first..] {
    ledger.summarize_copy(@snapshots.at(link.source).block, link.origin(), slot, -link.shift)
  }
}

// Credits a read of a live block to wherever its bytes came from.
pub fn Copies.on_read(edit self, edit ledger: Ledger, slot: Size, span: Span) {
  if not @has_links(slot) { return }
  @loosen_block(slot, span)
  @follow_loose(edit ledger)
}

// Forgets where these bytes of a live block came from, as they've been overwritten or freed.
pub fn Copies.forget(edit self, edit ledger: Ledger, slot: Size, span: Span) {
  if not @has_links(slot) { return }
  @loosen_block(slot, span)
  @drop_loose(edit ledger, 0)
}

// Adds bytes of a live block to the copy that's under way, which starts at offset `start` in that
// block. All of a copy is packed before any is delivered, as its two ends may overlap.
pub fn Copies.pack(edit self, edit ledger: Ledger, slot: Size, span: Span, start: Int) {
  @share(slot, span)

  // If reading the copy could tell us nothing new about this block, it's left out of the chain.
  if not ledger.is_known_read(slot, span) { @take_snapshot(edit ledger, slot, span) }
  @parcel.add_all(@loose, -start)
  @loose.clear()
}

// Puts a duplicate of the parts of a block's links that lie in the span in `loose`.
fn Copies.share(edit self, slot: Size, span: Span) {
  if not @has_links(slot) { return }
  @links[slot].list_within(span, edit @loose)
  for link in @loose { @snapshots.hold(link.source) }
}

// Moves the loose links into a new snapshot of the block, and leaves a link to that in their place.
fn Copies.take_snapshot(edit self, edit ledger: Ledger, slot: Size, span: Span) {
  var snapshot = Snapshot { block: slot }
  for link in @loose {
    snapshot.depth = max(snapshot.depth, @snapshots.at(link.source).depth + 1)
  }

  snapshot.links.add_all(@loose, 0)
  @snapshot_links += @loose.size
  @loose.clear()
  @loose.push(Link { span, source: @snapshots.add(snapshot), shift: 0 })
  ledger.hold(slot)
}

// Overwrites bytes of a live block with the copy, which starts at offset `start` in that block.
pub fn Copies.deliver(edit self, edit ledger: Ledger, slot: Size, span: Span, start: Int) {
  @forget(edit ledger, slot, span)
  positions = Span { from: span.from - start, to: span.to - start }
  loosen(edit @parcel, positions, edit @snapshots, edit @loose)
  if @loose.is_empty() { return }
  @links.grow_to(slot + 1, :empty)
  @links[slot].add_all(@loose, start)
  @live_links += @loose.size
  @loose.clear()
}

// Bytes that landed in no live block can't be followed any further, so they count as read.
pub fn Copies.end_copy(edit self, edit ledger: Ledger) {
  if @parcel is :empty { return }
  loosen(edit @parcel, everything, edit @snapshots, edit @loose)
  @follow_loose(edit ledger)
}

// Moves the parts of the links that lie in the span to `loose`.
fn loosen(edit links: Links, span: Span, edit snapshots: Pool<Snapshot>, edit loose: List<Link>) {
  while links.cut_first(span) is some((part, remnants)) {
    for _ in 0..remnants { snapshots.hold(part.source) }
    loose.push(part)
    if part.span.to == span.to { return }
  }
}

fn Copies.has_links(self, slot: Size) -> Bool { slot < @links.size and @links[slot] is not :empty }

fn Copies.loosen_block(edit self, slot: Size, span: Span) {
  @live_links -= @links[slot].size()
  loosen(edit @links[slot], span, edit @snapshots, edit @loose)
  @live_links += @links[slot].size()
}

fn Copies.loosen_snapshot(edit self, snapshot: Size, span: Span) {
  var links = replace(edit @snapshots.at(snapshot).links, :empty)
  @snapshot_links -= links.size()
  loosen(edit links, span, edit @snapshots, edit @loose)
  @snapshot_links += links.size()
  @snapshots.at(snapshot).links = links
}

fn Copies.follow_loose(edit self, edit ledger: Ledger) {
  ceiling = @kept() + @limit()
  while not @loose.is_empty() { @follow_last(edit ledger, ceiling) }
}

// Marks the bytes behind the last loose link as read, and leaves their own links in its place.
fn Copies.follow_last(edit self, edit ledger: Ledger, ceiling: Int) {
  link = @loose.pop() else return
  slot = @snapshots.at(link.source).block
  ledger.mark_read(slot, link.origin())
  first = @loose.size
  @loosen_snapshot(link.source, link.origin())

  // One read of scattered bytes could split every link of a long chain into as many pieces.
  if @kept() > ceiling { @shed_loose(edit ledger, slot, first) }

  // What's left of a snapshot that nothing else leads to is dropped, and not followed.
  followed = @loose.size
  @release(edit ledger, link.source)
  @drop_loose(edit ledger, followed)
}

// Drops the loose links from index `first` on, and whatever only they lead to.
fn Copies.drop_loose(edit self, edit ledger: Ledger, first: Size) {
  while @loose.size > first and @loose.pop() is some(link) { @release(edit ledger, link.source) }
}

// If this was the snapshot's last hold, its own links are left in `loose`, to be released in turn.
fn Copies.release(edit self, edit ledger: Ledger, snapshot: Size) {
  if not @snapshots.release(snapshot) { return }
  ledger.release(@snapshots.at(snapshot).block)
  @loosen_snapshot(snapshot, everything)
}
