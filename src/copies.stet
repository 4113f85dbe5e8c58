// Follows copied bytes, so that reading a copy also reads every place that it came from.
//
// A copy takes a snapshot of its source: the block, and the links that the block had at that
// moment. The destination gets a link to the snapshot. A snapshot outlives its block for as long as
// a link leads to it, and later changes to the block or its address don't affect it. A read follows
// the links and removes them, since they have nothing more to tell. But it never cuts a live
// block's link in two, as following one again does no harm. So links can be spent, by reads like
// that or by reads of other copies, and a sweep removes those from time to time.
//
// proofs/copies.stet explains the claims. `stet doc src/copies.stet --code` prints this without
// them.
part proofs/copies

import ./flows { Place }
import ./ledger { Ledger }
import ./links { Hop, Link, Links, ascends, count_in, hop_in }
import ./live { LiveBlocks }
import ./offsets { Offset, Span, everything }
import ./pool { Pool }

// A snapshot holds its block's slot in the ledger, and each link holds its snapshot.
// `depth` is the length of the longest chain that began with it when it was taken.
type Snapshot { block: Size, site: ProofOnly<Size>, links: Links = :empty, depth: Size = 1 }

pub data Budget {
  // How many snapshots, and links in them, may be kept: a fixed number, and some more for each
  // block and link that the live heap has had at once.
  base: Size = default_base,
  per_live: Size = 4,
  // A chain this short is always followed. Reads may take as many steps along longer ones as would
  // follow `base` short chains, and some more for each event.
  short_chain: Size = 16,
  steps_per_event: Size = 4,
  // How many links a copy may hand on from one block, once the live blocks have over `base`. Until
  // then it's 64 times as many, as bundling them makes chains longer and so leads to summaries.
  per_copy: Size = 16,
  // How many links and snapshots may be added between sweeps, however few the last one left.
  between_sweeps: Size = 1024,
}

pub const default_base = 250_000

pub type Copies {
  // Each live block's links, by its slot. The list only reaches the slots that have had any.
  links: List<Links> = [],
  snapshots: Pool<Snapshot> = Pool.new(),
  // The bytes of the copy that's under way, by their position in it.
  parcel: Links = :empty,
  // Links that have been taken out, and wait to be followed or dropped. Chains are too long for
  // recursion.
  loose: List<Link> = [],
  budget: Budget,
  pub readonly live_links: Size = 0,
  snapshot_links: Size = 0,
  most_live: Int = 0,
  spare_steps: i128,
  // How many links have been duplicated since the last sweep, and the load that brings on the next.
  duplicated: Int = 0,
  sweep_at: Int = 0,
}
  // A snapshot is never dropped, or its number reused, while a link leads to it.
  claim every snapshot: Size { @spare_holds(snapshot) >= 0 }
  claim is_closed(@snapshots)
  // The budget is measured against the links that are really there.
  claim @live_links == @links.sum(links => links.size())
  claim @snapshot_links >= @snapshots.entries.sum(entry => entry.value.links.size())

pub spec fn Copies.is_ready(self, ledger: Ledger) -> Bool {
  @loose.size == 0 and pins_blocks(@snapshots, ledger)
}

// Returns where a byte of a live block was copied from.
pub spec fn Copies.hop(self, slot: Size, at: Int) -> Hop? { (try @links.get(slot)).hop(at) }

// True if every place that a byte of a live block was copied through counts as read in the end.
pub spec fn Copies.credits_byte(self, slot: Size, at: Offset, end: Ledger) -> Bool {
  credits(@snapshots, @hop(slot, at), end)
}

// The same, for a byte of the copy that's under way.
pub spec fn Copies.credits_parcel(self, at: Int, end: Ledger) -> Bool {
  credits(@snapshots, @parcel.hop(at), end)
}

pub spec fn Copies.has_packed(self, at: Int) -> Bool { @parcel.hop(at) is not none }

pub spec fn Copies.keeps_parcel(self, earlier: Copies, end: Ledger) -> Bool {
  every at: Offset {
    if @credits_parcel(at, end) { earlier.credits_parcel(at, end) }
  }
}

pub spec fn Copies.keeps_byte(self, earlier: Copies, slot: Size, at: Offset, end: Ledger) -> Bool {
  if @credits_byte(slot, at, end) { earlier.credits_byte(slot, at, end) }
}

pub spec fn Copies.adds_no_link(self, earlier: Copies) -> Bool {
  every slot: Size, at: Offset { @hop(slot, at) is none or earlier.hop(slot, at) is not none }
}

pub fn Copies.new(budget: Budget) -> Copies {
  Copies { budget, spare_steps: i128(budget.base) * budget.short_chain }
}

pub fn Copies.kept(self) -> Int { @snapshots.size() + @snapshot_links }

pub fn Copies.limit(self) -> Int { @budget.base + @budget.per_live * @most_live }

// Call this after each event.
pub fn Copies.keep_within_budget(edit self, edit ledger: Ledger, live: LiveBlocks) {
  proved require @is_ready(ledger)
  claim @is_ready(ledger) and ledger.extends(old ledger) and ledger.keeps_blocks(old ledger)
  claim @adds_no_link(old self)
  claim every end: Ledger, slot: Size, at: Offset {
    if end.extends(ledger) and end.counts_as_read(ledger.place(slot, at)) {
      @keeps_byte(old self, slot, at, end)
    }
  }

  @spare_steps += @budget.steps_per_event
  if @load() > @sweep_at { @sweep(edit ledger) }
  @most_live = max(@most_live, live.size + @live_links)
  if @kept() > @limit() { @shed_longest_chains(edit ledger, live) }
}

// Spent links cost memory while they're kept, and time whenever they're duplicated.
fn Copies.load(self) -> Int { @kept() + @live_links + @duplicated / 8 }

// Removes the links that are spent. The load has to double before the next sweep, so that sweeping
// takes only a share of the time.
fn Copies.sweep(edit self, edit ledger: Ledger) {
  proved require @is_ready(ledger)
  claim @is_ready(ledger) and ledger.extends(old ledger) and ledger.keeps_blocks(old ledger)
  claim @adds_no_link(old self)
  claim every end: Ledger, slot: Size, at: Offset {
    if end.extends(ledger) { @keeps_byte(old self, slot, at, end) }
  }

  // A link is spent only once those behind it have gone.
  var links = List<Link>()
  for snapshot in @linked_snapshots() {
    @snapshots.at(snapshot).links.list_within(everything, edit links)
    for link in links {
      if @is_spent(ledger, link) { @follow_from(edit ledger, snapshot, link.span) }
    }
  }

  for slot in 0..@links.size {
    @links[slot].list_within(everything, edit links)
    for link in links {
      if @is_spent(ledger, link) { @on_read(edit ledger, slot, link.span) }
    }
  }

  @duplicated = 0
  @sweep_at = 2 * @load() + (@links.size + @snapshots.entries.size) / 4 + @budget.between_sweeps
}

// Lists the snapshots that have links, with the shallowest first.
fn Copies.linked_snapshots(self) -> List<Size> {
  var linked = List<Size>()
  for snapshot, entry in @snapshots.entries {
    if entry.value.links is not :empty { linked.push(snapshot) }
  }

  linked.sort_by_int(snapshot => @snapshots.at(snapshot).depth)
  linked
}

// Follows a snapshot's links in the span, and removes them.
fn Copies.follow_from(edit self, edit ledger: Ledger, snapshot: Size, span: Span) {
  proved require @is_ready(ledger)
  claim @is_ready(ledger) and ledger.extends(old ledger) and ledger.keeps_blocks(old ledger)
  claim @adds_no_link(old self)
  claim every end: Ledger, slot: Size, at: Offset {
    if end.extends(ledger) { @keeps_byte(old self, slot, at, end) }
  }

  @loosen_snapshot(snapshot, span)
  @follow_loose(edit ledger)
  proof links_are_held(self)
}

// Returns true if following the link would do nothing but remove it.
fn Copies.is_spent(self, ledger: Ledger, link: Link) -> Bool {
  proved require pins_blocks(@snapshots, ledger)
  claim every end: Ledger {
    if result and @snapshots.holds(link.source) > 0 and end.extends(ledger) {
      is_followed(@snapshots, link, end)
    }
  }

  source = @snapshots.at(link.source)
  source.links.first_meeting(link.origin()) is none
    and ledger.is_known_read(source.block, link.origin())
}

// Hands chains over to the ledger's summary, until half the budget is free. That can hide a saving,
// but never invents one.
fn Copies.shed_longest_chains(edit self, edit ledger: Ledger, live: LiveBlocks) {
  proved require @is_ready(ledger)
  claim @is_ready(ledger) and ledger.extends(old ledger) and ledger.keeps_blocks(old ledger)
  claim @adds_no_link(old self)
  claim every end: Ledger, slot: Size, at: Offset {
    if end.extends(ledger) and end.counts_as_read(ledger.place(slot, at)) {
      @keeps_byte(old self, slot, at, end)
    }
  }

  for (_, end_slot, span) in @chain_ends(live) {
    if @kept() <= @limit() / 2 { return }
    @shed_chain(edit ledger, end_slot, span)
  }
}

// Lists the depth, the slot and the span of each link in a live block, with the deepest first.
fn Copies.chain_ends(self, live: LiveBlocks) -> List<(Int, Size, Span)> {
  var ends = List<(Int, Size, Span)>(), parts = List<Link>()
  for block in live.all() {
    if not @has_links(block.slot) { continue }
    @links[block.slot].list_within(everything, edit parts)
    for link in parts {
      ends.push((@snapshots.at(link.source).depth, block.slot, link.span))
    }
  }

  ends.sort_by(end => -end.0)
  ends
}

fn Copies.shed_chain(edit self, edit ledger: Ledger, end_slot: Size, span: Span) {
  proved require @is_ready(ledger)
  claim @is_ready(ledger) and ledger.extends(old ledger) and ledger.keeps_blocks(old ledger)
  claim @adds_no_link(old self)
  claim every end: Ledger, slot: Size, at: Offset {
    if end.extends(ledger) and end.counts_as_read(ledger.place(slot, at)) {
      @keeps_byte(old self, slot, at, end)
    }
  }

  @loosen_block(end_slot, span)
  @shed_loose(edit ledger, end_slot, 0)
  proof links_are_held(self)
}

// Summarizes the loose links from index `first` on, which were taken from a block or its snapshot,
// and all that they lead to.
fn Copies.shed_loose(edit self, edit ledger: Ledger, slot: Size, first: Size) {
  proved require pins_blocks(@snapshots, ledger) and first <= @loose.size
  claim @is_in_step(ledger, old ledger) and @keeps_spare_holds(old self)
  claim @loose.size == first and keeps_first(@loose, old @loose, first)
  claim every end: Ledger {
    if end.extends(ledger) { keeps_credit(@snapshots, old @snapshots, end) }
  }

  claim every end: Ledger, at: Offset {
    if end.extends(ledger) and end.counts_as_read(ledger.place(slot, at)) {
      every index in first..(old @loose).size {
        credits(old @snapshots, (old @loose)[index].hop(at), end)
      }
    }
  }

  @summarize_loose(edit ledger, slot, first)
  spec summarized = ledger
  while @loose.size > first {
    invariant @is_in_step(ledger, summarized)
      and @keeps_spare_holds(old self)
      and keeps_first(@loose, old @loose, first)
    invariant every end: Ledger {
      if end.extends(ledger) and @has_shed(first, end) {
        keeps_credit(@snapshots, old @snapshots, end) and (old self).has_shed(first, end)
      }
    }

    @shed_last(edit ledger)
    proof links_are_held(self)
  }
}

// Summarizes the links in the snapshot behind the last loose link, and leaves them in its place.
fn Copies.shed_last(edit self, edit ledger: Ledger) {
  proved require pins_blocks(@snapshots, ledger) and @loose.size > 0
  claim @is_in_step(ledger, old ledger) and @keeps_spare_holds(old self)
  claim keeps_first(@loose, old @loose, (old @loose).size - 1)
  claim every end: Ledger {
    if end.extends(ledger) and @has_shed((old @loose).size - 1, end) {
      keeps_credit(@snapshots, old @snapshots, end)
        and (old self).has_shed((old @loose).size - 1, end)
    }
  }

  proof links_are_held(self)
  link = @loose.pop() else return
  first = @loose.size
  @loosen_snapshot(link.source, everything)
  @summarize_loose(edit ledger, @snapshots.at(link.source).block, first)
  spec cut = self
  @release(edit ledger, link.source)
  proof links_are_held(self)
  prove every end: Ledger {
    if end.extends(ledger) and @has_shed(first, end) {
      keeps_credit(cut.snapshots, old @snapshots, end)
    }
  }
}

fn Copies.summarize_loose(self, edit ledger: Ledger, slot: Size, first: Size) {
  proved require pins_blocks(@snapshots, ledger)
  claim @is_in_step(ledger, old ledger)
  claim every index in first..@loose.size {
    is_summarized(@snapshots, @loose[index], ledger.place(slot, 0).site, ledger)
  }

  proof links_are_held(self)
  for done in first..@loose.size {
    invariant every index in first..done {
      is_summarized(@snapshots, @loose[index], ledger.place(slot, 0).site, ledger)
    }

    link = @loose[done]
    ledger.summarize_copy(@snapshots.at(link.source).block, link.origin(), slot, -link.shift)
  }
}

// Credits a read of a live block to wherever its bytes came from.
pub fn Copies.on_read(edit self, edit ledger: Ledger, slot: Size, span: Span) {
  proved require @is_ready(ledger)
  claim @is_ready(ledger) and ledger.extends(old ledger) and ledger.keeps_blocks(old ledger)
  claim @adds_no_link(old self)
  claim every end: Ledger, other: Size, at: Offset {
    if end.extends(ledger) {
      if other == slot and span.has(at) {
        (old self).credits_byte(slot, at, end)
      } else {
        @keeps_byte(old self, other, at, end)
      }
    }
  }

  if not @has_links(slot) { return }
  if @links[slot].middle(span) is some(part) {
    return @follow_in_place(edit ledger, proof_only(slot), part)
  }

  @loosen_block(slot, span)
  @follow_loose(edit ledger)
  proof links_are_held(self)
}

// Follows a part of a live block's link, and leaves the link whole.
fn Copies.follow_in_place(edit self, edit ledger: Ledger, slot: ProofOnly<Size>, part: Link) {
  proved require @is_ready(ledger) and every at: Size {
    if part.span.has(at) { @hop(slot, at) == part.hop(at) }
  }

  claim @is_ready(ledger) and ledger.extends(old ledger) and ledger.keeps_blocks(old ledger)
  claim identical(@links, old @links)
  claim every end: Ledger, other: Size, at: Offset {
    if end.extends(ledger) { @keeps_byte(old self, other, at, end) }
  }

  claim every end: Ledger, at: Offset {
    if end.extends(ledger) and part.span.has(at) { (old self).credits_byte(slot, at, end) }
  }

  proof links_are_held(self)
  if @is_spent(ledger, part) { return }
  @duplicate(part)
  @follow_loose(edit ledger)
  proof links_are_held(self)
}

// Forgets where these bytes of a live block came from, as they've been overwritten or freed.
pub fn Copies.forget(edit self, edit ledger: Ledger, slot: Size, span: Span) {
  proved require @is_ready(ledger)
  claim @is_ready(ledger) and ledger.extends(old ledger) and ledger.keeps_blocks(old ledger)
  claim @adds_no_link(old self) and every at: Size {
    if span.has(at) { @hop(slot, at) is none }
  }

  claim every end: Ledger { @keeps_parcel(old self, end) }
  claim every end: Ledger, other: Size, at: Offset {
    (other == slot and span.has(at)) or @keeps_byte(old self, other, at, end)
  }

  if not @has_links(slot) { return }
  @loosen_block(slot, span)
  @drop_loose(edit ledger, 0)
  proof links_are_held(self)
}

// Adds bytes of a live block to the copy that's under way, which starts at offset `start` in that
// block. All of a copy is packed before any is delivered, as its two ends may overlap.
pub fn Copies.pack(edit self, edit ledger: Ledger, slot: Size, span: Span, start: Int) {
  proved require span.from < span.to and every at: Offset {
    if @has_packed(at) { at < span.from - start }
  }

  proved require @is_ready(ledger)
  claim @is_ready(ledger) and ledger.extends(old ledger) and ledger.keeps_blocks(old ledger)
  claim every at: Offset {
    if @has_packed(at) { at < span.to - start }
  }

  // Copying can't go on multiplying links, however many the block has.
  claim @live_links <= @budget.base
    or @parcel.size() <= (old @parcel).size() + max(@budget.per_copy, 1)

  claim every end: Ledger { @keeps_parcel(old self, end) }
  claim every end: Ledger, other: Size, at: Offset { @keeps_byte(old self, other, at, end) }
  claim every end: Ledger, at: Offset {
    if end.extends(ledger) and span.has(at) and @credits_parcel(at - start, end) {
      end.counts_as_read(ledger.place(slot, at)) and (old self).credits_byte(slot, at, end)
    }
  }

  proof links_are_held(self)
  @share(slot, span)
  proof holds_change_nothing(@snapshots, old @snapshots)

  // If reading the copy could tell us nothing new about this block, it's left out of the chain,
  // unless its links have to be bundled.
  is_crowded = @loose.size > @budget.per_copy * if @live_links > @budget.base { 1 } else { 64 }
  if is_crowded or not ledger.is_known_read(slot, span) { @take_snapshot(edit ledger, slot, span) }
  @wrap_loose(start)
}

// Moves the loose links into the parcel, which starts at offset `start` in their block.
fn Copies.wrap_loose(edit self, start: Int) {
  proved require ascends(@loose)
    and every at: Offset { not @has_packed(at) or hop_in(@loose, at + start) is none }

  claim @loose.size == 0 and @parcel.size() == (old @parcel).size() + (old @loose).size
  claim every at: Size {
    @parcel.hop(at) == (hop_in(old @loose, at + start) else (old @parcel).hop(at))
  }

  claim every at: Offset {
    @parcel.hop(at - start) == (hop_in(old @loose, at) else (old @parcel).hop(at - start))
  }

  @parcel.add_all(@loose, -start)
  @loose.clear()
}

// Puts a duplicate of the parts of a block's links that lie in the span in `loose`.
fn Copies.share(edit self, slot: Size, span: Span) {
  proved require @loose.size == 0
  claim has_same_snapshots(@snapshots, old @snapshots) and ascends(@loose)
  claim every at: Size {
    hop_in(@loose, at) == if span.has(at) { @hop(slot, at) } else { none }
  }

  if not @has_links(slot) { return }
  @links[slot].list_within(span, edit @loose)
  @duplicated += @loose.size
  for done, link in @loose {
    invariant every snapshot: Size {
      @snapshots.holds(snapshot)
        == (old @snapshots).holds(snapshot) + count_in(@loose[..done], snapshot)
    }

    @snapshots.hold(link.source)
  }
}

// Adds a part of a link to the loose ones, and leaves the link as it is.
fn Copies.duplicate(edit self, part: Link) {
  claim @has_same_credit(old self) and @keeps_spare_holds(old self)
  claim has_same_snapshots(@snapshots, old @snapshots) and @loose == old @loose + [part]

  @snapshots.hold(part.source)
  @loose.push(part)
  @duplicated += 1
  proof holds_change_nothing(@snapshots, old @snapshots)
}

// Moves the loose links into a new snapshot of the block, and leaves a link to that in their place.
fn Copies.take_snapshot(edit self, edit ledger: Ledger, slot: Size, span: Span) {
  proved require pins_blocks(@snapshots, ledger) and ascends(@loose)
  claim @is_in_step(ledger, old ledger) and @loose.size == 1
  claim ascends(@loose) and every at: Size { (hop_in(@loose, at) is not none) == span.has(at) }
  claim every end: Ledger, hop: Hop {
    if is_held(old @snapshots, hop) and is_credited(@snapshots, hop, end) {
      is_credited(old @snapshots, hop, end)
    }
  }

  claim every end: Ledger, at: Offset {
    if span.has(at) and credits(@snapshots, hop_in(@loose, at), end) {
      end.counts_as_read(ledger.place(slot, at))
        and credits(old @snapshots, hop_in(old @loose, at), end)
    }
  }

  proof links_are_held(self)
  var snapshot = Snapshot { block: slot, site: proof_only(ledger.place(slot, 0).site) }
  for done, link in @loose {
    invariant every earlier in @loose[..done] {
      (@snapshots.entries.get(earlier.source)?.value.depth else 0) < snapshot.depth
    }

    snapshot.depth = max(snapshot.depth, @snapshots.at(link.source).depth + 1)
  }

  snapshot.links.add_all(@loose, 0)
  @snapshot_links += @loose.size
  @loose.clear()
  @loose.push(Link { span, source: @snapshots.add(snapshot), shift: 0 })
  ledger.hold(slot)
  prove is_closed(@snapshots)
  prove every end: Ledger, hop: Hop {
    if is_held(old @snapshots, hop) and is_credited(@snapshots, hop, end) {
      is_credited(old @snapshots, hop, end)
    }
  } by {
    pruning_keeps_credit(@snapshots, old @snapshots, end)
  }
}

// Overwrites bytes of a live block with the copy, which starts at offset `start` in that block.
pub fn Copies.deliver(edit self, edit ledger: Ledger, slot: Size, span: Span, start: Int) {
  proved require @is_ready(ledger)
  claim @is_ready(ledger) and ledger.extends(old ledger) and ledger.keeps_blocks(old ledger)
  claim every other: Size, at: Offset {
    (other == slot and span.has(at))
      or @hop(other, at) is none
      or (old self).hop(other, at) is not none
  }

  claim every end: Ledger, other: Size, at: Offset {
    if other == slot and span.has(at) {
      if @credits_byte(slot, at, end) { (old self).credits_parcel(at - start, end) }
    } else {
      @keeps_byte(old self, other, at, end)
    }
  }

  claim every end: Ledger, at: Offset {
    if not span.has(at + start) and @credits_parcel(at, end) { (old self).credits_parcel(at, end) }
  }

  @forget(edit ledger, slot, span)
  @loosen_parcel(Span { from: span.from - start, to: span.to - start })
  proof links_are_held(self)
  if not @loose.is_empty() { @unwrap_loose(slot, start) }
}

// Moves the loose links into a block, where the parcel starts at offset `start`.
fn Copies.unwrap_loose(edit self, slot: Size, start: Int) {
  proved require ascends(@loose)
    and every at: Size { @hop(slot, at) is none or hop_in(@loose, at - start) is none }
  claim @loose.size == 0
  claim every other: Size, at: Offset {
    @hop(other, at)
      == if other == slot {
        hop_in(old @loose, at - start) else (old self).hop(slot, at)
      } else {
        (old self).hop(other, at)
      }
  }

  @links.grow_to(slot + 1, :empty)
  @links[slot].add_all(@loose, start)
  @live_links += @loose.size
  @loose.clear()
}

// Bytes that landed in no live block can't be followed any further, so they count as read.
pub fn Copies.end_copy(edit self, edit ledger: Ledger) {
  proved require @is_ready(ledger)
  claim @is_ready(ledger) and ledger.extends(old ledger) and ledger.keeps_blocks(old ledger)
  claim every at: Offset { not @has_packed(at) }
  claim every end: Ledger, at: Offset {
    if end.extends(ledger) { (old self).credits_parcel(at, end) }
  }

  claim every end: Ledger, slot: Size, at: Offset {
    if end.extends(ledger) { @keeps_byte(old self, slot, at, end) }
  }

  if @parcel is :empty { return }
  @loosen_parcel(everything)
  @follow_loose(edit ledger)
  proof links_are_held(self)
}

// Moves the parts of the links that lie in the span to `loose`.
fn loosen(edit links: Links, span: Span, edit snapshots: Pool<Snapshot>, edit loose: List<Link>) {
  claim is_cut(links, old links, span) and has_same_snapshots(snapshots, old snapshots)
  claim keeps_first(loose, old loose, (old loose).size)
    and has_parts(loose, (old loose).size, old links, span)
  claim every source: Size {
    snapshots.holds(source) - links.count_to(source) - count_in(loose, source)
      == (old snapshots).holds(source) - (old links).count_to(source) - count_in(old loose, source)
  }

  spec var done = span.from
  while links.cut_first(span) is some((part, remnants)) {
    invariant span.from <= done <= max(span.from, span.to)
      and is_cut(links, old links, Span { from: span.from, to: done })
      and has_same_snapshots(snapshots, old snapshots)
    invariant keeps_first(loose, old loose, (old loose).size)
      and has_parts(loose, (old loose).size, old links, Span { from: span.from, to: done })
    invariant every index in (old loose).size..loose.size { loose[index].span.to <= done }
    invariant every source: Size {
      snapshots.holds(source) - links.count_to(source) - count_in(loose, source)
        == (old snapshots).holds(source)
          - (old links).count_to(source)
          - count_in(old loose, source)
    }

    if remnants > 0 { snapshots.hold(part.source) }
    if remnants > 1 { snapshots.hold(part.source) }
    prove part.hop(part.span.from) is not none
    prove done <= part.span.from
    loose.push(part)
    spec done = part.span.to
    if part.span.to == span.to { return }
  }
}

fn Copies.has_links(self, slot: Size) -> Bool { slot < @links.size and @links[slot] is not :empty }

fn Copies.loosen_block(edit self, slot: Size, span: Span) {
  proved require @loose.size == 0
  claim @has_same_credit(old self) and ascends(@loose)
  claim every at: Size {
    hop_in(@loose, at) == if span.has(at) { (old self).hop(slot, at) } else { none }
  }

  claim every other: Size, at: Size {
    @hop(other, at) == if other == slot and span.has(at) { none } else { (old self).hop(other, at) }
  }

  @live_links -= @links[slot].size()
  loosen(edit @links[slot], span, edit @snapshots, edit @loose)
  @live_links += @links[slot].size()
  proof holds_change_nothing(@snapshots, old @snapshots)
}

fn Copies.loosen_parcel(edit self, span: Span) {
  proved require @loose.size == 0
  claim @has_same_credit(old self)
    and has_parts(@loose, 0, old @parcel, span)
    and is_cut(@parcel, old @parcel, span)

  loosen(edit @parcel, span, edit @snapshots, edit @loose)
  proof holds_change_nothing(@snapshots, old @snapshots)
}

fn Copies.loosen_snapshot(edit self, snapshot: Size, span: Span) {
  claim @keeps_spare_holds(old self) and keeps_first(@loose, old @loose, (old @loose).size)
  claim every ledger: Ledger {
    if pins_blocks(old @snapshots, ledger) { pins_blocks(@snapshots, ledger) }
  }

  claim every hop: Hop {
    is_held(@snapshots, hop) == is_held(old @snapshots, hop)
      and place_of(@snapshots, hop) == place_of(old @snapshots, hop)
  }

  claim every hop: Hop {
    if hop.source == snapshot and span.has(hop.at) { next_hop(@snapshots, hop) is none }
  }

  claim every index in (old @loose).size..@loose.size {
    every at: Offset {
      if @loose[index].span.has(at) { span.has(at) }
    }
  }

  claim every end: Ledger {
    if @snapshots.holds(snapshot) == 0 or @has_credited(snapshot, (old @loose).size, end) {
      keeps_credit(@snapshots, old @snapshots, end)
    }
  }

  var links = replace(edit @snapshots.at(snapshot).links, :empty)
  @snapshot_links -= links.size()
  spec emptied = @snapshots
  loosen(edit links, span, edit @snapshots, edit @loose)
  proof holds_change_nothing(@snapshots, emptied)
  @snapshot_links += links.size()
  @snapshots.at(snapshot).links = links
  prove is_closed(@snapshots)
  prove every end: Ledger {
    if @snapshots.holds(snapshot) == 0 or @has_credited(snapshot, (old @loose).size, end) {
      keeps_credit(@snapshots, old @snapshots, end)
    }
  } by {
    pruning_keeps_credit(@snapshots, old @snapshots, end)
  }
}

fn Copies.follow_loose(edit self, edit ledger: Ledger) {
  proved require pins_blocks(@snapshots, ledger)
  claim @is_in_step(ledger, old ledger) and @loose.size == 0
  claim every end: Ledger {
    if end.extends(ledger) {
      keeps_credit(@snapshots, old @snapshots, end) and (old self).has_followed(end)
    }
  }

  ceiling = @kept() + @limit()
  while not @loose.is_empty() {
    // Following what's loose now would be enough for what was loose at the start.
    invariant every end: Ledger {
      if end.extends(ledger) and @has_followed(end) {
        keeps_credit(@snapshots, old @snapshots, end) and (old self).has_followed(end)
      }
    }

    invariant @is_in_step(ledger, old ledger)

    @follow_last(edit ledger, ceiling)
  }
}

// Follows the last loose link, and lets go of its snapshot.
fn Copies.follow_last(edit self, edit ledger: Ledger, ceiling: Int) {
  proved require pins_blocks(@snapshots, ledger)
  claim @is_in_step(ledger, old ledger)
  claim every end: Ledger {
    if end.extends(ledger) and @has_followed(end) {
      keeps_credit(@snapshots, old @snapshots, end) and (old self).has_followed(end)
    }
  }

  link = @loose.pop() else return
  @follow(edit ledger, link, ceiling)
  spec followed = self
  spec marked = ledger

  // What's left of a snapshot that nothing else leads to is dropped, and not followed.
  size = @loose.size
  @release(edit ledger, link.source)
  @drop_loose(edit ledger, size)
  proof links_are_held(self)
  prove every end: Ledger {
    if end.extends(ledger) and @has_followed(end) {
      end.extends(marked) and followed.has_followed(end)
    }
  }
}

// Marks the bytes behind a link as read, and adds their own links to the loose ones.
fn Copies.follow(edit self, edit ledger: Ledger, link: Link, ceiling: Int) {
  proved require pins_blocks(@snapshots, ledger) and @spare_holds(link.source) > 0
  claim @is_in_step(ledger, old ledger) and @keeps_spare_holds(old self)
  claim keeps_first(@loose, old @loose, (old @loose).size)
  claim every end: Ledger {
    if end.extends(ledger) and @has_followed(end) {
      keeps_credit(@snapshots, old @snapshots, end) and is_followed(old @snapshots, link, end)
    }
  }

  slot = @snapshots.at(link.source).block
  ledger.mark_read(slot, link.origin())
  spec marked = ledger

  // Cutting a link here saves later reads from walking its chain again. That's worth the memory if
  // there's plenty to spare, or if the chain is long.
  if @kept() > @budget.base / 4
      and @snapshots.at(link.source).links.middle(link.origin()) is some(part)
      and @snapshots.at(part.source).depth <= @budget.short_chain {
    @duplicate(part)
    prove every end: Ledger, at: Offset {
      if end.extends(ledger) and @has_followed(end) { credits(old @snapshots, link.hop(at), end) }
    } by {
      if link.hop(at) is some(hop) {
        prove is_held(old @snapshots, hop)
          and place_of(old @snapshots, hop) == marked.place(slot, hop.at)
        prove end.counts_as_read(marked.place(slot, hop.at))
        prove next_hop(old @snapshots, hop) == part.hop(hop.at)
        prove credits(@snapshots, part.hop(hop.at), end)
      }
    }

    return
  }

  first = @loose.size
  @loosen_snapshot(link.source, link.origin())
  spec cut = self

  // These bytes now count as read, and their chains stop here.
  prove every end: Ledger, at: Offset {
    if end.extends(marked) { credits(cut.snapshots, link.hop(at), end) }
  } by {
    if link.hop(at) is some(hop) {
      prove is_held(old @snapshots, hop)
        and place_of(cut.snapshots, hop) == marked.place(slot, hop.at)
      prove end.counts_as_read(marked.place(slot, hop.at))  // by `mark_read`
      prove next_hop(cut.snapshots, hop) is none            // by `loosen_snapshot`
    }
  }

  if @loose.size == first { return }

  // One read of scattered bytes could split every link of a long chain into as many pieces.
  if @kept() > ceiling or not @spend_step(link.source) { @shed_loose(edit ledger, slot, first) }
  prove every end: Ledger {
    if end.extends(ledger) and @has_followed(end) {
      end.extends(marked) and cut.has_credited(link.source, first, end)
    }
  }
}

// Returns false if there's no time to go on past this snapshot. Each read of a new part of a block
// walks its chain again, which would take quadratic time.
fn Copies.spend_step(edit self, snapshot: Size) -> Bool {
  if @snapshots.at(snapshot).depth <= @budget.short_chain { return true }
  if @spare_steps == 0 { return false }
  @spare_steps -= 1
  true
}

// Drops the loose links from index `first` on, and whatever only they lead to.
fn Copies.drop_loose(edit self, edit ledger: Ledger, first: Size) {
  proved require pins_blocks(@snapshots, ledger) and first <= @loose.size
  claim @is_in_step(ledger, old ledger)
    and @loose.size == first
    and keeps_first(@loose, old @loose, first)
  claim every end: Ledger { keeps_credit(@snapshots, old @snapshots, end) }

  while @loose.size > first {
    invariant @is_in_step(ledger, old ledger) and keeps_first(@loose, old @loose, first)

    link = @loose.pop() else return
    @release(edit ledger, link.source)
  }
}

// If this was the snapshot's last hold, its own links are left in `loose`, to be released in turn.
fn Copies.release(edit self, edit ledger: Ledger, snapshot: Size) {
  proved require pins_blocks(@snapshots, ledger) and @spare_holds(snapshot) > 0
  claim @is_in_step(ledger, old ledger) and keeps_first(@loose, old @loose, (old @loose).size)
  claim every other: Size {
    @spare_holds(other) == (old self).spare_holds(other) - Int(other == snapshot)
  }

  claim every end: Ledger { keeps_credit(@snapshots, old @snapshots, end) }

  was_last = @snapshots.release(snapshot)
  prove every hop: Hop {
    next_hop(@snapshots, hop)?.source != snapshot or not was_last
  }

  prove is_closed(@snapshots)
  prove every end: Ledger { keeps_credit(@snapshots, old @snapshots, end) } by {
    pruning_keeps_credit(@snapshots, old @snapshots, end)
  }

  if not was_last { return }
  ledger.release(@snapshots.at(snapshot).block)
  @loosen_snapshot(snapshot, everything)
}
