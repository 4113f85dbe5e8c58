// Follows copied bytes, so that reading a copy also reads every place that it came from.
//
// A copy takes a snapshot of its source: the block, and the links that the block had at that
// moment. The destination gets a link to the snapshot. A snapshot outlives its block for as long as
// a link leads to it, and later changes to the block or its address don't affect it. A read follows
// the links and removes them, since they have nothing more to tell.
//
// This file has the state, and each part in copies/ has one job. budget.stet has the thresholds,
// and proofs/copies.stet explains the claims. `stet doc FILE --code` prints a file without them.
part copies/parcel, copies/reads, copies/sweep, copies/shed, copies/loose, proofs/copies

import ./budget { Budget, sweep_weight }
import ./flows { Place }
import ./ledger { Ledger }
import ./links { Hop, Link, Links, ascends, count_in, hop_in }
import ./live { LiveBlocks }
import ./offsets { Offset, Span, everything }
import ./pool { Pool }

// A snapshot holds its block's slot in the ledger, and each link holds its snapshot.
// `depth` is the length of the longest chain that began with it when it was taken.
type Snapshot { block: Size, site: ProofOnly<Size>, links: Links = :empty, depth: Size = 1 }

pub type Copies {
  // Each live block's links, by its slot. The list only reaches the slots that have had any.
  links: List<Links> = [],
  snapshots: Pool<Snapshot> = Pool.new(),
  // The bytes of the copy that's under way, by their position in it.
  parcel: Links = :empty,
  // Links that have been taken out, and wait to be followed or dropped. Chains are too long for
  // recursion.
  loose: List<Link> = [],
  budget: Budget,
  pub readonly live_links: Size = 0,
  snapshot_links: Size = 0,
  most_live: Int = 0,
  spare_steps: i128,
  // How many links have been duplicated since the last sweep, and the weight that brings on the
  // next.
  duplicated: Int = 0,
  sweep_at: Int = 0,
}
  // A snapshot is never dropped, or its number reused, while a link leads to it.
  claim every snapshot: Size { @spare_holds(snapshot) >= 0 }
  claim is_closed(@snapshots)
  // The budget is measured against the links that are really there.
  claim @live_links == @links.sum(links => links.size())
  claim @snapshot_links >= @snapshots.entries.sum(entry => entry.value.links.size())

pub spec fn Copies.is_ready(self, ledger: Ledger) -> Bool {
  @loose.size == 0 and pins_blocks(@snapshots, ledger)
}

// Returns where a byte of a live block was copied from.
pub spec fn Copies.hop(self, slot: Size, at: Int) -> Hop? { (try @links.get(slot)).hop(at) }

// True if every place that a byte of a live block was copied through counts as read in the end.
pub spec fn Copies.credits_byte(self, slot: Size, at: Offset, end: Ledger) -> Bool {
  credits(@snapshots, @hop(slot, at), end)
}

// The same, for a byte of the copy that's under way.
pub spec fn Copies.credits_parcel(self, at: Int, end: Ledger) -> Bool {
  credits(@snapshots, @parcel.hop(at), end)
}

pub spec fn Copies.has_packed(self, at: Int) -> Bool { @parcel.hop(at) is not none }

pub spec fn Copies.keeps_parcel(self, earlier: Copies, end: Ledger) -> Bool {
  every at: Offset {
    if @credits_parcel(at, end) { earlier.credits_parcel(at, end) }
  }
}

pub spec fn Copies.keeps_byte(self, earlier: Copies, slot: Size, at: Offset, end: Ledger) -> Bool {
  if @credits_byte(slot, at, end) { earlier.credits_byte(slot, at, end) }
}

pub spec fn Copies.adds_no_link(self, earlier: Copies) -> Bool {
  every slot: Size, at: Offset { @hop(slot, at) is none or earlier.hop(slot, at) is not none }
}

pub fn Copies.new(budget: Budget) -> Copies {
  Copies { budget, spare_steps: budget.initial_steps() }
}

pub fn Copies.kept(self) -> Int { @snapshots.size() + @snapshot_links }

pub fn Copies.limit(self) -> Int { @budget.limit(@most_live) }

// Call this after each event.
pub fn Copies.keep_within_budget(edit self, edit ledger: Ledger, live: LiveBlocks) {
  proved require @is_ready(ledger)
  claim @is_ready(ledger) and ledger.extends(old ledger) and ledger.keeps_blocks(old ledger)
  claim @adds_no_link(old self)
  claim every end: Ledger, slot: Size, at: Offset {
    if end.extends(ledger) and end.counts_as_read(ledger.place(slot, at)) {
      @keeps_byte(old self, slot, at, end)
    }
  }

  @spare_steps += @budget.steps_per_event
  if @weight() > @sweep_at { @sweep(edit ledger) }
  @most_live = max(@most_live, live.size + @live_links)
  if @kept() > @limit() { @shed_longest_chains(edit ledger, live) }
}

// Forgets where these bytes of a live block came from, as they've been overwritten or freed.
pub fn Copies.forget(edit self, edit ledger: Ledger, slot: Size, span: Span) {
  proved require @is_ready(ledger)
  claim @is_ready(ledger) and ledger.extends(old ledger) and ledger.keeps_blocks(old ledger)
  claim @adds_no_link(old self) and every at: Size {
    if span.has(at) { @hop(slot, at) is none }
  }

  claim every end: Ledger { @keeps_parcel(old self, end) }
  claim every end: Ledger, other: Size, at: Offset {
    (other == slot and span.has(at)) or @keeps_byte(old self, other, at, end)
  }

  if not @has_links(slot) { return }
  @loosen_block(slot, span)
  @drop_loose(edit ledger, 0)
  proof links_are_held(self)
}

fn Copies.has_links(self, slot: Size) -> Bool { slot < @links.size and @links[slot] is not :empty }
