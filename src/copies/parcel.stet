// Carries out a copy. Its source's links are packed into a parcel, which is then delivered to its
// destination. Either end may cover several blocks, or none.
part of copies

// Adds bytes of a live block to the copy that's under way, which starts at offset `start` in that
// block. All of a copy is packed before any is delivered, as its two ends may overlap.
pub fn Copies.pack(edit self, edit ledger: Ledger, slot: Size, span: Span, start: Int) {
  proved require span.from < span.to and every at: Offset {
    if @has_packed(at) { at < span.from - start }
  }

  proved require @is_ready(ledger)
  claim @is_ready(ledger) and ledger.extends(old ledger) and ledger.keeps_blocks(old ledger)
  claim every at: Offset {
    if @has_packed(at) { at < span.to - start }
  }

  // Copying can't go on multiplying links, however many the block has.
  claim @live_links <= @budget.base
    or @parcel.size() <= (old @parcel).size() + max(@budget.per_copy, 1)

  claim every end: Ledger { @keeps_parcel(old self, end) }
  claim every end: Ledger, other: Size, at: Offset { @keeps_byte(old self, other, at, end) }
  claim every end: Ledger, at: Offset {
    if end.extends(ledger) and span.has(at) and @credits_parcel(at - start, end) {
      end.counts_as_read(ledger.place(slot, at)) and (old self).credits_byte(slot, at, end)
    }
  }

  proof links_are_held(self)
  @duplicate_links(slot, span)
  proof holds_change_nothing(@snapshots, old @snapshots)

  // If reading the copy could tell us nothing new about this block, it's left out of the chain,
  // unless its links have to be bundled.
  is_crowded = @loose.size > @budget.links_per_copy(@live_links)
  if is_crowded or not ledger.is_known_read(slot, span) { @take_snapshot(edit ledger, slot, span) }
  @wrap_loose(start)
}

// Moves the loose links into the parcel, which starts at offset `start` in their block.
fn Copies.wrap_loose(edit self, start: Int) {
  proved require ascends(@loose)
    and every at: Offset { not @has_packed(at) or hop_in(@loose, at + start) is none }

  claim @loose.size == 0 and @parcel.size() == (old @parcel).size() + (old @loose).size
  claim every at: Size {
    @parcel.hop(at) == (hop_in(old @loose, at + start) else (old @parcel).hop(at))
  }

  claim every at: Offset {
    @parcel.hop(at - start) == (hop_in(old @loose, at) else (old @parcel).hop(at - start))
  }

  @parcel.add_all(@loose, -start)
  @loose.clear()
}

// Moves the loose links into a new snapshot of the block, and leaves a link to that in their place.
fn Copies.take_snapshot(edit self, edit ledger: Ledger, slot: Size, span: Span) {
  proved require pins_blocks(@snapshots, ledger) and ascends(@loose)
  claim @is_in_step(ledger, old ledger) and @loose.size == 1
  claim ascends(@loose) and every at: Size { (hop_in(@loose, at) is not none) == span.has(at) }
  claim every end: Ledger, hop: Hop {
    if is_held(old @snapshots, hop) and is_credited(@snapshots, hop, end) {
      is_credited(old @snapshots, hop, end)
    }
  }

  claim every end: Ledger, at: Offset {
    if span.has(at) and credits(@snapshots, hop_in(@loose, at), end) {
      end.counts_as_read(ledger.place(slot, at))
        and credits(old @snapshots, hop_in(old @loose, at), end)
    }
  }

  proof links_are_held(self)
  var snapshot = Snapshot { block: slot, site: proof_only(ledger.place(slot, 0).site) }
  for done, link in @loose {
    invariant every earlier in @loose[..done] {
      (@snapshots.entries.get(earlier.source)?.value.depth else 0) < snapshot.depth
    }

    snapshot.depth = max(snapshot.depth, @snapshots.at(link.source).depth + 1)
  }

  snapshot.links.add_all(@loose, 0)
  @snapshot_links += @loose.size
  @loose.clear()
  @loose.push(Link { span, source: @snapshots.add(snapshot), shift: 0 })
  ledger.hold(slot)
  prove is_closed(@snapshots)
  prove every end: Ledger, hop: Hop {
    if is_held(old @snapshots, hop) and is_credited(@snapshots, hop, end) {
      is_credited(old @snapshots, hop, end)
    }
  } by {
    pruning_keeps_credit(@snapshots, old @snapshots, end)
  }
}

// Overwrites bytes of a live block with the copy, which starts at offset `start` in that block.
pub fn Copies.deliver(edit self, edit ledger: Ledger, slot: Size, span: Span, start: Int) {
  proved require @is_ready(ledger)
  claim @is_ready(ledger) and ledger.extends(old ledger) and ledger.keeps_blocks(old ledger)
  claim every other: Size, at: Offset {
    (other == slot and span.has(at))
      or @hop(other, at) is none
      or (old self).hop(other, at) is not none
  }

  claim every end: Ledger, other: Size, at: Offset {
    if other == slot and span.has(at) {
      if @credits_byte(slot, at, end) { (old self).credits_parcel(at - start, end) }
    } else {
      @keeps_byte(old self, other, at, end)
    }
  }

  claim every end: Ledger, at: Offset {
    if not span.has(at + start) and @credits_parcel(at, end) { (old self).credits_parcel(at, end) }
  }

  @forget(edit ledger, slot, span)
  @loosen_parcel(Span { from: span.from - start, to: span.to - start })
  proof links_are_held(self)
  if not @loose.is_empty() { @unwrap_loose(slot, start) }
}

// Moves the loose links into a block, where the parcel starts at offset `start`.
fn Copies.unwrap_loose(edit self, slot: Size, start: Int) {
  proved require ascends(@loose)
    and every at: Size { @hop(slot, at) is none or hop_in(@loose, at - start) is none }
  claim @loose.size == 0
  claim every other: Size, at: Offset {
    @hop(other, at)
      == if other == slot {
        hop_in(old @loose, at - start) else (old self).hop(slot, at)
      } else {
        (old self).hop(other, at)
      }
  }

  @links.grow_to(slot + 1, :empty)
  @links[slot].add_all(@loose, start)
  @live_links += @loose.size
  @loose.clear()
}

// Bytes that landed in no live block can't be followed any further, so they count as read.
pub fn Copies.end_copy(edit self, edit ledger: Ledger) {
  proved require @is_ready(ledger)
  claim @is_ready(ledger) and ledger.extends(old ledger) and ledger.keeps_blocks(old ledger)
  claim every at: Offset { not @has_packed(at) }
  claim every end: Ledger, at: Offset {
    if end.extends(ledger) { (old self).credits_parcel(at, end) }
  }

  claim every end: Ledger, slot: Size, at: Offset {
    if end.extends(ledger) { @keeps_byte(old self, slot, at, end) }
  }

  if @parcel is :empty { return }
  @loosen_parcel(everything)
  @follow_loose(edit ledger)
  proof links_are_held(self)
}
