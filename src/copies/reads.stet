// Follows a read back along the links, and marks every place that its bytes came from.
part of copies

// Credits a read of a live block to wherever its bytes came from.
pub fn Copies.on_read(edit self, edit ledger: Ledger, slot: Size, span: Span) {
  proved require @is_ready(ledger)
  claim @is_ready(ledger) and ledger.extends(old ledger) and ledger.keeps_blocks(old ledger)
  claim @adds_no_link(old self)
  claim every end: Ledger, other: Size, at: Offset {
    if end.extends(ledger) {
      if other == slot and span.has(at) {
        (old self).credits_byte(slot, at, end)
      } else {
        @keeps_byte(old self, other, at, end)
      }
    }
  }

  if not @has_links(slot) { return }
  if @links[slot].middle(span) is some(part) {
    return @follow_in_place(edit ledger, proof_only(slot), part)
  }

  @follow_from_block(edit ledger, slot, span)
}

// Follows a part of a live block's link, and leaves the link whole.
fn Copies.follow_in_place(edit self, edit ledger: Ledger, slot: ProofOnly<Size>, part: Link) {
  proved require @is_ready(ledger) and every at: Size {
    if part.span.has(at) { @hop(slot, at) == part.hop(at) }
  }

  claim @is_ready(ledger) and ledger.extends(old ledger) and ledger.keeps_blocks(old ledger)
  claim identical(@links, old @links)
  claim every end: Ledger, other: Size, at: Offset {
    if end.extends(ledger) { @keeps_byte(old self, other, at, end) }
  }

  claim every end: Ledger, at: Offset {
    if end.extends(ledger) and part.span.has(at) { (old self).credits_byte(slot, at, end) }
  }

  proof links_are_held(self)
  if @is_spent(ledger, part) { return }
  @duplicate_link(part)
  @follow_loose(edit ledger)
  proof links_are_held(self)
}

// Follows a live block's links in the span, and removes them.
fn Copies.follow_from_block(edit self, edit ledger: Ledger, slot: Size, span: Span) {
  proved require @is_ready(ledger)
  claim @is_ready(ledger) and ledger.extends(old ledger) and ledger.keeps_blocks(old ledger)
  claim @adds_no_link(old self)
  claim every end: Ledger, other: Size, at: Offset {
    if end.extends(ledger) {
      if other == slot and span.has(at) {
        (old self).credits_byte(slot, at, end)
      } else {
        @keeps_byte(old self, other, at, end)
      }
    }
  }

  @loosen_block(slot, span)
  @follow_loose(edit ledger)
  proof links_are_held(self)
}

// Follows a snapshot's links in the span, and removes them.
fn Copies.follow_from_snapshot(edit self, edit ledger: Ledger, snapshot: Size, span: Span) {
  proved require @is_ready(ledger)
  claim @is_ready(ledger) and ledger.extends(old ledger) and ledger.keeps_blocks(old ledger)
  claim @adds_no_link(old self)
  claim every end: Ledger, slot: Size, at: Offset {
    if end.extends(ledger) { @keeps_byte(old self, slot, at, end) }
  }

  @loosen_snapshot(snapshot, span)
  @follow_loose(edit ledger)
  proof links_are_held(self)
}

fn Copies.follow_loose(edit self, edit ledger: Ledger) {
  proved require pins_blocks(@snapshots, ledger)
  claim @is_in_step(ledger, old ledger) and @loose.size == 0
  claim every end: Ledger {
    if end.extends(ledger) {
      keeps_credit(@snapshots, old @snapshots, end) and (old self).has_followed(end)
    }
  }

  ceiling = @kept() + @limit()
  while not @loose.is_empty() {
    // Following what's loose now would be enough for what was loose at the start.
    invariant every end: Ledger {
      if end.extends(ledger) and @has_followed(end) {
        keeps_credit(@snapshots, old @snapshots, end) and (old self).has_followed(end)
      }
    }

    invariant @is_in_step(ledger, old ledger)

    @follow_last(edit ledger, ceiling)
  }
}

// Follows the last loose link, and lets go of its snapshot.
fn Copies.follow_last(edit self, edit ledger: Ledger, ceiling: Int) {
  proved require pins_blocks(@snapshots, ledger)
  claim @is_in_step(ledger, old ledger)
  claim every end: Ledger {
    if end.extends(ledger) and @has_followed(end) {
      keeps_credit(@snapshots, old @snapshots, end) and (old self).has_followed(end)
    }
  }

  link = @loose.pop() else return
  @follow(edit ledger, link, ceiling)
  spec followed = self
  spec marked = ledger

  // What's left of a snapshot that nothing else leads to is dropped, and not followed.
  size = @loose.size
  @release(edit ledger, link.source)
  @drop_loose(edit ledger, size)
  proof links_are_held(self)
  prove every end: Ledger {
    if end.extends(ledger) and @has_followed(end) {
      end.extends(marked) and followed.has_followed(end)
    }
  }
}

// Marks the bytes behind a link as read, and adds their own links to the loose ones.
fn Copies.follow(edit self, edit ledger: Ledger, link: Link, ceiling: Int) {
  proved require pins_blocks(@snapshots, ledger) and @spare_holds(link.source) > 0
  claim @is_in_step(ledger, old ledger) and @keeps_spare_holds(old self)
  claim keeps_first(@loose, old @loose, (old @loose).size)
  claim every end: Ledger {
    if end.extends(ledger) and @has_followed(end) {
      keeps_credit(@snapshots, old @snapshots, end) and is_followed(old @snapshots, link, end)
    }
  }

  slot = @snapshots.at(link.source).block
  ledger.mark_read(slot, link.origin())
  spec marked = ledger

  // Cutting a link here saves later reads from walking its chain again. That's worth the memory if
  // there's plenty to spare, or if the chain is long.
  if not @budget.has_memory_to_spare(@kept())
      and @snapshots.at(link.source).links.middle(link.origin()) is some(part)
      and @budget.is_short_chain(@snapshots.at(part.source).depth) {
    @duplicate_link(part)
    prove every end: Ledger, at: Offset {
      if end.extends(ledger) and @has_followed(end) { credits(old @snapshots, link.hop(at), end) }
    } by {
      if link.hop(at) is some(hop) {
        prove is_held(old @snapshots, hop)
          and place_of(old @snapshots, hop) == marked.place(slot, hop.at)
        prove end.counts_as_read(marked.place(slot, hop.at))
        prove next_hop(old @snapshots, hop) == part.hop(hop.at)
        prove credits(@snapshots, part.hop(hop.at), end)
      }
    }

    return
  }

  first = @loose.size
  @loosen_snapshot(link.source, link.origin())
  spec cut = self

  // These bytes now count as read, and their chains stop here.
  prove every end: Ledger, at: Offset {
    if end.extends(marked) { credits(cut.snapshots, link.hop(at), end) }
  } by {
    if link.hop(at) is some(hop) {
      prove is_held(old @snapshots, hop)
        and place_of(cut.snapshots, hop) == marked.place(slot, hop.at)
      prove end.counts_as_read(marked.place(slot, hop.at))  // by `mark_read`
      prove next_hop(cut.snapshots, hop) is none            // by `loosen_snapshot`
    }
  }

  if @loose.size == first { return }

  // One read of scattered bytes could split every link of a long chain into as many pieces.
  if @kept() > ceiling or not @spend_step(link.source) { @shed_loose(edit ledger, slot, first) }
  prove every end: Ledger {
    if end.extends(ledger) and @has_followed(end) {
      end.extends(marked) and cut.has_credited(link.source, first, end)
    }
  }
}

// Returns false if there's no time to go on past this snapshot. Each read of a new part of a block
// walks its chain again, which would take quadratic time.
fn Copies.spend_step(edit self, snapshot: Size) -> Bool {
  if @budget.is_short_chain(@snapshots.at(snapshot).depth) { return true }
  if @spare_steps == 0 { return false }
  @spare_steps -= 1
  true
}
