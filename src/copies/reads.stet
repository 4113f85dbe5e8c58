// Follows a read back along the links, and marks every place that its bytes came from.
part of copies

// Credits a read of a live block to wherever its bytes came from.
pub fn Copies.on_read(edit self, edit ledger: Ledger, slot: Size, span: Span) {
  proved require @is_ready(ledger)
  claim @is_ready(ledger) and ledger.extends(old ledger) and ledger.keeps_blocks(old ledger)
  claim @adds_no_link(old self)
  claim every end: Ledger, other: Size, at: Offset {
    if end.extends(ledger) {
      if other == slot and span.has(at) {
        (old self).credits_byte(slot, at, end)
      } else {
        @keeps_byte(old self, other, at, end)
      }
    }
  }

  // A read in the middle of a link leaves every live block's links as they were.
  claim if (old @links).get(slot)?.middle(span) is not none { identical(@links, old @links) }

  if not @has_links(slot) { return }
  part = @part_to_duplicate(:live_block, @links[slot], span)
    else return @follow_from_block(edit ledger, slot, span)
  proof links_are_held(self)
  if @is_spent(ledger, part) { return }
  @duplicate_link(part)
  @follow_loose(edit ledger)
  proof links_are_held(self)
}

type Holder = live_block | snapshot

// A read usually cuts what it follows out of the links. But in the middle of a link that would
// leave two, so it may follow a duplicate of that part and leave the link whole, as following it
// again does no harm. Returns the part, if so.
inline fn Copies.part_to_duplicate(self, holder: Holder, links: Links, span: Span) -> Link? {
  claim if result is some(part) {
    part.span == span and every at: Size {
      if span.has(at) { links.hop(at) == part.hop(at) }
    }
  }

  match holder {
    // Every later copy of the block would pay for each piece.
    :live_block => links.middle(span)
    // A cut saves later reads from walking the chain again. That's worth the memory if there's
    // some to spare, or if the chain is long.
    :snapshot => {
      if @budget.has_memory_to_spare(@kept()) { return none }
      part = try links.middle(span)
      if @budget.is_short_chain(@snapshots.at(part.source).depth) { part } else { none }
    }
  }
}

// Follows a live block's links in the span, and removes them.
fn Copies.follow_from_block(edit self, edit ledger: Ledger, slot: Size, span: Span) {
  proved require @is_ready(ledger)
  claim @is_ready(ledger) and ledger.extends(old ledger) and ledger.keeps_blocks(old ledger)
  claim @adds_no_link(old self)
  claim every end: Ledger, other: Size, at: Offset {
    if end.extends(ledger) {
      if other == slot and span.has(at) {
        (old self).credits_byte(slot, at, end)
      } else {
        @keeps_byte(old self, other, at, end)
      }
    }
  }

  @loosen_block(slot, span)
  @follow_loose(edit ledger)
  proof links_are_held(self)
}

// Follows a snapshot's links in the span, and removes them.
fn Copies.follow_from_snapshot(edit self, edit ledger: Ledger, snapshot: Size, span: Span) {
  proved require @is_ready(ledger)
  claim @is_ready(ledger) and ledger.extends(old ledger) and ledger.keeps_blocks(old ledger)
  claim @adds_no_link(old self)
  claim every end: Ledger, slot: Size, at: Offset {
    if end.extends(ledger) { @keeps_byte(old self, slot, at, end) }
  }

  @loosen_snapshot(snapshot, span)
  @follow_loose(edit ledger)
  proof links_are_held(self)
}

// Follows all the loose links. Past the ceiling on what's kept, the rest are summarized.
fn Copies.follow_loose(edit self, edit ledger: Ledger) {
  proved require pins_blocks(@snapshots, ledger)
  claim @is_in_step(ledger, old ledger) and @loose.size == 0
  claim every end: Ledger {
    if end.extends(ledger) {
      keeps_credit(@snapshots, old @snapshots, end) and (old self).has_followed(end)
    }
  }

  ceiling = @kept() + @limit()
  while not @loose.is_empty() {
    // Following what's loose now would be enough for what was loose at the start.
    invariant every end: Ledger {
      if end.extends(ledger) and @has_followed(end) {
        keeps_credit(@snapshots, old @snapshots, end) and (old self).has_followed(end)
      }
    }

    invariant @is_in_step(ledger, old ledger)

    @follow_last(edit ledger, ceiling)
  }
}

// Follows the last loose link, and lets go of its snapshot.
fn Copies.follow_last(edit self, edit ledger: Ledger, ceiling: Int) {
  proved require pins_blocks(@snapshots, ledger)
  claim @is_in_step(ledger, old ledger)
  claim every end: Ledger {
    if end.extends(ledger) and @has_followed(end) {
      keeps_credit(@snapshots, old @snapshots, end) and (old self).has_followed(end)
    }
  }

  link = @loose.pop() else return
  @follow(edit ledger, link, ceiling)
  spec followed = self
  spec marked = ledger

  // What's left of a snapshot that nothing else leads to is dropped, and not followed.
  size = @loose.size
  @release(edit ledger, link.source)
  @drop_loose(edit ledger, size)
  proof links_are_held(self)
  prove every end: Ledger {
    if end.extends(ledger) and @has_followed(end) {
      end.extends(marked) and followed.has_followed(end)
    }
  }
}

// Marks the bytes behind a link as read, and adds their own links to the loose ones.
fn Copies.follow(edit self, edit ledger: Ledger, link: Link, ceiling: Int) {
  proved require pins_blocks(@snapshots, ledger) and @spare_holds(link.source) > 0
  claim @is_in_step(ledger, old ledger) and @keeps_spare_holds(old self)
  claim keeps_first(@loose, old @loose, (old @loose).size)
  claim every end: Ledger {
    if end.extends(ledger) and @has_followed(end) {
      keeps_credit(@snapshots, old @snapshots, end) and is_followed(old @snapshots, link, end)
    }
  }

  slot = @snapshots.at(link.source).block
  ledger.mark_read(slot, link.origin())
  part = @part_to_duplicate(:snapshot, @snapshots.at(link.source).links, link.origin())
    else return @cut_behind(edit ledger, link, ceiling)
  @duplicate_link(part)
  prove every end: Ledger, at: Offset {
    if end.extends(ledger) and @has_followed(end) { credits(old @snapshots, link.hop(at), end) }
  } by {
    if link.hop(at) is some(hop) {
      prove is_held(old @snapshots, hop)
        and place_of(old @snapshots, hop) == ledger.place(slot, hop.at)
      prove end.counts_as_read(ledger.place(slot, hop.at))
      prove next_hop(old @snapshots, hop) == part.hop(hop.at)
      prove credits(@snapshots, part.hop(hop.at), end)
    }
  }
}

// Cuts out the links behind one whose bytes have been marked as read. They're left loose, or are
// summarized if they'd cost too much to follow.
fn Copies.cut_behind(edit self, edit ledger: Ledger, link: Link, ceiling: Int) {
  proved require pins_blocks(@snapshots, ledger) and @spare_holds(link.source) > 0
  proved require ledger.has_read(@snapshots.at(link.source).block, link.origin())
  claim @is_in_step(ledger, old ledger) and @keeps_spare_holds(old self)
  claim keeps_first(@loose, old @loose, (old @loose).size)
  claim every end: Ledger {
    if end.extends(ledger) and @has_followed(end) {
      keeps_credit(@snapshots, old @snapshots, end) and is_followed(old @snapshots, link, end)
    }
  }

  slot = @snapshots.at(link.source).block
  first = @loose.size
  @loosen_snapshot(link.source, link.origin())
  spec cut = self

  // These bytes count as read, and their chains now stop here.
  prove every end: Ledger, at: Offset {
    if end.extends(ledger) { credits(cut.snapshots, link.hop(at), end) }
  } by {
    if link.hop(at) is some(hop) {
      prove is_held(old @snapshots, hop)
        and place_of(cut.snapshots, hop) == ledger.place(slot, hop.at)
      prove end.counts_as_read(ledger.place(slot, hop.at))  // by `has_read`
      prove next_hop(cut.snapshots, hop) is none            // by `loosen_snapshot`
    }
  }

  if @loose.size == first { return }
  if not @pay_to_pass(link.source, ceiling) { @shed_loose(edit ledger, slot, first) }
  prove every end: Ledger {
    if end.extends(ledger) and @has_followed(end) {
      end.extends(old ledger) and cut.has_credited(link.source, first, end)
    }
  }
}

// Returns false if there's no memory or no time to go on past this snapshot.
fn Copies.pay_to_pass(edit self, snapshot: Size, ceiling: Int) -> Bool {
  // One read of scattered bytes could split every link of a long chain into as many pieces.
  if @kept() > ceiling { return false }

  // Each read of a new part of a block walks its chain again, which would take quadratic time.
  if @budget.is_short_chain(@snapshots.at(snapshot).depth) { return true }
  if @spare_steps == 0 { return false }
  @spare_steps -= 1
  true
}
