// Hands chains of copies over to the ledger's summary, when they're too costly to keep or to
// follow.
part of copies

// Sheds chains until the budget has room again. That can hide a saving, but never invents one.
fn Copies.shed_longest_chains(edit self, edit ledger: Ledger, live: LiveBlocks) {
  proved require @is_ready(ledger)
  claim @is_ready(ledger) and ledger.extends(old ledger) and ledger.keeps_blocks(old ledger)
  claim @adds_no_link(old self)
  claim every end: Ledger, slot: Size, at: Offset {
    if end.extends(ledger) and end.counts_as_read(ledger.place(slot, at)) {
      @keeps_byte(old self, slot, at, end)
    }
  }

  for (_, end_slot, span) in @chain_ends(live) {
    if @kept() <= @budget.limit_after_shedding(@most_live) { return }
    @shed_chain(edit ledger, end_slot, span)
  }
}

// Lists the depth, the slot and the span of each link in a live block, with the deepest first.
fn Copies.chain_ends(self, live: LiveBlocks) -> List<(Int, Size, Span)> {
  var ends = List<(Int, Size, Span)>(), parts = List<Link>()
  for block in live.all() {
    if not @has_links(block.slot) { continue }
    @links[block.slot].list_within(everything, edit parts)
    for link in parts {
      ends.push((@snapshots.at(link.source).depth, block.slot, link.span))
    }
  }

  ends.sort_by(end => -end.0)
  ends
}

fn Copies.shed_chain(edit self, edit ledger: Ledger, end_slot: Size, span: Span) {
  proved require @is_ready(ledger)
  claim @is_ready(ledger) and ledger.extends(old ledger) and ledger.keeps_blocks(old ledger)
  claim @adds_no_link(old self)
  claim every end: Ledger, slot: Size, at: Offset {
    if end.extends(ledger) and end.counts_as_read(ledger.place(slot, at)) {
      @keeps_byte(old self, slot, at, end)
    }
  }

  @loosen_block(end_slot, span)
  @shed_loose(edit ledger, end_slot, 0)
  proof links_are_held(self)
}

// Summarizes the loose links from index `first` on, which were taken from a block or its snapshot,
// and all that they lead to.
fn Copies.shed_loose(edit self, edit ledger: Ledger, slot: Size, first: Size) {
  proved require pins_blocks(@snapshots, ledger) and first <= @loose.size
  claim @is_in_step(ledger, old ledger) and @keeps_spare_holds(old self)
  claim @loose.size == first and keeps_first(@loose, old @loose, first)
  claim every end: Ledger {
    if end.extends(ledger) { keeps_credit(@snapshots, old @snapshots, end) }
  }

  claim every end: Ledger, at: Offset {
    if end.extends(ledger) and end.counts_as_read(ledger.place(slot, at)) {
      every index in first..(old @loose).size {
        credits(old @snapshots, (old @loose)[index].hop(at), end)
      }
    }
  }

  @summarize_loose(edit ledger, slot, first)
  spec summarized = ledger
  while @loose.size > first {
    invariant @is_in_step(ledger, summarized)
      and @keeps_spare_holds(old self)
      and keeps_first(@loose, old @loose, first)
    invariant every end: Ledger {
      if end.extends(ledger) and @has_shed(first, end) {
        keeps_credit(@snapshots, old @snapshots, end) and (old self).has_shed(first, end)
      }
    }

    @shed_last(edit ledger)
    proof links_are_held(self)
  }
}

// Summarizes the links in the snapshot behind the last loose link, and leaves them in its place.
fn Copies.shed_last(edit self, edit ledger: Ledger) {
  proved require pins_blocks(@snapshots, ledger) and @loose.size > 0
  claim @is_in_step(ledger, old ledger) and @keeps_spare_holds(old self)
  claim keeps_first(@loose, old @loose, (old @loose).size - 1)
  claim every end: Ledger {
    if end.extends(ledger) and @has_shed((old @loose).size - 1, end) {
      keeps_credit(@snapshots, old @snapshots, end)
        and (old self).has_shed((old @loose).size - 1, end)
    }
  }

  proof links_are_held(self)
  link = @loose.pop() else return
  first = @loose.size
  @loosen_snapshot(link.source, everything)
  @summarize_loose(edit ledger, @snapshots.at(link.source).block, first)
  spec cut = self
  @release(edit ledger, link.source)
  proof links_are_held(self)
  prove every end: Ledger {
    if end.extends(ledger) and @has_shed(first, end) {
      keeps_credit(cut.snapshots, old @snapshots, end)
    }
  }
}

fn Copies.summarize_loose(self, edit ledger: Ledger, slot: Size, first: Size) {
  proved require pins_blocks(@snapshots, ledger)
  claim @is_in_step(ledger, old ledger)
  claim every index in first..@loose.size {
    is_summarized(@snapshots, @loose[index], ledger.place(slot, 0).site, ledger)
  }

  proof links_are_held(self)
  for done in first..@loose.size {
    invariant every index in first..done {
      is_summarized(@snapshots, @loose[index], ledger.place(slot, 0).site, ledger)
    }

    link = @loose[done]
    ledger.summarize_copy(@snapshots.at(link.source).block, link.origin(), slot, -link.shift)
  }
}
