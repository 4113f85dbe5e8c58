// Takes links out of blocks, snapshots and the parcel, or duplicates them, and lets them go. The
// other parts work on the loose links that this leaves. Each link has a hold on its snapshot.
part of copies

// Moves the parts of the links that lie in the span to `loose`.
fn loosen(edit links: Links, span: Span, edit snapshots: Pool<Snapshot>, edit loose: List<Link>) {
  claim is_cut(links, old links, span) and has_same_snapshots(snapshots, old snapshots)
  claim keeps_first(loose, old loose, (old loose).size)
    and has_parts(loose, (old loose).size, old links, span)
  claim every source: Size {
    snapshots.holds(source) - links.count_to(source) - count_in(loose, source)
      == (old snapshots).holds(source) - (old links).count_to(source) - count_in(old loose, source)
  }

  spec var done = span.from
  while links.cut_first(span) is some((part, remnants)) {
    invariant span.from <= done <= max(span.from, span.to)
      and is_cut(links, old links, Span { from: span.from, to: done })
      and has_same_snapshots(snapshots, old snapshots)
    invariant keeps_first(loose, old loose, (old loose).size)
      and has_parts(loose, (old loose).size, old links, Span { from: span.from, to: done })
    invariant every index in (old loose).size..loose.size { loose[index].span.to <= done }
    invariant every source: Size {
      snapshots.holds(source) - links.count_to(source) - count_in(loose, source)
        == (old snapshots).holds(source)
          - (old links).count_to(source)
          - count_in(old loose, source)
    }

    if remnants > 0 { snapshots.hold(part.source) }
    if remnants > 1 { snapshots.hold(part.source) }
    prove part.hop(part.span.from) is not none
    prove done <= part.span.from
    loose.push(part)
    spec done = part.span.to
    if part.span.to == span.to { return }
  }
}

fn Copies.loosen_block(edit self, slot: Size, span: Span) {
  proved require @loose.size == 0
  claim @has_same_credit(old self) and ascends(@loose)
  claim every at: Size {
    hop_in(@loose, at) == if span.has(at) { (old self).hop(slot, at) } else { none }
  }

  claim every other: Size, at: Size {
    @hop(other, at) == if other == slot and span.has(at) { none } else { (old self).hop(other, at) }
  }

  @live_links -= @links[slot].size()
  loosen(edit @links[slot], span, edit @snapshots, edit @loose)
  @live_links += @links[slot].size()
  proof holds_change_nothing(@snapshots, old @snapshots)
}

fn Copies.loosen_parcel(edit self, span: Span) {
  proved require @loose.size == 0
  claim @has_same_credit(old self)
    and has_parts(@loose, 0, old @parcel, span)
    and is_cut(@parcel, old @parcel, span)

  loosen(edit @parcel, span, edit @snapshots, edit @loose)
  proof holds_change_nothing(@snapshots, old @snapshots)
}

fn Copies.loosen_snapshot(edit self, snapshot: Size, span: Span) {
  claim @keeps_spare_holds(old self) and keeps_first(@loose, old @loose, (old @loose).size)
  claim every ledger: Ledger {
    if pins_blocks(old @snapshots, ledger) { pins_blocks(@snapshots, ledger) }
  }

  claim every hop: Hop {
    is_held(@snapshots, hop) == is_held(old @snapshots, hop)
      and place_of(@snapshots, hop) == place_of(old @snapshots, hop)
  }

  claim every hop: Hop {
    if hop.source == snapshot and span.has(hop.at) { next_hop(@snapshots, hop) is none }
  }

  claim every index in (old @loose).size..@loose.size {
    every at: Offset {
      if @loose[index].span.has(at) { span.has(at) }
    }
  }

  claim every end: Ledger {
    if @snapshots.holds(snapshot) == 0 or @has_credited(snapshot, (old @loose).size, end) {
      keeps_credit(@snapshots, old @snapshots, end)
    }
  }

  var links = replace(edit @snapshots.at(snapshot).links, :empty)
  @snapshot_links -= links.size()
  spec emptied = @snapshots
  loosen(edit links, span, edit @snapshots, edit @loose)
  proof holds_change_nothing(@snapshots, emptied)
  @snapshot_links += links.size()
  @snapshots.at(snapshot).links = links
  prove is_closed(@snapshots)
  prove every end: Ledger {
    if @snapshots.holds(snapshot) == 0 or @has_credited(snapshot, (old @loose).size, end) {
      keeps_credit(@snapshots, old @snapshots, end)
    }
  } by {
    pruning_keeps_credit(@snapshots, old @snapshots, end)
  }
}

// Makes loose duplicates of the parts of a block's links that lie in the span.
fn Copies.duplicate_links(edit self, slot: Size, span: Span) {
  proved require @loose.size == 0
  claim has_same_snapshots(@snapshots, old @snapshots) and ascends(@loose)
  claim every at: Size {
    hop_in(@loose, at) == if span.has(at) { @hop(slot, at) } else { none }
  }

  if not @has_links(slot) { return }
  @links[slot].list_within(span, edit @loose)
  @duplicated += @loose.size
  for done, link in @loose {
    invariant every snapshot: Size {
      @snapshots.holds(snapshot)
        == (old @snapshots).holds(snapshot) + count_in(@loose[..done], snapshot)
    }

    @snapshots.hold(link.source)
  }
}

// Makes a loose duplicate of a part of one link.
fn Copies.duplicate_link(edit self, part: Link) {
  claim @has_same_credit(old self) and @keeps_spare_holds(old self)
  claim has_same_snapshots(@snapshots, old @snapshots) and @loose == old @loose + [part]

  @snapshots.hold(part.source)
  @loose.push(part)
  @duplicated += 1
  proof holds_change_nothing(@snapshots, old @snapshots)
}

// Drops the loose links from index `first` on, and whatever only they lead to.
fn Copies.drop_loose(edit self, edit ledger: Ledger, first: Size) {
  proved require pins_blocks(@snapshots, ledger) and first <= @loose.size
  claim @is_in_step(ledger, old ledger)
    and @loose.size == first
    and keeps_first(@loose, old @loose, first)
  claim every end: Ledger { keeps_credit(@snapshots, old @snapshots, end) }

  while @loose.size > first {
    invariant @is_in_step(ledger, old ledger) and keeps_first(@loose, old @loose, first)

    link = @loose.pop() else return
    @release(edit ledger, link.source)
  }
}

// If this was the snapshot's last hold, its own links are left in `loose`, to be released in turn.
fn Copies.release(edit self, edit ledger: Ledger, snapshot: Size) {
  proved require pins_blocks(@snapshots, ledger) and @spare_holds(snapshot) > 0
  claim @is_in_step(ledger, old ledger) and keeps_first(@loose, old @loose, (old @loose).size)
  claim every other: Size {
    @spare_holds(other) == (old self).spare_holds(other) - Int(other == snapshot)
  }

  claim every end: Ledger { keeps_credit(@snapshots, old @snapshots, end) }

  was_last = @snapshots.release(snapshot)
  prove every hop: Hop {
    next_hop(@snapshots, hop)?.source != snapshot or not was_last
  }

  prove is_closed(@snapshots)
  prove every end: Ledger { keeps_credit(@snapshots, old @snapshots, end) } by {
    pruning_keeps_credit(@snapshots, old @snapshots, end)
  }

  if not was_last { return }
  ledger.release(@snapshots.at(snapshot).block)
  @loosen_snapshot(snapshot, everything)
}
