// The terms in which copies.stet makes its claims, and the lemmas that they need.
//
// The claims look back from the end of the trace. `end` is any ledger that the replay might finish
// with. A byte is *credited* if every place on its chain of links counts as read there. A read has
// to credit its bytes. Any other step may change a chain only so that, if the new one is credited,
// the old one was too. So by working back from a read, every place that its bytes went through
// counts as read.
part of copies

// Returns how many of a snapshot's holds aren't accounted for by a link that's stored here.
spec fn Copies.spare_holds(self, snapshot: Size) -> Int {
  @snapshots.holds(snapshot)
    - @links.sum(links => links.count_to(snapshot))
    - @snapshots.entries.sum(entry => entry.value.links.count_to(snapshot))
    - @parcel.count_to(snapshot)
    - count_in(@loose, snapshot)
}

spec fn Copies.keeps_spare_holds(self, earlier: Copies) -> Bool {
  every snapshot: Size { @spare_holds(snapshot) == earlier.spare_holds(snapshot) }
}

// True if each snapshot has a hold on the block that it was taken of, so that its slot isn't
// reused.
spec fn pins_blocks(snapshots: Pool<Snapshot>, ledger: Ledger) -> Bool {
  (every slot: Size {
    snapshots.entries.count(entry => entry.holds > 0 and entry.value.block == slot)
      <= ledger.pins(slot)
  })
    and every entry in snapshots.entries {
      entry.holds == 0 or ledger.block(entry.value.block)?.site == entry.value.site
    }
}

spec fn Copies.is_in_step(self, ledger: Ledger, earlier: Ledger) -> Bool {
  pins_blocks(@snapshots, ledger) and ledger.extends(earlier) and ledger.keeps_blocks(earlier)
}

spec fn next_hop(snapshots: Pool<Snapshot>, hop: Hop) -> Hop? {
  (try snapshots.entries.get(hop.source)).value.links.hop(hop.at)
}

spec fn depth_of(snapshots: Pool<Snapshot>, hop: Hop) -> Size {
  snapshots.entries.get(hop.source)?.value.depth else 0
}

spec fn place_of(snapshots: Pool<Snapshot>, hop: Hop) -> Place {
  Place { site: snapshots.entries.get(hop.source)?.value.site else 0, at: hop.at }
}

spec fn is_held(snapshots: Pool<Snapshot>, hop: Hop?) -> Bool {
  if hop is some(to) { snapshots.holds(to.source) > 0 }
}

// True if every chain ends, and leads only to snapshots that are held.
spec fn is_closed(snapshots: Pool<Snapshot>) -> Bool {
  every hop: Hop {
    if next_hop(snapshots, hop) is some(next) {
      is_held(snapshots, next) and depth_of(snapshots, next) < depth_of(snapshots, hop)
    }
  }
}

spec fn is_credited(snapshots: Pool<Snapshot>, hop: Hop, end: Ledger) -> Bool {
  opaque

  decreases depth_of(snapshots, hop)

  end.counts_as_read(place_of(snapshots, hop))
    and if next_hop(snapshots, hop) is some(next)
        and depth_of(snapshots, next) < depth_of(snapshots, hop) {
          is_credited(snapshots, next, end)
        }
}

spec fn credits(snapshots: Pool<Snapshot>, hop: Hop?, end: Ledger) -> Bool {
  if hop is some(to) { is_credited(snapshots, to, end) }
}

// What following a loose link has to achieve.
spec fn is_followed(snapshots: Pool<Snapshot>, link: Link, end: Ledger) -> Bool {
  every at: Offset { credits(snapshots, link.hop(at), end) }
}

// What shedding one has to achieve: a byte is credited as soon as its first place counts as read.
spec fn is_shed(snapshots: Pool<Snapshot>, link: Link, end: Ledger) -> Bool {
  every at: Offset {
    if link.hop(at) is some(hop) and end.counts_as_read(place_of(snapshots, hop)) {
      is_credited(snapshots, hop, end)
    }
  }
}

// True if the snapshots that are left were there before, and are credited only if they were.
spec fn keeps_credit(now: Pool<Snapshot>, was: Pool<Snapshot>, end: Ledger) -> Bool {
  every hop: Hop {
    if is_held(now, hop) {
      is_held(was, hop)
        and place_of(now, hop) == place_of(was, hop)
        and if is_credited(now, hop, end) { is_credited(was, hop, end) }
    }
  }
}

// True if the only links to go were from bytes that didn't need them.
spec fn is_pruned(now: Pool<Snapshot>, was: Pool<Snapshot>, end: Ledger) -> Bool {
  every hop: Hop {
    if is_held(now, hop) and is_held(was, hop) {
      place_of(now, hop) == place_of(was, hop)
        and (next_hop(now, hop) == next_hop(was, hop)
          or not end.counts_as_read(place_of(was, hop))
          or (is_held(now, next_hop(was, hop)) and credits(now, next_hop(was, hop), end)))
    }
  }
}

proof fn pruning_keeps_chain(now: Pool<Snapshot>, was: Pool<Snapshot>, end: Ledger, hop: Hop) {
  require is_closed(now), is_closed(was), is_pruned(now, was, end)
  require is_held(now, hop), is_held(was, hop), is_credited(now, hop, end)
  claim is_credited(was, hop, end)
  decreases depth_of(was, hop)

  if next_hop(was, hop) is some(next) { pruning_keeps_chain(now, was, end, next) }
}

proof fn pruning_keeps_credit(now: Pool<Snapshot>, was: Pool<Snapshot>, end: Ledger) {
  require is_closed(now), is_closed(was), is_pruned(now, was, end)
  claim every hop: Hop {
    if is_held(now, hop) and is_held(was, hop) and is_credited(now, hop, end) {
      is_credited(was, hop, end)
    }
  } by {
    pruning_keeps_chain(now, was, end, hop)
  }
}

// True if only the numbers of holds differ, and no snapshot has been dropped.
spec fn has_same_snapshots(now: Pool<Snapshot>, was: Pool<Snapshot>) -> Bool {
  now.entries.size == was.entries.size and every index, entry in now.entries {
    identical(entry.value, was.entries[index].value)
      and (entry.holds > 0) == (was.entries[index].holds > 0)
  }
}

proof fn holds_change_nothing(now: Pool<Snapshot>, was: Pool<Snapshot>) {
  require has_same_snapshots(now, was)
  claim is_closed(now) == is_closed(was)
  claim now.entries.sum(entry => entry.value.links.size())
    == was.entries.sum(entry => entry.value.links.size())
  claim every snapshot: Size {
    now.entries.sum(entry => entry.value.links.count_to(snapshot))
      == was.entries.sum(entry => entry.value.links.count_to(snapshot))
  }

  claim every ledger: Ledger { pins_blocks(now, ledger) == pins_blocks(was, ledger) }
  claim every end: Ledger {
    if is_closed(was) { keeps_credit(now, was, end) }
  } by {
    pruning_keeps_credit(now, was, end)
  }
}

proof fn links_are_held(copies: Copies) {
  claim every link in copies.loose { copies.snapshots.holds(link.source) > 0 }

  claim every at: Offset { is_held(copies.snapshots, copies.parcel.hop(at)) }

  claim every slot: Size, at: Offset { is_held(copies.snapshots, copies.hop(slot, at)) }
}

// True if the list starts with the first `size` of the earlier one's links.
spec fn keeps_first(now: [Link], was: [Link], size: Int) -> Bool {
  size <= now.size and size <= was.size and every index in 0..size { now[index] == was[index] }
}

// True if the links from index `first` on say just what these ones did of the span.
spec fn has_parts(loose: [Link], first: Int, links: Links, span: Span) -> Bool {
  0 <= first <= loose.size and ascends(loose[first..]) and every at: Size {
    hop_in(loose[first..], at) == if span.has(at) { links.hop(at) } else { none }
  }
}

spec fn is_cut(now: Links, was: Links, span: Span) -> Bool {
  every at: Size {
    now.hop(at) == if span.has(at) { none } else { was.hop(at) }
  }
}

spec fn Copies.has_followed(self, end: Ledger) -> Bool {
  every link in @loose { is_followed(@snapshots, link, end) }
}

spec fn Copies.has_shed(self, first: Int, end: Ledger) -> Bool {
  every index in max(first, 0)..@loose.size { is_shed(@snapshots, @loose[index], end) }
}

// True if the links that were cut from a snapshot, from index `first` on, are credited wherever it
// is read.
spec fn Copies.has_credited(self, snapshot: Size, first: Int, end: Ledger) -> Bool {
  every index in max(first, 0)..@loose.size {
    every at: Offset {
      if end.counts_as_read(place_of(@snapshots, Hop { source: snapshot, at })) {
        credits(@snapshots, @loose[index].hop(at), end)
      }
    }
  }
}

// True if a read of the link's bytes at this site will count for where they came from.
spec fn is_summarized(snapshots: Pool<Snapshot>, link: Link, site: Size, ledger: Ledger) -> Bool {
  every end: Ledger, at: Offset {
    if end.extends(ledger)
        and end.counts_as_read(Place { site, at })
        and link.hop(at) is some(hop) {
      end.counts_as_read(place_of(snapshots, hop))
    }
  }
}

spec fn Copies.has_same_credit(self, earlier: Copies) -> Bool {
  (every ledger: Ledger {
    pins_blocks(@snapshots, ledger) == pins_blocks(earlier.snapshots, ledger)
  }) and every end: Ledger { keeps_credit(@snapshots, earlier.snapshots, end) }
}
