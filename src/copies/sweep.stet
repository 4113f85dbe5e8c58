// Removes spent links, which have nothing more to tell. A link is spent once its source counts as
// read and leads no further, as after reads that left it whole, or reads of other copies.
part of copies

fn Copies.weight(self) -> Int { sweep_weight(@kept() + @live_links, @duplicated) }

fn Copies.sweep(edit self, edit ledger: Ledger) {
  proved require @is_ready(ledger)
  claim @is_ready(ledger) and ledger.extends(old ledger) and ledger.keeps_blocks(old ledger)
  claim @adds_no_link(old self)
  claim every end: Ledger, slot: Size, at: Offset {
    if end.extends(ledger) { @keeps_byte(old self, slot, at, end) }
  }

  // Following a spent link only removes it. One is spent only once those behind it have gone.
  var links = List<Link>()
  for snapshot in @linked_snapshots() {
    @snapshots.at(snapshot).links.list_within(everything, edit links)
    for link in links {
      if @is_spent(ledger, link) { @follow_from_snapshot(edit ledger, snapshot, link.span) }
    }
  }

  for slot in 0..@links.size {
    @links[slot].list_within(everything, edit links)
    for link in links {
      if @is_spent(ledger, link) { @follow_from_block(edit ledger, slot, link.span) }
    }
  }

  @duplicated = 0
  @sweep_at = @budget.next_sweep(@weight(), @links.size + @snapshots.entries.size)
}

// Lists the snapshots that have links, with the shallowest first.
fn Copies.linked_snapshots(self) -> List<Size> {
  var linked = List<Size>()
  for snapshot, entry in @snapshots.entries {
    if entry.value.links is not :empty { linked.push(snapshot) }
  }

  linked.sort_by_int(snapshot => @snapshots.at(snapshot).depth)
  linked
}

// Returns true if following the link would do nothing but remove it.
fn Copies.is_spent(self, ledger: Ledger, link: Link) -> Bool {
  proved require pins_blocks(@snapshots, ledger)
  claim every end: Ledger {
    if result and @snapshots.holds(link.source) > 0 and end.extends(ledger) {
      is_followed(@snapshots, link, end)
    }
  }

  source = @snapshots.at(link.source)
  source.links.first_meeting(link.origin()) is none
    and ledger.is_known_read(source.block, link.origin())
}
