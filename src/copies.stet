// Follows copied bytes, so that reading a copy also reads every place that it came from.
//
// A copy takes a snapshot of its source: the block, and the links that the block had at that
// moment. The destination gets a link to the snapshot. A snapshot outlives its block for as long as
// a link leads to it, and later changes to the block or its address don't affect it. A read follows
// the links and removes them, since they have nothing more to tell.
import ./ledger { Ledger }
import ./links { Link, Links }
import ./offsets { Span }
import ./pool { Pool }

// A snapshot holds its block's slot in the ledger, and each link holds its snapshot.
type Snapshot { block: Size, links: Links }

pub type Copies {
  snapshots: Pool<Snapshot> = Pool.new(),
  // The bytes of the copy that's under way, by their position in it.
  parcel: Links = :empty,
  // Links that have been taken out, and wait to be followed or dropped. Chains are too long for
  // recursion.
  loose: List<Link> = [],
}

pub fn Copies.new() -> Copies { Copies {} }

// Credits a read of a live block to wherever its bytes came from.
pub fn Copies.on_read(edit self, edit ledger: Ledger, slot: Size, span: Span) {
  if ledger.links(slot) is :empty { return }
  loosen(edit ledger.links(slot), span, edit @snapshots, edit @loose)
  @follow_loose(edit ledger)
}

// Forgets where these bytes of a live block came from, as they've been overwritten or freed.
pub fn Copies.forget(edit self, edit ledger: Ledger, slot: Size, span: Span) {
  if ledger.links(slot) is :empty { return }
  loosen(edit ledger.links(slot), span, edit @snapshots, edit @loose)
  while @loose.pop() is some(link) { @release(edit ledger, link.source) }
}

// Adds bytes of a live block to the copy that's under way, which starts at offset `start` in that
// block. All of a copy is packed before any is delivered, as its two ends may overlap.
pub fn Copies.pack(edit self, edit ledger: Ledger, slot: Size, span: Span, start: Int) {
  // If reading the copy could tell us nothing new about this block, it's left out of the chain.
  if ledger.is_known_read(slot, span) {
    return ledger.links(slot).each_within(span, link => {
      @snapshots.hold(link.source)
      @parcel.add(link.moved(-start))
    })
  }

  var snapshot = Snapshot { block: slot, links: :empty }
  ledger.hold(slot)
  ledger.links(slot).each_within(span, link => {
    @snapshots.hold(link.source)
    snapshot.links.add(link)
  })

  @parcel.add(Link { span, source: @snapshots.add(snapshot), shift: 0 }.moved(-start))
}

// Overwrites bytes of a live block with the copy, which starts at offset `start` in that block.
pub fn Copies.deliver(edit self, edit ledger: Ledger, slot: Size, span: Span, start: Int) {
  @forget(edit ledger, slot, span)
  positions = Span { from: span.from - start, to: span.to - start }
  loosen(edit @parcel, positions, edit @snapshots, edit @loose)
  for link in @loose { ledger.links(slot).add(link.moved(start)) }
  @loose.clear()
}

// Bytes that landed in no live block can't be followed any further, so they count as read.
pub fn Copies.end_copy(edit self, edit ledger: Ledger) {
  if @parcel is :empty { return }
  loosen(edit @parcel, everything, edit @snapshots, edit @loose)
  @follow_loose(edit ledger)
}

pub const everything = Span { from: 0, to: 1 << 56 }

// Moves the parts of the links that lie in the span to `loose`.
fn loosen(edit links: Links, span: Span, edit snapshots: Pool<Snapshot>, edit loose: List<Link>) {
  links.cut(span, (part, remnants) => {
    for _ in 0..remnants { snapshots.hold(part.source) }
    loose.push(part)
  })
}

fn Copies.loosen_snapshot(edit self, snapshot: Size, span: Span) {
  var links = replace(edit @snapshots.at(snapshot).links, :empty)
  loosen(edit links, span, edit @snapshots, edit @loose)
  @snapshots.at(snapshot).links = links
}

fn Copies.follow_loose(edit self, edit ledger: Ledger) {
  while @loose.pop() is some(link) {
    ledger.mark_read(@snapshots.at(link.source).block, link.origin())
    @loosen_snapshot(link.source, link.origin())

    // What's left of a snapshot that nothing else leads to is dropped, and not followed.
    followed = @loose.size
    @release(edit ledger, link.source)
    while @loose.size > followed and @loose.pop() is some(unreachable) {
      @release(edit ledger, unreachable.source)
    }
  }
}

// If this was the snapshot's last hold, its own links are left in `loose`, to be released in turn.
fn Copies.release(edit self, edit ledger: Ledger, snapshot: Size) {
  if not @snapshots.release(snapshot) { return }
  ledger.release(@snapshots.at(snapshot).block)
  @loosen_snapshot(snapshot, everything)
}
