// A summary of copies that were too many to follow one by one. Its size depends only on the sites.
//
// Sites that such copies join form a group. Each member's offsets are lined up so that a byte and
// its copy have the same position, or if the copies disagree, the same position modulo a period.
// For records that are moved around in arrays, that period is their size. A summarized byte counts
// as read if anything in its group was ever read at its position. That includes every real read of
// it, and may include more.
import ./offsets { OffsetSet, Span }

// A byte's position is its offset plus `base`.
type Member { group: Size, base: i128 = 0, copied: OffsetSet = OffsetSet.new() }

// The period is 0 for as long as all the copies agree.
type Group { sites: List<Size>, period: Size = 0 }

// Both maps are keyed by a site's number. A group goes by its first site's.
pub type Flows { members: Map<Size, Member> = Map(), groups: Map<Size, Group> = Map() }

pub fn Flows.new() -> Flows { Flows {} }

// Records that a span of one site's offsets was copied to another site, `distance` further on.
pub fn Flows.add(edit self, from_site: Size, span: Span, to_site: Size, distance: Int) {
  for site in [from_site, to_site] {
    if @members.has(site) { continue }
    @members[site] = Member { group: site }
    @groups[site] = Group { sites: [site] }
  }

  @members[from_site].copied.add(span)
  (from_group, to_group) = (@members[from_site].group, @members[to_site].group)
  gap = @members[to_site].base + distance - @members[from_site].base
  if from_group == to_group {
    edit group = @groups[from_group]
    group.period = common_period(group.period, gap)
  } else if @groups[from_group].sites.size < @groups[to_group].sites.size {
    @merge(from_group, to_group, gap)
  } else {
    @merge(to_group, from_group, -gap)
  }
}

fn Flows.merge(edit self, smaller: Size, larger: Size, gap: i128) {
  joining = @groups.swap_remove(smaller) else panic("every member's group is kept")
  for site in joining.sites {
    @members[site].group = larger
    @members[site].base += gap
  }

  edit group = @groups[larger]
  group.sites.extend(joining.sites)
  group.period = common_period(group.period, joining.period)
}

// Returns a number that divides both, which is the greatest unless that's too large for a block.
fn common_period(period: Size, gap: i128) -> Size {
  if period == 0 { Size.of(gap.abs()) else 1 } else { period.gcd(Int(gap.floor_mod(period))) }
}

// Given what each site is known to have had read, returns the summarized offsets that count as
// read.
pub fn Flows.reads(self, known_reads: fn(Size) -> OffsetSet) -> Map<Size, OffsetSet> {
  var reads = Map<Size, OffsetSet>()
  for _, group in @groups {
    period: Size = if group.period == 0 { 1 << 56 } else { group.period }
    var positions = OffsetSet.new()
    for site in group.sites {
      known = known_reads(site)
      for span in known.spans() {
        position = Int((@members[site].base + span.from).floor_mod(period))
        positions.add_wrapped(position, span.size(), period)
      }
    }

    pattern = Pattern { pieces: positions.spans().count(), positions, period }
    for site in group.sites {
      var matches = OffsetSet.new()
      for span in @members[site].copied.spans() {
        pattern.add_matches(span, @members[site].base, edit matches)
      }

      reads[site] = matches
    }
  }

  reads
}

// Positions that repeat with a period, and how many separate spans they make in each.
data Pattern { positions: OffsetSet, pieces: Int, period: Size }

// A span that would be cut into more pieces than this counts as read from end to end.
const max_pieces = 1 << 22

// Adds the parts of the span whose positions are in the pattern.
fn Pattern.add_matches(self, span: Span, base: i128, edit matches: OffsetSet) {
  if @pieces == 0 { return }
  is_full = @positions.has_all(Span { from: 0, to: @period })
  if is_full or span.size() / @period > max_pieces / @pieces { return matches.add(span) }

  var at = span.from
  while at < span.to {
    position = Int((base + at).floor_mod(@period))
    size = min(@period - position, span.to - at)
    for part in @positions.spans(Span { from: position, to: position + size }) {
      matches.add(Span { from: at + part.from - position, to: at + part.to - position })
    }

    at += size
  }
}
