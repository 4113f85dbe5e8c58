// A summary of copies that were too many to follow one by one. Its size depends only on the sites.
//
// Sites that such copies join form a group. Each member's offsets are lined up so that a byte and
// its copy have the same position, or if the copies disagree, the same position modulo a period.
// For records that are moved around in arrays, that period is their size. A summarized byte counts
// as read if anything in its group was ever read at its position. That includes every real read of
// it, and may include more.
import ./offsets { OffsetSet, Span }

// A byte's position is its offset plus `base`.
type Member { group: Size, base: i128 = 0, copied: OffsetSet = OffsetSet.new() }

// The period is 0 for as long as all the copies agree.
type Group { sites: List<Size>, period: Size = 0 }

// Both maps are keyed by a site's number. A group goes by its first site's.
pub type Flows { members: Map<Size, Member> = Map(), groups: Map<Size, Group> = Map() }

pub fn Flows.new() -> Flows { Flows {} }

// Records that a span of one site's offsets was copied to another site, `distance` further on.
pub fn Flows.add(edit self, from_site: Size, span: Span, to_site: Size, distance: Int) {
  for site in [from_site, to_site] {
    if @members.has(site) { continue }
    @members[site] = Member { group: site }
    @groups[site] = Group { sites: [site] }
  }

  @members[from_site].copied.add(span)
  (from_group, to_group) = (@members[from_site].group, @members[to_site].group)
  gap = @members[to_site].base + distance - @members[from_site].base
  if from_group == to_group {
    edit group = @groups[from_group]
    group.period = common_period(group.period, gap)
  } else if @groups[from_group].sites.size < @groups[to_group].sites.size {
    @merge(from_group, to_group, gap)
  } else {
    @merge(to_group, from_group, -gap)
  }
}

fn Flows.merge(edit self, smaller: Size, larger: Size, gap: i128) {
  joining = @groups.swap_remove(smaller) else panic("every member's group is kept")
  for site in joining.sites {
    @members[site].group = larger
    @members[site].base += gap
  }

  edit group = @groups[larger]
  group.sites.extend(joining.sites)
  group.period = common_period(group.period, joining.period)
}

// Returns a number that divides both, which is the greatest unless that's too large for a block.
fn common_period(period: Size, gap: i128) -> Size {
  if period == 0 { Size.of(gap.abs()) else 1 } else { period.gcd(Int(gap.floor_mod(period))) }
}

// Given what each site is known to have had read, returns the summarized spans that count as read.
pub fn Flows.reads(self, known_reads: fn(Size) -> List<Span>) -> Map<Size, List<Span>> {
  var reads = Map<Size, List<Span>>()
  for _, group in @groups {
    period: Size = if group.period == 0 { 1 << 56 } else { group.period }
    var positions = OffsetSet.new()
    for site in group.sites {
      for span in known_reads(site) {
        position = Int((@members[site].base + span.from).floor_mod(period))
        positions.add_wrapped(position, span.size(), period)
      }
    }

    pattern = positions.spans()
    for site in group.sites {
      var spans = List<Span>()
      for span in @members[site].copied.spans() {
        list_matches(span, @members[site].base, pattern, period, edit spans)
      }

      reads[site] = spans
    }
  }

  reads
}

// A span that would be cut into more pieces than this counts as read from end to end.
const max_pieces = 1 << 22

// Lists the parts of the span whose positions are in the pattern, which repeats with this period.
fn list_matches(span: Span, base: i128, pattern: [Span], period: Size, edit matches: List<Span>) {
  first = pattern.first() else return
  if first.size() == period or span.size() / period > max_pieces / pattern.size {
    return offsets.push_joined(edit matches, span)
  }

  var at: Int = span.from
  while at < span.to {
    position = Int((base + at).floor_mod(period))
    next = pattern.get(pattern.partition_point(part => part.to <= position)) else {
      at += period - position
      continue
    }

    from = at + max(next.from - position, 0)
    at += next.to - position
    if from < span.to {
      offsets.push_joined(edit matches, Span { from, to: min(at, span.to) })
    }
  }
}
