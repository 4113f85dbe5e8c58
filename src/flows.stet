// A summary of copies that were too many to follow one by one. Its size depends only on the sites.
//
// Sites that such copies join form a group. Each member's offsets are lined up so that a byte and
// its copy have the same position, or if the copies disagree, the same position modulo a period.
// For records that are moved around in arrays, that period is their size. A summarized byte counts
// as read if anything in its group was ever read at its position. That includes every real read of
// it, and may include more.
import ./offsets { Offset, OffsetSet, Span }
import ./site { Site }

// A byte's position is its offset plus `base`.
type Member { group: Size, base: i128 = 0, copied: OffsetSet = OffsetSet.new() }

// The period is 0 for as long as all the copies agree.
type Group { sites: List<Size>, period: Size = 0 }

// Both maps are keyed by a site's number. A group goes by its first site's.
pub type Flows { members: Map<Size, Member> = Map(), groups: Map<Size, Group> = Map() }
  claim every site, member in @members {
    @groups.get(member.group) is some(group) and group.sites.has(site)
  }
  claim every number, group in @groups {
    @members.has(number)
      and has_no_repeats(group.sites)
      and every site in group.sites { @members.get(site)?.group == number }
  }

// An offset in the blocks of a site.
pub data Place { site: Size, at: Offset }

pub spec fn Place.is_read(self, sites: [Site]) -> Bool {
  @site < sites.size and sites[@site].profile.loaded.has(@at)
}

// True if a read of `to` has to count for `from`.
pub spec fn Flows.leads(self, from: Place, to: Place) -> Bool {
  opaque
  @members.get(from.site) is some(source)
    and @members.get(to.site) is some(target)
    and source.copied.has(from.at)
    and source.group == target.group
    and @groups.get(source.group) is some(group)
    and is_multiple(target.base + to.at - source.base - from.at, group.period)
}

spec fn has_no_repeats(sites: [Size]) -> Bool {
  every j in 0..sites.size {
    every i in 0..j { sites[i] != sites[j] }
  }
}

spec fn is_multiple(n: Int, period: Int) -> Bool {
  if period <= 0 { n == 0 } else { n.floor_mod(period) == 0 }
}

proof fn multiple_of_multiple(n: Int, period: Int, factor: Int) {
  about is_multiple(n, period), is_multiple(period, factor)
  claim if period >= 0 and is_multiple(n, period) and is_multiple(period, factor) {
    is_multiple(n, factor)
  }
}

pub fn Flows.new() -> Flows { Flows {} }

// Records that a span of one site's offsets was copied to another site, `distance` further on.
pub fn Flows.add(edit self, from_site: Size, span: Span, to_site: Size, distance: Int) {
  claim every from: Place, to: Place {
    if (old self).leads(from, to) { @leads(from, to) }
  }

  claim every from: Place, to: Place {
    if from.site == from_site
        and span.has(from.at)
        and to.site == to_site
        and to.at == from.at + distance {
      @leads(from, to)
    }
  }

  @enroll(from_site)
  @enroll(to_site)
  @members[from_site].copied.add(span)
  (from_group, to_group) = (@members[from_site].group, @members[to_site].group)
  gap = @members[to_site].base + distance - @members[from_site].base
  if from_group == to_group {
    edit group = @groups[from_group]
    group.period = common_period(group.period, gap)
  } else if @groups[from_group].sites.size < @groups[to_group].sites.size {
    @merge(from_group, to_group, gap)
  } else {
    @merge(to_group, from_group, -gap)
  }
}

fn Flows.enroll(edit self, site: Size) {
  claim @members.has(site) and every other: Size {
    if (old @members).has(other) { @members.has(other) }
  }

  claim every from: Place, to: Place {
    if (old self).leads(from, to) { @leads(from, to) }
  }

  if @members.has(site) { return }
  @members[site] = Member { group: site }
  @groups[site] = Group { sites: [site] }
}

spec fn is_moved(now: Member?, was: Member?, is_joining: Bool, larger: Size, gap: Int) -> Bool {
  before = was else return now is none
  now is some(after)
    and identical(after.copied, before.copied)
    and after.group == (if is_joining { larger } else { before.group })
    and after.base == before.base + if is_joining { gap } else { 0 }
}

fn Flows.merge(edit self, smaller: Size, larger: Size, gap: i128) {
  proved require smaller != larger
  claim every site: Size {
    is_moved(
      @members.get(site),
      (old @members).get(site),
      (old @members).get(site)?.group == smaller,
      larger,
      gap,
    )
  }

  claim every from: Place, to: Place {
    if (old self).leads(from, to) { @leads(from, to) }
  }

  joining = @groups.swap_remove(smaller) else panic("every member's group is kept")
  for done, site in joining.sites {
    invariant every other: Size {
      is_moved(
        @members.get(other),
        (old @members).get(other),
        joining.sites[..done].has(other),
        larger,
        gap,
      )
    }

    @members[site].group = larger
    @members[site].base += gap
  }

  edit group = @groups[larger]
  group.sites.extend(joining.sites)
  group.period = common_period(group.period, joining.period)
}

// Returns a number that divides both, which is the greatest unless that's too large for a block.
fn common_period(period: Size, gap: i128) -> Size {
  claim is_multiple(period, result) and is_multiple(gap, result)

  if period == 0 { Size.of(gap.abs()) else 1 } else { period.gcd(Int(gap.floor_mod(period))) }
}

// Given what each site is known to have had read, returns the summarized offsets that count as
// read.
pub fn Flows.reads(self, sites: [Site]) -> Map<Size, OffsetSet> {
  claim every from: Place, to: Place {
    if @leads(from, to) and to.is_read(sites) {
      result.get(from.site) is some(assumed) and assumed.has(from.at)
    }
  }

  var reads = Map<Size, OffsetSet>()
  for _, group in @groups {
    invariant every from: Place, to: Place {
      if @leads(from, to) and to.is_read(sites) and not _rest.has(@members[from.site].group) {
        reads.get(from.site) is some(assumed) and assumed.has(from.at)
      }
    }

    period: Size = if group.period == 0 { 1 << 56 } else { group.period }
    var positions = OffsetSet.new()
    for done, site in group.sites {
      invariant every earlier in group.sites[..done] {
        earlier < sites.size
          and has_positions(
            positions,
            sites[earlier].profile.loaded,
            @members[earlier].base,
            period,
          )
      }

      add_positions(edit positions, sites[site].profile.loaded, @members[site].base, period)
    }

    pattern = Pattern { pieces: positions.spans().count(), positions, period }
    prove every from: Place, to: Place {
      if @leads(from, to) and to.is_read(sites) and group.sites.has(from.site) {
        pattern.has(from.at, @members[from.site].base) and @members[from.site].copied.has(from.at)
      }
    } by {
      prove group.sites.has(to.site) and identical(@groups[@members[from.site].group], group)
      prove pattern.has(to.at, @members[to.site].base)
      same_position(@members[from.site].base + from.at, @members[to.site].base + to.at, period)
    }

    spec before = reads
    for done, site in group.sites {
      invariant every other: Size {
        group.sites.has(other) or identical(reads.get(other), before.get(other))
      }

      invariant every earlier in group.sites[..done] {
        reads.get(earlier) is some(assumed) and pattern.has_matches(@members[earlier], assumed)
      }

      reads[site] = pattern.matches(@members[site])
    }
  }

  reads
}

spec fn position_of(at: Int, base: Int, period: Int) -> Size {
  if 0 < period <= 1 << 56 { (base + at).floor_mod(period) } else { 0 }
}

proof fn same_position(a: Int, b: Int, period: Int) {
  require period > 0
  claim if is_multiple(b - a, period) { a.floor_mod(period) == b.floor_mod(period) }
}

spec fn has_positions(positions: OffsetSet, known: OffsetSet, base: Int, period: Int) -> Bool {
  every at in 0..1 << 56 {
    if known.has(at) { positions.has(position_of(at, base, period)) }
  }
}

fn add_positions(edit positions: OffsetSet, known: OffsetSet, base: i128, period: Size) {
  require period > 0
  claim has_positions(positions, known, base, period)
  claim every at: Size {
    if (old positions).has(at) { positions.has(at) }
  }

  for span in known.spans() {
    invariant every at in 0.._rest.from {
      if known.has(at) { positions.has(position_of(at, base, period)) }
    }

    positions.add_wrapped(Int((base + span.from).floor_mod(period)), span.size(), period)
  }
}

// Positions that repeat with a period, and how many separate spans they make in each.
data Pattern { positions: OffsetSet, pieces: Int, period: Size } where period > 0

spec fn Pattern.has(self, at: Int, base: Int) -> Bool {
  @positions.has(position_of(at, base, @period))
}

spec fn Pattern.has_matches(self, member: Member, matches: OffsetSet) -> Bool {
  every at in 0..1 << 56 {
    if member.copied.has(at) and @has(at, member.base) { matches.has(at) }
  }
}

// Returns the member's copied offsets whose positions are in the pattern.
fn Pattern.matches(self, member: Member) -> OffsetSet {
  claim @has_matches(member, result)

  var matches = OffsetSet.new()
  if @positions.is_empty() { return matches }
  for span in member.copied.spans() {
    invariant every at in 0.._rest.from {
      if member.copied.has(at) and @has(at, member.base) { matches.has(at) }
    }

    @add_matches(span, member.base, edit matches)
  }

  matches
}

// A span that would be cut into more pieces than this counts as read from end to end.
const max_pieces = 1 << 22

// Adds the parts of the span whose positions are in the pattern.
fn Pattern.add_matches(self, span: Span, base: i128, edit matches: OffsetSet) {
  claim every at: Size {
    if (old matches).has(at) or (span.has(at) and @has(at, base)) { matches.has(at) }
  }

  is_full = @positions.has_all(Span { from: 0, to: @period })
  if is_full or span.size() / @period > max_pieces / @pieces { return matches.add(span) }

  var at = span.from
  while at < span.to {
    position = Int((base + at).floor_mod(@period))
    size = min(@period - position, span.to - at)
    prove every next in at..at + size { position_of(next, base, @period) == position + next - at }
    for part in @positions.spans(Span { from: position, to: position + size }) {
      invariant identical(_rest.set, @positions)
        and _rest.to == position + size
        and position <= _rest.from
      invariant every done: Size {
        if (old matches).has(done)
            or (span.from <= done < at + _rest.from - position
              and done < at + size
              and @has(done, base)) {
          matches.has(done)
        }
      }

      matches.add(Span { from: at + part.from - position, to: at + part.to - position })
    }

    at += size
  }
}
