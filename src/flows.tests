fn span(from: Size, to: Size) -> Span { Span { from, to } }

fn Flows.listed_reads(self, known_reads: fn(Size) -> List<Span>) -> Map<Size, List<Span>> {
  reads = @reads(List.filled_by(4, number => {
    var site = Site.new(""), set = OffsetSet.new()
    for known in known_reads(number) { set.add(known) }
    site.assume_read(set)
    site
  }))

  Map.of_pairs(reads.map((site, set) => (site, set.spans().list())))
}

test "copies that agree are followed offset by offset" {
  var flows = Flows.new()
  flows.add(0, span(0, 16), 1, 100)
  flows.add(2, span(8, 16), 3, -8)
  flows.add(1, span(100, 116), 2, -96)
  expect flows.listed_reads(site => if site == 3 { [span(1, 3)] } else { [] })
    == Map.of_pairs([(0, [span(5, 7)]), (1, [span(105, 107)]), (2, [span(9, 11)]), (3, [])])
}

test "records that move in an array keep their fields apart" {
  var flows = Flows.new()
  flows.add(0, span(48, 96), 0, -48)
  flows.add(0, span(0, 24), 0, 72)
  expect flows.listed_reads(_ => [span(28, 32)])[0] == [span(4, 8), span(52, 56), span(76, 80)]
}

test "a huge span is never cut into records" {
  var flows = Flows.new()
  flows.add(0, span(24, 1 << 56), 0, -24)
  expect flows.listed_reads(_ => [span(0, 8)])[0] == [span(24, 1 << 56)]
  expect flows.listed_reads(_ => [])[0] == []
}

type SiteNumber = Int where 0 <= it <= 3
type Small = Int where 0 <= it <= 12
data Move { from_site: SiteNumber, from: Small, to_site: SiteNumber, to: Small, more: Small }

test "no read is missed, whatever order the copies were made in" (
  moves: List<Move>,
  read_site: SiteNumber,
  read_offset: Small,
) {
  var flows = Flows.new()
  for move in moves.first_items(5) {
    flows.add(
      move.from_site,
      span(move.from, move.from + move.more + 1),
      move.to_site,
      move.to - move.from,
    )
  }

  reads = flows.listed_reads(site => if site == read_site {
    [span(read_offset, read_offset + 1)]
  } else {
    []
  })

  var to_visit: List<(Int, Int)> = [(read_site, read_offset)], seen = Set<(Int, Int)>()
  while to_visit.pop() is some((site, offset)) {
    for move in moves.first_items(5) {
      if move.to_site != site or not move.to <= offset <= move.to + move.more { continue }
      origin = offset - move.to + move.from
      expect reads[move.from_site].any(part => part.from <= origin < part.to)
      if seen.add((move.from_site, origin)) { to_visit.push((move.from_site, origin)) }
    }
  }
}
