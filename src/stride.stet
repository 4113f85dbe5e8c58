// Guesses the size of the records in a profile. A wrong guess can hide a field, but can't misreport
// one, since records.stet works out each field's use from every record.
//
// A search takes a sample of the profile's edges, lists some likely strides, and picks the one that
// describes the sample in the fewest bits. It's made twice: for small records, and for wide ones,
// which have many fields. The two differ by the numbers in their `Search`, and where the code
// matches on its width.
import ./profile { Profile, Use }

// Where one use gives way to another. `kind` stands for the two uses.
data Edge { at: Size, kind: Int }

// A stride, and the first and last offsets at which the pattern that suggested it has an edge.
pub data Guess { stride: Size, first: Size, last: Size }

// Two records that are alike could be chance.
const min_repeats = 3

// A wide record has more edges than the first number, and no more of one kind than the second. A
// field that's apart from the others has at most one of each kind, unless its uses alternate.
const max_small_edges = 32
const max_wide_fields = 128

// In bytes. No two edges have the same offset, so a record has at least a byte for each.
const min_wide_stride = max_small_edges + 1

// How many of the commonest distances are kept, to be tried or to give their common factor.
const commonest_kept = 16

type Width = small | wide

data Search {
  width: Width,
  // The sample is the profile's first edges. With too few, it can't go on into a third record.
  min_edges: Size,
  max_edges: Size,
  // How many later edges one is measured to, which has to be enough to get to the next record.
  neighbors: Size,
  // A distance is passed over if it has fewer bytes than this, or is seen fewer times.
  min_distance: Size,
  min_seen: Int,
  // How many of the commonest distances are tried as strides.
  distances_tried: Size,
  // A record's edges have to be seen more often than this, on average.
  mean_repeats: F64,
}

const small_search = Search {
  width: :small,
  min_edges: min_repeats,
  max_edges: 1024,
  neighbors: max_small_edges,
  min_distance: 1,
  min_seen: 1,
  distances_tried: commonest_kept,
  mean_repeats: 0.0,
}

const wide_search = Search {
  width: :wide,
  min_edges: (min_repeats - 1) * max_small_edges + 1,
  max_edges: 32_768,
  neighbors: max_wide_fields,
  min_distance: min_wide_stride,
  min_seen: 8,         // Most of its many distances are chance ones, which would spoil the factor.
  distances_tried: 3,  // Each takes several passes over the larger sample.
  mean_repeats: 2.5,   // Scattered edges fall together by chance, but seldom so often.
}

// A stride has to describe the edges in less than this share of the bits that they take without it.
const max_cost_share = 0.9

// `size` is where the profile's untouched tail ends.
pub fn guess(profile: Profile, size: Size) -> Guess? {
  var edges = List<Edge>()
  each_edge(profile, size, wide_search.max_edges, edge => edges.push(edge))
  Record { stride, recurs } = try likeliest_record(edges)

  var first = size, last: Size = 0
  each_edge(profile, size, size, edge => {
    if recurs.has(edge.folded(stride)) { (first, last) = (min(first, edge.at), edge.at) }
  })

  Guess { stride, first, last }
}

// A stride, and how often each edge that recurs in its records does so.
data Record { stride: Size, recurs: Map<Edge, Int> }

// A wide record wins if it's convincing, and describes its sample as well as the small stride does.
fn likeliest_record(edges: [Edge]) -> Record? {
  (small, wide) = (Sample.new(small_search, edges), Sample.new(wide_search, edges))
  small_fit = small.best_fit()
  if wide.best_fit() is some(wide_fit)
      and wide_fit.cost <= wide.cost(small_fit?.stride else no_stride)
      and wide.convincing_record(wide_fit) is some(record) {
    return record
  }

  small.convincing_record(try small_fit)
}

// The edges that one search looks at.
data Sample { search: Search, edges: [Edge] }

fn Sample.new(search: Search, edges: [Edge]) -> Sample {
  Sample { search, edges: edges.first_items(search.max_edges) }
}

fn Sample.extent(self) -> Int { @edges[@edges.size - 1].at - @edges[0].at }

// A stride, and how many bits it takes to describe a sample by it.
data Fit { stride: Size, cost: F64 }

// Records of one byte have no pattern, so this is what a real stride has to beat.
const no_stride = 1

fn Sample.best_fit(self) -> Fit? {
  if @edges.size < @search.min_edges { return none }
  fits = @candidates().map(stride => Fit { stride, cost: @cost(stride) })
  fits.min_by(fit => (fit.cost, fit.stride))
}

// Returns none unless the stride saves enough bits, and most of the edges recur.
fn Sample.convincing_record(self, fit: Fit) -> Record? {
  if fit.cost >= max_cost_share * @cost(no_stride) { return none }
  counts = fold(@edges, fit.stride)
  recurs = counts.filter((_, count) => count > 1)
  is_convincing = recurs.any((_, count) => count >= min_repeats)
    and 2 * recurs.values().sum() > @edges.size
    and F64(@edges.size) > @search.mean_repeats * F64(counts.size)
  if is_convincing { Record { stride: fit.stride, recurs } } else { none }
}

// Most small records have a size that's a multiple of the first number, and is at most the second.
const usual_alignment = 4
const max_usual_size = 256

// Returns the commonest distances between like edges. In a table where few records are used, the
// stride itself may not be among them, so this adds their common factor and some other guesses.
fn Sample.candidates(self) -> List<Size> {
  distances = @commonest_distances()
  var strides = copy distances.first_items(@search.distances_tried)
  strides.push_unique(@common_factor(distances))
  match @search.width {
    :small => for size in usual_alignment..=max_usual_size by usual_alignment {
      strides.push_unique(size)
    }
    :wide => strides.push_unique(@common_factor(@distances_between_starts()))
  }

  strides.filter(stride => @allows(stride))
}

fn Sample.allows(self, stride: Size) -> Bool {
  if stride > @extent() / (min_repeats - 1) { return false }
  match @search.width {
    :small => stride > no_stride
    // Two arrays of small records repeat together at a multiple of their strides. But one half of
    // the edges then has just one of them.
    :wide => {
      half = @edges.size / 2
      stride >= min_wide_stride
        and is_wide(@edges[..half], stride)
        and is_wide(@edges[half..], stride)
    }
  }
}

// The wide search measures from the same number of edges in each of its largest groups, so those
// that tell a record from its evenly spaced fields count for as much as the rest. It skips the
// first eighth of each group, which may be in a header.
const groups_measured = 16
const origins_per_group = 16
const header_share = 8

// Returns the commonest first. Small records' edges are alike if they're of one kind. A wide record
// has many of each kind, so they also have to end segments of the same length.
fn Sample.commonest_distances(self) -> List<Size> {
  var counts = Map<Size, Int>()
  match @search.width {
    :small => for _, alike in @edges.group_by(edge => edge.kind) {
      @measure(alike, alike.size, edit counts)
    }
    :wide => for alike in @groups_by_kind_and_length().first_items(groups_measured) {
      @measure(alike[alike.size / header_share..], origins_per_group, edit counts)
    }
  }

  var common = counts.into_list()
  common.retain(
    ((distance, count)) => distance >= @search.min_distance and count >= @search.min_seen
  )
  common.sort_by(((distance, count)) => (-count, distance))
  common.first_items(commonest_kept).map(pair => pair.0)
}

// Returns the largest group first.
fn Sample.groups_by_kind_and_length(self) -> List<List<Edge>> {
  var groups = Map<(Int, Int), List<Edge>>()
  for index in 1..@edges.size {
    edge = @edges[index]
    groups.get_or_insert((edge.kind, edge.at - @edges[index - 1].at), []).push(edge)
  }

  groups.values().sorted_by(group => -group.size)
}

// Counts the distances from each of the first few edges to its neighbors.
fn Sample.measure(self, alike: [Edge], origins: Size, edit counts: Map<Size, Int>) {
  for index, edge in alike.first_items(origins) {
    for later in alike[index + 1..].first_items(@search.neighbors) {
      counts.increment(later.at - edge.at)
    }
  }
}

// In a table where some records aren't used, the longest segments end where a record starts. This
// many are taken to do so.
const starts_measured = 16

// Returns how far each of those starts is from one of them.
fn Sample.distances_between_starts(self) -> List<Size> {
  var longest = List.filled_by(@edges.size - 1, index => index)
  longest.sort_by_int(index => @edges[index].at - @edges[index + 1].at)
  starts = longest.first_items(starts_measured).map(index => @edges[index + 1].at)
  starts.map(at => Size((at - starts[0]).abs()))
}

// Passes over any distance that would make the factor too small.
fn Sample.common_factor(self, distances: [Size]) -> Size {
  var factor: Size = 0
  for distance in distances {
    if factor.gcd(distance) >= @search.min_distance { factor = factor.gcd(distance) }
  }

  factor
}

// An edge is rare in a record if the commonest one is seen at least this many times as often.
const rare_ratio = 4

// Returns true if a record's usual edges make it a wide one, and not several that are alike.
fn is_wide(edges: [Edge], stride: Size) -> Bool {
  counts = fold(edges, stride)
  most = counts.values().max() else return false
  usual = counts.filter((_, count) => rare_ratio * count > most).keys()
  if usual.size <= max_small_edges { return false }
  if usual.group_by(edge => edge.kind).any((_, alike) => alike.size > max_wide_fields) {
    return false
  }

  for parts in 2..=usual.size {
    divides = stride % parts == 0 and usual.size % parts == 0
    if divides and fold(usual, stride / parts).size * parts == usual.size { return false }
  }

  true
}

// Returns about how many bits it takes to describe the edges as one record's, together with which
// records have each. A fraction of the true stride leaves many places that lack an edge, and a
// multiple of it has to list each edge several times, so both cost more.
//
// Rounding can settle a tie between two strides, so the order of these sums matters.
fn Sample.cost(self, stride: Size) -> F64 {
  counts = fold(@edges, stride)
  records = F64(@extent() / stride + 1)
  var bits = 0.0
  match @search.width {
    // An edge is placed anywhere in the sample, and that's all there is to say if it doesn't recur.
    :small => {
      edge_bits = F64(@extent()).log2() + small_edge_extra_bits
      for _, count in counts {
        bits += edge_bits
        if count > 1 { bits += choice_bits(F64(count), records) }
      }
    }
    // An edge is placed by its distance from the one before. Otherwise a wide record would need
    // dozens of repeats to cost less than its fields' alignment does.
    :wide => {
      edge_bits = (1.0 + F64(stride) / F64(counts.size)).log2() + wide_edge_extra_bits
      for _, count in counts { bits += edge_bits + choice_bits(F64(count), records) }
    }
  }

  bits
}

// Roughly what it takes to give an edge's kind, beside its place.
const small_edge_extra_bits = 2.0
const wide_edge_extra_bits = 1.0

// Returns about how many bits it takes to say which of `among` things were chosen.
fn choice_bits(chosen: F64, among: F64) -> F64 {
  others = among - chosen
  chosen * (among / chosen).log2()
    + if others > 0.0 { others * (among / others).log2() } else { 0.0 }
}

// Visits the first `count` of the edges below `size`, in order.
fn each_edge(profile: Profile, size: Size, count: Size, visit: fn(Edge)) {
  var segments = profile.segments(0, size)
  var before = segments.next() else return
  for _ in 0..count {
    after = segments.next() else return
    visit(Edge { at: before.span.to, kind: Use.all.size * Int(before.use) + Int(after.use) })
    before = after
  }
}

fn Edge.folded(self, stride: Size) -> Edge { Edge { at: @at % stride, kind: @kind } }

// Counts the edges by their offset within a record.
fn fold(edges: [Edge], stride: Size) -> Map<Edge, Int> {
  var counts = Map<Edge, Int>()
  for edge in edges { counts.increment(edge.folded(stride)) }
  counts
}
