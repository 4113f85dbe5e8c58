// Guesses the size of the records in a profile. A wrong guess can hide a field, but can't misreport
// one, since records.stet works out each field's use from every record.
import ./runs { Profile }

// Where one use gives way to another. `kind` stands for the two uses.
data Edge { at: Size, kind: Int }

// A stride, and the first and last offsets at which the pattern that suggested it has an edge.
pub data Guess { stride: Size, first: Size, last: Size }

// Small records are looked for in the first few edges, and wide ones in more.
const small_sample_size = 1024
const wide_sample_size = 32_768
const min_repeats = 3

// A wide record has more edges than the first number, and no more of one kind than the second. A
// field that's apart from the others has at most one of each kind, unless its uses alternate.
const max_small_edges = 32
const max_wide_fields = 128

// `size` is where the profile's untouched tail ends.
pub fn guess(profile: Profile, size: Size) -> Guess? {
  var sample = List<Edge>()
  each_edge(profile, size, wide_sample_size, edge => sample.push(edge))
  if sample.size < min_repeats { return none }
  first_few = sample.first_items(small_sample_size)
  small = candidates(first_few).min_by(stride => (cost(first_few, stride), stride)) else 1
  Record { stride, recurs } = try (wide_record(sample, small) else small_record(first_few, small))

  var first = size, last: Size = 0
  each_edge(profile, size, size, edge => {
    if recurs.has(edge.folded(stride)) { (first, last) = (min(first, edge.at), edge.at) }
  })

  Guess { stride, first, last }
}

// A stride, and how often each edge that recurs in its records does so.
data Record { stride: Size, recurs: Map<Edge, Int> }

// Returns none unless most of the edges recur.
fn record_of(edges: [Edge], stride: Size) -> Record? {
  recurs = fold(edges, stride).filter((_, count) => count > 1)
  is_convincing =
    recurs.any((_, count) => count >= min_repeats) and 2 * recurs.values().sum() > edges.size
  if is_convincing { Record { stride, recurs } } else { none }
}

fn small_record(edges: [Edge], stride: Size) -> Record? {
  if cost(edges, stride) < 0.9 * cost(edges, 1) { record_of(edges, stride) } else { none }
}

// Returns none unless a wide record describes the edges as well as the small stride does.
fn wide_record(edges: [Edge], small_stride: Size) -> Record? {
  if edges.size <= (min_repeats - 1) * max_small_edges { return none }

  // Two arrays of small records repeat together at a multiple of their strides. But one half of the
  // edges then has just one of them.
  (early, late) = (edges[..edges.size / 2], edges[edges.size / 2..])
  costs = wide_candidates(edges)
    .filter(stride => is_wide(early, stride) and is_wide(late, stride))
    .map(stride => (wide_cost(edges, stride), stride))
  (best_cost, stride) = try costs.min_by(pair => pair)
  is_better = best_cost <= wide_cost(edges, small_stride) and best_cost < 0.9 * wide_cost(edges, 1)

  // Scattered edges fall together by chance, but seldom so often.
  is_repeated = 2 * edges.size > 5 * fold(edges, stride).size
  if is_better and is_repeated { record_of(edges, stride) } else { none }
}

// Returns true if a record's usual edges make it a wide one, and not several that are alike.
fn is_wide(edges: [Edge], stride: Size) -> Bool {
  counts = fold(edges, stride)
  most = counts.values().max() else return false
  usual = counts.filter((_, count) => 4 * count > most).keys()
  if usual.size <= max_small_edges { return false }
  if usual.group_by(edge => edge.kind).any((_, alike) => alike.size > max_wide_fields) {
    return false
  }

  for parts in 2..=usual.size {
    divides = stride % parts == 0 and usual.size % parts == 0
    if divides and fold(usual, stride / parts).size * parts == usual.size { return false }
  }

  true
}

// Visits the first `count` of the edges below `size`, in order.
fn each_edge(profile: Profile, size: Size, count: Size, visit: fn(Edge)) {
  var runs = profile.runs(0, size)
  var before = runs.next() else return
  for _ in 0..count {
    after = runs.next() else return
    visit(Edge { at: before.span.to, kind: 4 * Int(before.use) + Int(after.use) })
    before = after
  }
}

fn Edge.folded(self, stride: Size) -> Edge { Edge { at: @at % stride, kind: @kind } }

// Counts the edges by their offset within a record.
fn fold(edges: [Edge], stride: Size) -> Map<Edge, Int> {
  var counts = Map<Edge, Int>()
  for edge in edges { counts.increment(edge.folded(stride)) }
  counts
}

// Returns the commonest distances between edges of the same kind. In a table where few records are
// used, the stride itself may not be among them, so this adds their common factor and the usual
// small sizes.
fn candidates(edges: [Edge]) -> List<Size> {
  var distances = Map<Size, Int>()
  for _, alike in edges.group_by(edge => edge.kind) {
    for index, edge in alike {
      for later in alike[index + 1..].first_items(32) { distances.increment(later.at - edge.at) }
    }
  }

  commonest = distances.into_list().sorted_by(((distance, count)) => (-count, distance))
  var strides = commonest.first_items(16).map(pair => pair.0), factor: Size = 0
  for stride in strides { factor = factor.gcd(stride) }
  strides.push_unique(factor)
  for stride in 4..=256 by 4 { strides.push_unique(stride) }
  extent = extent_of(edges)
  strides.filter(stride => 2 <= stride <= extent / (min_repeats - 1))
}

// Returns the commonest distances between like edges, and their common factor. In a table where
// some records aren't used, the longest runs end where a record starts, so this adds the common
// factor of the distances between those.
fn wide_candidates(edges: [Edge]) -> List<Size> {
  commonest = wide_distances(edges).into_list().sorted_by(((distance, count)) => (-count, distance))
  distances = commonest.first_items(16).map(pair => pair.0)
  var strides = copy distances.first_items(3)
  strides.push_unique(wide_factor(distances))

  var longest = List.filled_by(edges.size - 1, index => index)
  longest.sort_by_int(index => edges[index].at - edges[index + 1].at)
  starts = longest.first_items(16).map(index => edges[index + 1].at)
  strides.push_unique(wide_factor(starts.map(at => Size((at - starts[0]).abs()))))
  strides.filter(stride => max_small_edges < stride <= extent_of(edges) / (min_repeats - 1))
}

// Counts the distances between edges of the same kind that end runs of the same length, and leaves
// out the rare ones. It measures from as many edges of each of the main sorts, so those that tell a
// record from its evenly spaced fields count for as much as the rest.
fn wide_distances(edges: [Edge]) -> Map<Size, Int> {
  var sorts = Map<(Int, Int), List<Size>>(), distances = Map<Size, Int>()
  for index in 1..edges.size {
    edge = edges[index]
    sorts.get_or_insert((edge.kind, edge.at - edges[index - 1].at), []).push(edge.at)
  }

  for offsets in sorts.values().sorted_by(offsets => -offsets.size).first_items(16) {
    past_header = offsets[offsets.size / 8..]
    for index, at in past_header.first_items(16) {
      for later in past_header[index + 1..].first_items(max_wide_fields) {
        distances.increment(later - at)
      }
    }
  }

  distances.filter((distance, count) => distance > max_small_edges and count >= 8)
}

// Returns the distances' common factor, but passes over any that would make it too small.
fn wide_factor(distances: [Size]) -> Size {
  var factor: Size = 0
  for distance in distances {
    if factor.gcd(distance) > max_small_edges { factor = factor.gcd(distance) }
  }

  factor
}

fn extent_of(edges: [Edge]) -> Int { edges[edges.size - 1].at - edges[0].at }

// Returns about how many bits it takes to describe the edges as one record's, together with which
// records have each. A fraction of the true stride leaves many places that lack an edge, and a
// multiple of it has to list each edge several times, so both cost more.
fn cost(edges: [Edge], stride: Size) -> F64 {
  extent = extent_of(edges)
  records = F64(extent / stride + 1)
  var bits = 0.0
  for _, count in fold(edges, stride) {
    bits += F64(extent).log2() + 2.0
    if count > 1 { bits += choice_bits(F64(count), records) }
  }

  bits
}

// The same, but each edge of the record is described by its distance from the one before. Otherwise
// a wide record would need dozens of repeats to cost less than its fields' alignment does.
fn wide_cost(edges: [Edge], stride: Size) -> F64 {
  records = F64(extent_of(edges) / stride + 1)
  counts = fold(edges, stride)
  place_bits = (1.0 + F64(stride) / F64(counts.size)).log2() + 1.0
  var bits = 0.0
  for _, count in counts { bits += place_bits + choice_bits(F64(count), records) }
  bits
}

// Returns about how many bits it takes to say which of `among` things were chosen.
fn choice_bits(chosen: F64, among: F64) -> F64 {
  others = among - chosen
  chosen * (among / chosen).log2()
    + if others > 0.0 { others * (among / others).log2() } else { 0.0 }
}
