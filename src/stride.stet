// Guesses the size of the records in a profile. A wrong guess can hide a field, but can't misreport
// one, since records.stet works out each field's use from every record.
import ./runs { Profile }

// Where one use gives way to another. `kind` stands for the two uses.
data Edge { at: Size, kind: Int }

// A stride, and the first and last offsets at which the pattern that suggested it has an edge.
pub data Guess { stride: Size, first: Size, last: Size }

const sample_size = 1024
const min_repeats = 3

// `size` is where the profile's untouched tail ends.
pub fn guess(profile: Profile, size: Size) -> Guess? {
  var sample = List<Edge>()
  each_edge(profile, size, sample_size, edge => sample.push(edge))
  if sample.size < min_repeats { return none }
  costs = candidates(sample).map(stride => (cost(sample, stride), stride))
  (best_cost, stride) = try costs.min_by(pair => pair)
  counts = fold(sample, stride)
  recurs = counts.filter((_, count) => count > 1)
  is_convincing = best_cost < 0.9 * cost(sample, 1)
    and recurs.any((_, count) => count >= min_repeats)
    and 2 * recurs.values().sum() > sample.size
  if not is_convincing { return none }

  var first = size, last: Size = 0
  each_edge(profile, size, size, edge => {
    if recurs.has(edge.folded(stride)) { (first, last) = (min(first, edge.at), edge.at) }
  })

  Guess { stride, first, last }
}

// Visits the first `count` of the edges below `size`, in order.
fn each_edge(profile: Profile, size: Size, count: Size, visit: fn(Edge)) {
  var runs = profile.runs(0, size)
  var before = runs.next() else return
  for _ in 0..count {
    after = runs.next() else return
    visit(Edge { at: before.span.to, kind: 4 * Int(before.use) + Int(after.use) })
    before = after
  }
}

fn Edge.folded(self, stride: Size) -> Edge { Edge { at: @at % stride, kind: @kind } }

// Counts the edges by their offset within a record.
fn fold(edges: [Edge], stride: Size) -> Map<Edge, Int> {
  var counts = Map<Edge, Int>()
  for edge in edges { counts.increment(edge.folded(stride)) }
  counts
}

// Returns the commonest distances between edges of the same kind. In a table where few records are
// used, the stride itself may not be among them, so this adds their common factor and the usual
// small sizes.
fn candidates(edges: [Edge]) -> List<Size> {
  var distances = Map<Size, Int>()
  for _, alike in edges.group_by(edge => edge.kind) {
    for index, edge in alike {
      for later in alike[index + 1..].first_items(32) { distances.increment(later.at - edge.at) }
    }
  }

  commonest = distances.into_list().sorted_by(((distance, count)) => (-count, distance))
  var strides = commonest.first_items(16).map(pair => pair.0), factor: Size = 0
  for stride in strides { factor = factor.gcd(stride) }
  strides.push_unique(factor)
  for stride in 4..=256 by 4 { strides.push_unique(stride) }
  extent = edges[edges.size - 1].at - edges[0].at
  strides.filter(stride => 2 <= stride <= extent / (min_repeats - 1))
}

// Returns about how many bits it takes to describe the edges as one record's, together with which
// records have each. A fraction of the true stride leaves many places that lack an edge, and a
// multiple of it has to list each edge several times, so both cost more.
fn cost(edges: [Edge], stride: Size) -> F64 {
  extent = edges[edges.size - 1].at - edges[0].at
  records = F64(extent / stride + 1)
  var bits = 0.0
  for _, count in fold(edges, stride) {
    bits += F64(extent).log2() + 2.0
    if count > 1 { bits += choice_bits(F64(count), records) }
  }

  bits
}

// Returns about how many bits it takes to say which of `among` things were chosen.
fn choice_bits(chosen: F64, among: F64) -> F64 {
  others = among - chosen
  chosen * (among / chosen).log2()
    + if others > 0.0 { others * (among / others).log2() } else { 0.0 }
}
