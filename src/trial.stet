// Tries a size on a site's blocks. A block needs the furthest end of any access to it, but for
// clearing it whole, and fits a size if it needs that or less.
import ./trace { Position }

// A size, and how many blocks don't fit it.
pub data Rung { size: Size, misses: Int = 0 }

pub type Trial {
  // The size that's tried, and then each power of two above it. A count for each need would take
  // memory that grows with the trace.
  pub readonly rungs: List<Rung>,
  pub readonly first_miss: Position? = none,
  // For the claims: what each block needed.
  pub readonly needs: ProofOnly<List<Int>> = proof_only([]),
}
  claim @rungs.size > 0 and @rungs.size == 58 - first_power(@rungs[0].size)
  claim every index in 1..@rungs.size {
    @rungs[index].size == 1 << (first_power(@rungs[0].size) + index - 1)
  }
  // A block is counted as a miss exactly when it needs more than the size.
  claim every rung in @rungs { rung.misses == @needs.count(need => need > rung.size) }

// Returns the exponent of the first power of two that's above the size.
fn first_power(size: Size) -> Int {
  claim 0 <= result <= 57 and size < 1 << result and (result == 0 or 1 << (result - 1) <= size)

  u64(size).bit_width()
}

pub fn Trial.new(size: Size) -> Trial {
  claim result.size() == size and result.first_miss is none and result.needs.size == 0

  var rungs: List<Rung> = [Rung { size }]
  for bits in first_power(size)..57 { rungs.push(Rung { size: 1 << bits }) }
  Trial { rungs }
}

pub fn Trial.size(self) -> Size { @rungs[0].size }

pub fn Trial.misses(self) -> Int { @rungs[0].misses }

// `need` is the size that the block has to have for this access.
pub fn Trial.access(edit self, need: Int, position: Position) {
  claim @first_miss == (old @first_miss else if need > @size() { position } else { none })

  if need > @size() and @first_miss is none { @first_miss = position }
}

// Call this once for each block, after its last access.
pub fn Trial.add_block(edit self, need: Int) {
  claim @size() == (old self).size() and @needs == old @needs + [need]

  for edit rung in @rungs { rung.misses += Int(need > rung.size) }
  @needs = proof_only(@needs + [need])
}

pub fn Trial.add_run(edit self, later: Trial) {
  require @size() == later.size()
  claim @size() == (old self).size() and @needs == old @needs + later.needs
  claim @first_miss == (old @first_miss else later.first_miss)

  for index, rung in later.rungs { @rungs[index].misses += rung.misses }
  @first_miss = @first_miss else later.first_miss
  @needs = proof_only(@needs + later.needs)
}

// Lists the powers of two that fit more blocks than any smaller size here, but not all of them.
pub fn Trial.better_sizes(self) -> List<Rung> {
  claim every rung in result { @rungs.has(rung) and 0 < rung.misses < @misses() }

  var better = List<Rung>(), fewest = @misses()
  for rung in @rungs {
    if 0 < rung.misses < fewest {
      better.push(rung)
      fewest = rung.misses
    }
  }

  better
}
