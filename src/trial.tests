// Returns the misses at the tried size, and then each better size with its own.
fn tried(size: Size, needs: [Int]) -> (Int, List<(Size, Int)>) {
  var trial = Trial.new(size)
  for need in needs { trial.add_block(need) }
  (trial.misses(), trial.better_sizes().map(rung => (rung.size, rung.misses)))
}

test "a block fits a size that's just what it needs" {
  expect tried(100, [0, 99, 100]) == (0, [])
  expect tried(100, [100, 101]) == (1, [])
  expect tried(0, [0, 1, 2, 3]) == (3, [(1, 2), (2, 1)])
}

test "a power of two is listed only if it fits more blocks, but not all" {
  expect tried(100, [101, 128, 600, 4097, 7023]) == (5, [(128, 3), (1024, 2)])
  expect tried(128, [128, 129, 256, 512]) == (3, [(256, 1)])
}

test "an overrun can need more than the largest size" {
  top = 1 << 56
  expect tried(top, [top, top + 1]) == (1, [])
  expect tried(top - 1, [top, 2 * top - 1]) == (2, [(top, 1)])
}
