test "an access is marked inside its block, but needs room as far as it went" {
  var site = Site.new("a")
  var block = site.allocate(0, 16)
  expect site.access(edit block, :written, -4, 4, true, Position {}) == Span { from: 0, to: 4 }
  expect site.access(edit block, :loaded, 12, 20, true, Position {}) == Span { from: 12, to: 16 }
  _ = site.access(edit block, :written, 4, 6, true, Position {})
  expect site.need == 20 and site.overruns == 2 and block.use == :loaded
  expect site.profile.written.spans().list() == [Span { from: 0, to: 6 }]
  expect site.profile.loaded.spans().list() == [Span { from: 12, to: 16 }]
}

test "a block counts toward the peak only if it was live then" {
  var site = Site.new("a")
  for (size, use) in [(10, Use.written), (30, Use.written), (20, Use.written), (5, Use.loaded)] {
    var block = site.allocate(0, size)
    _ = site.access(edit block, use, 0, size / 5, true, Position {})
    site.free(edit block)
    site.judge(block)
  }

  expect site.blocks() == 4 and site.blocks_with(:written) == 3
  expect site.bytes_of_blocks_with(:written) == Bytes { at_peak: 30, in_total: 60 }
  expect site.bytes_of_blocks_with(:loaded) == Bytes { at_peak: 0, in_total: 5 }
  expect site.uneven_tails() == Bytes { at_peak: 24, in_total: 52 }
}
