import ./budget { Budget }
import ./ledger { TriedSizes }
import ./offsets { Span }
import ./scripted { replay_of }
import ./sizes { Bytes }
import ./trace { Position }
import ./trial { Rung }

// Each run's lines are separated by semicolons.
fn sites_of(runs: [Str], budget: Budget = Budget {}, tried: TriedSizes = Map()) -> List<Site> {
  var totals = Totals.new()
  for number, lines in runs { totals.add(replay_of(lines, budget, tried, number)) }
  totals.summary.sites
}

test "sites with the same name are one, in the order of their first blocks" {
  sites = sites_of(["alloc 0 8 b; alloc 8 8 a", "", "alloc 0 8 c; alloc 8 8 a; alloc 16 8 b"])
  expect sites.map(site => "{site.name} {site.blocks()}") == ["b 2", "a 2", "c 1"]
}

test "the peak is from the run where it's highest, and the earliest of those" {
  (unused, used) = ("alloc 0 64 a", "alloc 0 32 a; alloc 32 32 a; read 0 64")
  for (runs, at_peak) in [
    ([unused, used], 64),
    ([used, unused], 0),
    ([unused, "alloc 0 65 a; read 0 1"], 0),
    (["alloc 0 63 a; read 0 1", unused], 64),
  ] {
    expect sites_of(runs)[0].bytes_of_blocks_with(:untouched) == Bytes { at_peak, in_total: 64 }
  }
}

test "a read in one run doesn't count for a copy in another, even once that's summarized" {
  blocks = "alloc 100 8 from; alloc 200 8 to;"
  (copied, loaded) = ("{blocks} write 100 8; copy 200 100 8", "{blocks} read 200 8")
  budget = each(Budget {}, Budget { base: 0, per_live: 0 })
  from = sites_of(each([copied[..], loaded[..]], [loaded[..], copied[..]]), budget)[0]
  expect from.profile.loaded.spans().list() == List<Span>()
  expect from.blocks_with(:written) == 1 and not from.has_assumed_reads
}

test "a tried size counts each block once, and remembers the first access that misses" {
  runs = [
    "alloc 0 64 a; write 0 16; realloc 0 0 128; alloc 200 64 b; write 200 64",
    "alloc 0 64 a; read 0 8; copy 900 10 7; realloc 0 0 4; alloc 100 8 a; write 104 30",
    "alloc 0 64 a; read 0 64",
  ]
  [a, b] = sites_of(runs, tried: Map.of_pairs([(copy "a".bytes, Size(16))]))
    else panic("there are two sites")
  trial = a.trial else panic("a size was tried")
  expect a.blocks() == 4 and trial.misses() == 3 and b.trial is none
  expect trial.first_miss == Position { trace: 1, line: 3 }
  expect trial.better_sizes() == [Rung { size: 32, misses: 2 }]
}
