import random
import ./generator { Attempt, Generator, Shape }
import ./model { Model, most }
import ./scripted { play, replay_of }
import ./sizes { Bytes }
import ./totals { Totals }

// Returns the results of the same random runs from the real replay and from the model.
fn replay_both(
  seed: u32,
  length: u8,
  budget: Budget,
  sizes: TriedSizes = Map(),
) -> (Summary, Model) {
  var generator = Generator.new(each(Shape.all), seed, length), model = Model {}
  runs = each(1, 3)
  if runs == 1 {
    return (replay_run(generator.run(edit model), budget, sizes), model)
  }

  var totals = Totals.new()
  for _ in 0..runs {
    totals.add(replay_run(generator.run(edit model), budget, sizes))
  }

  (totals.summary, model)
}

fn replay_run(attempts: [Attempt], budget: Budget, sizes: TriedSizes) -> Summary {
  var replay = Replay.new(budget, sizes)
  for Attempt { event, is_refused } in attempts {
    if is_refused {
      var doomed = copy replay
      expect doomed.apply(event) fails Refusal(_)
      continue
    }

    pieces = replay.memory.copies.live_links
    replay.apply(event)

    // Every later copy of a block pays for its pieces, so a read mustn't make more of them.
    expect event is not :load(_) or replay.memory.copies.live_links <= pieces
    expect replay.memory.copies.kept() <= replay.memory.copies.limit()
  }

  replay.finish()
}

// Returns the use of each offset, up to the size of the largest block.
fn Site.uses(self) -> List<Use> {
  @profile.segments(0, @sizes.largest)
    .list()
    .flat_map(segment => List.filled(segment.span.size(), segment.use))
}

fn Site.read_spans(self) -> List<Span> { @profile.loaded.spans().list() }

test "every site agrees with the model" (seed: u32, length: u8) {
  sweeping = Budget { base: 0, per_live: 1 << 20, steps_per_event: 1 << 20, between_sweeps: 0 }
  bundling = Budget { base: 0, per_live: 1 << 20, steps_per_event: 1 << 20, per_copy: 1 }
  (summary, model) = replay_both(seed, length, each(Budget {}, sweeping, bundling))
  expect summary.counts.outside == model.outside
  expect summary.counts.stray_frees == model.stray_frees
  expect summary.sites.sum(site => site.blocks()) == model.blocks.size
  for site in summary.sites {
    blocks = model.blocks_of(site.name)
    expect site.uses() == model.profile(site.name)
    expect site.need == (blocks.flat_map(block => block.access_ends).max() else 0)
    expect not site.has_assumed_reads
    expect site.overruns == blocks.sum(block => block.overruns)
    for use in Use.all {
      alike = blocks.filter(block => most(block.uses.values()) == use)
      expect site.blocks_with(use) == alike.size
      expect site.bytes_of_blocks_with(use) == Bytes {
        at_peak: alike.sum(block => block.size_at_peak),
        in_total: alike.sum(block => block.sizes.sum()),
      }
    }
  }
}

type Tiny = Int where 0 <= it <= 12

test "on any budget, nothing that was read is called unread, and every guess is owned up to" (
  seed: u32,
  length: u8,
  base: Tiny,
) {
  short_of_memory = Budget { base, per_live: 0, per_copy: base, between_sweeps: base }
  short_of_time = Budget { base, per_live: 1000, short_chain: base % 2, steps_per_event: 0 }
  (summary, model) = replay_both(seed, length, each(short_of_memory, short_of_time))
  for site in summary.sites {
    uses = site.uses()
    for offset, use in model.profile(site.name) {
      is_guessed = site.has_assumed_reads and use != :untouched and uses[offset] == :loaded
      expect uses[offset] == use or is_guessed
    }

    expect site.blocks() == model.blocks_of(site.name).size
    read_blocks = model.blocks_of(site.name).count(block => block.uses.values().has(:loaded))
    expect site.blocks_with(:loaded) >= read_blocks
    expect site.blocks_with(:loaded) == read_blocks or site.has_assumed_reads

    // A block that's wrongly counted as read mustn't make up for one that's wrongly called unread.
    for use in [Use.untouched, Use.copied, Use.written] {
      alike = model.blocks_of(site.name).filter(block => most(block.uses.values()) == use)
      bytes = site.bytes_of_blocks_with(use)
      expect site.blocks_with(use) <= alike.size
      expect bytes.at_peak <= alike.sum(block => block.size_at_peak)
      expect bytes.in_total <= alike.sum(block => block.sizes.sum())
    }
  }
}

test "a tried size's figures are exact on any budget" (seed: u32, length: u8, size: u8) {
  sizes = Map<Text, Int>.of_pairs([("a", Int(size)), ("c", 0), ("d", 20)])
  (summary, model) = replay_both(
    seed,
    length,
    each(Budget {}, Budget { base: 0, per_live: 0, per_copy: 0 }),
    Map.of(sizes.keys(), name => (copy name.bytes, Size(sizes[name]))),
  )

  expect summary.heap_peak
    == HeapBytes { actual: model.heap_peak(Map()), tried: model.heap_peak(sizes) }
  for site in summary.sites {
    expect site.tried_size() == sizes.get(site.name)
    trial = site.trial else continue
    for rung in trial.rungs {
      expect rung.misses
        == model.blocks_of(site.name).count(block => block.access_ends.any(end => end > rung.size))
    }
  }
}

test "the heap can hold more than 2^63 bytes" {
  var replay = Replay.new(tried_sizes: Map.of_pairs([(copy "a".bytes, Size(8))]))
  for n in 0..255 { play(edit replay, "alloc {u64(n) << 56} {1 << 56} a") }
  expect replay.finish().heap_peak == HeapBytes { actual: i128(255) * (1 << 56), tried: 255 * 8 }
}

test "an endless chain of copies is summarized, and a short one beside it is still followed" {
  var replay = Replay.new(Budget { base: 100 })
  play(edit replay, "alloc 1 8 short; alloc 9 8 short; write 1 8; read 9 8; copy 9 1 8")
  play(edit replay, "alloc 100 8 long; write 100 8")
  for _ in 0..1000 {
    play(edit replay, "alloc 200 8 long; copy 200 100 8; free 100; realloc 200 100 8")
    expect replay.memory.copies.kept() <= 130
  }

  var read_late = copy replay
  expect replay.finish().sites.map(site => (site.has_assumed_reads, site.blocks_with(:written)))
    == [(false, 1), (false, 1001)]

  play(edit read_late, "read 102 1")
  long = read_late.finish().sites[1]
  expect long.read_spans() == [Span { from: 2, to: 3 }] and long.blocks_with(:loaded) == 1001
}

test "a field stays unread, however long its records are moved around" {
  var replay = Replay.new(Budget { base: 0 })
  play(edit replay, "alloc 1000 240 queue; alloc 8 24 item")
  for _ in 0..1000 {
    play(edit replay, "read 1000 8; copy 1000 1024 216; write 8 20; copy 1216 8 24")
  }

  [queue, item] = replay.finish().sites else panic("there are two sites")
  expect queue.read_spans() == List.filled_by(10, n => Span { from: 24 * n, to: 24 * n + 8 })
  expect item.read_spans() == [Span { from: 0, to: 8 }]
}

test "a chain that's within the budget is followed to its start, however long" {
  var replay = Replay.new()
  play(edit replay, "alloc 100 8 first; write 100 8")

  // Each step takes three records, once the read has split its link in two.
  for _ in 0..80_000 {
    play(edit replay, "alloc 200 8 next; copy 200 100 8; free 100; realloc 200 100 8")
  }

  play(edit replay, "read 102 1")
  sites = replay.finish().sites
  expect sites[0].read_spans() == [Span { from: 2, to: 3 }] and not sites[0].has_assumed_reads
  expect sites[1].blocks_with(:loaded) == 80_000
}

test "with no steps to spare, a read summarizes a long chain, and still follows a short one" {
  var replay = Replay.new(Budget { base: 0, per_live: 1000, steps_per_event: 0 })
  play(edit replay, "alloc 100 8 short; alloc 200 8 long; write 100 8; write 200 8")
  for _ in 0..20 { play(edit replay, "copy 200 200 8") }
  for _ in 0..16 { play(edit replay, "copy 100 100 8") }
  play(edit replay, "read 202 1; read 102 1")

  // The long chain is down to two snapshots. The link between them has been cut in two by a read,
  // and those of the short chain haven't.
  expect replay.memory.copies.kept() == (2 + 2 * 1) + (16 + 15)
  expect replay.finish().sites.all(site => site.read_spans() == [Span { from: 2, to: 3 }])
}

test "one read of scattered bytes can't multiply a chain" {
  var replay = Replay.new(Budget { base: 1000, per_live: 0 })
  play(edit replay, "alloc 1000 400 a; alloc 2000 400 a; alloc 3000 200 b")
  for _ in 0..100 { play(edit replay, "copy 2000 1000 400; copy 1000 2000 400") }
  for at in 0..200 { play(edit replay, "copy {3000 + at} {1000 + 2 * at} 1") }
  replay.memory.copies.on_read(edit replay.memory.ledger, 2, Span { from: 0, to: 200 })
  expect replay.memory.copies.kept() <= 2000
  site = replay.finish().sites[0]
  expect site.read_spans() == List.filled_by(200, at => Span { from: 2 * at, to: 2 * at + 1 })
}

// Returns how many links and snapshots there are, wherever they're kept.
fn Replay.held(self) -> Int { @memory.copies.kept() + @memory.copies.live_links }

// Copies bytes through this many new blocks, and frees all but the last. Returns their address.
fn Replay.pass_on(edit self, from: Int, size: Int, hops: Int) -> Int {
  var at = from
  for hop in 0..hops {
    next = (2 + hop) << 32
    play(edit self, "alloc {next} {size} buffer; copy {next} {at} {size}")
    if hop > 0 { play(edit self, "free {at}") }
    at = next
  }

  at
}

type Hops = Int where 1 <= it <= 4
type Reading = at_once | in_shuffled_parts | off_the_heap

fn Replay.send(edit self, from: Int, size: Int, hops: Hops, reading: Reading, seed: u32) {
  at = @pass_on(from, size, hops)
  match reading {
    :at_once => play(edit self, "read {at} {size}")
    :off_the_heap => play(edit self, "copy {1 << 48} {at} {size}")
    :in_shuffled_parts => {
      var rng = random.new(seed), parts = List.filled_by(4, n => n * size / 4)
      rng.shuffle(edit parts)
      for part in parts { play(edit self, "read {at + part} {size / 4}") }
    }
  }

  play(edit self, "free {at}")
}

test "copies that have been read don't pile up, however they came and went" (
  before: Hops,
  after: Hops,
  reading: Reading,
  is_sent_by_item: Bool,
  seed: u32,
) {
  var replay = Replay.new(each(Budget {}, Budget { base: 0, per_live: 1 << 20 }))
  (table, items, few) = (1 << 32, 2000, 1500)
  play(edit replay, "alloc {table} {16 * items} table")
  for n in 0..items {
    play(edit replay, "alloc 0 16 item; write 0 16")
    from = replay.pass_on(0, 16, before - 1)
    play(edit replay, "copy {table + 16 * n} {from} 16; free {from}; free 0")
    if is_sent_by_item {
      replay.send(table + 16 * n, 16, after, reading, seed +% u32(n))
      expect replay.held() < few
    }
  }

  for _ in 0..100 { replay.send(table, 16 * items, after, reading, seed) }
  expect replay.held() < few
  expect replay.finish().sites.all(site => site.blocks_with(:loaded) == site.blocks())
}

type ShortChain = Int where 1 <= it <= 16

test "reading parts of a copy doesn't cut it up, however it came and they're read" (
  before: ShortChain,
  after: Hops,
  reading: Reading,
  fields: List<u8>,
  base: u8,
) {
  var replay = Replay.new(Budget { base, per_live: 100 })
  play(edit replay, "alloc 0 2048 input; write 0 2048")
  table = 1 << 32
  from = replay.pass_on(0, 2048, before - 1)
  play(edit replay, "alloc {table} 2048 table; copy {table} {from} 2048; free {from}")
  held = replay.held()
  for field in fields {
    if after == 1 {
      play(edit replay, "read {table + 8 * Int(field)} 4")
    } else {
      replay.send(table + 8 * Int(field), 4, after - 1, reading, field)
    }

    expect replay.memory.copies.live_links <= 1
    expect replay.held() <= max(held, Int(base) / 4 + 2)
  }

  expect replay.finish().sites[0].read_spans()
    == Set.of(fields).keys().sorted().map(n => Span { from: 8 * Int(n), to: 8 * Int(n) + 4 })
}

test "a reused address starts a new history" {
  [first, second] = replay_of("alloc 16 8 a; write 16 8; free 16; alloc 16 8 b; read 16 4").sites
    else panic("there are two sites")
  expect first.read_spans() == [] and first.blocks_with(:written) == 1
  expect second.profile.written.spans().list() == [] and second.need == 4
}

test "a block that's moved keeps its history, and leaves none behind" {
  summary = replay_of("alloc 16 8 a; write 16 8; realloc 16 64 32; read 16 8; read 66 2")
  expect summary.counts.outside == 1
  expect summary.sites[0].read_spans() == [Span { from: 2, to: 4 }]
  expect summary.sites[0].blocks() == 1 and summary.sites[0].need == 8
}

test "a trace that contradicts itself is refused" {
  expect replay_of(
    "alloc 16 8 a; " + each("alloc 23 1 b", "alloc 0 17 b", "realloc 99 16 1")
  ) fails :overlaps(16, "a")
  expect replay_of("alloc 16 8 a; " + each("free 17", "realloc 23 64 1")) fails :not_at_start(
    16,
    "a",
  )
}

test "blocks at the top of the address space" {
  summary = replay_of(
    "alloc 0xffffffffffffffff 0 a; alloc 0xfffffffffffffff7 8 b; read 0xfffffffffffffff0 15"
  )
  expect summary.sites.map(site => site.need) == [0, 8]
}

// Returns the offsets of the first site that were read, after blocks of 16 bytes have been
// allocated at 100, 200 and 300, by three sites.
fn read_of_first(lines: Str) -> List<(Size, Size)> {
  summary = replay_of("alloc 100 16 a; alloc 200 16 b; alloc 300 16 c; write 100 16; {lines}")
  summary.sites[0].read_spans().map(span => (span.from, span.to))
}

test "a byte is read through a chain of copies, even after it's freed" {
  expect read_of_first("copy 200 100 16") == []
  expect read_of_first("copy 200 104 8; read 202 2") == [(6, 8)]
  expect read_of_first("copy 200 104 8; free 100; copy 301 202 4; free 200; read 300 3") == [(6, 8)]
  expect read_of_first("copy 200 100 16; realloc 200 400 8; read 404 4") == [(4, 8)]
  expect read_of_first("copy 200 100 16; copy 202 200 14; read 202 1; read 215 1")
    == [(0, 1), (13, 14)]
}

test "a copy that's gone before the read doesn't count" {
  expect read_of_first("read 200 16; copy 200 100 16") == []
  expect read_of_first("copy 200 100 16; write 204 8; read 200 16") == [(0, 4), (12, 16)]
  expect read_of_first("copy 200 100 16; zero 204 8; read 200 16") == [(0, 4), (12, 16)]
  expect read_of_first("copy 200 100 16; copy 200 900 16; read 200 16") == []
  expect read_of_first("copy 200 100 16; free 200; alloc 200 16 b; read 200 16") == []
  expect read_of_first("copy 200 100 16; realloc 200 200 4; realloc 200 200 16; read 204 9") == []
}

test "a copy's source isn't confused with a later block at its address" {
  summary = replay_of("alloc 1 8 a; alloc 9 8 b; copy 9 1 8; free 1; alloc 1 8 c; read 9 8")
  expect summary.sites.map(site => site.blocks_with(:loaded)) == [1, 1, 0]
}

test "bytes that are copied out of the heap count as read" {
  expect read_of_first("copy 900 100 4") == [(0, 4)]
  expect read_of_first("copy 212 100 8") == [(4, 8)]
}

test "a block that a realloc freed isn't brought back by one from address 0" {
  summary = replay_of("alloc 0x1000 256 a; realloc 0x1000 0 0; realloc 0 0x2000 64; read 0x2000 64")
  expect summary.sites[0].blocks_with(:untouched) == 1
  expect summary.counts == Counts { events: 4, outside: 1 }
}

test "any other realloc to address 0, or to size 0, keeps its block" {
  for (to, from) in [("0 1", 0), ("1 0", 1)] {
    summary = replay_of("alloc 16 8 a; realloc 16 {to}; realloc {from} 32 8; read 32 8")
    expect summary.sites[0].blocks_with(:loaded) == 1 and summary.counts == Counts { events: 4 }
  }
}
