import ./generator { Generator, Shape }
import ./model { Model, allowance, bytes_where, is_within, most }
import ./replay { Replay }
import ./scripted { replay_of }

fn savings_of(lines: Str, measure: Measure = :peak) -> List<Saving> {
  ranked(replay_of(lines).sites, measure)
}

fn advice_for(lines: Str) -> List<(Advice, i128)> {
  savings_of(lines).map(saving => (saving.advice, saving.bytes.in_total))
}

fn span(from: Size, to: Size) -> Span { Span { from, to } }

test "a block that's all read has nothing to save" {
  expect advice_for("alloc 0 8 a; write 0 8; read 0 8; alloc 8 0 empty") == []
}

test "a smaller size has room for writes, copies and overruns, and not just for reads" {
  for (access, size) in [
    ("write 20 4", 24),
    ("copy 900 20 4", 24),
    ("copy 20 900 4", 24),
    ("read 106 30", 36),
  ] {
    expect advice_for("alloc 0 64 a; alloc 100 8 a; read 0 1; {access}")
      .has((:shrink(size), 64 - size))
  }

  expect not advice_for("alloc 0 64 a; write 60 8").any(((advice, _)) => advice is :shrink(_))
}

test "one block that's filled rules out a smaller size, but not a size for each" {
  expect advice_for("alloc 0 64 a; read 0 64; free 0; alloc 0 64 a; read 0 4")
    == [(:fit_each_block, 60)]
}

test "a block's tail counts even if a realloc later trims it" {
  lines = "alloc 0 1000 a; read 0 1000; alloc 2000 1000 a; read 2000 10; realloc 2000 2000 10"
  expect savings_of(lines)
    == [Saving { site: 0, advice: :fit_each_block, bytes: Bytes { at_peak: 990, in_total: 990 } }]
}

test "a smaller size ends with a whole record" {
  lines = "alloc 0 100 a; read 0 4; read 16 4; read 32 4; read 48 4"
  expect advice_for(lines)
    == [(:drop_fields(:untouched, [span(4, 16)], 16, span(0, 64)), 48), (:shrink(64), 36)]
}

test "records that aren't used are counted apart from fields that aren't" {
  var lines = "alloc 0 160 a;"
  for n in [0, 1, 2, 3, 5, 6, 7, 8, 9] { lines.add("write {16 * n} 6; read {16 * n} 4;") }
  expect advice_for(lines) == [
    (:drop_fields(:untouched, [span(6, 16)], 16, span(0, 160)), 100),
    (:drop_fields(:unread, [span(4, 6)], 16, span(0, 160)), 20),
    (:drop_bytes(:untouched, [span(54, 80)], 1), 4),
  ]
}

test "clearing needs room, unless it starts and ends where its block does" {
  expect advice_for("alloc 100 64 a; zero 100 64; read 100 8") == [(:shrink(8), 56)]
  cleared = each("100 63", "108 56", "132 8", "90 74", "100 200", "99 64", "101 64")
  expect advice_for("alloc 100 64 a; zero {cleared}; read 100 8")
    == advice_for("alloc 100 64 a; write {cleared}; read 100 8")
}

test "bytes that were cleared and then copied out are needed" {
  expect advice_for("alloc 0 64 a; zero 0 64; copy 900 0 48") == [(:shrink(48), 16)]
}

test "a block that's only cleared has no uneven tail, and doesn't hide another's" {
  blocks = "alloc 0 64 a; zero 0 64; alloc 100 64 a; zero 100 64; read 100 64;"
  expect advice_for(blocks) == [(:drop_write_only_blocks(1), 64)]
  expect advice_for(blocks + "alloc 200 64 a; zero 200 64; read 200 4")
    == [(:drop_write_only_blocks(1), 64), (:fit_each_block, 60)]
}

test "a site whose blocks are only cleared gets a size just if it's in parts" {
  expect advice_for("alloc 0 64 a; zero 0 64") == [(:drop_write_only_blocks(1), 64)]
  for (cleared, size) in [
    ("zero 0 8", 8),
    ("zero 16 8", 24),
    ("zero 0 4; zero 8 4; zero 16 4; zero 24 4", 32),
  ] {
    expect advice_for("alloc 0 64 a; {cleared}")[..2]
      == [(:drop_write_only_blocks(1), 64), (:shrink(size), 64 - size)]
  }
}

test "a cleared array ends with its last record that's needed, even if it's only written" {
  lines = "alloc 0 320 a; zero 0 320; read 0 8; read 16 8; read 32 8; read 48 8; write 105 1"
  expect advice_for(lines) == [
    (:shrink(112), 208),
    (:drop_fields(:unread, [span(8, 16)], 16, span(0, 112)), 56),
    (:drop_bytes(:unread, [span(56, 112)], 1), 24),
  ]
}

test "records whose fields are only cleared hold up a size" {
  fields = List.filled_by(10, n => "zero {32 + 16 * n} 4").join(";")
  expect advice_for("alloc 0 320 a; read 0 24; {fields}").has((:shrink(184), 136))
}

test "savings are ranked by either measure" {
  lines = "alloc 0 100 kept;" + "alloc 200 30 churned; write 200 30; free 200;".repeat(5)
  kept = Saving {
    site: 0,
    advice: :drop_untouched_blocks(1),
    bytes: Bytes { at_peak: 100, in_total: 100 },
  }

  churned = Saving {
    site: 1,
    advice: :drop_write_only_blocks(5),
    bytes: Bytes { at_peak: 30, in_total: 150 },
  }

  expect savings_of(lines, :peak) == [kept, churned]
  expect savings_of(lines, :total) == [churned, kept]
}

fn has(spans: [Span], at: Int) -> Bool { spans.any(span => span.from <= at < span.to) }

fn random_sites(shape: Shape, seed: u32, length: u8) -> (List<Site>, Model) {
  var generator = Generator.new(shape, seed, length), replay = Replay.new(), model = Model {}
  for attempt in generator.run(edit model) {
    if not attempt.is_refused { replay.apply(attempt.event) }
  }

  (replay.finish().sites, model)
}

test "the random traces have arrays, close sizes, large blocks and high addresses" {
  var arrays = 0, close_sizes = 0, large = 0, at_the_top = 0
  for seed in 0..20 {
    (sites, _) = random_sites(:arrays, u32(seed), 128)
    arrays += Int(sites.any(site => records.find(site.profile, site.sizes.largest) is not none))
    (_, model) = random_sites(:large, u32(seed), 128)
    close_sizes += Int(allowance(model.blocks_of("a")) != Bytes {})
    large += Int(model.blocks.any(block => block.size > 4096 and not block.uses.is_empty()))
    at_the_top += Int(model.blocks.any(block => block.start + block.size == u64.max_value()))
  }

  expect arrays >= 10 and close_sizes >= 3 and large >= 10 and at_the_top >= 1
}

test "the random traces have cleared tails, and arrays that go on into them" {
  var tails = 0, arrays = 0
  for seed in 0..40 {
    (sites, _) = random_sites(:arrays, u32(seed), 128)
    tails += sites.count(site => 0 < site.need < site.profile.end)
    arrays += sites.count(site => {
      array = records.find(site.profile, site.sizes.largest) else return false
      array.start < site.need <= array.span().to - array.stride
    })
  }

  expect tails >= 10 and arrays >= 5
}

test "a site's tail, fields and bytes add up to no more than it never read" (
  seed: u32,
  length: u8,
) {
  (sites, model) = random_sites(each(Shape.all), seed, length)
  savings = ranked(sites, :peak)
  for number, site in sites {
    var sum = Bytes {}
    for saving in savings {
      if saving.site == number
          and saving.advice is :shrink(_) | :drop_fields(_, _, _, _) | :drop_bytes(_, _, _) {
        sum.add(saving.bytes)
      }
    }

    uses = model.profile(site.name)
    unread = bytes_where(model.blocks_of(site.name), (_, at) => uses[at] != :loaded)
    expect sum.at_peak <= unread.at_peak and sum.in_total <= unread.in_total
  }
}

fn suggested_size(savings: [Saving], site: Size) -> Int? {
  for saving in savings {
    if saving.site == site and saving.advice is :shrink(size) { return size }
  }

  none
}

test "the model bears out every piece of advice, and its size" (seed: u32, length: u8) {
  (sites, model) = random_sites(each(Shape.all), seed, length)
  savings = ranked(sites, :peak)
  for saving in savings {
    site = sites[saving.site]
    blocks = model.blocks_of(site.name)
    uses = model.profile(site.name)
    allowed = allowance(blocks)
    match saving.advice {
      :shrink(size) => {
        expect blocks.all(block => block.access_ends.all(end => end <= size))
        expect is_within(saving.bytes, bytes_where(blocks, (_, at) => at >= size), allowed)
      }
      :fit_each_block => {
        tails =
          bytes_where(blocks, (block, at) => block.access_ends.max() is some(end) and at >= end)
        expect tails.at_peak == saving.bytes.at_peak <= saving.bytes.in_total <= tails.in_total
      }
      :drop_untouched_blocks(count) => {
        expect count == blocks.count(block => block.uses.is_empty())
        expect saving.bytes == bytes_where(blocks, (block, _) => block.uses.is_empty())
      }
      :drop_write_only_blocks(count) => {
        write_only = blocks.filter(block => most(block.uses.values()) == :written)
        expect count == write_only.size and saving.bytes == bytes_where(write_only, (_, _) => true)
      }
      :drop_fields(waste, fields, stride, array) => {
        offsets = List
          .filled_by(uses.size, at => at)
          .filter(at => has([array], at) and has(fields, (at - array.from) % stride))
        expect offsets.all(
          at => uses[at] == :untouched or (waste is :unread and uses[at] != :loaded)
        )
        expect is_within(saving.bytes, bytes_where(blocks, (_, at) => offsets.has(at)), allowed)
      }
      :drop_bytes(waste, spans, count) => {
        for at, use in uses {
          if has(spans, at) {
            expect use != :loaded and (use == :untouched) == (waste is :untouched)
          }
        }

        // The spans that aren't kept come after those that are.
        expect spans.size == min(count, max_listed)
        end = min(suggested_size(savings, saving.site) else uses.size, site.profile.end)
        bytes = bytes_where(blocks, (_, at) => {
          is_later = count > spans.size and spans[spans.size - 1].to <= at < end
          has(spans, at)
            or (is_later
              and uses[at] != :loaded
              and (uses[at] == :untouched) == (waste is :untouched))
        })

        expect saving.bytes.at_peak <= bytes.at_peak and saving.bytes.in_total <= bytes.in_total
        expect is_within(saving.bytes, bytes, allowed)
          or records.find(site.profile, site.sizes.largest) is not none
      }
    }
  }
}
