// Gives random traces to the real main as text, and compares all that it prints with the model.
// Only where each site's array lies is taken from the report, since that's a guess.
import random
import server/scenarios { CommandResult, run_command, write_file }
import ./generator { Generator, Shape }
import ./main
import ./model { Model, ModelBlock, allowance, bytes_where, is_within, most }
import ./profile { Use }
import ./sizes { Bytes }
import ./trace { Event }

fn line_for(event: Event) -> Text {
  match event {
    :alloc(block, site) => "alloc 0x{block.start.hex(1)} {block.size} {site.utf8_lossy()}\n"
    :realloc(from, to) => "realloc {from} 0x{to.start.hex(1)} {to.size}\n"
    :free(address) => "free {address}\n"
    :load(bytes) => "read {bytes.start} {bytes.size}\n"
    :store(bytes) => "write 0x{bytes.start.hex(1)} {bytes.size}\n"
    :clear(bytes) => "zero {bytes.start} {bytes.size}\n"
    :transfer(to, from) => "copy {to.start} {from.start} 0x{to.size.hex(1)}\n"
  }
}

// A trace, and perhaps a line that would be refused if it came after the first few of the others.
data Run { name: Text, lines: List<Text> = [], contradiction: (Int, Text)? = none }

// The first run comes from standard input, and the others from files.
fn random_runs(seed: u32, length: u8, count: Size) -> (List<Run>, Model) {
  var generator = Generator.new(each(Shape.all), seed, length), model = Model {}
  var runs = List.filled_by(count, n => Run { name: if n == 0 { "-" } else { "{n}.trace" } })
  for edit run in runs {
    for attempt in generator.run(edit model) {
      line = line_for(attempt.event)
      if attempt.is_refused {
        run.contradiction = (run.lines.size, line)
      } else {
        run.lines.push(line)
      }
    }
  }

  (runs, model)
}

fn run_on(runs: [Run], options: Str) -> CommandResult {
  for run in runs[1..] { write_file(run.name, run.lines.join("")) }
  run_command("{runs.map(run => run.name).join(" ")} {options}", input: runs[0].lines.join(""))
}

fn line_name(runs: [Run], run: Run, number: Int) -> Text {
  if runs.size == 1 { "line {number}" } else { "{run.name} line {number}" }
}

test "the printed report is the model's" (seed: u32, length: u8) with scenarios {
  (runs, model) = random_runs(seed, length, each(1, 3))
  scenarios.run(main.main, autostart: false, () => {
    is_by_total = seed % 2 == 0
    rank = if is_by_total { "total" } else { "peak" }
    expect_report(run_on(runs, "-p --rank {rank}"), model, runs, is_by_total)
    expect paragraphs(run_on(runs, "-p --flat"))[2..]
      == site_names(model).map(site => profile(model, site, none))

    for index, run in runs {
      (at, line) = run.contradiction else continue
      var damaged = copy runs
      damaged[index].lines.insert(at, line)
      refused = run_on(damaged, "")
      expect refused.exit_code == 1 and refused.stdout == ""
      expect refused.stderr.starts_with("unread: {line_name(runs, run, at + 1)}: this ")
    }
  })
}

test "the sizes tried are the model's, and change nothing else" (seed: u32, length: u8)
    with scenarios {
  (runs, model) = random_runs(seed, length, each(1, 3))
  sizes = sizes_to_try(model, seed)
  if sizes.is_empty() { return }
  (section, has_miss) = sizes_tried(model, runs, sizes)
  scenarios.run(main.main, autostart: false, () => {
    options = "-p" + each("", " --copy-budget 0")
    var parts = run_on(runs, options).stdout.split_text("\n\n").map(part => "{part}")
    parts.insert(2, section)
    expect run_on(runs, options + try_options(sizes))
      == CommandResult { exit_code: if has_miss { 4 } else { 0 }, stdout: parts.join("\n\n") }
  })
}

test "a suggested size, tried on the same traces, fits all" (seed: u32, length: u8) with scenarios {
  (runs, model) = random_runs(seed, length, each(1, 3))
  scenarios.run(main.main, autostart: false, () => {
    for line in paragraphs(run_on(runs, ""))[1] {
      [_, _, _, site, "unused", "tail:", .., size] = line.words().list() else continue
      blocks = model.blocks_of(site).size
      expect paragraphs(run_on(runs, "--try {site}={number(size)}"))[2][1]
        == "{site} at {size}: fits {blocks} of {blocks}"
    }
  })
}

test "the heading and the profiles are the same if each zero is a write" (seed: u32, length: u8)
    with scenarios {
  (runs, _) = random_runs(seed, length, each(1, 3))
  written =
    runs.map(run => Run { ..run, lines: run.lines.map(line => line.replace("zero", "write")) })
  scenarios.run(main.main, autostart: false, () => {
    options = "-p" + each("", " --copy-budget 0")
    (actual, expected) = (paragraphs(run_on(runs, options)), paragraphs(run_on(written, options)))
    expect actual[0] == expected[0] and actual[2..] == expected[2..]
  })
}

test "a zero is a write in every way, unless it clears exactly one whole block" (
  seed: u32,
  length: u8,
) with scenarios {
  (runs, model) = random_runs(seed, length, each(1, 3))
  var written = copy runs, event = 0
  for edit run in written {
    for edit line in run.lines {
      event += 1
      if model.accesses.any(access => access.event == event) {
        line = line.replace("zero", "write")
      }
    }
  }

  scenarios.run(main.main, autostart: false, () => {
    options = "-p" + try_options(sizes_to_try(model, seed))
    expect run_on(runs, options) == run_on(written, options)
  })
}

fn try_options(sizes: Map<Text, Int>) -> Text {
  sizes.map((site, size) => " --try {site}={size}").join("")
}

// Picks some sites in any order, with sizes that are often at or beside the end of an access.
fn sizes_to_try(model: Model, seed: u32) -> Map<Text, Int> {
  var rng = random.new(seed), sites = site_names(model), sizes = Map<Text, Int>()
  rng.shuffle(edit sites)
  for site in sites.first_items(1 + rng.below(4)) {
    ends = model.blocks_of(site).flat_map(block => block.access_ends)
    near = (rng.choice(ends) else 1) + rng.below(3) - 1
    sizes[site] = [0, 1 << rng.below(9), ends.max() else 0, near, near][rng.below(5)]
  }

  sizes
}

// Returns that paragraph of the report, and whether any block misses.
fn sizes_tried(model: Model, runs: [Run], sizes: Map<Text, Int>) -> (Text, Bool) {
  event_lines =
    runs.flat_map(run => List.filled_by(run.lines.size, at => line_name(runs, run, at + 1)))
  var lines: List<Text> = ["Sizes tried, in bytes"], has_miss = false
  for site, size in sizes {
    needs = model.blocks_of(site).map(block => block.access_ends.max() else 0)
    var fits = needs.count(need => need <= size)
    line = "{site} at {size.with_commas()}: fits {fits} of {needs.size}"
    miss = model.accesses.first_where(access => access.site == site and access.end > size) else {
      lines.push(line)
      continue
    }

    has_miss = true
    lines.push("{line}; first miss at {event_lines[miss.event - 1]}")
    greatest = needs.max() else 0
    for power in List.filled_by(60, bits => 1 << bits) {
      if size < power < greatest and needs.count(need => need <= power) > fits {
        fits = needs.count(need => need <= power)
        lines.push("  {power.with_commas()} fits {fits}")
      }
    }

    lines.push("  {greatest.with_commas()} fits all")
  }

  (now, tried) = (model.heap_peak(Map()), model.heap_peak(sizes))
  lines.push("Heap peak: {now.with_commas()} now, {tried.with_commas()} with these sizes")
  (lines.join("\n"), has_miss)
}

// Returns the lines of each paragraph, without the spaces that line them up.
fn paragraphs(printed: CommandResult) -> List<List<Text>> {
  expect printed.exit_code == 0 and printed.stderr == ""
  printed.stdout.split_text("\n\n")
    .map(part => part.lines().map(line => line.words().list().join(" ")))
}

fn expect_report(printed: CommandResult, model: Model, runs: [Run], is_by_total: Bool) {
  parts = paragraphs(printed)
  sites = site_names(model)
  expect parts.size == 2 + sites.size
  expect parts[0] == heading(model, runs)

  rows = if parts[1] == ["No savings found."] { List<Row>() } else { parts[1][2..].map(row_of) }
  expect rows.map(row => row.rank) == List.filled_by(rows.size, index => index + 1)
  expect rows == rows.sorted_by(row => {
    (peak, total) = (-row.bytes.at_peak, -row.bytes.in_total)
    place = sites.find(row.site) else panic("the trace has no site {row.site}")
    if is_by_total { (total, peak, place) } else { (peak, total, place) }
  })

  for row in rows { expect_true_alone(row, model.profile(row.site)) }
  for index, site in sites {
    array = parts[2 + index].filter_map(array_of).first()
    expect parts[2 + index] == profile(model, site, array)
    expect_findings(rows.filter(row => row.site == site), findings(model, site, array))
  }
}

// Takes a row at its word, as a reader who has no profile does. No offset that it calls unread may
// have been read, and none that it calls untouched may have had any use.
fn expect_true_alone(row: Row, uses: [Use]) {
  words = row.words.replace(",", "").words().map(word => "{word}")
  [waste, "bytes:" | "fields:", ..] = words else return
  stride = words.filter_map(word => word.strip_suffix("-byte")?.to_int()).first()
  fields = words.filter_map(word => span_of(try word.strip_prefix("+")))
  spans = words.filter(word => not word.starts_with("+")).filter_map(word => span_of(word))
  for (from, to) in if spans.is_empty() { [(0, uses.size)] } else { spans } {
    for at in from..to {
      if stride is some(size) and not fields.any(((a, b)) => a <= (at - from) % size < b) {
        continue
      }

      expect uses[at] == :untouched or (waste == "unread" and uses[at] != :loaded)
    }
  }
}

fn span_of(word: Str) -> (Int, Int)? {
  (from, to) = word.cut_text("..")
  (try from.to_int(), try to?.to_int())
}

// Every row has to be expected, and a finding has to be listed unless it may be understated to 0.
fn expect_findings(rows: [Row], expected: [Finding]) {
  listed = rows.map(row => row.words)
  expect listed.sorted()
    == expected.map(finding => finding.words).filter(words => listed.has(words)).sorted()
  for finding in expected {
    if rows.first_where(row => row.words == finding.words) is some(row) {
      expect row.bytes.in_total > 0 and is_within(row.bytes, finding.bytes, finding.allowed)
    } else {
      expect is_within(Bytes {}, finding.bytes, finding.allowed)
    }
  }
}

data Row { rank: Int, bytes: Bytes, site: Text, words: Text }

fn number(word: Str) -> Int {
  word.replace(",", "").to_int() else panic("{word} isn't a number")
}

fn row_of(line: Text) -> Row {
  words = line.words().list()
  Row {
    rank: number(words[0]),
    bytes: Bytes { at_peak: number(words[1]), in_total: number(words[2]) },
    site: words[3],
    words: words[4..].join(" "),
  }
}

data Array { start: Int, count: Int, stride: Int }

fn Array.end(self) -> Int { @start + @count * @stride }

fn array_of(line: Text) -> Array? {
  [span, count, "records", "of", stride, "bytes:"] = line.words().list() else return none
  Array { start: number(span.cut('.').0), count: number(count), stride: number(stride) }
}

// Returns the most use that each offset of a record had in any of them.
fn Array.folded(self, uses: [Use]) -> List<Use> {
  List.filled_by(@stride, at => most(List.filled_by(@count, n => uses[@start + n * @stride + at])))
}

fn site_names(model: Model) -> List<Text> { Set.of(model.blocks.map(block => block.site)).keys() }

fn counted(count: Int, noun: Str) -> Text { count.with_noun(noun, "{noun}s") }

fn first_few(items: [Text]) -> Text {
  items.first_items(4).join(", ") + if items.size > 4 { " and {items.size - 4} more" } else { "" }
}

fn heading(model: Model, runs: [Run]) -> List<Text> {
  (sites, events) = (site_names(model), runs.sum(run => run.lines.size))
  traces = if runs.size == 1 { "" } else { "{runs.size} traces, " }
  var lines: List<Text> = [
    "{traces}{counted(events, "event")}, {counted(model.blocks.size, "block")}, "
      + counted(sites.size, "site"),
  ]
  if model.outside > 0 {
    lines.push("Accesses that met no live block: {model.outside}")
  }

  if model.stray_frees > 0 {
    lines.push("Frees and reallocs of no live block: {model.stray_frees}")
  }

  overrun = sites.filter(site => model.blocks_of(site).any(block => block.overruns > 0))
  if not overrun.is_empty() {
    count = model.blocks.sum(block => block.overruns)
    lines.push("Accesses that crossed the edge of a block: {count}, at {first_few(overrun)}")
  }

  lines
}

fn use_of(block: ModelBlock) -> Use { most(block.uses.values()) }

fn profile(model: Model, site: Str, array: Array?) -> List<Text> {
  (blocks, uses) = (model.blocks_of(site), model.profile(site))
  smallest = blocks.flat_map(block => block.sizes).min() else 0
  range = if smallest < uses.size { "{smallest.with_commas()} to " } else { "" }
  bytes = bytes_where(blocks, (_, _) => true)
  tallies = Use.all.reversed().filter_map(use => {
    count = blocks.count(block => use_of(block) == use)
    if count > 0 { "{count} {use.label}" } else { none }
  })

  var lines: List<Text> = [
    site,
    "{counted(blocks.size, "block")} of {range}{counted(uses.size, "byte")}; "
      + "{Int(bytes.at_peak).with_commas()} at peak, {Int(bytes.in_total).with_commas()} in total",
    "blocks: {tallies.join("; ")}",
  ]
  overruns = blocks.sum(block => block.overruns)
  if overruns > 0 { lines.push("accesses that crossed an edge: {overruns}") }
  records = array else return lines + segment_lines(uses, 0, uses.size, "")
  lines
    + segment_lines(uses, 0, records.start, "")
    + [
      "{records.start}..{records.end()} {records.count} records of {counted(records.stride, "byte")}:",
    ]
    + segment_lines(records.folded(uses), 0, records.stride, "+")
    + segment_lines(uses, records.end(), uses.size, "")
}

fn segment_lines(uses: [Use], from: Int, to: Int, prefix: Str) -> List<Text> {
  var lines = List<Text>(), at = from
  for alike in uses[from..to].chunks_by(use => use) {
    lines.push("{prefix}{at}..{at + alike.size} {alike[0].label}")
    at += alike.size
  }

  lines
}

// Returns where each stretch of offsets that pass the test starts and ends.
fn stretches(size: Int, is_in: fn(Int) -> Bool) -> List<(Int, Int)> {
  var found = List<(Int, Int)>()
  for at in 0..size {
    if not is_in(at) { continue }
    if edit found.last() is some(last) and last.1 == at {
      last.1 += 1
    } else {
      found.push((at, at + 1))
    }
  }

  found
}

data Finding { words: Text, bytes: Bytes, allowed: Bytes = Bytes {} }

// Drops records from the end, until the last is one that's needed.
fn Array.needed_part(self, need: Int) -> Array? {
  var part = self
  while part.count > 0 and part.end() - @stride >= need { part.count -= 1 }
  if part.count > 0 { part } else { none }
}

fn findings(model: Model, site: Str, whole_array: Array?) -> List<Finding> {
  (blocks, uses) = (model.blocks_of(site), model.profile(site))
  need = blocks.flat_map(block => block.access_ends).max() else 0
  array = whole_array?.needed_part(need)
  var found = List<Finding>()

  size = max(need, array?.end() else 0)
  if 0 < size < uses.size {
    bound = if blocks.any(block => block.sizes.any(n => n < uses.size)) { "up to " } else { "" }
    found.push(Finding {
      words: "unused tail: shrink from {bound}{counted(uses.size, "byte")} to {size.with_commas()}",
      bytes: bytes_where(blocks, (_, at) => at >= size),
      allowed: allowance(blocks),
    })
  }

  var tails = Bytes {}, is_uneven = false
  for block in blocks {
    end = block.access_ends.max() else continue
    tails.at_peak += max(block.size_at_peak - end, 0)
    tails.in_total += max((block.sizes.max() else 0) - end, 0)
    if end < need and block.sizes.any(n => end < n) { is_uneven = true }
  }

  if is_uneven {
    found.push(Finding { words: "uneven tails: size each block for what it holds", bytes: tails })
  }

  for (use, word) in [(Use.untouched, "untouched"), (Use.written, "write-only")] {
    alike = blocks.filter(block => use_of(block) == use)
    found.push(Finding {
      words: "{word} blocks: {alike.size} of {blocks.size}",
      bytes: bytes_where(alike, (_, _) => true),
    })
  }

  found.append(wasted(blocks, uses, array, size, "untouched", [:untouched]))
  if blocks.any(block => use_of(block) is :loaded | :copied) {
    found.append(wasted(blocks, uses, array, size, "unread", [:copied, :written]))
  }

  found
}

// Finds the fields, and then the other bytes, whose use is one of these. The unused tail begins at
// `needed`.
fn wasted(
  blocks: [ModelBlock],
  uses: [Use],
  array: Array?,
  needed: Int,
  word: Str,
  waste: [Use],
) -> List<Finding> {
  var found = List<Finding>()
  var field_uses = List<Use?>.filled(uses.size, none)
  if array is some(records) {
    record = records.folded(uses)
    for at in records.start..records.end() {
      field_uses[at] = record[(at - records.start) % records.stride]
    }

    fields = stretches(record.size, at => waste.has(record[at])).map(((a, b)) => "+{a}..{b}")
    found.push(Finding {
      words: "{word} fields: {first_few(fields)} of each {records.stride}-byte record "
        + "in {records.start}..{records.end()}",
      bytes: bytes_where(blocks, (_, at) => field_uses[at] is some(use) and waste.has(use)),
      allowed: allowance(blocks),
    })
  }

  tail = min(needed, (uses.find_last_where(use => use != :untouched) else -1) + 1)
  counts =
    List.filled_by(tail, at => waste.has(uses[at]) and (field_uses[at] else :loaded) == :loaded)
  spans = stretches(tail, at => waste.has(uses[at])).filter(((a, b)) => counts[a..b].has(true))
  found.push(Finding {
    words: "{word} bytes: {first_few(spans.map(((a, b)) => "{a}..{b}"))}",
    bytes: bytes_where(blocks, (_, at) => at < tail and counts[at]),
    allowed: allowance(blocks),
  })

  found
}
