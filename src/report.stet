// Puts what the traces showed into words.
import io
import printf
import unicode
import ./offsets { Span }
import ./records
import ./replay { Summary }
import ./profile { Segment, Use }
import ./savings { Advice, Saving, max_listed }
import ./site { Site }
import ./trace { Position }

// `traces` has the name of every trace.
pub fn line_at(position: Position, traces: [Text]) -> Text {
  if traces.size > 1 {
    "{traces[position.trace]} line {position.line}"
  } else {
    "line {position.line}"
  }
}

pub fn heading(summary: Summary, traces: Size) -> Text {
  counts = summary.counts
  blocks = summary.sites.sum(site => site.blocks())
  var text = if traces > 1 { "{counted(traces, "trace")}, " } else { "" }
  text.add("{counted(counts.events, "event")}, {counted(blocks, "block")}, ")
  text.add("{counted(summary.sites.size, "site")}\n")
  if counts.outside > 0 {
    text.add("Accesses that met no live block: {counts.outside.with_commas()}\n")
  }

  if counts.stray_frees > 0 {
    text.add("Frees and reallocs of no live block: {counts.stray_frees.with_commas()}\n")
  }

  overruns = summary.sites.sum(site => site.overruns)
  if overruns > 0 {
    text.add("Accesses that crossed the edge of a block: {overruns.with_commas()}, ")
    text.add("at {names_where(summary.sites, site => site.overruns > 0)}\n")
  }

  if summary.sites.any(site => site.has_assumed_reads) {
    text.add("Some copies were too many to follow, so unread bytes may have been missed at ")
    text.add("{names_where(summary.sites, site => site.has_assumed_reads)}. ")
    text.add("A larger --copy-budget may help.\n")
  }

  text
}

fn names_where(sites: [Site], is_named: fn(Site) -> Bool) -> Text {
  first_few(
    sites.filter_map(site => if is_named(site) { name_of(site) } else { none }),
    name => name,
  )
}

// A wider name than this runs on in its own rows, and doesn't widen the others.
const max_name_width = 60

// Lists the first `top` of the savings.
pub fn ranking(sites: [Site], ranked: [Saving], top: Size) -> Text {
  if ranked.is_empty() { return "\nNo savings found.\n" }
  shown = ranked.first_items(top)
  widths = shown.map(saving => unicode.display_width(name_of(sites[saving.site])))
  width = widths.filter(columns => columns <= max_name_width).max() else 0
  var rows: List<List<Text>> = [["#", "at peak", "in total", beside("site", width, "finding")]]
  for index, saving in shown {
    site = sites[saving.site]
    rows.push([
      "{index + 1}",
      grouped(saving.bytes.at_peak),
      grouped(saving.bytes.in_total),
      beside(name_of(site), width, finding(site, saving.advice)),
    ])
  }

  more = if ranked.size > top { "and {(ranked.size - top).with_commas()} more\n" } else { "" }
  "\nPossible savings, in bytes\n{unicode.format_table(rows, [:right, :right, :right])}{more}"
}

fn beside(name: Str, width: Int, words: Str) -> Text {
  "{unicode.pad_end(name, max(width, "site".size))}  {words}"
}

fn finding(site: Site, advice: Advice) -> Text {
  blocks = site.blocks().with_commas()
  match advice {
    :shrink(size) => "unused tail: shrink from {size_range(site)} to {size.with_commas()}"
    :fit_each_block => "uneven tails: size each block for what it holds"
    :drop_untouched_blocks(count) => "untouched blocks: {count.with_commas()} of {blocks}"
    :drop_write_only_blocks(count) => "write-only blocks: {count.with_commas()} of {blocks}"
    :drop_fields(waste, fields, stride, array) => {
      listed = first_few(fields, field => "+{offsets(field)}")
      record = "{stride.with_commas()}-byte record"
      "{waste.name} fields: {listed} of each {record} in {offsets(array)}"
    }
    :drop_bytes(waste, first, count) => "{waste.name} bytes: {some_of(first.map(offsets), count)}"
  }
}

fn size_range(site: Site) -> Text {
  bound = if site.sizes.smallest < site.sizes.largest { "up to " } else { "" }
  "{bound}{counted(site.sizes.largest, "byte")}"
}

fn first_few<T>(items: [T], describe: fn(T) -> Text) -> Text {
  some_of(items.first_items(max_listed).map(describe), items.size)
}

fn some_of(shown: [Text], count: Int) -> Text {
  shown.join(", ")
    + if count > shown.size { " and {(count - shown.size).with_commas()} more" } else { "" }
}

// `order` lists the sites that a size was tried on, by their indexes.
pub fn sizes_tried(summary: Summary, order: [Size], traces: [Text]) -> Text {
  if order.is_empty() { return "" }
  var text = "\nSizes tried, in bytes\n"
  for number in order { text.add(trial_lines(summary.sites[number], traces)) }
  peak = summary.heap_peak else panic("the heap is measured when a size is tried")
  text + "Heap peak: {grouped(peak.actual)} now, {grouped(peak.tried)} with these sizes\n"
}

fn trial_lines(site: Site, traces: [Text]) -> Text {
  trial = site.trial else panic("a size was tried on this site")
  blocks = site.blocks()
  var text = "{name_of(site)} at {trial.size().with_commas()}: "
    + "fits {(blocks - trial.misses()).with_commas()} of {blocks.with_commas()}"
  miss = trial.first_miss else return text + "\n"
  text.add("; first miss at {printf.replace_control_chars(line_at(miss, traces))}\n")
  for rung in trial.better_sizes() {
    text.add("  {rung.size.with_commas()} fits {(blocks - rung.misses).with_commas()}\n")
  }

  text + "  {site.need.with_commas()} fits all\n"
}

// A profile can be long, so it's passed to `add` a line at a time.
pub fn profile(site: Site, is_flat: Bool, add: fn([u8]) fails io.Error) {
  sizes = site.sizes
  range = if sizes.smallest < sizes.largest { "{sizes.smallest.with_commas()} to " } else { "" }
  add("\n{name_of(site)}\n")
  add("  {counted(site.blocks(), "block")} of {range}{counted(sizes.largest, "byte")}; ")
  add("{grouped(sizes.allocated.at_peak)} at peak, {grouped(sizes.allocated.in_total)} in total\n")
  uses = Use.all.reversed().filter(use => site.blocks_with(use) > 0)
  add(
    "  blocks: {uses.map(use => "{site.blocks_with(use).with_commas()} {use.label}").join("; ")}\n"
  )
  if site.overruns > 0 {
    add("  accesses that crossed an edge: {site.overruns.with_commas()}\n")
  }

  if site.has_assumed_reads {
    add("  some reads are assumed, for copies too many to follow\n")
  }

  list_offsets(site, is_flat, add)
}

fn list_offsets(site: Site, is_flat: Bool, add: fn([u8]) fails io.Error) {
  size = site.sizes.largest
  found = if is_flat { none } else { records.find(site.profile, size) }
  array = found else {
    for segment in site.profile.segments(0, size) { add(segment_line(segment, "", widest(size))) }
    return
  }

  indent = "  +"
  width = max(widest(size), indent.size + widest(array.stride))
  for segment in site.profile.segments(0, array.start) { add(segment_line(segment, "", width)) }
  add("  {offsets(array.span()).pad_end(width)}  {counted(array.count, "record")} of ")
  add("{counted(array.stride, "byte")}:\n")
  for field in array.fields { add(segment_line(field, indent, width - indent.size)) }
  for segment in site.profile.segments(array.span().to, size) {
    add(segment_line(segment, "", width))
  }
}

fn segment_line(segment: Segment, prefix: Str, width: Int) -> Text {
  "  {prefix}{offsets(segment.span).pad_end(width)}  {segment.use.label}\n"
}

// Returns the most columns that a span of offsets up to this one can take.
fn widest(offset: Size) -> Int { offsets(Span { from: offset, to: offset }).size }

fn offsets(span: Span) -> Text { "{span.from}..{span.to}" }

// A name comes from the trace, and mustn't be able to control the terminal.
fn name_of(site: Site) -> Text { printf.replace_control_chars(site.name) }

fn counted(count: Int, noun: Str) -> Text {
  "{count.with_commas()} {noun}{if count == 1 { "" } else { "s" }}"
}

fn grouped(bytes: i128) -> Text { bytes.text().with_commas() }
