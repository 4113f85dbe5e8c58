// The command: it streams traces from files or standard input, and prints a report.
import cli
import io
import system
import ./budget { Budget, default_base }
import ./ledger { TriedSizes }
import ./replay { Replay, Summary }
import ./report
import ./savings { Measure }
import ./stream { BadLine }
import ./totals { Totals }
import ./trace { Malformed }

// Replays traces of allocations and accesses, and finds the bytes that do no work.
data Options {
  files: List<cli.FileOrDash>,  // a trace of each run, or standard input if there's none
  rank: Measure = :peak,  // rank by the bytes live at each site's peak, or by all that it allocated
  top: Size?,  // list only the N largest savings
  profiles: Bool,  // print every site's profile by offset
  sites: List<Text>,  // print this site's profile
  flat: Bool,  // in a profile, list every record and not just one for all
  tries: List<cli.AnyText>,  // say how many of this site's blocks fit in this size
  copy_budget: Size = default_base,  // follow N more copies one by one; this doesn't cap memory
} where files.count(file => file.path() is none) <= 1, "standard input (-) can be read only once"

Options is cli.Cli {
  files as "TRACE",
  rank as "--rank",
  top as "-n --top",
  profiles as "-p --profiles",
  sites as "--site NAME",
  tries as "--try NAME=SIZE"
}

fn Options.trace_names(self) -> List<Text> { @files.map(file => copy file.text()) }

// The sizes are in the order of their options.
fn Options.tried_sizes(self) -> TriedSizes {
  var sizes = TriedSizes()
  for option in @tries {
    text = option.text()
    (name, some(digits)) = text.cut_last('=') else fail bad_try(text, "expected NAME=SIZE")
    if name.is_empty() { fail bad_try(text, Malformed.no_site.message) }
    size = trace.parse_size(digits) else fail bad_try(text, Malformed.bad_size.message)
    key = system.raw_name_bytes(name)
    if sizes.has(key) { fail bad_try(text, "this site is tried twice") }
    sizes[key] = size
  }

  sizes
}

fn bad_try(option: Str, problem: Str) -> cli.Error {
  cli.invalid("unread", "--try {option}: {system.unquoted_line(problem)}")
}

fn replay_trace(options: Options, tried: TriedSizes, number: Size) -> Summary {
  var replay = Replay.new(Budget { base: options.copy_budget }, tried)
  var reader = io.reader_or_stdin(options.files.get(number)?.path())
  stream.feed(edit replay, edit reader, number)
  replay.finish()
}

fn replay_traces(options: Options, tried: TriedSizes) -> Summary {
  // Totals copies each site, which for one trace would take half as much time and memory again if
  // there are many sites. With no file, the one trace is standard input.
  if options.files.size <= 1 { return replay_trace(options, tried, 0) }
  var totals = Totals.new()
  for number in 0..options.files.size { totals.add(replay_trace(options, tried, number)) }
  totals.into_summary()
}

data NoSuchSite { name: Text }

// Checks that every site that an option names is there, and returns the tried ones' indexes.
fn find_sites(summary: Summary, options: Options, tried: TriedSizes) -> List<Size> {
  for name in options.sites {
    if not summary.sites.any(site => site.name == name) { fail NoSuchSite { name } }
  }

  var numbers = Map<List<u8>, Size>()
  for number, site in summary.sites {
    if site.trial is not none { numbers[site.name.bytes] = number }
  }

  tried.map((name, _) => numbers.get(name)
    else fail NoSuchSite { name: system.decode_file_name(name) })
}

fn print_report(summary: Summary, options: Options, tried_sites: [Size]) {
  ranked = savings.ranked(summary.sites, options.rank)
  io.with_stdout(add => {
    add(report.heading(summary, options.files.size))
    add(report.ranking(summary.sites, ranked, options.top else ranked.size))
    add(report.sizes_tried(summary, tried_sites, options.trace_names()))
    for site in summary.sites {
      if options.profiles or options.sites.has(site.name) {
        report.profile(site, options.flat, add)
      }
    }
  })
}

fn main() -> u8 {
  options = cli.read<Options>("unread") catch e { return cli.report(e) }
  tried = options.tried_sizes() catch e { return cli.report(e) }
  summary = replay_traces(options, tried) catch e {
    return match e {
      BadLine(bad) => {
        line = report.line_at(bad.position, options.trace_names())
        io.report(1, "unread: {system.unquoted_line("{line}: {bad.message}")}")
      }
      io.Error(reason) => io.report(2, "unread: {reason}")
    }
  }

  tried_sites = find_sites(summary, options, tried) catch e {
    if options.files.size > 1 {
      return io.report(2, "unread: no trace has a site named {e.name}")
    }

    return io.report(2, "unread: the trace has no site named {e.name}")
  }

  print_report(summary, options, tried_sites) catch e {
    return io.report(3, "unread: the report is incomplete: {e}")
  }

  if summary.sites.any(site => site.has_miss()) { 4 } else { 0 }
}
