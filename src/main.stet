// The command: it streams traces from files or standard input, and prints a report.
import cli
import io
import system
import ./copies { Budget, default_base }
import ./replay { Replay, Summary }
import ./report
import ./savings { Measure }
import ./stream { BadLine }
import ./totals { Totals }

// Replays traces of allocations and accesses, and finds the bytes that do no work.
data Options {
  files: List<cli.FileOrDash>,  // a trace of each run, or standard input if there's none
  rank: Measure = :peak,  // rank by the bytes live at each site's peak, or by all that it allocated
  top: Size?,  // list only the N largest savings
  profiles: Bool,  // print every site's profile by offset
  sites: List<Text>,  // print this site's profile
  flat: Bool,  // in a profile, list every record and not just one for all
  copy_budget: Size = default_base,  // remember up to N unread copies
} where files.count(file => file.path() is none) <= 1, "standard input (-) can be read only once"

Options is cli.Cli {
  files as "TRACE",
  rank as "--rank",
  top as "-n --top",
  profiles as "-p --profiles",
  sites as "--site NAME"
}

fn Options.trace_names(self) -> List<Text> { @files.map(file => copy file.text()) }

fn replay_trace(options: Options, number: Size) -> Summary {
  var replay = Replay.new(Budget { base: options.copy_budget })
  var reader = io.reader_or_stdin(options.files.get(number)?.path())
  stream.feed(edit replay, edit reader, number)
  replay.finish()
}

fn replay_traces(options: Options) -> Summary {
  if options.files.size <= 1 { return replay_trace(options, 0) }
  var totals = Totals.new()
  for number in 0..options.files.size { totals.add(replay_trace(options, number)) }
  totals.into_summary()
}

fn print_report(summary: Summary, options: Options) {
  ranked = savings.ranked(summary.sites, options.rank)
  io.with_stdout(add => {
    add(report.heading(summary, options.files.size))
    add(report.ranking(summary.sites, ranked, options.top else ranked.size))
    for site in summary.sites {
      if options.profiles or options.sites.has(site.name) {
        report.profile(site, options.flat, add)
      }
    }
  })
}

fn main() -> u8 {
  options = cli.read<Options>("unread") catch e { return cli.report(e) }
  summary = replay_traces(options) catch e {
    return match e {
      BadLine(bad) => {
        line = report.line_at(bad.position, options.trace_names())
        io.report(1, "unread: {system.unquoted_line("{line}: {bad.message}")}")
      }
      io.Error(reason) => io.report(2, "unread: {reason}")
    }
  }

  for name in options.sites {
    if not summary.sites.any(site => site.name == name) {
      if options.files.size > 1 {
        return io.report(2, "unread: no trace has a site named {name}")
      }

      return io.report(2, "unread: the trace has no site named {name}")
    }
  }

  print_report(summary, options) catch e {
    return io.report(3, "unread: the report is incomplete: {e}")
  }

  0
}
