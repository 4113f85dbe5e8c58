// The command: it streams a trace from a file or standard input, and prints a report.
import cli
import io
import system
import ./copies { Budget, default_base }
import ./replay { Replay, Summary }
import ./report
import ./savings { Measure }
import ./stream { BadLine }

// Replays a trace of allocations and accesses, and finds the bytes that do no work.
data Options {
  file: cli.FileOrDash?,  // the trace, or standard input if it's left out
  rank: Measure = :peak,  // rank by the bytes live at each site's peak, or by all that it allocated
  top: Size?,  // list only the N largest savings
  profiles: Bool,  // print every site's profile by offset
  sites: List<Text>,  // print this site's profile
  flat: Bool,  // in a profile, list every record and not just one for all
  copy_budget: Size = default_base,  // remember up to N unread copies
}

Options is cli.Cli {
  file as "TRACE",
  rank as "--rank",
  top as "-n --top",
  profiles as "-p --profiles",
  sites as "--site NAME"
}

fn replay_trace(options: Options) -> Summary {
  var replay = Replay.new(Budget { base: options.copy_budget })
  var reader = io.reader_or_stdin(options.file?.path())
  stream.feed(edit replay, edit reader)
  replay.finish()
}

fn print_report(summary: Summary, options: Options) {
  ranked = savings.ranked(summary.sites, options.rank)
  io.with_stdout(add => {
    add(report.heading(summary))
    add(report.ranking(summary.sites, ranked, options.top else ranked.size))
    for site in summary.sites {
      if options.profiles or options.sites.has(site.name) {
        report.profile(site, options.flat, add)
      }
    }
  })
}

fn main() -> u8 {
  options = cli.read<Options>("unread") catch e { return cli.report(e) }
  summary = replay_trace(options) catch e {
    return match e {
      BadLine(line) => {
        io.report(1, "unread: line {line.number}: {system.unquoted_line(line.message)}")
      }
      io.Error(reason) => io.report(2, "unread: {reason}")
    }
  }

  for name in options.sites {
    if not summary.sites.any(site => site.name == name) {
      return io.report(2, "unread: the trace has no site named {name}")
    }
  }

  print_report(summary, options) catch e {
    return io.report(3, "unread: the report is incomplete: {e}")
  }

  0
}
