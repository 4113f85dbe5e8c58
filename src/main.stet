// The command: it streams a trace from a file or standard input, and prints a report.
import cli
import io
import system
import ./copies { Budget, default_base }
import ./replay { Refusal, Replay }
import ./trace

// Replays a trace of allocations and accesses, and finds the bytes that do no work.
data Options {
  file: cli.FileOrDash?,  // the trace, or standard input if it's left out
  // keep N records of unread copies, besides those for the live heap
  copy_budget: Size = default_base,
}

Options is cli.Cli { file as "TRACE" }

fn main() -> u8 {
  options = cli.read<Options>("unread") catch e { return cli.report(e) }
  var replay = Replay.new(Budget { base: options.copy_budget }), line_number = 0
  io.reader_or_stdin(options.file?.path()).each_line(line => {
    line_number += 1
    if trace.parse(line) is some(event) { replay.apply(event) }
  }) catch e {
    return match e {
      trace.Malformed(problem) => io.report(1, "unread: line {line_number}: {problem.message}")
      Refusal(refusal) => {
        io.report(1, "unread: line {line_number}: {system.unquoted_line(refusal.message())}")
      }
      io.Error(reason) => io.report(2, "unread: {reason}")
    }
  }

  events = replay.finish().counts.events
  io.with_stdout(add => add("{events.with_noun("event", "events")}\n")) catch e {
    return io.report(3, "unread: the report is incomplete: {e}")
  }

  0
}
