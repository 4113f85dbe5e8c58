// Streams a trace through a replay. One core parses lines while another applies their events.
import io
import ./padding
import ./replay { Refusal, Replay }
import ./trace { Event, Malformed, Position }

pub data BadLine { position: Position, message: Text }

// How many bytes are read at once, and how many of those pass between the cores at once.
pub data Steps { window: Size = 1 << 20, batch: Size = 16 << 10 } where window > 0 and batch > 0

const byte_order_mark: [u8] = [0xef, 0xbb, 0xbf]

// `number` says which of the traces this is.
pub fn feed(edit replay: Replay, edit reader: io.Reader, number: Size, steps: Steps = Steps {}) {
  _ = reader.fill(byte_order_mark.size)
  if reader.buffered().starts_with(byte_order_mark) { reader.skip(byte_order_mark.size) }

  var last_line = Position { trace: number }
  while reader.fill(steps.window) >= steps.window {
    if reader.buffered().find_last('\n') is some(last_newline) {
      feed_lines(edit replay, reader.buffered()[..last_newline + 1], steps.batch, edit last_line)
      reader.skip(last_newline + 1)
    } else {
      feed_lines(
        edit replay,
        read_long_line(edit reader, steps.window),
        steps.batch,
        edit last_line,
      )
    }
  }

  feed_lines(edit replay, reader.buffered(), steps.batch, edit last_line)
}

// Reads a line that's longer than the window, and returns a short one that means the same.
fn read_long_line(edit reader: io.Reader, window: Size) -> List<u8> {
  var line = List<u8>()
  while reader.fill(window) > 0 {
    if reader.buffered().find('\n') is some(newline) {
      line.extend(reader.buffered()[..newline + 1])
      reader.skip(newline + 1)
      break
    }

    line.extend(reader.buffered())
    reader.skip(reader.buffered().size)
    padding.squeeze(edit line)
  }

  line
}

// An item for each line, up to the first one that's malformed.
data Batch { events: List<Event?> = [], problem: Malformed? = none }

fn feed_lines(edit replay: Replay, text: [u8], batch_size: Size, edit last_line: Position) {
  var batches = List.filled(8, Batch {}), at = 0
  _ = batches.pipeline(
    Int.max_value(),
    (_, edit batch) => {
      if at >= text.size { return false }
      at = parse_batch(text, at, min(at + batch_size, text.size), edit batch)
      true
    },
    (_, edit batch) => apply_batch(edit replay, batch, edit last_line),
  )
}

// Parses the lines that start from `from` up to `to`, and returns where the next one starts.
fn parse_batch(text: [u8], from: Int, to: Int, edit batch: Batch) -> Int {
  from text

  batch.events.clear()
  var at = from
  while at < to {
    line = text[at..][..text[at..].find_or_end('\n')]
    batch.events.push(trace.parse(line.strip_suffix("\r") else line) catch problem {
      batch.problem = problem
      return text.size
    })

    at += line.size + 1
  }

  at
}

fn apply_batch(edit replay: Replay, batch: Batch, edit last_line: Position) {
  for event in batch.events {
    last_line.line += 1
    replay.apply(event else continue, last_line) catch refusal {
      fail BadLine { position: last_line, message: refusal.message() }
    }
  }

  if batch.problem is some(problem) {
    fail BadLine {
      position: Position { ..last_line, line: last_line.line + 1 },
      message: problem.message,
    }
  }
}
