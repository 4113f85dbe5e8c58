import system { FakeDisk }

with Fs, Disk, FileInfo, FileControl = FakeDisk.new()

type Small = Int where 1 <= it <= 40

// Returns how many events the text has.
fn count_events(text: [u8], steps: Steps) -> Int {
  io.save("trace", text)
  var replay = Replay.new(), reader = io.reader("trace")
  feed(edit replay, edit reader, 0, steps)
  replay.finish().counts.events
}

table Line | text: Str   | is_event: Bool {
  blank    | ""          | false
  comment  | "# read"    | false
  load     | "read 16 8" | true
  windows  | "free 0\r"  | true
}

test "each line is seen once, wherever the input is cut" (
  lines: List<Line>,
  window: Small,
  batch: Small,
  has_last_newline: Bool,
) {
  steps = Steps { window, batch }
  text = lines.map(line => "{line.text}\n").join("").repeat(50)
  expect count_events(if has_last_newline { text } else { text.trim_suffix("\n") }, steps)
    == 50 * lines.count(line => line.is_event)
  expect count_events("{text}oops\n{text}", steps) fails BadLine(bad)
    and bad.position.line == 50 * lines.size + 1
}

test "the first bad line is the one that's reported, though the parser runs ahead" {
  steps = Steps { batch: each(1, 30, 1000) }
  expect count_events("alloc 8 8 a\n\nfree 9\noops\n", steps) fails BadLine(bad)
    and bad.position.line == 3
}

test "a line may be far longer than the window" {
  text = "alloc 8 8 {"a".repeat(300_000)}\nfree 8\n"
  expect count_events(text, Steps { window: 16 }) == 2
}

test "a long line counts as one, and is refused as a short one would be" {
  (blanks, zeros) = (" ".repeat(200_000), "0".repeat(200_000))
  text = "#{zeros}\n{blanks}\nfree{blanks}{zeros}{blanks}\r\n"
  expect count_events(text + each("", blanks), Steps { window: 16 }) == 1
  expect count_events("{text}free 1{zeros}", Steps { window: 16 }) fails BadLine(bad)
    and bad == BadLine { position: Position { line: 4 }, message: Malformed.bad_address.message }
}

test "a byte-order mark is skipped" { expect count_events("\u{feff}free 0", Steps {}) == 1 }

// Changes one byte of a valid trace, or cuts it short there.
test "a damaged trace is replayed or refused, and never crashes" (position: u16, byte: u8?) {
  var text = concat([
    "alloc 0x10 16 a\nalloc 64 8 b\nwrite 16 12\ncopy 64 20 8\nrealloc 16 96 32\nread 66 2\nfree 64\n",
  ])
  index = Int(position) % text.size
  if byte is some(new) { text[index] = new } else { text.truncate(index) }
  _ = count_events(text, Steps {}) catch BadLine(bad) { bad.position.line }
}
