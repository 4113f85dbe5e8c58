import ./trace { Event, Malformed }

table Verb | text: Str {
  alloc    | "alloc"
  realloc  | "realloc"
  free     | "free"
  load     | "read"
  clear    | "zero"
  transfer | "copy"
  comment  | "#"
  nothing  | ""
}

table Piece | text: Str {
  space     | " "
  number    | " 16"
  blanks    | " \t  \t\t"
  zero      | "0"
  zeros     | "0000000000000000000000000000000000000000"
  hex       | " 0x"
  letter    | "x"
  digit     | "7"
  largest   | "18446744073709551615"
  words     | "a site's name that goes on for a while"
  carriage  | "\r"
}

type Meaning = parsed(Event?) | refused(Malformed)

fn meaning(line: [u8]) -> Meaning {
  :parsed(trace.parse(line.strip_suffix("\r") else line) catch problem { return :refused(problem) })
}

type Pieces = List<Piece> where it.size <= 10

test "a line means the same, wherever its start is squeezed" (verb: Verb, pieces: Pieces) {
  line =
    each("", "\t ") + verb.text + each("", " 8", " 8 8 ") + pieces.map(piece => piece.text).join("")
  var bytewise = List<u8>()
  for at, byte in line.bytes {
    var start = copy line.bytes[..at]
    squeeze(edit start)
    expect start.size <= max_fields * (max_field_size + 1) or verb is :alloc
    start.extend(line.bytes[at..])
    expect meaning(start) == meaning(line)

    bytewise.push(byte)
    squeeze(edit bytewise)
  }

  expect meaning(bytewise) == meaning(line)
}

test "what comes before a site's name is squeezed, and the name isn't" {
  var line = concat(["  alloc  \t0x00000010   000008   0000  a  "])
  squeeze(edit line)
  expect line == "alloc 0x0010 008 0000  a  ".bytes
}

// Builds a line of 2 MB, and squeezes it after each piece. That would take minutes if each squeeze
// went through all that's kept.
fn squeezed_in_pieces(start: Str, filler: Str) -> List<u8> {
  var line = copy start.bytes
  piece = filler.repeat(20 / filler.size)
  for _ in 0..100_000 {
    line.extend(piece)
    squeeze(edit line)
  }

  line
}

test "any long line is squeezed in linear time, and a name is kept whole" {
  start = each("", "# ", "read ", "alloc ", "alloc 8 8 a")
  line = squeezed_in_pieces(start, each("x", "0", " ", "x "))
  if start.ends_with("a") { expect line.size == start.size + 2_000_000 }
}
