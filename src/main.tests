// These tests run the real main on a simulated machine.
import server/scenarios { CommandResult, run_command, write_file }

fn with_tool(scene: fn()) {
  scenarios.run(main, autostart: false, files: [("in", "alloc 16 8 a\nfree 16\n")], scene)
}

fn refusal(message: Str) -> CommandResult {
  CommandResult { exit_code: 1, stderr: "unread: {message}\n" }
}

test "a trace comes from a file or from standard input" with scenarios {
  with_tool(() => {
    from_file = run_command("in")
    expect from_file == CommandResult {
      stdout: """
        2 events, 1 block, 1 site

        Possible savings, in bytes
        #  at peak  in total  site  finding
        1        8         8  a     untouched blocks: 1 of 1

        """,
    }

    expect run_command("", input: "alloc 16 8 a\r\n\r\nfree 16") == from_file
    expect run_command("-", input: "# a comment\nalloc 16 8 a\nfree 16\n") == from_file
    expect run_command("x")
      == CommandResult { exit_code: 2, stderr: "unread: \"x\": no such file or folder\n" }
  })
}

test "a damaged trace is refused by line number, with no report" with scenarios {
  with_tool(() => {
    expect run_command("", input: "# a comment\nread 1 1\nalloc 16 8\n")
      == refusal("line 3: expected the name of a call site")
    expect run_command("", input: "alloc 16 8 a.c:1\nalloc 20 8 b.c:2\n")
      == refusal("line 2: this overlaps the live block at 0x10, from a.c:1")
    expect run_command("", input: "alloc 16 8 a.c:1\nfree 20\n")
      == refusal("line 2: this is inside the live block at 0x10, from a.c:1")
    expect run_command("", input: "alloc 0x1000 64 a\nzero 0x1000 64\nzero 0x1000\n")
      == refusal("line 3: expected a size from 0 to 2^56, in decimal or after 0x")
    expect run_command("", input: "clear 16 8\n")
      == refusal("line 1: expected alloc, realloc, free, read, write, zero or copy")
    write_file("latin", concat(["alloc 16 8 caf", [0xe9]]))
    expect run_command("latin") == refusal("line 1: the name of the call site isn't UTF-8")
  })
}

// Returns what's printed for a trace whose lines are separated by semicolons.
fn output(arguments: Str, lines: Str = "", exit_code: Int = 0) -> Text {
  result = run_command(arguments, input: lines.replace(";", "\n"))
  expect result.exit_code == exit_code and result.stderr == ""
  result.stdout
}

test "a profile gives the use of each offset" with scenarios {
  lines = "alloc 0 40 a; alloc 100 1200 a; alloc 2000 8 b; write 0 16; read 4 4; copy 2000 120 8"
  with_tool(() => {
    profile = """

      a
        2 blocks of 40 to 1,200 bytes; 1,240 at peak, 1,240 in total
        blocks: 1 read; 1 copied out, never read
        0..4        written, never read
        4..8        read
        8..16       written, never read
        16..20      untouched
        20..28      copied out, never read
        28..1200    untouched

      """
    expect output("--site a", lines) == output("", lines) + profile
    expect output("-p", lines) == output("--site b --site a", lines)
    expect run_command("in --site c")
      == CommandResult { exit_code: 2, stderr: "unread: the trace has no site named c\n" }
  })
}

test "whatever makes a report less certain is listed at its top" with scenarios {
  chain = "copy 200 100 8; copy 101 200 7;".repeat(20)
  lines =
    "alloc 100 8 a; alloc 200 8 a; read 900 1; free 0; free 900; write 104 8; {chain} read 200 1"
  with_tool(() => {
    expect output("--copy-budget 0", lines).lines()[..5] == [
      "47 events, 2 blocks, 1 site",
      "Accesses that met no live block: 1",
      "Frees and reallocs of no live block: 1",
      "Accesses that crossed the edge of a block: 1, at a",
      "Some copies were too many to follow, so unread bytes may have been missed at a. "
        + "A larger --copy-budget may help.",
    ]
    expect output("--copy-budget 0 -p", lines).contains(
      "  accesses that crossed an edge: 1\n  some reads are assumed, for copies too many to follow\n"
    )
    expect not output("", lines).contains("too many")
  })
}

test "a warning takes one line, however many sites it's about" with scenarios {
  lines = List.filled_by(9, n => "alloc 8 8 s{n}; read 9 8; free 8").join(";")
  with_tool(() => {
    expect output("", lines).lines()[1]
      == "Accesses that crossed the edge of a block: 9, at s0, s1, s2, s3 and 5 more"
  })
}

test "a site's name can't control the terminal" with scenarios {
  with_tool(() => {
    expect not output("-p", "alloc 8 8 \u{1b}[2J; write 9 9").contains("\u{1b}")
    expect not run_command("", input: "alloc 8 8 \u{1b}[2J\nfree 9").stderr.contains("\u{1b}")
  })
}

// A header of 16 bytes, and then 100 records of 24, in a block that has room for more.
fn particles() -> Text {
  var lines = "alloc 1000 4096 particles; write 1000 16; read 1000 16;"
  for n in 0..100 {
    lines.add("write {1016 + 24 * n} 12; read {1016 + 24 * n} 8;")
  }

  lines
}

test "a profile shows an array's records as one, unless it's flat" with scenarios {
  with_tool(() => {
    expect output("-p", particles()).ends_with("""
        0..16       read
        16..2416    100 records of 24 bytes:
          +0..8     read
          +8..12    written, never read
          +12..24   untouched
        2416..4096  untouched

      """)
    expect output("-p --flat", particles()).ends_with("""
        2392..2400  read
        2400..2404  written, never read
        2404..4096  untouched

      """)
  })
}

test "every kind of saving is put into words, largest first" with scenarios {
  lines = particles()
    + "alloc 9000 100 log; write 9000 100; free 9000;".repeat(30)
    + "alloc 9000 64 names; read 9000 60; alloc 9100 50 names; read 9100 3;"
    + "alloc 9200 40 config; write 9200 30; read 9203 1; read 9205 2; read 9210 4; read 9219 5;"
    + "read 9239 1"
  with_tool(() => {
    expect output("", lines) == """
      304 events, 34 blocks, 4 sites

      Possible savings, in bytes
      #  at peak  in total  site       finding
      1    1,680     1,680  particles  unused tail: shrink from 4,096 bytes to 2,416
      2    1,200     1,200  particles  untouched fields: +12..24 of each 24-byte record in 16..2416
      3      400       400  particles  unread fields: +8..12 of each 24-byte record in 16..2416
      4      100     3,000  log        write-only blocks: 30 of 30
      5       51        51  names      uneven tails: size each block for what it holds
      6       18        18  config     unread bytes: 0..3, 4..5, 7..10, 14..19 and 1 more
      7        9         9  config     untouched bytes: 30..39
      8        4         4  names      unused tail: shrink from up to 64 bytes to 60

      """
    expect output("--rank total --top 1", lines)
      .ends_with("1      100     3,000  log   write-only blocks: 30 of 30\nand 7 more\n")
    expect output("", "") == "0 events, 0 blocks, 0 sites\n\nNo savings found.\n"
  })
}

test "a small array's fields line up with its other offsets" with scenarios {
  with_tool(() => {
    lines = "alloc 0 99 a; read 0 12; read 24 12; read 48 12; read 72 12"
    expect output("-p", lines).ends_with("""
        0..96      4 records of 24 bytes:
          +0..12   read
          +12..24  untouched
        96..99     untouched

      """)
  })
}

test "a finding about fields says where its records are" with scenarios {
  with_tool(() => {
    // The first record's extra read is taken for a header, so the records seem to start at 8.
    rotated = List.filled_by(10, n => "write {24 * n} 16; read {24 * n + 8} 8;").join("")
    expect output("", "alloc 0 240 a; {rotated} read 0 8")
      .contains("untouched fields: +8..16 of each 24-byte record in 8..224\n")

    // The second half of the records are read from end to end.
    half = List.filled_by(50, n => "read {24 * n} 8;").join("")
    expect output("", "alloc 0 2400 a; write 0 2400; {half} read 1200 1200")
      .contains("unread fields: +8..24 of each 24-byte record in 0..1200\n")
  })
}

test "a very long name doesn't widen the other sites' rows" with scenarios {
  long = "x".repeat(1000)
  with_tool(() => {
    expect output("", "alloc 0 9 {long}; alloc 10 8 short; alloc 20 7 b").lines()[3..] == [
      "#  at peak  in total  site   finding",
      "1        9         9  {long}  untouched blocks: 1 of 1",
      "2        8         8  short  untouched blocks: 1 of 1",
      "3        7         7  b      untouched blocks: 1 of 1",
    ]
  })
}

type NameSize = Int where 0 <= it <= 3000
type NameSizes = List<NameSize> where it.size <= 8

test "no line is much longer than the names in it" (sizes: NameSizes) with scenarios {
  var lines = ""
  for n, size in sizes {
    lines.add("alloc {100 * n} 64 {n}{"~".repeat(size)}; write {100 * n} 8;")
  }

  with_tool(() => {
    for line in output("-p", lines).lines() { expect line.size - line.count("~") <= 150 }
  })
}

// Saves a trace whose lines are separated by semicolons.
fn save_trace(name: Str, lines: Str) { write_file(name, lines.replace(";", "\n")) }

test "several traces are judged together" with scenarios {
  with_tool(() => {
    save_trace("a.trace", "alloc 0x1000 4096 net.c:40; write 0x1000 300; read 0x1000 300")
    save_trace(
      "b.trace",
      "alloc 0x1000 4096 net.c:40; alloc 0x3000 4096 net.c:40; write 0x1000 120; read 0x1000 120;"
        + "write 0x3000 120; read 0x3000 120; free 0x1000; free 0x3000",
    )
    expect output("a.trace b.trace --site net.c:40") == """
      2 traces, 11 events, 3 blocks, 1 site

      Possible savings, in bytes
      #  at peak  in total  site      finding
      1    7,952    11,748  net.c:40  uneven tails: size each block for what it holds
      2    7,592    11,388  net.c:40  unused tail: shrink from 4,096 bytes to 300

      net.c:40
        3 blocks of 4,096 bytes; 8,192 at peak, 12,288 in total
        blocks: 3 read
        0..300      read
        300..4096   untouched

      """
    expect output("in - in").starts_with("3 traces, 4 events, 2 blocks, 1 site\n")
    expect run_command("in in --site c")
      == CommandResult { exit_code: 2, stderr: "unread: no trace has a site named c\n" }
  })
}

test "a run's live blocks and copies end with it" with scenarios {
  with_tool(() => {
    save_trace(
      "a.trace",
      "alloc 0x1000 64 src; write 0x1000 64; alloc 0x2000 64 dst; copy 0x2000 0x1000 64",
    )
    save_trace(
      "b.trace",
      "read 0x2000 64; free 0x1000; alloc 0x2000 64 dst; write 0x2000 64; read 0x2000 64",
    )
    expect output("a.trace b.trace") == """
      2 traces, 9 events, 3 blocks, 2 sites
      Accesses that met no live block: 1
      Frees and reallocs of no live block: 1

      Possible savings, in bytes
      #  at peak  in total  site  finding
      1       64        64  src   write-only blocks: 1 of 1
      2       64        64  dst   write-only blocks: 1 of 2

      """
  })
}

test "the first bad line or unreadable file stops everything, and is named" with scenarios {
  with_tool(() => {
    save_trace("a.trace", "alloc 0x1000 64 a; read 0x1000 8")
    save_trace("b.trace", "# again; alloc 0x1000 64 a; free 0x1008")
    inside = refusal("b.trace line 3: this is inside the live block at 0x1000, from a")
    expect run_command("a.trace b.trace") == inside
    expect run_command("b.trace x") == inside
    expect run_command("a.trace x b.trace")
      == CommandResult { exit_code: 2, stderr: "unread: \"x\": no such file or folder\n" }
    expect run_command("a.trace - b.trace", input: "\nfree 1 2")
      == refusal("- line 2: expected the end of the line")
    save_trace("my run", "free 1 2")
    expect run_command("in './my run'") == refusal("./my run line 1: expected the end of the line")
  })
}

// Returns the message for a command line that's refused before the bad line in its input.
fn usage_error(arguments: Str) -> Text {
  result = run_command(arguments, input: "oops")
  expect result.exit_code == 2 and result.stdout == ""
  result.stderr
}

test "standard input can't be named twice" with scenarios {
  with_tool(() => {
    expect usage_error("- in -").contains("standard input (-) can be read only once")
  })
}

// Returns the lines for a block that's allocated, written, read and freed.
fn received(size: Int) -> Text {
  "alloc 0x1000 8192 recv; write 0x1000 {size}; read 0x1000 {size}; free 0x1000;"
}

test "a tried size says what it fits, where it first misses and what would fit more"
    with scenarios {
  with_tool(() => {
    save_trace(
      "short.trace",
      received(100) + received(40) + "alloc 0x9000 256 log; write 0x9000 32; read 0x9000 32",
    )
    long = "# the long run;;" + [101, 128, 7023, 600, 4097].map(received).join("")
    expect output("short.trace - -n 1 --try log=32 --try recv=100", long, exit_code: 4) == """
      2 traces, 31 events, 8 blocks, 2 sites

      Possible savings, in bytes
      #  at peak  in total  site  finding
      1    8,092    45,255  recv  uneven tails: size each block for what it holds
      and 2 more

      Sizes tried, in bytes
      log at 32: fits 1 of 1
      recv at 100: fits 2 of 7; first miss at - line 4
        128 fits 4
        1,024 fits 5
        7,023 fits all
      Heap peak: 8,192 now, 100 with these sizes

      """
  })
}

test "a resized block counts once, and the heap may peak at another moment" with scenarios {
  lines = "alloc 0x1000 32 Buf::operator=; write 0x1000 32; realloc 0x1000 0x2000 4000;"
    + "write 0x2020 32; read 0x2000 64; free 0x2000; alloc 0x8000 1000 table;"
    + "alloc 0x1000 32 Buf::operator=; write 0x8000 1000; read 0x8000 1000; write 0x1000 32;"
    + "read 0x1000 32"
  with_tool(() => {
    expect output("--site table --try Buf::operator==0x40", lines) == """
      12 events, 3 blocks, 2 sites

      Possible savings, in bytes
      #  at peak  in total  site            finding
      1    3,936     3,936  Buf::operator=  unused tail: shrink from up to 4,000 bytes to 64

      Sizes tried, in bytes
      Buf::operator= at 64: fits 2 of 2
      Heap peak: 4,000 now, 1,032 with these sizes

      table
        1 block of 1,000 bytes; 1,000 at peak, 1,000 in total
        blocks: 1 read
        0..1000     read

      """
  })
}

test "a block needs room for copies and overruns, and an untouched one needs none" with scenarios {
  with_tool(() => {
    save_trace(
      "a.trace",
      "alloc 0x1000 100 in; alloc 0x2000 100 in; alloc 0x3000 16 out; alloc 0x4000 50 spare;"
        + "copy 0x3000 0x1030 16; realloc 0x1000 0x1000 8; read 0x300c 8; read 0x1000 8",
    )
    expect output("a.trace -n 0 --try in=0 --try out=16 --try spare=0", exit_code: 4) == """
      8 events, 4 blocks, 3 sites
      Accesses that crossed the edge of a block: 1, at out

      Possible savings, in bytes
      #  at peak  in total  site  finding
      and 6 more

      Sizes tried, in bytes
      in at 0: fits 1 of 2; first miss at line 5
        64 fits all
      out at 16: fits 0 of 1; first miss at line 7
        20 fits all
      spare at 0: fits 1 of 1
      Heap peak: 266 now, 16 with these sizes

      """
  })
}

test "a size can be tried up to 2^56, and on a site with any name" with scenarios {
  with_tool(() => {
    expect output("in --try a=0x100000000000000")
      .contains("a at 72,057,594,037,927,936: fits 1 of 1\n")
    name = each("-[Buffer init]", "a = b", "caf\u{e9}", "\u{10feff}")
    expect output("--try '{system.decode_file_name(name)}=8'", "alloc 0 9 {name}")
      .ends_with(" at 8: fits 1 of 1\nHeap peak: 9 now, 8 with these sizes\n")
  })
}

test "the sizes tried can't control the terminal" with scenarios {
  with_tool(() => {
    save_trace("\u{1b}[2J", "alloc 0 8 \u{1b}[2J; read 0 8")
    expect not output("in '\u{1b}[2J' --try '\u{1b}[2J=4'", exit_code: 4).contains("\u{1b}")
  })
}

test "a malformed --try, or a second one for a site, is refused before a trace is read"
    with scenarios {
  with_tool(() => {
    expect usage_error("--try a").contains("expected NAME=SIZE")
    expect usage_error("--try =8").contains("expected the name of a call site")
    for size in [
      "", "-1", "+1", " 8", "8 ", "1,024", "1k", "0x", "0X8", "0x100000000000001", "8=b",
    ] {
      expect usage_error("--try 'a={size}'").contains("expected a size from 0 to 2^56")
    }

    for size in [8, 16] {
      expect usage_error("--try recv=8 --try recv={size}")
        == "unread: --try \"recv={size}\": this site is tried twice (see --help)\n"
    }
  })
}

test "a tried site has to be in one of the traces" with scenarios {
  with_tool(() => {
    save_trace("a.trace", "alloc 0x1000 64 a; read 0x1000 8")
    expect run_command("a.trace a.trace --try a=8 --try missing=8")
      == CommandResult { exit_code: 2, stderr: "unread: no trace has a site named missing\n" }
    expect run_command("a.trace --try a=0 --try b=8")
      == CommandResult { exit_code: 2, stderr: "unread: the trace has no site named b\n" }
    expect output("a.trace - --try b=8", "alloc 0 8 b").contains("b at 8: fits 1 of 1\n")
  })
}

test "a cleared buffer can shrink, and fits the size that it's used to" with scenarios {
  lines =
    "alloc 0x1000 4096 reply; zero 0x1000 4096; write 0x1000 100; read 0x1000 512; free 0x1000"
  with_tool(() => {
    expect output("--try reply=512 --site reply", lines) == """
      5 events, 1 block, 1 site

      Possible savings, in bytes
      #  at peak  in total  site   finding
      1    3,584     3,584  reply  unused tail: shrink from 4,096 bytes to 512

      Sizes tried, in bytes
      reply at 512: fits 1 of 1
      Heap peak: 4,096 now, 512 with these sizes

      reply
        1 block of 4,096 bytes; 4,096 at peak, 4,096 in total
        blocks: 1 read
        0..512      read
        512..4096   written, never read

      """
  })
}

test "unread bytes stop at a cleared tail, and a block that's written needs it all" with scenarios {
  lines = "alloc 0x1000 256 cleared; zero 0x1000 256; read 0x1000 8; write 0x1020 8;"
    + "alloc 0x2000 128 filled; write 0x2000 128; read 0x2000 8; free 0x2000"
  with_tool(() => {
    expect output("", lines) == """
      8 events, 2 blocks, 2 sites

      Possible savings, in bytes
      #  at peak  in total  site     finding
      1      216       216  cleared  unused tail: shrink from 256 bytes to 40
      2      120       120  filled   unread bytes: 8..128
      3       32        32  cleared  unread bytes: 8..40

      """
  })
}

test "a block that's only cleared is write-only, and needs 0" with scenarios {
  with_tool(() => {
    expect output("--try spare=0", "alloc 0x1000 64 spare; zero 0x1000 64; zero 0x7000 32") == """
      3 events, 1 block, 1 site
      Accesses that met no live block: 1

      Possible savings, in bytes
      #  at peak  in total  site   finding
      1       64        64  spare  write-only blocks: 1 of 1

      Sizes tried, in bytes
      spare at 0: fits 1 of 1
      Heap peak: 64 now, 0 with these sizes

      """
  })
}

test "clearing replaces a copy, which still needed its room" with scenarios {
  lines = "alloc 0x1000 16 name; write 0x1000 16; alloc 0x2000 64 line; copy 0x2000 0x1000 16;"
    + "zero 0x2000 64; read 0x2000 4"
  with_tool(() => {
    expect output("", lines) == """
      6 events, 2 blocks, 2 sites

      Possible savings, in bytes
      #  at peak  in total  site  finding
      1       48        48  line  unused tail: shrink from 64 bytes to 16
      2       16        16  name  write-only blocks: 1 of 1
      3       12        12  line  unread bytes: 4..16

      """
  })
}

test "clearing hides no uneven tail, and is never the first miss" with scenarios {
  with_tool(() => {
    cleared = "alloc 0x1000 1024 reply; zero 0x1000 1024;"
    save_trace("a.trace", cleared + "read 0x1000 40; zero 0x1000 1024")
    save_trace("b.trace", cleared + "copy 0x9000 0x1000 300; free 0x1000")
    expect output("a.trace b.trace --try reply=64", exit_code: 4) == """
      2 traces, 8 events, 2 blocks, 1 site
      Accesses that met no live block: 1

      Possible savings, in bytes
      #  at peak  in total  site   finding
      1      984     1,708  reply  uneven tails: size each block for what it holds
      2      724     1,448  reply  unused tail: shrink from 1,024 bytes to 300

      Sizes tried, in bytes
      reply at 64: fits 1 of 2; first miss at b.trace line 3
        300 fits all
      Heap peak: 1,024 now, 64 with these sizes

      """
  })
}

test "a block that's cleared again after it grows can still shrink" with scenarios {
  lines = "alloc 0x1000 64 grow; zero 0x1000 64; read 0x1000 16; realloc 0x1000 0x2000 128;"
    + "zero 0x2000 128; read 0x2010 8"
  with_tool(() => {
    expect output("", lines) == """
      6 events, 1 block, 1 site

      Possible savings, in bytes
      #  at peak  in total  site  finding
      1      104       144  grow  unused tail: shrink from up to 128 bytes to 24

      """
  })
}

test "a cleared array's size and fields end with its last record that's needed" with scenarios {
  lines = "alloc 0x1000 320 table; zero 0x1000 320;"
    + List.filled_by(6, n => "read {0x1000 + 16 * n} 8").join(";")
  with_tool(() => {
    expect output("", lines) == """
      8 events, 1 block, 1 site

      Possible savings, in bytes
      #  at peak  in total  site   finding
      1      224       224  table  unused tail: shrink from 320 bytes to 96
      2       48        48  table  unread fields: +8..16 of each 16-byte record in 0..96

      """
  })
}

test "clearing one field needs room" with scenarios {
  lines = "alloc 0x1000 256 conn; zero 0x1040 32; read 0x1000 8"
  with_tool(() => {
    expect output("--try conn=8", lines, exit_code: 4) == """
      3 events, 1 block, 1 site

      Possible savings, in bytes
      #  at peak  in total  site  finding
      1      160       160  conn  unused tail: shrink from 256 bytes to 96
      2       56        56  conn  untouched bytes: 8..64
      3       32        32  conn  unread bytes: 64..96

      Sizes tried, in bytes
      conn at 8: fits 0 of 1; first miss at line 2
        96 fits all
      Heap peak: 256 now, 8 with these sizes

      """
  })
}

test "clearing past a block's end needs room" with scenarios {
  lines = "alloc 0x1000 256 conn; zero 0x1000 300; read 0x1000 8"
  with_tool(() => {
    expect output("--try conn=256", lines, exit_code: 4) == """
      3 events, 1 block, 1 site
      Accesses that crossed the edge of a block: 1, at conn

      Possible savings, in bytes
      #  at peak  in total  site  finding
      1      248       248  conn  unread bytes: 8..256

      Sizes tried, in bytes
      conn at 256: fits 0 of 1; first miss at line 2
        300 fits all
      Heap peak: 256 now, 256 with these sizes

      """
  })
}

test "clearing two blocks at once needs room in both" with scenarios {
  lines = "alloc 0x1000 64 left; alloc 0x1040 64 right; zero 0x1000 128; read 0x1000 8;"
    + "read 0x1040 16"
  with_tool(() => {
    expect output("", lines) == """
      5 events, 2 blocks, 2 sites
      Accesses that crossed the edge of a block: 2, at left, right

      Possible savings, in bytes
      #  at peak  in total  site   finding
      1       56        56  left   unread bytes: 8..64
      2       48        48  right  unread bytes: 16..64

      """
  })
}

test "clearing a block's old size, or just its start, needs room" with scenarios {
  lines = "alloc 0x1000 64 grow; zero 0x1000 64; read 0x1000 8; realloc 0x1000 0x2000 128;"
    + "zero 0x2000 64; alloc 0x3000 200 part; zero 0x3000 40"
  with_tool(() => {
    expect output("--try grow=8", lines, exit_code: 4) == """
      7 events, 2 blocks, 2 sites

      Possible savings, in bytes
      #  at peak  in total  site  finding
      1      200       200  part  write-only blocks: 1 of 1
      2      160       160  part  unused tail: shrink from 200 bytes to 40
      3       64        64  grow  unused tail: shrink from up to 128 bytes to 64
      4       56       112  grow  unread bytes: 8..64

      Sizes tried, in bytes
      grow at 8: fits 0 of 1; first miss at line 5
        64 fits all
      Heap peak: 328 now, 208 with these sizes

      """
  })
}

test "a realloc to address 0 and size 0 frees its block" with scenarios {
  lines = "alloc 0x1000 256 a; alloc 0x3000 128 b; realloc 0x1000 0 0; realloc 0x3000 0 0;"
    + "realloc 0 0x2000 64; read 0x2000 64"
  with_tool(() => {
    expect output("", lines) == """
      6 events, 2 blocks, 2 sites
      Accesses that met no live block: 1

      Possible savings, in bytes
      #  at peak  in total  site  finding
      1      256       256  a     untouched blocks: 1 of 1
      2      128       128  b     untouched blocks: 1 of 1

      """
  })
}

test "a read through a copy counts for what the table held when it was copied" with scenarios {
  lines = "alloc 0x1000 16 sent; write 0x1000 16; alloc 0x1100 16 late; write 0x1100 16;"
    + "alloc 0x2000 32 table; alloc 0x3000 32 out; copy 0x2000 0x1000 16;"
    + "copy 0x2010 0x1000 16; copy 0x3000 0x2000 32; copy 0x2010 0x1100 16; read 0x3000 32;"
    + "copy 0x3000 0x2000 32; read 0x3010 4"
  with_tool(() => {
    expect output("", lines) == """
      13 events, 4 blocks, 4 sites

      Possible savings, in bytes
      #  at peak  in total  site  finding
      1       12        12  late  unread bytes: 4..16

      """
  })
}

test "a table's other fields are still followed once its keys have been read" with scenarios {
  lines = "alloc 0x1000 64 input; write 0x1000 64; alloc 0x2000 64 table;"
    + "alloc 0x3000 64 backup; copy 0x2000 0x1000 64; free 0x1000; read 0x2000 8;"
    + "read 0x2010 8; read 0x2020 8; read 0x2030 8; copy 0x3000 0x2000 64; read 0x3008 4;"
    + "read 0x3018 4; read 0x3028 4; read 0x3038 4"
  with_tool(() => {
    expect output("", lines) == """
      15 events, 3 blocks, 3 sites

      Possible savings, in bytes
      #  at peak  in total  site    finding
      1       48        48  backup  unread fields: +0..8, +12..16 of each 16-byte record in 0..64
      2       16        16  input   unread fields: +12..16 of each 16-byte record in 0..64
      3       16        16  table   unread fields: +12..16 of each 16-byte record in 0..64

      """
  })
}

// The same 33 fields are read in the first half of an array of 1,000-byte records.
fn wide_records(used: Int) -> Text {
  var lines = "alloc 0x10000 {2000 * used} conn;"
  for n in 0..used {
    for field in 0..33 {
      lines.add("read {0x10000 + 1000 * n + field * (field + 9) / 2} 4;")
    }
  }

  lines
}

test "records with many separate fields get their stride" with scenarios {
  with_tool(() => {
    expect output("", wide_records(10)) == """
      331 events, 1 block, 1 site

      Possible savings, in bytes
      #  at peak  in total  site  finding
      1   10,000    10,000  conn  unused tail: shrink from 20,000 bytes to 10,000
      2    8,680     8,680  conn  untouched fields: +4..5, +9..11, +15..18, +22..26 and 29 more of each 1,000-byte record in 0..10000

      """
    report = output("", wide_records(200))
    expect report.contains("unused tail: shrink from 400,000 bytes to 200,000\n")
    expect report.contains(" of each 1,000-byte record in 0..200000\n")
  })
}

test "savings that tie go by the other measure, and then by the order of their sites"
    with scenarios {
  lines = "alloc 0x1000 100 kept;"
    + "alloc 0x2000 30 churned; write 0x2000 30; free 0x2000;".repeat(5)
    + "alloc 0x3000 50 batch; write 0x3000 50; free 0x3000;".repeat(3)
    + "alloc 0x4000 100 also"
  with_tool(() => {
    expect output("--rank total --top 3", lines) == """
      26 events, 10 blocks, 4 sites

      Possible savings, in bytes
      #  at peak  in total  site     finding
      1       50       150  batch    write-only blocks: 3 of 3
      2       30       150  churned  write-only blocks: 5 of 5
      3      100       100  kept     untouched blocks: 1 of 1
      and 1 more

      """
  })
}

test "an array's findings start after its header" with scenarios {
  lines = "alloc 1000 256 items; read 1000 16;"
    + List.filled_by(6, n => "write {1016 + 24 * n} 12; read {1016 + 24 * n} 8").join(";")
  with_tool(() => {
    expect output("-p", lines) == """
      14 events, 1 block, 1 site

      Possible savings, in bytes
      #  at peak  in total  site   finding
      1       96        96  items  unused tail: shrink from 256 bytes to 160
      2       72        72  items  untouched fields: +12..24 of each 24-byte record in 16..160
      3       24        24  items  unread fields: +8..12 of each 24-byte record in 16..160

      items
        1 block of 256 bytes; 256 at peak, 256 in total
        blocks: 1 read
        0..16      read
        16..160    6 records of 24 bytes:
          +0..8    read
          +8..12   written, never read
          +12..24  untouched
        160..256   untouched

      """
  })
}

test "a flat profile leaves the findings about fields as they are" with scenarios {
  lines = "alloc 0x100 64 rows; alloc 0x200 4 spare;"
    + List.filled_by(4, n => "read {256 + 16 * n} 4; copy 0x200 {260 + 16 * n} 4").join(";")
  with_tool(() => {
    expect output("--flat --site rows", lines) == """
      10 events, 2 blocks, 2 sites

      Possible savings, in bytes
      #  at peak  in total  site   finding
      1       32        32  rows   untouched fields: +8..16 of each 16-byte record in 0..64
      2       16        16  rows   unread fields: +4..8 of each 16-byte record in 0..64
      3        4         4  spare  write-only blocks: 1 of 1

      rows
        1 block of 64 bytes; 64 at peak, 64 in total
        blocks: 1 read
        0..4    read
        4..8    copied out, never read
        8..16   untouched
        16..20  read
        20..24  copied out, never read
        24..32  untouched
        32..36  read
        36..40  copied out, never read
        40..48  untouched
        48..52  read
        52..56  copied out, never read
        56..64  untouched

      """
  })
}

test "a read counts through a chain that was summarized, with a warning" with scenarios {
  lines = "alloc 0x100 16 first; write 0x100 16;"
    + "alloc 0x200 16 next; copy 0x200 0x100 16; free 0x100; realloc 0x200 0x100 16;".repeat(40)
    + "read 0x104 4"
  with_tool(() => {
    expect output("--copy-budget 0 --site first", lines) == """
      163 events, 41 blocks, 2 sites
      Some copies were too many to follow, so unread bytes may have been missed at first, next. A larger --copy-budget may help.

      Possible savings, in bytes
      #  at peak  in total  site   finding
      1       24       960  next   unread bytes: 0..4, 8..16
      2       12        12  first  unread bytes: 0..4, 8..16

      first
        1 block of 16 bytes; 16 at peak, 16 in total
        blocks: 1 read
        some reads are assumed, for copies too many to follow
        0..4    written, never read
        4..8    read
        8..16   written, never read

      """
  })
}

test "a trace may have a byte-order mark, CR LF, tabs and padded numbers" with scenarios {
  with_tool(() => {
    write_file(
      "a.trace",
      "\u{feff}# from another system\r\n\r\n\talloc  0xaB0\t64  grow < main #3 \r\n"
        + "write 2736 0x14\r\n  # a note\r\nread 0x0AB0 008\r\nread 0xae0 0\r\nfree 0",
    )
    expect output("a.trace") == """
      5 events, 1 block, 1 site

      Possible savings, in bytes
      #  at peak  in total  site            finding
      1       44        44  grow < main #3  unused tail: shrink from 64 bytes to 20
      2       12        12  grow < main #3  unread bytes: 8..20

      """
  })
}

test "an empty block occupies its address" with scenarios {
  lines = "alloc 0x1000 0 empty\n# the next block covers its address\nalloc 0xff8 16 big\n"
  with_tool(() => {
    expect run_command("", input: lines)
      == refusal("line 3: this overlaps the live block at 0x1000, from empty")
  })
}

test "a block lives on at address 0, and at size 0, until it's freed" with scenarios {
  lines = "alloc 0x1000 64 vec; write 0x1000 24; realloc 0x1000 0 128; realloc 0 0x2000 128;"
    + "read 0x2000 16; realloc 0x2000 0x2000 0; free 0x2000; free 0x2000"
  with_tool(() => {
    expect output("", lines) == """
      8 events, 1 block, 1 site
      Frees and reallocs of no live block: 1

      Possible savings, in bytes
      #  at peak  in total  site  finding
      1      104       248  vec   unused tail: shrink from up to 128 bytes to 24
      2        8        24  vec   unread bytes: 16..24

      """
  })
}

test "wide records are found after a header, though one of them is unused" with scenarios {
  var lines = "alloc 0 16016 table; read 0 16;"
  for record in [0, 1, 2, 3, 5, 6, 7, 8, 9] {
    for field in 0..36 {
      verb = if field == 1 { "write" } else { "read" }
      lines.add("{verb} {16 + 800 * record + field * (field + 9) / 2} 4;")
    }
  }

  with_tool(() => {
    expect output("-n 3", lines) == """
      326 events, 1 block, 1 site

      Possible savings, in bytes
      #  at peak  in total  site   finding
      1    8,000     8,000  table  unused tail: shrink from 16,016 bytes to 8,016
      2    6,560     6,560  table  untouched fields: +4..5, +9..11, +15..18, +22..26 and 32 more of each 800-byte record in 16..8016
      3      140       140  table  untouched bytes: 3190..4016
      and 1 more

      """
  })
}
