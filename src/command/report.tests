// How the heading, the savings and the profiles are worded and laid out.
import server/scenarios { CommandResult, run_command }
import ./tool { output, particles, with_tool }

test "whatever makes a report less certain is listed at its top" with scenarios {
  chain = "copy 200 100 8; copy 101 200 7;".repeat(20)
  lines =
    "alloc 100 8 a; alloc 200 8 a; read 900 1; free 0; free 900; write 104 8; {chain} read 200 1"
  with_tool(() => {
    expect output("--copy-budget 0", lines).lines()[..5] == [
      "47 events, 2 blocks, 1 site",
      "Accesses that met no live block: 1",
      "Frees and reallocs of no live block: 1",
      "Accesses that crossed the edge of a block: 1, at a",
      "Some copies were too many to follow, so unread bytes may have been missed at a. "
        + "A larger --copy-budget may help.",
    ]
    expect output("--copy-budget 0 -p", lines).contains(
      "  accesses that crossed an edge: 1\n  some reads are assumed, for copies too many to follow\n"
    )
    expect not output("", lines).contains("too many")
  })
}

test "a warning takes one line, however many sites it's about" with scenarios {
  lines = List.filled_by(9, n => "alloc 8 8 s{n}; read 9 8; free 8").join(";")
  with_tool(() => {
    expect output("", lines).lines()[1]
      == "Accesses that crossed the edge of a block: 9, at s0, s1, s2, s3 and 5 more"
  })
}

test "every kind of saving is put into words, largest first" with scenarios {
  lines = particles()
    + "alloc 9000 100 log; write 9000 100; free 9000;".repeat(30)
    + "alloc 9000 64 names; read 9000 60; alloc 9100 50 names; read 9100 3;"
    + "alloc 9200 40 config; write 9200 30; read 9203 1; read 9205 2; read 9210 4; read 9219 5;"
    + "read 9239 1"
  with_tool(() => {
    expect output("", lines) == """
      304 events, 34 blocks, 4 sites

      Possible savings, in bytes
      #  at peak  in total  site       finding
      1    1,680     1,680  particles  unused tail: shrink from 4,096 bytes to 2,416
      2    1,200     1,200  particles  untouched fields: +12..24 of each 24-byte record in 16..2416
      3      400       400  particles  unread fields: +8..12 of each 24-byte record in 16..2416
      4      100     3,000  log        write-only blocks: 30 of 30
      5       51        51  names      uneven tails: size each block for what it holds
      6       18        18  config     unread bytes: 0..3, 4..5, 7..10, 14..19 and 1 more
      7        9         9  config     untouched bytes: 30..39
      8        4         4  names      unused tail: shrink from up to 64 bytes to 60

      """
    expect output("--rank total --top 1", lines)
      .ends_with("1      100     3,000  log   write-only blocks: 30 of 30\nand 7 more\n")
    expect output("", "") == "0 events, 0 blocks, 0 sites\n\nNo savings found.\n"
  })
}

test "savings that tie go by the other measure, and then by the order of their sites"
    with scenarios {
  lines = "alloc 0x1000 100 kept;"
    + "alloc 0x2000 30 churned; write 0x2000 30; free 0x2000;".repeat(5)
    + "alloc 0x3000 50 batch; write 0x3000 50; free 0x3000;".repeat(3)
    + "alloc 0x4000 100 also"
  with_tool(() => {
    expect output("--rank total --top 3", lines) == """
      26 events, 10 blocks, 4 sites

      Possible savings, in bytes
      #  at peak  in total  site     finding
      1       50       150  batch    write-only blocks: 3 of 3
      2       30       150  churned  write-only blocks: 5 of 5
      3      100       100  kept     untouched blocks: 1 of 1
      and 1 more

      """
  })
}

test "a profile gives the use of each offset" with scenarios {
  lines = "alloc 0 40 a; alloc 100 1200 a; alloc 2000 8 b; write 0 16; read 4 4; copy 2000 120 8"
  with_tool(() => {
    profile = """

      a
        2 blocks of 40 to 1,200 bytes; 1,240 at peak, 1,240 in total
        blocks: 1 read; 1 copied out, never read
        0..4        written, never read
        4..8        read
        8..16       written, never read
        16..20      untouched
        20..28      copied out, never read
        28..1200    untouched

      """
    expect output("--site a", lines) == output("", lines) + profile
    expect output("-p", lines) == output("--site b --site a", lines)
    expect run_command("in --site c")
      == CommandResult { exit_code: 2, stderr: "unread: the trace has no site named c\n" }
  })
}

test "a very long name doesn't widen the other sites' rows" with scenarios {
  long = "x".repeat(1000)
  with_tool(() => {
    expect output("", "alloc 0 9 {long}; alloc 10 8 short; alloc 20 7 b").lines()[3..] == [
      "#  at peak  in total  site   finding",
      "1        9         9  {long}  untouched blocks: 1 of 1",
      "2        8         8  short  untouched blocks: 1 of 1",
      "3        7         7  b      untouched blocks: 1 of 1",
    ]
  })
}

type NameSize = Int where 0 <= it <= 3000
type NameSizes = List<NameSize> where it.size <= 8

test "no line is much longer than the names in it" (sizes: NameSizes) with scenarios {
  var lines = ""
  for n, size in sizes {
    lines.add("alloc {100 * n} 64 {n}{"~".repeat(size)}; write {100 * n} 8;")
  }

  with_tool(() => {
    for line in output("-p", lines).lines() { expect line.size - line.count("~") <= 150 }
  })
}

test "a site's name can't control the terminal" with scenarios {
  with_tool(() => {
    expect not output("-p", "alloc 8 8 \u{1b}[2J; write 9 9").contains("\u{1b}")
    expect not run_command("", input: "alloc 8 8 \u{1b}[2J\nfree 9").stderr.contains("\u{1b}")
  })
}
