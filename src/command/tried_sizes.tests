// What --try says, and when it's refused.
import system
import server/scenarios { CommandResult, run_command }
import ./tool { output, save_trace, usage_error, with_tool }

// Returns the lines for a block that's allocated, written, read and freed.
fn received(size: Int) -> Text {
  "alloc 0x1000 8192 recv; write 0x1000 {size}; read 0x1000 {size}; free 0x1000;"
}

test "a tried size says what it fits, where it first misses and what would fit more"
    with scenarios {
  with_tool(() => {
    save_trace(
      "short.trace",
      received(100) + received(40) + "alloc 0x9000 256 log; write 0x9000 32; read 0x9000 32",
    )
    long = "# the long run;;" + [101, 128, 7023, 600, 4097].map(received).join("")
    expect output("short.trace - -n 1 --try log=32 --try recv=100", long, exit_code: 4) == """
      2 traces, 31 events, 8 blocks, 2 sites

      Possible savings, in bytes
      #  at peak  in total  site  finding
      1    8,092    45,255  recv  uneven tails: size each block for what it holds
      and 2 more

      Sizes tried, in bytes
      log at 32: fits 1 of 1
      recv at 100: fits 2 of 7; first miss at - line 4
        128 fits 4
        1,024 fits 5
        7,023 fits all
      Heap peak: 8,192 now, 100 with these sizes

      """
  })
}

test "a resized block counts once, and the heap may peak at another moment" with scenarios {
  lines = "alloc 0x1000 32 Buf::operator=; write 0x1000 32; realloc 0x1000 0x2000 4000;"
    + "write 0x2020 32; read 0x2000 64; free 0x2000; alloc 0x8000 1000 table;"
    + "alloc 0x1000 32 Buf::operator=; write 0x8000 1000; read 0x8000 1000; write 0x1000 32;"
    + "read 0x1000 32"
  with_tool(() => {
    expect output("--site table --try Buf::operator==0x40", lines) == """
      12 events, 3 blocks, 2 sites

      Possible savings, in bytes
      #  at peak  in total  site            finding
      1    3,936     3,936  Buf::operator=  unused tail: shrink from up to 4,000 bytes to 64

      Sizes tried, in bytes
      Buf::operator= at 64: fits 2 of 2
      Heap peak: 4,000 now, 1,032 with these sizes

      table
        1 block of 1,000 bytes; 1,000 at peak, 1,000 in total
        blocks: 1 read
        0..1000     read

      """
  })
}

test "a block needs room for copies and overruns, and an untouched one needs none" with scenarios {
  with_tool(() => {
    save_trace(
      "a.trace",
      "alloc 0x1000 100 in; alloc 0x2000 100 in; alloc 0x3000 16 out; alloc 0x4000 50 spare;"
        + "copy 0x3000 0x1030 16; realloc 0x1000 0x1000 8; read 0x300c 8; read 0x1000 8",
    )
    expect output("a.trace -n 0 --try in=0 --try out=16 --try spare=0", exit_code: 4) == """
      8 events, 4 blocks, 3 sites
      Accesses that crossed the edge of a block: 1, at out

      Possible savings, in bytes
      #  at peak  in total  site  finding
      and 6 more

      Sizes tried, in bytes
      in at 0: fits 1 of 2; first miss at line 5
        64 fits all
      out at 16: fits 0 of 1; first miss at line 7
        20 fits all
      spare at 0: fits 1 of 1
      Heap peak: 266 now, 16 with these sizes

      """
  })
}

test "a size can be tried up to 2^56, and on a site with any name" with scenarios {
  with_tool(() => {
    expect output("in --try a=0x100000000000000")
      .contains("a at 72,057,594,037,927,936: fits 1 of 1\n")
    name = each("-[Buffer init]", "a = b", "caf\u{e9}", "\u{10feff}")
    expect output("--try '{system.decode_file_name(name)}=8'", "alloc 0 9 {name}")
      .ends_with(" at 8: fits 1 of 1\nHeap peak: 9 now, 8 with these sizes\n")
  })
}

test "the sizes tried can't control the terminal" with scenarios {
  with_tool(() => {
    save_trace("\u{1b}[2J", "alloc 0 8 \u{1b}[2J; read 0 8")
    expect not output("in '\u{1b}[2J' --try '\u{1b}[2J=4'", exit_code: 4).contains("\u{1b}")
  })
}

test "a malformed --try, or a second one for a site, is refused before a trace is read"
    with scenarios {
  with_tool(() => {
    expect usage_error("--try a").contains("expected NAME=SIZE")
    expect usage_error("--try =8").contains("expected the name of a call site")
    for size in [
      "", "-1", "+1", " 8", "8 ", "1,024", "1k", "0x", "0X8", "0x100000000000001", "8=b",
    ] {
      expect usage_error("--try 'a={size}'").contains("expected a size from 0 to 2^56")
    }

    for size in [8, 16] {
      expect usage_error("--try recv=8 --try recv={size}")
        == "unread: --try \"recv={size}\": this site is tried twice (see --help)\n"
    }
  })
}

test "a tried site has to be in one of the traces" with scenarios {
  with_tool(() => {
    save_trace("a.trace", "alloc 0x1000 64 a; read 0x1000 8")
    expect run_command("a.trace a.trace --try a=8 --try missing=8")
      == CommandResult { exit_code: 2, stderr: "unread: no trace has a site named missing\n" }
    expect run_command("a.trace --try a=0 --try b=8")
      == CommandResult { exit_code: 2, stderr: "unread: the trace has no site named b\n" }
    expect output("a.trace - --try b=8", "alloc 0 8 b").contains("b at 8: fits 1 of 1\n")
  })
}
