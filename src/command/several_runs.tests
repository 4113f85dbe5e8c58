// How several traces add up, and what stays within one.
import server/scenarios { CommandResult, run_command }
import ./tool { output, save_trace, with_tool }

test "several traces are judged together" with scenarios {
  with_tool(() => {
    save_trace("a.trace", "alloc 0x1000 4096 net.c:40; write 0x1000 300; read 0x1000 300")
    save_trace(
      "b.trace",
      "alloc 0x1000 4096 net.c:40; alloc 0x3000 4096 net.c:40; write 0x1000 120; read 0x1000 120;"
        + "write 0x3000 120; read 0x3000 120; free 0x1000; free 0x3000",
    )
    expect output("a.trace b.trace --site net.c:40") == """
      2 traces, 11 events, 3 blocks, 1 site

      Possible savings, in bytes
      #  at peak  in total  site      finding
      1    7,952    11,748  net.c:40  uneven tails: size each block for what it holds
      2    7,592    11,388  net.c:40  unused tail: shrink from 4,096 bytes to 300

      net.c:40
        3 blocks of 4,096 bytes; 8,192 at peak, 12,288 in total
        blocks: 3 read
        0..300      read
        300..4096   untouched

      """
    expect output("in - in").starts_with("3 traces, 4 events, 2 blocks, 1 site\n")
    expect run_command("in in --site c")
      == CommandResult { exit_code: 2, stderr: "unread: no trace has a site named c\n" }
  })
}

test "a run's live blocks and copies end with it" with scenarios {
  with_tool(() => {
    save_trace(
      "a.trace",
      "alloc 0x1000 64 src; write 0x1000 64; alloc 0x2000 64 dst; copy 0x2000 0x1000 64",
    )
    save_trace(
      "b.trace",
      "read 0x2000 64; free 0x1000; alloc 0x2000 64 dst; write 0x2000 64; read 0x2000 64",
    )
    expect output("a.trace b.trace") == """
      2 traces, 9 events, 3 blocks, 2 sites
      Accesses that met no live block: 1
      Frees and reallocs of no live block: 1

      Possible savings, in bytes
      #  at peak  in total  site  finding
      1       64        64  src   write-only blocks: 1 of 1
      2       64        64  dst   write-only blocks: 1 of 2

      """
  })
}
