// A `zero` of exactly one whole block needs no room, and any other is a `write`.
import server/scenarios
import ./tool { output, save_trace, with_tool }

test "a cleared buffer can shrink, and fits the size that it's used to" with scenarios {
  lines =
    "alloc 0x1000 4096 reply; zero 0x1000 4096; write 0x1000 100; read 0x1000 512; free 0x1000"
  with_tool(() => {
    expect output("--try reply=512 --site reply", lines) == """
      5 events, 1 block, 1 site

      Possible savings, in bytes
      #  at peak  in total  site   finding
      1    3,584     3,584  reply  unused tail: shrink from 4,096 bytes to 512

      Sizes tried, in bytes
      reply at 512: fits 1 of 1
      Heap peak: 4,096 now, 512 with these sizes

      reply
        1 block of 4,096 bytes; 4,096 at peak, 4,096 in total
        blocks: 1 read
        0..512      read
        512..4096   written, never read

      """
  })
}

test "unread bytes stop at a cleared tail, and a block that's written needs it all" with scenarios {
  lines = "alloc 0x1000 256 cleared; zero 0x1000 256; read 0x1000 8; write 0x1020 8;"
    + "alloc 0x2000 128 filled; write 0x2000 128; read 0x2000 8; free 0x2000"
  with_tool(() => {
    expect output("", lines) == """
      8 events, 2 blocks, 2 sites

      Possible savings, in bytes
      #  at peak  in total  site     finding
      1      216       216  cleared  unused tail: shrink from 256 bytes to 40
      2      120       120  filled   unread bytes: 8..128
      3       32        32  cleared  unread bytes: 8..40

      """
  })
}

test "a block that's only cleared is write-only, and needs 0" with scenarios {
  with_tool(() => {
    expect output("--try spare=0", "alloc 0x1000 64 spare; zero 0x1000 64; zero 0x7000 32") == """
      3 events, 1 block, 1 site
      Accesses that met no live block: 1

      Possible savings, in bytes
      #  at peak  in total  site   finding
      1       64        64  spare  write-only blocks: 1 of 1

      Sizes tried, in bytes
      spare at 0: fits 1 of 1
      Heap peak: 64 now, 0 with these sizes

      """
  })
}

test "clearing replaces a copy, which still needed its room" with scenarios {
  lines = "alloc 0x1000 16 name; write 0x1000 16; alloc 0x2000 64 line; copy 0x2000 0x1000 16;"
    + "zero 0x2000 64; read 0x2000 4"
  with_tool(() => {
    expect output("", lines) == """
      6 events, 2 blocks, 2 sites

      Possible savings, in bytes
      #  at peak  in total  site  finding
      1       48        48  line  unused tail: shrink from 64 bytes to 16
      2       16        16  name  write-only blocks: 1 of 1
      3       12        12  line  unread bytes: 4..16

      """
  })
}

test "clearing hides no uneven tail, and is never the first miss" with scenarios {
  with_tool(() => {
    cleared = "alloc 0x1000 1024 reply; zero 0x1000 1024;"
    save_trace("a.trace", cleared + "read 0x1000 40; zero 0x1000 1024")
    save_trace("b.trace", cleared + "copy 0x9000 0x1000 300; free 0x1000")
    expect output("a.trace b.trace --try reply=64", exit_code: 4) == """
      2 traces, 8 events, 2 blocks, 1 site
      Accesses that met no live block: 1

      Possible savings, in bytes
      #  at peak  in total  site   finding
      1      984     1,708  reply  uneven tails: size each block for what it holds
      2      724     1,448  reply  unused tail: shrink from 1,024 bytes to 300

      Sizes tried, in bytes
      reply at 64: fits 1 of 2; first miss at b.trace line 3
        300 fits all
      Heap peak: 1,024 now, 64 with these sizes

      """
  })
}

test "a block that's cleared again after it grows can still shrink" with scenarios {
  lines = "alloc 0x1000 64 grow; zero 0x1000 64; read 0x1000 16; realloc 0x1000 0x2000 128;"
    + "zero 0x2000 128; read 0x2010 8"
  with_tool(() => {
    expect output("", lines) == """
      6 events, 1 block, 1 site

      Possible savings, in bytes
      #  at peak  in total  site  finding
      1      104       144  grow  unused tail: shrink from up to 128 bytes to 24

      """
  })
}

test "a cleared array's size and fields end with its last record that's needed" with scenarios {
  lines = "alloc 0x1000 320 table; zero 0x1000 320;"
    + List.filled_by(6, n => "read {0x1000 + 16 * n} 8").join(";")
  with_tool(() => {
    expect output("", lines) == """
      8 events, 1 block, 1 site

      Possible savings, in bytes
      #  at peak  in total  site   finding
      1      224       224  table  unused tail: shrink from 320 bytes to 96
      2       48        48  table  unread fields: +8..16 of each 16-byte record in 0..96

      """
  })
}

test "clearing one field needs room" with scenarios {
  lines = "alloc 0x1000 256 conn; zero 0x1040 32; read 0x1000 8"
  with_tool(() => {
    expect output("--try conn=8", lines, exit_code: 4) == """
      3 events, 1 block, 1 site

      Possible savings, in bytes
      #  at peak  in total  site  finding
      1      160       160  conn  unused tail: shrink from 256 bytes to 96
      2       56        56  conn  untouched bytes: 8..64
      3       32        32  conn  unread bytes: 64..96

      Sizes tried, in bytes
      conn at 8: fits 0 of 1; first miss at line 2
        96 fits all
      Heap peak: 256 now, 8 with these sizes

      """
  })
}

test "clearing past a block's end needs room" with scenarios {
  lines = "alloc 0x1000 256 conn; zero 0x1000 300; read 0x1000 8"
  with_tool(() => {
    expect output("--try conn=256", lines, exit_code: 4) == """
      3 events, 1 block, 1 site
      Accesses that crossed the edge of a block: 1, at conn

      Possible savings, in bytes
      #  at peak  in total  site  finding
      1      248       248  conn  unread bytes: 8..256

      Sizes tried, in bytes
      conn at 256: fits 0 of 1; first miss at line 2
        300 fits all
      Heap peak: 256 now, 256 with these sizes

      """
  })
}

test "clearing two blocks at once needs room in both" with scenarios {
  lines = "alloc 0x1000 64 left; alloc 0x1040 64 right; zero 0x1000 128; read 0x1000 8;"
    + "read 0x1040 16"
  with_tool(() => {
    expect output("", lines) == """
      5 events, 2 blocks, 2 sites
      Accesses that crossed the edge of a block: 2, at left, right

      Possible savings, in bytes
      #  at peak  in total  site   finding
      1       56        56  left   unread bytes: 8..64
      2       48        48  right  unread bytes: 16..64

      """
  })
}

test "clearing a block's old size, or just its start, needs room" with scenarios {
  lines = "alloc 0x1000 64 grow; zero 0x1000 64; read 0x1000 8; realloc 0x1000 0x2000 128;"
    + "zero 0x2000 64; alloc 0x3000 200 part; zero 0x3000 40"
  with_tool(() => {
    expect output("--try grow=8", lines, exit_code: 4) == """
      7 events, 2 blocks, 2 sites

      Possible savings, in bytes
      #  at peak  in total  site  finding
      1      200       200  part  write-only blocks: 1 of 1
      2      160       160  part  unused tail: shrink from 200 bytes to 40
      3       64        64  grow  unused tail: shrink from up to 128 bytes to 64
      4       56       112  grow  unread bytes: 8..64

      Sizes tried, in bytes
      grow at 8: fits 0 of 1; first miss at line 5
        64 fits all
      Heap peak: 328 now, 208 with these sizes

      """
  })
}
