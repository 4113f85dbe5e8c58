// What a read of a copy counts for.
import server/scenarios
import ./tool { output, with_tool }

test "a read through a copy counts for what the table held when it was copied" with scenarios {
  lines = "alloc 0x1000 16 sent; write 0x1000 16; alloc 0x1100 16 late; write 0x1100 16;"
    + "alloc 0x2000 32 table; alloc 0x3000 32 out; copy 0x2000 0x1000 16;"
    + "copy 0x2010 0x1000 16; copy 0x3000 0x2000 32; copy 0x2010 0x1100 16; read 0x3000 32;"
    + "copy 0x3000 0x2000 32; read 0x3010 4"
  with_tool(() => {
    expect output("", lines) == """
      13 events, 4 blocks, 4 sites

      Possible savings, in bytes
      #  at peak  in total  site  finding
      1       12        12  late  unread bytes: 4..16

      """
  })
}

test "a table's other fields are still followed once its keys have been read" with scenarios {
  lines = "alloc 0x1000 64 input; write 0x1000 64; alloc 0x2000 64 table;"
    + "alloc 0x3000 64 backup; copy 0x2000 0x1000 64; free 0x1000; read 0x2000 8;"
    + "read 0x2010 8; read 0x2020 8; read 0x2030 8; copy 0x3000 0x2000 64; read 0x3008 4;"
    + "read 0x3018 4; read 0x3028 4; read 0x3038 4"
  with_tool(() => {
    expect output("", lines) == """
      15 events, 3 blocks, 3 sites

      Possible savings, in bytes
      #  at peak  in total  site    finding
      1       48        48  backup  unread fields: +0..8, +12..16 of each 16-byte record in 0..64
      2       16        16  input   unread fields: +12..16 of each 16-byte record in 0..64
      3       16        16  table   unread fields: +12..16 of each 16-byte record in 0..64

      """
  })
}

test "a read counts through a chain that was summarized, with a warning" with scenarios {
  lines = "alloc 0x100 16 first; write 0x100 16;"
    + "alloc 0x200 16 next; copy 0x200 0x100 16; free 0x100; realloc 0x200 0x100 16;".repeat(40)
    + "read 0x104 4"
  with_tool(() => {
    expect output("--copy-budget 0 --site first", lines) == """
      163 events, 41 blocks, 2 sites
      Some copies were too many to follow, so unread bytes may have been missed at first, next. A larger --copy-budget may help.

      Possible savings, in bytes
      #  at peak  in total  site   finding
      1       24       960  next   unread bytes: 0..4, 8..16
      2       12        12  first  unread bytes: 0..4, 8..16

      first
        1 block of 16 bytes; 16 at peak, 16 in total
        blocks: 1 read
        some reads are assumed, for copies too many to follow
        0..4    written, never read
        4..8    read
        8..16   written, never read

      """
  })
}
