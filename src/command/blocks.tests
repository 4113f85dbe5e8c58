// When a block is live, and what a realloc does to it.
import server/scenarios { run_command }
import ./tool { output, refusal, with_tool }

test "an empty block occupies its address" with scenarios {
  lines = "alloc 0x1000 0 empty\n# the next block covers its address\nalloc 0xff8 16 big\n"
  with_tool(() => {
    expect run_command("", input: lines)
      == refusal("line 3: this overlaps the live block at 0x1000, from empty")
  })
}

test "a realloc to address 0 and size 0 frees its block" with scenarios {
  lines = "alloc 0x1000 256 a; alloc 0x3000 128 b; realloc 0x1000 0 0; realloc 0x3000 0 0;"
    + "realloc 0 0x2000 64; read 0x2000 64"
  with_tool(() => {
    expect output("", lines) == """
      6 events, 2 blocks, 2 sites
      Accesses that met no live block: 1

      Possible savings, in bytes
      #  at peak  in total  site  finding
      1      256       256  a     untouched blocks: 1 of 1
      2      128       128  b     untouched blocks: 1 of 1

      """
  })
}

test "a block lives on at address 0, and at size 0, until it's freed" with scenarios {
  lines = "alloc 0x1000 64 vec; write 0x1000 24; realloc 0x1000 0 128; realloc 0 0x2000 128;"
    + "read 0x2000 16; realloc 0x2000 0x2000 0; free 0x2000; free 0x2000"
  with_tool(() => {
    expect output("", lines) == """
      8 events, 1 block, 1 site
      Frees and reallocs of no live block: 1

      Possible savings, in bytes
      #  at peak  in total  site  finding
      1      104       248  vec   unused tail: shrink from up to 128 bytes to 24
      2        8        24  vec   unread bytes: 16..24

      """
  })
}
