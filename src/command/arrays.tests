// How an array's records are found and shown.
import server/scenarios
import ./tool { output, particles, with_tool }

test "a profile shows an array's records as one, unless it's flat" with scenarios {
  with_tool(() => {
    expect output("-p", particles()).ends_with("""
        0..16       read
        16..2416    100 records of 24 bytes:
          +0..8     read
          +8..12    written, never read
          +12..24   untouched
        2416..4096  untouched

      """)
    expect output("-p --flat", particles()).ends_with("""
        2392..2400  read
        2400..2404  written, never read
        2404..4096  untouched

      """)
  })
}

test "a small array's fields line up with its other offsets" with scenarios {
  with_tool(() => {
    lines = "alloc 0 99 a; read 0 12; read 24 12; read 48 12; read 72 12"
    expect output("-p", lines).ends_with("""
        0..96      4 records of 24 bytes:
          +0..12   read
          +12..24  untouched
        96..99     untouched

      """)
  })
}

test "a flat profile leaves the findings about fields as they are" with scenarios {
  lines = "alloc 0x100 64 rows; alloc 0x200 4 spare;"
    + List.filled_by(4, n => "read {256 + 16 * n} 4; copy 0x200 {260 + 16 * n} 4").join(";")
  with_tool(() => {
    expect output("--flat --site rows", lines) == """
      10 events, 2 blocks, 2 sites

      Possible savings, in bytes
      #  at peak  in total  site   finding
      1       32        32  rows   untouched fields: +8..16 of each 16-byte record in 0..64
      2       16        16  rows   unread fields: +4..8 of each 16-byte record in 0..64
      3        4         4  spare  write-only blocks: 1 of 1

      rows
        1 block of 64 bytes; 64 at peak, 64 in total
        blocks: 1 read
        0..4    read
        4..8    copied out, never read
        8..16   untouched
        16..20  read
        20..24  copied out, never read
        24..32  untouched
        32..36  read
        36..40  copied out, never read
        40..48  untouched
        48..52  read
        52..56  copied out, never read
        56..64  untouched

      """
  })
}

test "an array's findings start after its header" with scenarios {
  lines = "alloc 1000 256 items; read 1000 16;"
    + List.filled_by(6, n => "write {1016 + 24 * n} 12; read {1016 + 24 * n} 8").join(";")
  with_tool(() => {
    expect output("-p", lines) == """
      14 events, 1 block, 1 site

      Possible savings, in bytes
      #  at peak  in total  site   finding
      1       96        96  items  unused tail: shrink from 256 bytes to 160
      2       72        72  items  untouched fields: +12..24 of each 24-byte record in 16..160
      3       24        24  items  unread fields: +8..12 of each 24-byte record in 16..160

      items
        1 block of 256 bytes; 256 at peak, 256 in total
        blocks: 1 read
        0..16      read
        16..160    6 records of 24 bytes:
          +0..8    read
          +8..12   written, never read
          +12..24  untouched
        160..256   untouched

      """
  })
}

test "a finding about fields says where its records are" with scenarios {
  with_tool(() => {
    // The first record's extra read is taken for a header, so the records seem to start at 8.
    rotated = List.filled_by(10, n => "write {24 * n} 16; read {24 * n + 8} 8;").join("")
    expect output("", "alloc 0 240 a; {rotated} read 0 8")
      .contains("untouched fields: +8..16 of each 24-byte record in 8..224\n")

    // The second half of the records are read from end to end.
    half = List.filled_by(50, n => "read {24 * n} 8;").join("")
    expect output("", "alloc 0 2400 a; write 0 2400; {half} read 1200 1200")
      .contains("unread fields: +8..24 of each 24-byte record in 0..1200\n")
  })
}

// The same 33 fields are read in the first half of an array of 1,000-byte records.
fn wide_records(used: Int) -> Text {
  var lines = "alloc 0x10000 {2000 * used} conn;"
  for n in 0..used {
    for field in 0..33 {
      lines.add("read {0x10000 + 1000 * n + field * (field + 9) / 2} 4;")
    }
  }

  lines
}

test "records with many separate fields get their stride" with scenarios {
  with_tool(() => {
    expect output("", wide_records(10)) == """
      331 events, 1 block, 1 site

      Possible savings, in bytes
      #  at peak  in total  site  finding
      1   10,000    10,000  conn  unused tail: shrink from 20,000 bytes to 10,000
      2    8,680     8,680  conn  untouched fields: +4..5, +9..11, +15..18, +22..26 and 29 more of each 1,000-byte record in 0..10000

      """
    report = output("", wide_records(200))
    expect report.contains("unused tail: shrink from 400,000 bytes to 200,000\n")
    expect report.contains(" of each 1,000-byte record in 0..200000\n")
  })
}

test "wide records are found after a header, though one of them is unused" with scenarios {
  var lines = "alloc 0 16016 table; read 0 16;"
  for record in [0, 1, 2, 3, 5, 6, 7, 8, 9] {
    for field in 0..36 {
      verb = if field == 1 { "write" } else { "read" }
      lines.add("{verb} {16 + 800 * record + field * (field + 9) / 2} 4;")
    }
  }

  with_tool(() => {
    expect output("-n 3", lines) == """
      326 events, 1 block, 1 site

      Possible savings, in bytes
      #  at peak  in total  site   finding
      1    8,000     8,000  table  unused tail: shrink from 16,016 bytes to 8,016
      2    6,560     6,560  table  untouched fields: +4..5, +9..11, +15..18, +22..26 and 32 more of each 800-byte record in 16..8016
      3      140       140  table  untouched bytes: 3190..4016
      and 1 more

      """
  })
}
