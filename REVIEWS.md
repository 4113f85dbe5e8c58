# Reviews

## 2027-01-09, at 103fc3f
One bug, which is about time. I found no unsafe size, no byte wrongly called unread, and no crash.

### Bug: one copy that's read field by field makes every later copy slow
A 1 MB table is filled by one `memcpy`, each record's key is read, and the table is then backed up
20,000 times. This Python prints the trace, which has 85,541 events in 1.8 MB:

    print("alloc 0x10000000 1048576 input\nwrite 0x10000000 1048576")
    print("alloc 0x20000000 1048576 table\nalloc 0x30000000 1048576 backup")
    print("copy 0x20000000 0x10000000 1048576")
    for i in range(65536): print("read", 0x20000000 + 16 * i, 8)
    for _ in range(20000): print("copy 0x30000000 0x20000000 1048576")

- **Right:** a report within seconds. README.md says that a copy takes a step for each unread copy in
  its source, and this source holds just one. The owner accepted slow copies of a table that holds
  thousands. The trace takes under 0.1 s without its reads, or if they're of 16 bytes, or if the
  table is filled by a `write`.
- **Got:** the right report after 104 s, or 5 ms for each backup. `--copy-budget 0` doesn't help.
- Memory shows it too. With 4 million records and no backups, the one copy takes 256 MB, against
  15 MB if the table is filled by a `write`.

### For the owner to decide
1. **A `zero` of one field can overflow a suggested size, with no warning.** Take `alloc 0x1000 64
   conn`, `write 0x1000 8`, `zero 0x1020 32` and `read 0x1000 8`. The report says to shrink to 8, and
   `--try conn=8` says "fits 1 of 1" and exits with 0. That `memset` would then land outside the
   block. It's what the ticket asks for, and NOTES.md has the question, but the ticket's tracer
   writes `zero` for every `memset` to 0. Should a `zero` that stops short of a whole block count, or
   get a warning?
2. **`--copy-budget` doesn't cap memory.** `--help` says "remember up to N unread copies". Copy
   4 million 16-byte items into a 64 MB table, each from a block that's then freed. With
   `--copy-budget 1000`, that takes 796 MB, and nothing is summarized. Is 12 times the live heap
   acceptable?
3. **Clearing an array can put its suggested size inside a record.** Take a block of 320 bytes, and
   `write` 8 bytes at each of 0, 16, 32, 48, 64 and 80. It's told to shrink to 96. With a `zero` of
   the whole block first, it's told 88, and no records are shown. That's safe, and follows from the
   rules on profiles and strides in NOTES.md. But the ticket has the size end with the last record.
4. **A row's offsets can overlap another's, though their counts don't.** In a block of 1,000 bytes,
   `read` 8 at each of 0, 16, 32, 48, 512, 528 and 544. It gets "untouched fields: +8..16 … in
   0..560", and "untouched bytes: 56..512" for 224 bytes, though that span has 456. README.md says
   that they "never overlap", so someone who adds up the spans will expect too much.

### What I tried
- 10,000 random sets of one to three traces, against a byte-by-byte model of my own, with the default
  copy budget and with 0. They had every kind of line, arrays, overruns, reused and top addresses,
  and tried sizes. Profiles, sizes, misses, peaks and exit codes agreed, and no saving was
  overstated. Untouched bytes past a site's last used offset go unlisted where the last record or an
  overrun needs them, which seems fair.
- Lines of 1 and 2 MB among short ones, CR LF, a byte order mark, no last newline, and the line
  number of a refusal after them. Names with `=`, tabs, control characters and wide characters. The
  largest numbers for each option.
- A link, a folder, `<(…)`, a named pipe, a writer and a reader that stall for 130 s, closed input
  and output, signals, and the report piped back in. A file that's emptied while it's read is
  refused, and one that's replaced by a rename gets its old contents' report.
- A cut last line, and a write just past a block's end, do as NOTES.md says.
- Time on 20,000 sites, hash tables of 1 GB and 1 TB, and a million clearings of a 16 MB table.

## 2027-01-09, second review, at c2d6d70
Two more bugs: one of time and memory, and one of strides. I found no unsafe size, no byte or block
wrongly called unread, and no crash. The code hasn't changed, so all of the above is still open.

### Bug: copies that were read through another copy go on costing time and memory
A 1 MB table is filled item by item, and is then sent 20,000 times through an output buffer, which
is read whole each time. This Python prints the trace, which has 105,540 events in 2.8 MB:

    print("alloc 0x1000 16 item\nwrite 0x1000 16")
    print("alloc 0x10000000 1048576 table\nalloc 0x20000000 1048576 out")
    for i in range(65536): print("copy", 0x10000000 + 16 * i, "0x1000 16")
    for _ in range(20000): print("copy 0x20000000 0x10000000 1048576\nread 0x20000000 1048576")

- **Right:** a report within seconds. README.md charges time and memory only for *unread* copies,
  which is what the owner accepted. It also says that a copy's source is read once the copy is, so
  after the first round this table has none. With one `read` of the whole table before the rounds,
  the trace takes 0.02 s.
- **Got:** the right report, "No savings found", after 105 s, or 5 ms for each round.
  `--copy-budget 0` doesn't help. Copying the table out of the heap, which also counts as reading
  it, is as slow. Unlike in the first review's bug, no read here covers only a part of a copy.
- Memory shows it too. Copy 4 million 16-byte items into a 64 MB log, each from a block that's then
  freed. Copy each at once from the log to a 16-byte buffer, and read that. No copy is left unread,
  but it takes 814 MB, against 8 MB if each is read in the log itself.

### Bug: a record with 33 or more separate fields in use gets a wrong stride, or none
An array has room for 400 records of 1,000 bytes, and the same 33 fields are read in the first 200:

    print("alloc 0x10000 400000 conn")
    for i in range(200):
        for f in range(33): print("read", 0x10000 + 1000 * i + f * (f + 9) // 2, 4)

- **Right:** "shrink from 400,000 bytes to 200,000", and untouched fields "of each 1,000-byte
  record", as it says with `range(32)`. SPEC.md has it detect strides. README.md calls that a guess,
  but this pattern repeats exactly 200 times, and NOTES.md puts the limit at 1,024 fields and has a
  suggested size end with a whole record.
- **Got:** "shrink from 400,000 bytes to 199,800", which is 199.8 records, and "999 records of 200
  bytes", with no warning. Nearly half of the waste in the fields is listed as 5,399 spans of bytes.
  The size does hold every access, and the bytes that are listed are untouched.
- It's a sharp edge. Of 1,000 random structs with 1 to 32 fields read, and a gap after each, 991
  got the true stride. Of 400 with 33 to 100 fields, none did.

### For the owner to decide
1. **A few survivors among many small blocks take six times the usual memory.** In each of 100,000
   stretches of 1 KB, allocate 64 blocks of 16 bytes and free all but one. That takes 177 MB,
   against 28 MB for the survivors alone, and README.md's 140 MB for a million live blocks. It still
   goes by the live heap. Is that acceptable?
2. **`realloc` to and from address 0 can join two blocks' histories.** After `alloc 0x1000 256 a`,
   `realloc 0x1000 0 0`, `realloc 0 0x2000 64` and `read 0x2000 64`, there's one block, and that
   read counts for `a`, with no warning. README.md says not to trace them so, and each half is
   settled. But NOTES.md says that a `realloc` from 0 is passed over, and this one isn't.

### What I tried
- Traces of real runs of `sort`, `sed`, `awk` and `perl`, of 2 to 28 million events. None was
  refused, and each took about a second or less. I had no model to check their findings against.
- Made-up workloads of 1 to 13 million events: a merge sort, LZ decoding, string appends, an editor,
  a receive buffer, rehashing, scrolling, copy on write, a priority queue, a growing vector and a
  million sites. Each took under 5 s. 200,000 sites with 50 scattered reads each took 41 s.
- 6,000 random traces of up to 2,500 events, mostly copies, against a model of my own. Each ran on
  the default budget, on one from 1 to 150, and with every number multiplied, for blocks of up to
  2^56 bytes. A quarter were summarized. Profiles and counts of blocks were exact at each site that
  had no warning, and erred only toward "read" at the others.
- Escapes and bytes that aren't UTF-8 in options and file names. Sites named `@main`, `a,b` and
  `-[Foo init]`. Input from a terminal, a non-blocking pipe, a file that's partly read, gzip and
  UTF-16. Output to a full disk, and onto the end of the trace itself.
