# Reviews

## 2027-01-09, at 103fc3f
One bug, which is about time. I found no unsafe size, no byte wrongly called unread, and no crash.

### Bug: one copy that's read field by field makes every later copy slow
A 1 MB table is filled by one `memcpy`, each record's key is read, and the table is then backed up
20,000 times. This Python prints the trace, which has 85,541 events in 1.8 MB:

    print("alloc 0x10000000 1048576 input\nwrite 0x10000000 1048576")
    print("alloc 0x20000000 1048576 table\nalloc 0x30000000 1048576 backup")
    print("copy 0x20000000 0x10000000 1048576")
    for i in range(65536): print("read", 0x20000000 + 16 * i, 8)
    for _ in range(20000): print("copy 0x30000000 0x20000000 1048576")

- **Right:** a report within seconds. README.md says that a copy takes a step for each unread copy in
  its source, and this source holds just one. The owner accepted slow copies of a table that holds
  thousands. The trace takes under 0.1 s without its reads, or if they're of 16 bytes, or if the
  table is filled by a `write`.
- **Got:** the right report after 104 s, or 5 ms for each backup. `--copy-budget 0` doesn't help.
- Memory shows it too. With 4 million records and no backups, the one copy takes 256 MB, against
  15 MB if the table is filled by a `write`.

### For the owner to decide
1. **A `zero` of one field can overflow a suggested size, with no warning.** Take `alloc 0x1000 64
   conn`, `write 0x1000 8`, `zero 0x1020 32` and `read 0x1000 8`. The report says to shrink to 8, and
   `--try conn=8` says "fits 1 of 1" and exits with 0. That `memset` would then land outside the
   block. It's what the ticket asks for, and NOTES.md has the question, but the ticket's tracer
   writes `zero` for every `memset` to 0. Should a `zero` that stops short of a whole block count, or
   get a warning?
2. **`--copy-budget` doesn't cap memory.** `--help` says "remember up to N unread copies". Copy
   4 million 16-byte items into a 64 MB table, each from a block that's then freed. With
   `--copy-budget 1000`, that takes 796 MB, and nothing is summarized. Is 12 times the live heap
   acceptable?
3. **Clearing an array can put its suggested size inside a record.** Take a block of 320 bytes, and
   `write` 8 bytes at each of 0, 16, 32, 48, 64 and 80. It's told to shrink to 96. With a `zero` of
   the whole block first, it's told 88, and no records are shown. That's safe, and follows from the
   rules on profiles and strides in NOTES.md. But the ticket has the size end with the last record.
4. **A row's offsets can overlap another's, though their counts don't.** In a block of 1,000 bytes,
   `read` 8 at each of 0, 16, 32, 48, 512, 528 and 544. It gets "untouched fields: +8..16 … in
   0..560", and "untouched bytes: 56..512" for 224 bytes, though that span has 456. README.md says
   that they "never overlap", so someone who adds up the spans will expect too much.

### What I tried
- 10,000 random sets of one to three traces, against a byte-by-byte model of my own, with the default
  copy budget and with 0. They had every kind of line, arrays, overruns, reused and top addresses,
  and tried sizes. Profiles, sizes, misses, peaks and exit codes agreed, and no saving was
  overstated. Untouched bytes past a site's last used offset go unlisted where the last record or an
  overrun needs them, which seems fair.
- Lines of 1 and 2 MB among short ones, CR LF, a byte order mark, no last newline, and the line
  number of a refusal after them. Names with `=`, tabs, control characters and wide characters. The
  largest numbers for each option.
- A link, a folder, `<(…)`, a named pipe, a writer and a reader that stall for 130 s, closed input
  and output, signals, and the report piped back in. A file that's emptied while it's read is
  refused, and one that's replaced by a rename gets its old contents' report.
- A cut last line, and a write just past a block's end, do as NOTES.md says.
- Time on 20,000 sites, hash tables of 1 GB and 1 TB, and a million clearings of a 16 MB table.
