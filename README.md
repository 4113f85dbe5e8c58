# Bytes Nobody Reads

`unread` tells you which of a program's heap bytes do any work, so that you can shrink its buffers
safely. You give it a trace of the program's allocations, copies, reads and writes. It ranks what
each call site could save, such as oversized buffers, unused fields and blocks that are written but
never read. It doesn't record the trace itself.

## Running it

Build it with `stet build -o tmp/unread`, and give it a trace. This example also asks for one site's
profile, which shows what was done at each offset of its blocks.

```console
$ tmp/unread examples/demo.trace --site particles.c:21
18 events, 4 blocks, 4 sites

Possible savings, in bytes
#  at peak  in total  site            finding
1    3,976     3,976  net.c:40        unused tail: shrink from 4,096 bytes to 120
2      200       200  log.c:8         write-only blocks: 1 of 1
3       72        72  net.c:40        unread bytes: 48..120
4       48        48  particles.c:21  untouched fields: +12..24 of each 24-byte record in 0..96
5       16        16  parse.c:12      unread bytes: 48..64
6       16        16  particles.c:21  unread fields: +8..12 of each 24-byte record in 0..96

particles.c:21
  1 block of 96 bytes; 96 at peak, 96 in total
  blocks: 1 read
  0..96      4 records of 24 bytes:
    +0..8    read
    +8..12   written, never read
    +12..24  untouched
```

With no file, or with `-`, it reads standard input, so you can pipe a tracer straight in.

| Option | What it does |
|-|-|
| `--rank total` | Ranks by the bytes in total, and not by those at peak. |
| `-n N`, `--top N` | Lists only the N largest savings. |
| `-p`, `--profiles` | Prints every site's profile. |
| `--site NAME` | Prints one site's profile. It can be repeated. |
| `--flat` | Lists every record in a profile, and not one for all. |
| `--try NAME=SIZE` | Says how many of a site's blocks would fit in that size. It can be repeated. |
| `--copy-budget N` | Sets how many copies are followed one by one. The default is 250,000. |

It exits with 0 after a report, 1 for a bad line in a trace, 2 for a wrong option or an unreadable
file, 3 if the report couldn't be written, and 4 if a block doesn't fit a size that you tried.

## Reading the report

*At peak* counts the blocks that were live when the site had its most live bytes, and *in total*
counts every allocation and `realloc`. A span such as `8..12` leaves out its last offset.

| Finding | What it means |
|-|-|
| unused tail | All of the site's blocks would fit in the smaller size. |
| uneven tails | The blocks needed different amounts, and this is what each had to spare. |
| untouched fields, unread fields | Nothing accessed these bytes, or nothing read them, in any record of an array. They're counted from the start of the span that's given. |
| untouched bytes, unread bytes | The same is true of these other offsets. |
| untouched blocks, write-only blocks | Nothing accessed these blocks, or they were written or cleared and nothing read them. |

You can add up a site's figures for its unused tail, fields and bytes, even where their spans
overlap. Its other findings may count the same bytes again.

A copy isn't a read. Its source counts as read once the copy is, through any number of further
copies, and even after the source is freed. Bytes that are copied out of the heap count as read.

## Checking a size against several runs

Another input may use more of a buffer, so name as many traces as you have. Each is a separate run
with its own heap. Sites with the same name are one site, whose findings cover all the runs, and *at
peak* comes from the run where its peak is highest. Add `--try` to see how a size would do.

```console
$ tmp/unread examples/demo.trace examples/requests.trace --top 2 --try net.c:40=128
2 traces, 30 events, 7 blocks, 4 sites

Possible savings, in bytes
#  at peak  in total  site      finding
1    3,976    14,474  net.c:40  uneven tails: size each block for what it holds
2    2,596    10,384  net.c:40  unused tail: shrink from 4,096 bytes to 1,500
and 4 more

Sizes tried, in bytes
net.c:40 at 128: fits 2 of 4; first miss at examples/requests.trace line 8
  256 fits 3
  1,500 fits all
Heap peak: 4,160 now, 264 with these sizes
```

A block *needs* room up to the furthest end of any access to it, and *fits* any size that's at least
that. After the first line that doesn't fit come the powers of two that would fit more blocks, and
the size that fits all. The heap peak is the most bytes that were live at once in any run. The
command above exits with 4, so a build can use it to check its sizes.

## Writing a trace

A trace is text with one event on each line, in the order they happened. Include what libraries and
system calls read and write, since the advice is only as good as the trace.

| Line | What happened |
|-|-|
| `alloc ADDRESS SIZE SITE` | A block is allocated. The rest of the line names its call site. |
| `realloc OLD NEW SIZE` | A block is moved or resized. It keeps its site and its history. |
| `free ADDRESS` | A block is freed. |
| `read ADDRESS SIZE` | Bytes are read. |
| `write ADDRESS SIZE` | Bytes are written. |
| `zero ADDRESS SIZE` | Bytes are cleared, as by `calloc`, `bzero` or `memset` to 0. |
| `copy TO FROM SIZE` | Bytes are copied, as by `memcpy` or `memmove`. |

Numbers are decimal, or hexadecimal after `0x`. Addresses have 64 bits, and sizes go up to 2^56.
Blank lines and lines that begin with `#` are skipped. Leave out allocations that returned null.
Write a `realloc` of a null pointer as an `alloc`. `realloc OLD 0 0` is the same as `free OLD`.

A `zero` of exactly one whole block, at its size at that moment, needs no room, since the length
that you clear would shrink along with the block. Every other `zero` is the same as a `write`.

## Limits

- **The size of a record is a guess.** It takes at least three records, or more if their fields are
  evenly spaced or seldom used. A record with over 128 separate fields in use may be shown as
  several smaller ones, or not at all. Clearing can hide a short array, and the suggested size may
  then end inside its last record. A wrong guess never makes a finding unsafe.
- **Very long chains of copies are summarized** once they outgrow `--copy-budget`. A byte may then
  count as read when it wasn't, but never the reverse, and the report names the sites. A larger
  budget takes 100 to 200 bytes for each copy.
- **Memory depends on the live heap and the sites,** and not on the length of the traces. A site
  takes about 1 KB, and up to 3.5 bits for each byte of its largest block. A summary of copies can
  add as much again, and so can a second trace. Memory can stay near what the heap once needed.
- **`--copy-budget` doesn't cap memory.** Each unread copy in a live block takes about 200 bytes on
  any budget, so a 64 MB table of 4 million takes 800 MB. A copy whose middle is overwritten counts
  as two.
- **Copying a block that holds many unread copies is slow.** Copying a table of 10,000 of them
  10,000 times takes about 10 s.

On a small virtual machine, 20 million events take 4 s and 11 MB over 10,000 live blocks, or 8 s and
140 MB over a million. Ten million events take 13 s and 120 MB if a fifth of them are copies.

## What's proved

The compiler proves these for every trace that isn't refused, on any copy budget, and over any
number of runs. The proofs go from parsed lines to ranked savings. src/history.stet defines their
terms.

- A suggested size has room for every access to the site's live blocks, except a `zero` of exactly
  one whole block. That one adds nothing to what a block needs, though its bytes count as written.
- A byte or a field is called unread only if nothing read it, in any block or record, directly or
  through copies. It's called untouched only if nothing accessed it.
- The bytes and fields that a finding lists stop at the site's suggested size.
- Reused addresses never mix histories. The live blocks are just those that the trace says are live,
  and a new one starts unused, with no tie to any earlier copy. An event can't change the use, need
  or size of a live block that it doesn't touch, except to mark it as read.
- A tried size, or a power of two above it, has a miss exactly when a block needs more. So a
  suggested size has no miss on the traces that it came from.
- Once the live blocks hold more copies than `--copy-budget`, a new copy carries along at most 16 of
  them from each block.

Two more are about bad lines. A well-formed line is refused exactly when it puts a block on top of a
live one, frees or moves a block by an address inside it, or has a site's name that isn't UTF-8. No
line can crash the code that parses it, though the proofs don't rule out a crash elsewhere.

## What's only tested

The whole printed report is compared with that of a plain model, which keeps every byte, on random
traces with blocks of up to 5,000 bytes. Those tests and the examples in src/ check the following.

- No saving is missed, a suggested size is no larger than it has to be, and no byte counts as read
  when it wasn't unless the report warns of it.
- The counts are right. A saving is never overstated, and is understated only where blocks differ in
  size by less than 3%. A site's tail, fields and bytes count no byte twice.
- The findings about untouched blocks, write-only blocks and uneven tails are right.
- `--try` counts each block once, names the right line and powers of two, gives the right heap
  peaks, and changes no finding.
- A `zero` replaces what was copied to its bytes, and a read in one run doesn't count for another.
- Files, lines and options are read correctly, and the wording and the exit code are right.
- The size of a record is found, on four layouts of every width up to 128 fields.

No bound on memory or time is proved. The scripts in test/ check both on the built program, with
millions of events, long chains of copies, 64 MB blocks, lines of 100 MB and 20,000 traces. The
timings above were only measured.

To check it all yourself, run `stet prove --thorough` and `stet test --thorough --scripts`.
