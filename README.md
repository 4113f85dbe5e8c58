# Bytes Nobody Reads

`unread` replays a trace of a program's allocations, copies, reads and writes. For each call site it
works out which offsets do any work, and ranks what could be saved: oversized buffers, untouched or
unread fields, and blocks that are written but never read.

    stet build -o tmp/unread
    tmp/unread examples/demo.trace --site particles.c:21

```
18 events, 4 blocks, 4 sites

Possible savings, in bytes
#  at peak  in total  site            finding
1    3,976     3,976  net.c:40        unused tail: shrink from 4,096 bytes to 120
2      200       200  log.c:8         write-only blocks: 1 of 1
3       72        72  net.c:40        unread bytes: 48..120
4       48        48  particles.c:21  untouched fields: +12..24 of each 24-byte record
5       16        16  parse.c:12      unread bytes: 48..64
6       16        16  particles.c:21  unread fields: +8..12 of each 24-byte record

particles.c:21
  1 block of 96 bytes; 96 at peak, 96 in total
  blocks: 1 read
  0..96      4 records of 24 bytes:
    +0..8    read
    +8..12   written, never read
    +12..24  untouched
```

With no file, or `-`, it reads standard input, so a tracer can be piped straight in.

| Option | Effect |
|-|-|
| `--rank total` | Ranks by the second column, and not the first. |
| `-n N`, `--top N` | Lists only the N largest savings. |
| `-p`, `--profiles` | Prints every site's profile by offset. |
| `--site NAME` | Prints one site's profile. It can be repeated. |
| `--flat` | Lists every record in a profile, and not one for all. |
| `--copy-budget N` | Follows more copies one by one, at 100 to 200 bytes each. The default is 250,000. |

It exits with 0 after a report, 1 for a bad line in the trace, 2 for a wrong option or an unreadable
file, and 3 if the report couldn't be written.

## The trace

A trace is text with one event on each line, in the order they happened.

| Line | Meaning |
|-|-|
| `alloc ADDRESS SIZE SITE` | A block is allocated. The rest of the line names its call site. |
| `realloc OLD NEW SIZE` | A block is moved or resized. It keeps its site and its history. |
| `free ADDRESS` | A block is freed. |
| `read ADDRESS SIZE` | Bytes are read. |
| `write ADDRESS SIZE` | Bytes are written. |
| `copy TO FROM SIZE` | Bytes are copied, as by `memcpy` or `memmove`. |

Numbers are decimal, or hexadecimal after `0x`. Addresses have 64 bits, and sizes go up to 2^56.
Blank lines and lines that begin with `#` are skipped. Leave out allocations that failed, and write
a `realloc` of a null pointer as an `alloc`.

The advice is only as good as the trace. Include what libraries and system calls read and write, and
remember that another input may use more of a buffer.

## Reading the report

A span such as `8..12` leaves out its last offset. *At peak* counts the blocks that were live when
the site had its most live bytes, and *in total* counts every allocation and `realloc`.

| Finding | Meaning |
|-|-|
| unused tail | Every access to the site's blocks fits in the smaller size. |
| uneven tails | The blocks used different amounts, and this is what each had to spare. |
| untouched fields, unread fields | In every record of an array, nothing accessed these bytes, or nothing read them. |
| untouched bytes, unread bytes | The same, for other offsets. |
| untouched blocks, write-only blocks | Nothing accessed these blocks, or they were written and nothing read them. |

A site's unused tail, fields and bytes never overlap, so they add up. Its findings about whole
blocks and uneven tails may count the same bytes again.

A copy isn't a read. Its source counts as read once the copy is, through any number of further
copies, and even after the source is freed. Bytes that are copied out of the heap count as read.

## Memory and speed

Memory goes on the live blocks, on the copies in them that are still unread, and on a profile for
each site, which takes about 1 KB and up to 3.5 bits for each byte of its largest block. When
chains of unread copies outgrow their budget, the longest are merged into a summary by site, which
can take as much again as the profile. That may count a byte as read when it wasn't, but never the reverse, and the report names the sites.

| Trace, on a small virtual machine | Time | Memory |
|-|-|-|
| 20 million events over 10,000 live blocks | 3 to 4 s | 11 MB |
| 20 million events over a million live blocks | 9 s | 200 MB |
| 12 million events, in one chain of 4 million copies | 3 s | 33 MB |
| 10 million events over 50,000 live blocks, a fifth of them copies | 13 s | 120 MB |

A read takes longer for each unread copy that its bytes have been through.

## What's proved and what's tested

Proved:
- Every suggested size is below the site's largest block, and at least the furthest end of any
  access that was recorded for the site. Finding the block behind an access, listing a size whenever
  one would do, and printing it are only tested.
- No line can crash the code that parses a line.
- Some small helpers do as they say: a bit mask, clipping and moving the record of a copy, and
  remembering a value at a peak.

Tested, against a plain model that keeps every byte of random traces:
- Nothing is called unread if it was read, directly or through copies, on any copy budget. Within
  the budget, the profiles match the model's exactly.
- Nothing is called untouched if it was accessed, and reused addresses never mix histories.
- No saving is overstated, and a trace that contradicts itself is refused.

Tested by examples: finding strides, which is a guess, and memory that stays flat on long traces.
