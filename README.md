# Bytes Nobody Reads

`unread` replays a trace of a program's allocations, copies, reads and writes. For each call site it
works out which offsets do any work, and ranks what could be saved: oversized buffers, untouched or
unread fields, and blocks that are written but never read.

    stet build -o tmp/unread
    tmp/unread examples/demo.trace --site particles.c:21

```
18 events, 4 blocks, 4 sites

Possible savings, in bytes
#  at peak  in total  site            finding
1    3,976     3,976  net.c:40        unused tail: shrink from 4,096 bytes to 120
2      200       200  log.c:8         write-only blocks: 1 of 1
3       72        72  net.c:40        unread bytes: 48..120
4       48        48  particles.c:21  untouched fields: +12..24 of each 24-byte record in 0..96
5       16        16  parse.c:12      unread bytes: 48..64
6       16        16  particles.c:21  unread fields: +8..12 of each 24-byte record in 0..96

particles.c:21
  1 block of 96 bytes; 96 at peak, 96 in total
  blocks: 1 read
  0..96      4 records of 24 bytes:
    +0..8    read
    +8..12   written, never read
    +12..24  untouched
```

With no file, or `-`, it reads standard input, so a tracer can be piped straight in.

| Option | Effect |
|-|-|
| `--rank total` | Ranks by the second column, and not the first. |
| `-n N`, `--top N` | Lists only the N largest savings. |
| `-p`, `--profiles` | Prints every site's profile by offset. |
| `--site NAME` | Prints one site's profile. It can be repeated. |
| `--flat` | Lists every record in a profile, and not one for all. |
| `--try NAME=SIZE` | Says how many of a site's blocks would fit in that size. It can be repeated. |
| `--copy-budget N` | Follows more copies one by one, at 100 to 200 bytes each. The default is 250,000. |

It exits with 0 after a report, 1 for a bad line in the trace, 2 for a wrong option or an unreadable
file, 3 if the report couldn't be written, and 4 after a report in which a block misses a tried size.
A closed pipe ends it quietly, with 141.

## Several runs

One run is thin evidence, so name as many traces as you have, as in `unread short.trace long.trace`.
One of them can be `-`. Each is a separate run that starts with an empty heap, and its live blocks
and copies end with it.

Sites with the same name are one site, and findings, suggested sizes and profiles cover all the runs.
Counts and *in total* add up. *At peak* comes from the run where that site's peak is highest, or the
earliest if they tie. A line is named with its trace, as in `long.trace line 7`. The first bad line
or unreadable file stops everything, with no report.

## Trying a size

`--try recv=128 --try log=32` adds this after the savings, and changes no finding. The option splits
at its last `=`, and its size is written as in a trace, so it has no commas.

```
Sizes tried, in bytes
recv at 128: fits 93,246 of 200,000; first miss at line 11
  256 fits 199,892
  7,023 fits all
log at 32: fits 200,000 of 200,000
Heap peak: 3,114,497 now, 3,106,209 with these sizes
```

A block *needs* the furthest end of any access to it, or 0 if there's none, and *fits* if it needs
that size or less. Only a `zero` of exactly the whole block is left out. A resized block counts once.
The first miss is the earliest line with such an access that doesn't fit. Below it come the powers
of two that would fit more blocks, and the greatest need.

The heap peak is the most bytes live at once, over all sites, in any one run. For the second figure,
a tried site's block counts as the tried size whenever it's larger, whether it fits or not. The two
may fall at different moments, or in different runs. All these figures are exact on any copy budget.

If any block misses, the exit code is 4, so a build can check its sizes. It's a wrong option to try a
site twice, or one that no trace has.

## The trace

A trace is text with one event on each line, in the order they happened.

| Line | Meaning |
|-|-|
| `alloc ADDRESS SIZE SITE` | A block is allocated. The rest of the line names its call site. |
| `realloc OLD NEW SIZE` | A block is moved or resized. It keeps its site and its history. |
| `free ADDRESS` | A block is freed. |
| `read ADDRESS SIZE` | Bytes are read. |
| `write ADDRESS SIZE` | Bytes are written. |
| `zero ADDRESS SIZE` | Bytes are cleared, as by `calloc`, `bzero` or `memset` to 0. |
| `copy TO FROM SIZE` | Bytes are copied, as by `memcpy` or `memmove`. |

Numbers are decimal, or hexadecimal after `0x`. Addresses have 64 bits, and sizes go up to 2^56.
Blank lines and lines that begin with `#` are skipped. Leave out allocations that returned null.
Write a `realloc` of a null pointer as an `alloc`. `realloc OLD 0 0` is the same as `free OLD`.

A `zero` of exactly one whole block, at its size at that moment, adds nothing to what the block
needs, since the length that you clear would shrink along with it. So it doesn't hold up a suggested
size, hide an uneven tail or miss a tried size. A block that's only cleared like that is write-only,
and a site that has only such blocks gets no size. Every other `zero` is a `write` in every way.

The advice is only as good as the trace. Include what libraries and system calls read and write, and
remember that another input may use more of a buffer.

## Reading the report

A span such as `8..12` leaves out its last offset. *At peak* counts the blocks that were live when
the site had its most live bytes, and *in total* counts every allocation and `realloc`.

| Finding | Meaning |
|-|-|
| unused tail | Every access to the site's blocks fits in the smaller size, but for clearing one whole. |
| uneven tails | The blocks used different amounts, and this is what each had to spare. |
| untouched fields, unread fields | In every record of the span that's given, nothing accessed these bytes, or nothing read them. The fields are counted from the span's start, which is a guess. |
| untouched bytes, unread bytes | The same, for other offsets. |
| untouched blocks, write-only blocks | Nothing accessed these blocks, or they were written or cleared and nothing read them. |

A site's unused tail, fields and bytes count no byte twice, so their figures add up. Their spans can
overlap, as a span of bytes may run through fields that another row counts. A site's findings about
whole blocks and uneven tails may count the same bytes again.

If an array is found in a cleared block, the tail begins after the last record that's needed. But
clearing can hide a short array, and the suggested size may then end inside its last record.

The size of a record is a guess. It's looked for in records with up to 128 separate fields in use,
and needs at least three records, or more if the fields are evenly spaced or seldom used. A wider
record may be shown as several smaller ones, or not at all. What's listed is still safe.

A copy isn't a read. Its source counts as read once the copy is, through any number of further
copies, and even after the source is freed. Bytes that are copied out of the heap count as read.

## Memory and speed

Memory goes on the live blocks, on the copies in them that are still unread, and on a profile for
each site. That takes about 1 KB, 200 bytes more for each size of block that differs from the others
by 3%, and up to 3.5 bits for each byte of its largest block. When chains of unread copies outgrow
their budget, the longest are merged into a summary by site, which can take as much again as the
profile. That may count a byte as read when it wasn't, but never the reverse, and the report names
the sites.

`--copy-budget` doesn't cap memory. Each unread copy in a live block takes about 200 bytes on any
budget, so a 64 MB table of 4 million takes 800 MB. Memory can also stay near what the heap once
needed: 100,000 scattered survivors of 6 million small blocks take 180 MB, and not 28 MB.

With several traces, one run is held at a time, beside the sites of those before it. So a site can
take twice as much, however many traces there are. A site that's tried takes up to 2 KB more.

| Trace, on a small virtual machine | Time | Memory |
|-|-|-|
| 20 million events over 10,000 live blocks | 3 to 4 s | 11 MB |
| 20 million events over a million live blocks | 8 s | 140 MB |
| 12 million events, in one chain of 4 million copies | 3 s | 33 MB |
| 10 million events over 50,000 live blocks, a fifth of them copies | 13 s | 120 MB |
| 8 million events, over the 16-byte records of one 64 MB block | 1 s | 23 MB |

A copy that has been read through a further copy is let go a little later, by a sweep that keeps pace
with the copying.

A read takes a step for each unread copy that its bytes have been through. For chains of more than
16 copies, the steps have a budget too: 16 times `--copy-budget`, and 4 more for each event. A long
chain that's read when they've run out is merged into the summary. A copy takes a step for each
unread copy in its source, and that has no budget: copying a table of 10,000 of them 10,000 times
takes about 10 s. A copy that's partly read is still one unread copy, however its reads are
scattered. But one whose middle is overwritten becomes two.

## What's proved and what's tested

The proofs cover the work from parsed lines to ranked savings, for any trace that isn't refused and
on any copy budget. src/history.stet has their definitions. They don't cover reading the files and
options, printing the report or the exit code, and they don't rule out a crash.

They show that a suggested size, and the offsets that a finding lists, are safe. These are only
tested: that no saving is missed, the *at peak* and *in total* figures, the heap peaks, and the
findings about untouched blocks, write-only blocks and uneven tails.

Proved:
- **A suggested size has room for every access** that has a byte in one of the site's live blocks,
  except a `zero` of exactly one whole block. That it's no larger than it has to be is only tested.
- **A `zero` of exactly one whole block adds nothing to its need,** and any other adds what a `write`
  would. The bytes of both count as written. That a `zero` replaces what was copied to those bytes,
  and that a site that's only cleared whole gets no size, are only tested.
- **The bytes and fields that a finding lists stop at the site's suggested size.** That the tail,
  fields and bytes count no byte twice is only tested.
- **A byte or a field is called unread only if nothing read it,** in any block or record, directly
  or through any number of copies. That holds after the source is freed or moved, and when copies
  are summarized. One is called untouched only if nothing accessed it.
- **Reused addresses never mix histories.** A run starts with no live block, and from then on has
  just those that the trace says are live. A new block starts unused, with no tie to any earlier
  copy. An event can't change the use, need or size of a live block that it doesn't touch, except
  to mark it as read. That this happens only when a copy of the block is read is only tested.
- **Adding up runs loses no access.** So the rules about suggested sizes and unread bytes hold over
  all the runs. Adding up counts and bytes, and which run gives the peak, are only tested.
- **A tried size misses exactly when an access doesn't fit,** leaving out only a `zero` of exactly
  one whole block. The same goes for each power of two above it. So a suggested size, tried on the
  same traces, has no miss. That each block is counted once, which line is named as the first miss,
  and which powers of two are listed are only tested.
- **A well-formed line is refused exactly when** it puts a block on top of a live one, frees or
  moves a block by an address inside it, or has a site's name that isn't UTF-8.
- **Past the copy budget, a copy passes on only a few earlier copies.** The program tracks each
  piece of a block that was copied in and is still unread, and its count misses none. Once the live
  blocks have more such pieces than `--copy-budget`, a copy passes on at most 16 from each block.
- **No line can crash the code that parses a line.** Splitting the input into lines, and shortening
  very long ones, are only tested.

No bound on memory or time is proved, and staying within the copy budget is only tested. That budget
isn't a cap on memory: the unread pieces in live blocks are all kept, and each of those pieces and
blocks adds four to it.

Tested on random traces, against a plain model that keeps every byte. The traces have blocks of up
to 5,000 bytes, sizes that share a class, arrays, and addresses up to the very top. Half of them
clear blocks, parts of blocks and fields:
- The whole printed report, from the trace's text: the heading, the profiles, which savings are
  listed, their order, and the line number of a refusal. This is what checks the reading of lines
  and the wording, which no proof covers. Only where an array lies is taken on trust. Each row about
  bytes or fields is also true when it's read alone.
- The same for three runs together, and that `--try` changes nothing else in the report.
- The sizes tried, the heap peaks and the exit code, also with no copy budget. Each suggested size
  is tried in a second command, and fits all.
- The heading and the profiles are the same if each `zero` is a `write`. So is the whole report, if
  those that clear exactly one whole block are left as they are.
- The findings about whole blocks: untouched blocks, write-only blocks and uneven tails.
- No saving is overstated, or understated by more than NOTES.md allows.
- Within the budget, nothing counts as read that wasn't. Past it, the report names each site where
  something may have.

Tested by examples:
- Finding strides, which is a guess. It's tried on four layouts of every width up to 128 fields.
- Memory stays flat on eight shapes of long trace, four of which copy within a block, and on lines
  of 100 MB. A 64 MB block's profile and summary stay within their bits for each byte. The other
  figures for memory, and those for time, were only measured.
- Copies that were read through a further copy are let go: a 1 MB table of them is sent 20,000 times
  in seconds, and a 64 MB log of them adds under 20 MB. That's also tested on random routes, by a count.
- A 1 MB copy that's read field by field is backed up 20,000 times in seconds, and a 64 MB one adds
  under 50 MB. That no read cuts a live block's copy in two is also tested on the random traces.
- Memory stays flat over 100 large traces, 20,000 small ones, and 2 million different needs.
- A read in one run doesn't count for a copy in another, even one that was summarized.
- Time stays in proportion to the events on those traces, and on five that read through many copies.
  Filling a buffer by copies, and reading most of a table of them, stay within the budget's memory.

Checked on every run: every block has been judged before the report is printed.
