# Notes

## Open questions
None.

## Rules that must always hold
1. A size is said to fit a block exactly when every access to that block fits in it. A suggested
   size fits all of its site's blocks, in all the traces that it came from. Only a `zero` of exactly
   one whole block needs no room, since its length shrinks with the block.
2. A byte, a field or a block is called unread only if nothing read it, directly or through copies.
3. A byte or a field is called untouched only if nothing accessed it, in any block or any record.
4. A block never inherits the history of another that had its address, or of one from another run.
   A read in one run never counts for a copy in another.
5. A saving is never overstated, and a site's unused tail, fields and bytes never count the same
   byte twice.
6. Memory is bounded by the live heap and the sites' profiles, however many and however long the
   traces are.
7. A trace that's malformed or contradicts itself is refused by line number, and gets no report.
8. `--try` changes no finding, and its figures are exact on any copy budget.

## Other rules

### Lines and events
- A line ends at LF or CR LF, and can be of any length. A CR alone doesn't end it.
- A trace has no mark at its end, so one that was cut short gets a report. Blocks that are live at
  its end are judged as if they were freed there.
- An empty block occupies its address until it's freed.
- An access that meets no live block, such as one to the stack or to freed memory, is counted at the
  top of the report and credited to no site. So is a `free` or `realloc` of no live block, unless
  its address is 0.
- A `realloc` from address 0 is passed over, unless a block is live there. One to address 0 puts a
  block there, unless its size is 0.
- An access that crosses a block's edge counts for each block that it meets. A suggested size has
  room for the part that ran past the end.
- Both ends of a copy are accesses. The move in a `realloc` isn't one, and nor is an access of no
  bytes.

### Findings and profiles
- An offset counts as read if it was read in any of the site's blocks, even before it was written.
- A site that needs none of its bytes gets no size, and no finding about bytes or fields. Its blocks
  are listed as untouched, or as write-only if they were cleared whole.
- A profile is the same as if each `zero` were a `write`. So it can show more records of a cleared
  array than a finding's span has. A finding's fields go by the records in its own span.
- A site has at most one array, which may have a header and a trailer, and whose fields differ in
  their use. Where it starts is a guess, so its fields may be shown rotated. A record whose profile
  would have more than 1,024 rows is taken for noise.
- If an array was found, a suggested size ends with the last whole record that's needed.
- Where a site's blocks differ in size by less than 3%, a saving may be understated by up to 3% of
  their bytes, and so a smaller one may be left out.
- In the total for uneven tails, a block that was resized counts once, at its largest size.
- Savings that tie are ranked by the other measure, and then by which site allocated first.

### Copies and memory
- A read takes a step for each unread copy that its bytes have been through. Along chains of more
  than 16 copies, a run may take 16 times `--copy-budget` in all, and 4 more for each event. A long
  chain that's read when those have run out is summarized.
- The budget grows by four for each block and each unread copy that the live heap has had at once.
  When it's outgrown, the longest chains are summarized first.
- A copy that has been read through a further copy soon stops costing time and memory. One that's
  partly read still costs as one, however its reads are scattered.
- A site takes 200 bytes more for each size of block that differs from the others by 3%, and up to
  2 KB more if it's tried.

### Several runs
- Only one run is held at a time. Each has the whole copy budget, and its own summary of copies. A
  file that's named twice is two runs.
- Counts and *in total* add up over the runs. If a site's peaks tie, *at peak* is the earliest's.
- With several traces, a line is named with its trace. The first bad line or unreadable file stops
  everything, with no report.

### Tried sizes
- `--try` splits at its last `=`, and its size is written as in a trace.
- A block that was resized counts once, and one with no access needs 0.
- In the heap peak with the tried sizes, a tried site's block counts as the tried size whenever it's
  larger, whether it fits or not. The two peaks may fall at different moments or in different runs.
  Both leave out a block that the trace never allocated, even after a `realloc` of it.

### Names, options and output
- A site's name can be of any length, and is held and printed whole. One that's over 60 columns
  doesn't widen the other rows.
- Control characters in the name of a site or a trace are replaced or escaped when it's printed.
- A malformed `--try`, a site that's tried twice and a second `-` are refused before any trace is
  read. A `--site` or a `--try` for a site that's in no trace is refused after them all, with no
  report, so a bad line comes first.
- A closed pipe ends the program quietly, with 141.
