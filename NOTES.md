# Notes

## Open questions
- SPEC.md names no trace format, so the program has its own, which README.md describes. It comes
  with no tracer. Should it also read the output of a particular one? A tracer that logs C's calls
  as they are would need more: today a `realloc` from address 0 is passed over, and one to address 0
  puts a block there, so that a second is refused.
- A trace has no mark at its end, so one that was cut short gets a report, whose sizes may be too
  small for the rest of the run. Should a last line with no newline be refused, or a mark required?
- A site's name has no limit, so it's held whole, with any blanks after it: 300 MB of them take
  300 MB. Only a limit would bound that. Should a name over some size be refused?
- Following every copy exactly can take memory that grows with the trace, which SPEC.md rules out,
  and time that grows with its square. Past a budget for each, the program summarizes copies by
  site. That can hide a saving but never invents one, and the report says when it may have. Would
  you rather wait for the exact answer? A large `--copy-budget` gives it.
- Copying a block that holds many unread copies takes time for each of them, every time. Should
  that have a budget too? It would turn more exact answers into summaries.
- SPEC.md doesn't say how to measure a saving. Savings are ranked by bytes at the site's own peak,
  and can be ranked by bytes over the whole trace instead.

## Rules that must always hold
1. If I shrink a site's blocks to the suggested size, every access in my trace still fits.
2. A byte, a field or a block is called unread only if nothing read it, directly or through copies.
3. A byte or a field is called untouched only if nothing accessed it, in any block or any record.
4. A block never inherits the history of another that had its address.
5. A saving is never overstated.
6. Memory is bounded by the live heap and the sites' profiles, however long the trace is.
7. A trace that's malformed or contradicts itself is refused by line number, and gets no report.

## Other rules
- A block that overlaps a live one, a `free` or `realloc` inside a block, and a site's name that
  isn't UTF-8 are refused.
- An access that meets no live block, such as one to the stack or to freed memory, is counted at the
  top of the report and credited to no site. So is a `free` or `realloc` of no live block, unless
  its address is 0.
- An access that crosses a block's edge counts for each block that it meets. A suggested size has
  room for the part that ran past the end.
- Both ends of a copy are accesses, so a suggested size has room for them. The move in a `realloc`
  isn't one, and nor is an access of no bytes.
- A line ends at LF or CR LF, and can be of any length. A CR alone doesn't end it.
- An empty block occupies its address until it's freed.
- Blocks that are live at the end of the trace are judged as if they were freed there.
- An offset counts as read if it was read in any of the site's blocks, even before it was written.
- A suggested size ends with a whole record. A site with no access gets no size, and is listed as
  untouched blocks.
- A stride needs at least three repeats, and fields that differ in their use. A site has at most one
  array, which may have a header and a trailer. Where its first record starts is a guess, so the
  fields may be shown rotated. Records with more than 1,024 fields are taken for noise.
- Where a site's blocks differ in size by less than 3%, a saving may be understated by up to 3% of
  their bytes, and so a smaller one may be left out.
- In the total for uneven tails, a block that was resized counts once, at its largest size.
- Savings that tie are ranked by the other measure, and then by which site allocated first.
- A site's name is printed whole. One that's over 60 columns doesn't widen the other rows.
- A `--site` that the trace doesn't have is an error, with no report.
