# Notes

## Open questions
None.

## Rules that must always hold
1. A size is said to fit a block exactly when every access to that block fits in it. A suggested
   size fits all of its site's blocks, in all the traces that it came from. Only a `zero` of exactly
   one whole block needs no room, since its length shrinks with the block.
2. A byte, a field or a block is called unread only if nothing read it, directly or through copies.
3. A byte or a field is called untouched only if nothing accessed it, in any block or any record.
4. A block never inherits the history of another that had its address, or of one from another run.
   A read in one run never counts for a copy in another.
5. A saving is never overstated, and a site's unused tail, fields and bytes never count the same
   byte twice.
6. Memory is bounded by the live heap and the sites' profiles, however many and however long the
   traces are.
7. A trace that's malformed or contradicts itself is refused by line number, and gets no report.
8. `--try` changes no finding, and its figures are exact on any copy budget.

## Other rules

### Lines and events
- A line ends at LF or CR LF, and can be of any length. A CR alone doesn't end it.
- A trace has no mark at its end, so one that was cut short gets a report. Blocks that are live at
  its end are judged as if they were freed there.
- An empty block occupies its address until it's freed.
- An access that meets no live block, such as one to the stack or to freed memory, is counted at the
  top of the report and credited to no site. So is a `free` or `realloc` of no live block, unless
  its address is 0.
- A `realloc` from address 0 is passed over, unless a block is live there. One to address 0 puts a
  block there, unless its size is 0.
- An access that crosses a block's edge counts for each block that it meets. A suggested size has
  room for the part that ran past the end.
- Both ends of a copy are accesses. The move in a `realloc` isn't one, and nor is an access of no
  bytes.

### Findings and profiles
- An offset counts as read if it was read in any of the site's blocks, even before it was written.
- A site with no access gets no size, and is listed as untouched blocks. One whose blocks are only
  cleared whole gets no finding about bytes or fields, since it needs none of its bytes.
- A profile is the same as if each `zero` were a `write`. So it can show more records of a cleared
  array than a finding's span has. A finding's fields go by the records in its own span.
- A site has at most one array, which may have a header and a trailer, and whose fields differ in
  their use. Its fields may be shown rotated. A record whose profile would have more than 1,024 rows
  is taken for noise.
- A suggested size ends with a whole record, if an array was found.
- Where a site's blocks differ in size by less than 3%, a saving may be understated by up to 3% of
  their bytes, and so a smaller one may be left out.
- In the total for uneven tails, a block that was resized counts once, at its largest size.
- Savings that tie are ranked by the other measure, and then by which site allocated first.

### Names and options
- A site's name can be of any length, and is held and printed whole. One that's over 60 columns
  doesn't widen the other rows.
- Control characters in the name of a site or a trace are replaced or escaped when it's printed.
- A file that's named twice is two runs. Each run has the whole copy budget, and its own summary of
  copies.
- A malformed `--try`, a site that's tried twice and a second `-` are refused before any trace is
  read. A `--site` or a `--try` for a site that's in no trace is refused after them all, with no
  report, so a bad line comes first.
- The heap peak leaves out a block that the trace never allocated, even after a `realloc` of it.
