# Notes

## Open questions
- SPEC.md names no trace format, so the program has its own, which README.md describes. It comes
  with no tracer. Should it also read the output of a particular one?
- Following every copy exactly can take memory that grows with the trace, which SPEC.md rules out.
  Where the two conflict, the program keeps its memory bounded and counts the bytes as read, which
  can hide a saving but never invents one. The report says when that has happened.
- SPEC.md doesn't say how to measure a saving. Savings are ranked by bytes at the site's own peak,
  and can be ranked by bytes over the whole trace instead.

## Rules that must always hold
1. If I shrink a site's blocks to the suggested size, every access in my trace still fits.
2. A byte, a field or a block is called unread only if nothing read it, directly or through copies.
3. A byte or a field is called untouched only if nothing accessed it, in any block or any record.
4. A block never inherits the history of another that had its address.
5. A saving is never overstated.
6. A longer trace takes no more memory, unless it has a larger live heap or more sites.
7. A trace that's damaged or contradicts itself is refused by line number, and gets no report.
