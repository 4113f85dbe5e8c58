#!/usr/bin/env python3
"""Checks that memory doesn't depend on how many traces there are, or on how long a tried one is."""
import sys
from itertools import product

sys.dont_write_bytecode = True
from driver import expect, run


def save(name, pieces):
    with open(name, "w") as file:
        file.writelines(pieces)


def left_live(blocks):
    """Nothing is freed, and each block has an unread copy of the one before it."""
    yield "alloc 0 64 node\nwrite 0 24\n"
    for n in range(1, blocks):
        yield f"alloc {64 * n} 64 node\ncopy {64 * n} {64 * n - 64} 24\n"


# On one core, the peak is the same each time. On several, it varies by 10 MB from one try to the
# next, however many traces there are, so it needs more room.
save("heap", left_live(50_000))
for budget, (one_core, growth) in product(["250000", "0"], [(True, 10), (False, 30)]):
    options = ["--try", "node=24", "--copy-budget", budget]
    _, few_memory = run([], *["heap"] * 2, *options, one_core=one_core)
    report, many_memory = run([], *["heap"] * 100, *options, one_core=one_core)
    expect(
        report,
        "100 traces, 10,000,000 events, 5,000,000 blocks, 1 site\n",
        "node at 24: fits 5,000,000 of 5,000,000\n",
        "Heap peak: 3,200,000 now, 1,200,000 with these sizes\n",
    )
    assert many_memory < few_memory + growth, f"{few_memory:.0f} MB grew to {many_memory:.0f} MB"

_, least_memory = run([])
save("t", ["alloc 0 64 a\nread 0 8\n"])
report, memory = run([], *["t"] * 20_000)
expect(report, "20,000 traces, ", "56  1,120,000  a     unused tail: shrink from 64 bytes to 8\n")
assert memory < least_memory + 10, f"20,000 traces took {memory:.0f} MB"


def needs(blocks):
    """Every block needs one more byte than the last."""
    for n in range(blocks):
        yield f"alloc 0 {1 << 22} recv\nwrite 0 {n + 1}\nfree 0\n"


report, memory = run(needs(2_000_000), "--try", "recv=500000", code=4)
expect(
    report,
    "recv at 500,000: fits 500,000 of 2,000,000; first miss at line 1500002\n"
    "  524,288 fits 524,288\n  1,048,576 fits 1,048,576\n  2,000,000 fits all\n",
)
assert memory < least_memory + 10, f"2 million different needs took {memory:.0f} MB"

# README.md allows a site's profile twice: for the run that's being read, and for those before it.
save("table", ["alloc 0 64000000 table\n"])
with open("table", "a") as table:
    table.writelines(f"write {at} 12\nread {at} 8\n" for at in range(0, 64_000_000, 64))
report, memory = run([], *["table"] * 5)
expect(report, "table  unread fields: +8..12 of each 64-byte record in 0..64000000\n")
assert memory < least_memory + 2 * 27, f"five runs on a 64 MB table took {memory:.0f} MB"
