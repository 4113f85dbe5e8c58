#!/usr/bin/env python3
"""Checks that memory doesn't depend on how long a trace or a line is, or on how many there are."""
import sys
from itertools import product

sys.dont_write_bytecode = True
from driver import expect, expect_flat_memory, expect_memory, run, run_checks, save


def churn(rounds):
    """Every block has a new address, and one of a million sizes."""
    for n in range(rounds):
        at, size = (n + 1) << 21, 200 + n * 7919 % 1_000_000
        yield f"alloc {at} {size} buffer\nwrite {at} 100\nread {at} 60\nfree {at}\n"


def resized(rounds):
    """One large block keeps moving and changing its size, among events that meet no block."""
    yield "alloc 0 5000 vector\nwrite 0 8\n"
    for n in range(rounds):
        old, new = n << 21, (n + 1) << 21
        yield f"realloc {old} {new} {5000 + n * 7919 % 1_000_000}\nfree {old}\nread {old} 8\n"


def cleared(rounds):
    """A reply buffer is cleared before each use, which also drops the copy that was in it."""
    yield "alloc 0 512 text\nwrite 0 512\nalloc 4096 4096 reply\n"
    yield from ("zero 4096 4096\ncopy 4096 0 512\nread 4096 100\n" for _ in range(rounds))


def needs(blocks):
    """Every block needs one more byte than the last."""
    for n in range(blocks):
        yield f"alloc 0 {1 << 22} recv\nwrite 0 {n + 1}\nfree 0\n"


def long_line(start, filler, end):
    """One line of 100 MB, in a trace that's otherwise short."""
    yield f"alloc 16 8 a\n{start}"
    yield from [filler * (1_000_000 // len(filler))] * 100
    yield f"{end}\nread 16 2\n"


def left_live(blocks):
    """Nothing is freed, and each block has an unread copy of the one before it."""
    yield "alloc 0 64 node\nwrite 0 24\n"
    for n in range(1, blocks):
        yield f"alloc {64 * n} 64 node\ncopy {64 * n} {64 * n - 64} 24\n"


def check_memory_is_flat_as_blocks_come_and_go():
    expect_flat_memory(churn, "bytes to 100\n", "buffer  unread bytes: 60..100\n")
    expect_flat_memory(resized, "bytes to 8\n")
    expect_flat_memory(
        cleared, "shrink from 4,096 bytes to 512\n", "reply  unread bytes: 100..512\n"
    )


def check_a_tried_size_keeps_nothing_for_each_need():
    result = run(needs(2_000_000), "--try", "recv=500000", code=4)
    expect(
        result,
        "recv at 500,000: fits 500,000 of 2,000,000; first miss at line 1500002\n"
        "  524,288 fits 524,288\n  1,048,576 fits 1,048,576\n  2,000,000 fits all\n",
    )
    expect_memory(result, under=10)


def check_a_long_line_takes_no_memory():
    for start, filler, end in [
        ("# ", "comment ", ""),
        ("", " ", ""),
        ("write 16", "\t", "2"),
        ("write 0x", "0", "10 2"),
        ("write 16 2", " ", ""),
        ("alloc 32 0", " ", "b"),
    ]:
        result = run(long_line(start, filler, end))
        expect(result, "shrink from 8 bytes to 2\n")
        expect_memory(result, under=10)


def check_memory_is_flat_over_large_traces():
    # On one core, the peak is the same each time. On several, it varies by 10 MB from one try to
    # the next, however many traces there are, so it needs more room.
    save("heap", left_live(50_000))
    for budget, (one_core, growth) in product(["250000", "0"], [(True, 10), (False, 30)]):
        options = ["--try", "node=24", "--copy-budget", budget]
        few = run([], *["heap"] * 2, *options, one_core=one_core)
        many = run([], *["heap"] * 100, *options, one_core=one_core)
        expect(
            many,
            "100 traces, 10,000,000 events, 5,000,000 blocks, 1 site\n",
            "node at 24: fits 5,000,000 of 5,000,000\n",
            "Heap peak: 3,200,000 now, 1,200,000 with these sizes\n",
        )
        expect_memory(many, under=growth, beyond=few)


def check_memory_is_flat_over_many_small_traces():
    save("t", ["alloc 0 64 a\nread 0 8\n"])
    result = run([], *["t"] * 20_000)
    expect(
        result, "20,000 traces, ", "56  1,120,000  a     unused tail: shrink from 64 bytes to 8\n"
    )
    expect_memory(result, under=10)


run_checks(globals())
