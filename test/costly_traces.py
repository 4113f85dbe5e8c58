#!/usr/bin/env python3
"""Checks that short traces, whose copies are costly to follow, take little time and memory."""
import sys
import time

sys.dont_write_bytecode = True
from driver import expect, run


def appended(items):
    """An array is copied to a larger block for each item, and is then read item by item."""
    yield "alloc 0 0 array\n"
    for n in range(items):
        old, new = n % 2 << 32, (n + 1) % 2 << 32
        yield f"alloc {new} {16 * n + 16} array\ncopy {new} {old} {16 * n}\nfree {old}\n"
        yield f"write {new + 16 * n} 16\n"
    for n in range(1, items):
        yield f"read {new + 16 * n} 16\n"


start = time.monotonic()
report, _ = run(appended(40_000))
expect(report, "array  unread bytes: 0..16\n")
assert time.monotonic() - start < 20, f"it took {time.monotonic() - start:.0f} s"
