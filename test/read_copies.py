#!/usr/bin/env python3
"""Checks that copies cost little time and memory once they've been read, by whatever route."""
import sys

sys.dont_write_bytecode = True
from driver import expect, run

TABLE, OUT, STACK = 1 << 32, 2 << 32, 3 << 32
_, least_memory = run([])


def sent(items, rounds, sending):
    """A table is filled item by item, and is then sent many times."""
    yield f"alloc 0 16 item\nwrite 0 16\nalloc {TABLE} {16 * items} table\n"
    yield from (f"copy {TABLE + 16 * n} 0 16\n" for n in range(items))
    yield f"alloc {OUT} {16 * items} out\nread {OUT} {16 * items}\n"
    yield from [sending] * rounds


for sending in [
    f"copy {OUT} {TABLE} {1 << 20}\nread {OUT} {1 << 20}\n",
    f"copy {STACK} {TABLE} {1 << 20}\n",
]:
    report, _ = run(sent(65_536, 20_000, sending))
    expect(report, "\n\nNo savings found.\n")


def logged(items):
    """Each item is copied to a log and freed, and is then copied on from the log and read."""
    yield f"alloc {TABLE} {16 * items} log\nalloc {OUT} 16 out\n"
    for at in range(TABLE, TABLE + 16 * items, 16):
        yield f"alloc 0 16 item\nwrite 0 16\ncopy {at} 0 16\nfree 0\n"
        yield f"copy {OUT} {at} 16\nread {OUT} 16\n"


report, memory = run(logged(4_000_000))
expect(report, "\n\nNo savings found.\n")
assert memory < least_memory + 20, f"a 64 MB log took {memory:.0f} MB"
