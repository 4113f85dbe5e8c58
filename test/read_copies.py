#!/usr/bin/env python3
"""Checks that copies cost little time and memory once they've been read, by whatever route."""
import sys

sys.dont_write_bytecode = True
from driver import expect, run

TABLE, OUT, STACK = 1 << 32, 2 << 32, 3 << 32
_, least_memory = run([])


def sent(items, rounds, sending):
    """A table is filled item by item, and is then sent many times."""
    yield f"alloc 0 16 item\nwrite 0 16\nalloc {TABLE} {16 * items} table\n"
    yield from (f"copy {TABLE + 16 * n} 0 16\n" for n in range(items))
    yield f"alloc {OUT} {16 * items} out\nread {OUT} {16 * items}\n"
    yield from [sending] * rounds


for sending in [
    f"copy {OUT} {TABLE} {1 << 20}\nread {OUT} {1 << 20}\n",
    f"copy {STACK} {TABLE} {1 << 20}\n",
]:
    report, _ = run(sent(65_536, 20_000, sending))
    expect(report, "\n\nNo savings found.\n")


def logged(items):
    """Each item is copied to a log and freed, and is then copied on from the log and read."""
    yield f"alloc {TABLE} {16 * items} log\nalloc {OUT} 16 out\n"
    for at in range(TABLE, TABLE + 16 * items, 16):
        yield f"alloc 0 16 item\nwrite 0 16\ncopy {at} 0 16\nfree 0\n"
        yield f"copy {OUT} {at} 16\nread {OUT} 16\n"


report, memory = run(logged(4_000_000))
expect(report, "\n\nNo savings found.\n")
assert memory < least_memory + 20, f"a 64 MB log took {memory:.0f} MB"


def keyed(records, backups, hops=1, order=1):
    """A table is filled by one copy, each record's key is read, and the table is backed up."""
    size = 16 * records
    yield f"alloc 0 {size} input\nwrite 0 {size}\n"
    for hop in range(1, hops + 1):
        yield f"alloc {hop << 32} {size} table\ncopy {hop << 32} {hop - 1 << 32} {size}\n"
    yield from (f"read {(hops << 32) + 16 * (n * order % records)} 8\n" for n in range(records))
    yield f"alloc {1 << 40} {size} backup\n"
    yield from [f"copy {1 << 40} {hops << 32} {size}\n"] * backups


for records, backups, hops, order in [
    (4_000_000, 0, 1, 1),
    (4_000_000, 0, 3, 7919),
    (65_536, 20_000, 1, 1),
    (65_536, 20_000, 40, 7919),
]:
    report, memory = run(keyed(records, backups, hops, order))
    expect(report, f" unread fields: +8..16 of each 16-byte record in 0..{16 * records}\n")
    assert hops > 16 or "too many" not in report, report
    assert memory < least_memory + 50, f"a table of {records:,} records took {memory:.0f} MB"
