#!/usr/bin/env python3
"""Checks the time and memory for a block that holds many copies, or one that's read in parts."""
import sys

sys.dont_write_bytecode = True
from driver import expect, expect_memory, run, run_checks

TABLE, OUT, STACK = 1 << 32, 2 << 32, 3 << 32


def filled(doublings):
    """A frame that has been read is cleared to one color, by copies that double in size."""
    size = 4 << doublings
    yield f"alloc 0 {size} frame\nread 0 {size}\nalloc {1 << 40} 8 color\nwrite {1 << 40} 8\n"
    yield f"copy 0 {1 << 40} 4\n"
    yield from (f"copy {4 << n} 0 {4 << n}\n" for n in range(doublings))
    yield f"read {size - 4} 3\n"


def striped(rows):
    """The same, but a short row is filled by pixels, and then copied to each of the others."""
    yield f"alloc 0 {1 << 26} frame\nread 0 {1 << 26}\nalloc {1 << 40} 8 color\nwrite {1 << 40} 8\n"
    yield from (f"copy {4 * n} {1 << 40} 4\n" for n in range(1000))
    yield from (f"copy {4000 * n} 0 4000\n" for n in range(1, rows))


def drained(items, rounds):
    """A table of unread copies is copied and read, but for its last item, which is copied back."""
    last = 8 * (items - 1)
    yield f"alloc 0 {8 * items} table\nalloc {1 << 32} {8 * items} view\nalloc {1 << 33} 8 item\n"
    yield from (f"copy {8 * n} {1 << 33} 8\n" for n in range(items))
    for _ in range(rounds):
        yield f"copy {1 << 32} 0 {8 * items}\nread {1 << 32} {last}\n"
        yield f"copy {last} {(1 << 32) + last} 8\n"


def dwindled(items, blocks, verb):
    """Each block gets a table of unread copies, and all but two are then read or overwritten."""
    yield f"alloc 0 {8 * items} table\nread 0 {8 * items}\nalloc {1 << 20} 16 item\n"
    yield from (f"copy {8 * n} {1 << 20} 8\n" for n in range(items))
    for n in range(blocks):
        at = (n + 1) << 21
        yield f"alloc {at} {8 * items} view\ncopy {at} 0 {8 * items}\n"
        yield f"{verb} {at} {8 * items - 16}\n"


def sent(items, rounds, sending):
    """A table is filled item by item, and is then sent many times."""
    yield f"alloc 0 16 item\nwrite 0 16\nalloc {TABLE} {16 * items} table\n"
    yield from (f"copy {TABLE + 16 * n} 0 16\n" for n in range(items))
    yield f"alloc {OUT} {16 * items} out\nread {OUT} {16 * items}\n"
    yield from [sending] * rounds


def logged(items):
    """Each item is copied to a log and freed, and is then copied on from the log and read."""
    yield f"alloc {TABLE} {16 * items} log\nalloc {OUT} 16 out\n"
    for at in range(TABLE, TABLE + 16 * items, 16):
        yield f"alloc 0 16 item\nwrite 0 16\ncopy {at} 0 16\nfree 0\n"
        yield f"copy {OUT} {at} 16\nread {OUT} 16\n"


def keyed(records, backups, hops=1, order=1):
    """A table is filled by one copy, each record's key is read, and the table is backed up."""
    size = 16 * records
    yield f"alloc 0 {size} input\nwrite 0 {size}\n"
    for hop in range(1, hops + 1):
        yield f"alloc {hop << 32} {size} table\ncopy {hop << 32} {hop - 1 << 32} {size}\n"
    yield from (f"read {(hops << 32) + 16 * (n * order % records)} 8\n" for n in range(records))
    yield f"alloc {1 << 40} {size} backup\n"
    yield from [f"copy {1 << 40} {hops << 32} {size}\n"] * backups


def check_copying_copies_does_not_multiply_them():
    result = run(filled(24))
    expect(result, "color  unread bytes: 3..8\n")
    expect_memory(result, under=10)

    short, long = run(striped(4000)), run(striped(16_000))
    expect(long, "color  unread bytes: 4..8\n")
    expect_memory(long, under=10, beyond=short)


def check_a_copy_takes_no_more_for_those_that_were_beside_it():
    # README.md allows 200 bytes for each copy in the budget, which comes to 50 MB.
    for items in [3, 20, 100, 300]:
        result = run(drained(items, 100_000))
        expect(result, f"view   unread bytes: {8 * items - 8}..{8 * items}\n")
        expect_memory(result, under=50)

    for verb in ["read", "write"]:
        narrow, wide = run(dwindled(3, 20_000, verb)), run(dwindled(300, 20_000, verb))
        expect_memory(wide, under=10, beyond=narrow)


def check_copies_that_were_read_through_another_take_little_time():
    for sending in [
        f"copy {OUT} {TABLE} {1 << 20}\nread {OUT} {1 << 20}\n",
        f"copy {STACK} {TABLE} {1 << 20}\n",
    ]:
        expect(run(sent(65_536, 20_000, sending)), "\n\nNo savings found.\n")


def check_copies_that_were_read_through_another_take_little_memory():
    result = run(logged(4_000_000))
    expect(result, "\n\nNo savings found.\n")
    expect_memory(result, under=20)


def check_a_copy_that_is_read_field_by_field_stays_cheap():
    for records, backups, hops, order in [
        (4_000_000, 0, 1, 1),
        (4_000_000, 0, 3, 7919),
        (65_536, 20_000, 1, 1),
        (65_536, 20_000, 40, 7919),
    ]:
        result = run(keyed(records, backups, hops, order))
        expect(result, f" unread fields: +8..16 of each 16-byte record in 0..{16 * records}\n")
        assert hops > 16 or "too many" not in result.report, result.report
        expect_memory(result, under=50)


run_checks(globals())
