#!/usr/bin/env python3
"""Checks that short traces, whose copies are costly to follow, take little time and memory."""
import random
import sys

sys.dont_write_bytecode = True
from driver import expect, run


def appended(items):
    """An array is copied to a larger block for each item, and is then read item by item."""
    yield "alloc 0 0 array\n"
    for n in range(items):
        old, new = n % 2 << 32, (n + 1) % 2 << 32
        yield f"alloc {new} {16 * n + 16} array\ncopy {new} {old} {16 * n}\nfree {old}\n"
        yield f"write {new + 16 * n} 16\n"
    for n in range(1, items):
        yield f"read {new + 16 * n} 16\n"


def queue(records, rounds):
    """The first record's key is read, and the others are moved down by one."""
    yield f"alloc 0 {24 * records} queue\nwrite 0 {24 * records}\n"
    for _ in range(rounds):
        yield f"read 0 8\ncopy 0 24 {24 * records - 24}\nwrite {24 * records - 24} 24\n"


def swapped(rounds):
    """Two buffers are copied back and forth, and then most of one is read backward."""
    yield f"alloc 0 {8 * rounds} front\nalloc {1 << 32} {8 * rounds} back\nwrite 0 {8 * rounds}\n"
    yield from [f"copy {1 << 32} 0 {8 * rounds}\ncopy 0 {1 << 32} {8 * rounds}\n"] * rounds
    yield from (f"read {8 * n} 8\n" for n in range(rounds - 1, 0, -1))


def inserted(records):
    """Each record is put in its place in a sorted array, after a binary search of the keys."""
    rng = random.Random(1)
    yield f"alloc 0 {24 * records} sorted\n"
    for count in range(records):
        low, high = 0, count
        while low < high:
            middle = (low + high) // 2
            yield f"read {24 * middle} 8\n"
            low, high = rng.choice([(low, middle), (middle + 1, high)])
        yield f"copy {24 * low + 24} {24 * low} {24 * (count - low)}\nwrite {24 * low} 24\n"


def shifted(records, rounds):
    """Items are copied into a queue that has been read. A summary would call them all read."""
    yield f"alloc 0 {24 * records} queue\nread 0 {24 * records}\nalloc {1 << 32} 24 item\n"
    for _ in range(rounds):
        yield f"read 0 8\ncopy 0 24 {24 * records - 24}\ncopy {24 * records - 24} {1 << 32} 24\n"


for trace, finding in [
    (appended(40_000), "array  unread bytes: 0..16\n"),
    (queue(1000, 300_000), "queue  unread fields: +8..24 of each 24-byte record in 0..24000\n"),
    (swapped(30_000), "back   unread bytes: 0..8\n"),
    (inserted(80_000), "sorted  unread fields: +8..24 of each 24-byte record in 0..1920000\n"),
    (shifted(50, 200_000), "item  unread bytes: 8..24\n"),
]:
    report, _ = run(trace)
    expect(report, finding)


def filled(doublings):
    """A frame that has been read is cleared to one color, by copies that double in size."""
    size = 4 << doublings
    yield f"alloc 0 {size} frame\nread 0 {size}\nalloc {1 << 40} 8 color\nwrite {1 << 40} 8\n"
    yield f"copy 0 {1 << 40} 4\n"
    yield from (f"copy {4 << n} 0 {4 << n}\n" for n in range(doublings))
    yield f"read {size - 4} 3\n"


_, least_memory = run([])
report, memory = run(filled(24))
expect(report, "color  unread bytes: 3..8\n")
assert memory < least_memory + 10, f"filling a frame took {memory:.0f} MB"


def striped(rows):
    """The same, but a short row is filled by pixels, and then copied to each of the others."""
    yield f"alloc 0 {1 << 26} frame\nread 0 {1 << 26}\nalloc {1 << 40} 8 color\nwrite {1 << 40} 8\n"
    yield from (f"copy {4 * n} {1 << 40} 4\n" for n in range(1000))
    yield from (f"copy {4000 * n} 0 4000\n" for n in range(1, rows))


_, short_memory = run(striped(4000))
report, long_memory = run(striped(16_000))
expect(report, "color  unread bytes: 4..8\n")
assert long_memory < short_memory + 10, f"{short_memory:.0f} MB grew to {long_memory:.0f} MB"


def drained(items, rounds):
    """A table of unread copies is copied and read, but for its last item, which is copied back."""
    last = 8 * (items - 1)
    yield f"alloc 0 {8 * items} table\nalloc {1 << 32} {8 * items} view\nalloc {1 << 33} 8 item\n"
    yield from (f"copy {8 * n} {1 << 33} 8\n" for n in range(items))
    for _ in range(rounds):
        yield f"copy {1 << 32} 0 {8 * items}\nread {1 << 32} {last}\n"
        yield f"copy {last} {(1 << 32) + last} 8\n"


def dwindled(items, blocks, verb):
    """Each block gets a table of unread copies, and all but two are then read or overwritten."""
    yield f"alloc 0 {8 * items} table\nread 0 {8 * items}\nalloc {1 << 20} 16 item\n"
    yield from (f"copy {8 * n} {1 << 20} 8\n" for n in range(items))
    for n in range(blocks):
        at = (n + 1) << 21
        yield f"alloc {at} {8 * items} view\ncopy {at} 0 {8 * items}\n"
        yield f"{verb} {at} {8 * items - 16}\n"


# What a copy takes mustn't depend on how many others were once beside it. README.md allows 200
# bytes for each in the budget, which comes to 50 MB.
for items in [3, 20, 100, 300]:
    report, memory = run(drained(items, 100_000))
    expect(report, f"view   unread bytes: {8 * items - 8}..{8 * items}\n")
    assert memory < least_memory + 50, f"a table of {items} items took {memory:.0f} MB"

for verb in ["read", "write"]:
    _, narrow_memory = run(dwindled(3, 20_000, verb))
    _, wide_memory = run(dwindled(300, 20_000, verb))
    assert wide_memory < narrow_memory + 10, f"{narrow_memory:.0f} MB grew to {wide_memory:.0f} MB"
