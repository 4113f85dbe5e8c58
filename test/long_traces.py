#!/usr/bin/env python3
"""Pipes long and large traces through the built program, and checks its answers and its memory."""
import random
import sys

sys.dont_write_bytecode = True
from driver import expect, run


def churn(rounds):
    """Every block has a new address, and one of a million sizes."""
    for n in range(rounds):
        at, size = (n + 1) << 21, 200 + n * 7919 % 1_000_000
        yield f"alloc {at} {size} buffer\nwrite {at} 100\nread {at} 60\nfree {at}\n"


def chain(rounds):
    """One value is handed from block to block, and only a part of the last copy is read."""
    yield "alloc 4096 64 first\nwrite 4096 64\n"
    for n in range(1, rounds + 1):
        old, new = n << 12, (n + 1) << 12
        yield f"alloc {new} 64 next\ncopy {new} {old} 64\nfree {old}\n"
    yield f"read {new + 8} 8\n"


def queue(rounds):
    """A block's records are moved down by one, and the first is read only at the end."""
    yield "alloc 4096 2400 queue\nwrite 4096 2400\n"
    yield from ("copy 4096 4120 2376\nwrite 6472 24\n" for _ in range(rounds))
    yield "read 4096 8\n"


def in_place(rounds):
    """A block is copied onto itself."""
    yield "alloc 4096 64 same\nwrite 4096 64\n"
    yield from ("copy 4096 4096 64\n" for _ in range(rounds))
    yield "read 4104 8\n"


def shuffle(rounds):
    """Records are swapped within a block, through a spare one, and their keys are read."""
    rng = random.Random(1)
    yield "alloc 0 24024 sorted\nwrite 0 24024\n"
    for _ in range(rounds // 3):
        a, b = 24 * rng.randrange(1000), 24 * rng.randrange(1000)
        yield f"read {a} 8\ncopy 24000 {a} 24\ncopy {a} {b} 24\ncopy {b} 24000 24\n"


def ragged(rounds):
    """Pieces of any length are copied within a block, so that earlier copies are cut up."""
    rng = random.Random(1)
    yield "alloc 0 20000 text\nwrite 0 20000\n"
    for _ in range(rounds):
        yield f"copy {rng.randrange(19000)} {rng.randrange(19000)} {rng.randrange(200)}\n"


def resized(rounds):
    """One large block keeps moving and changing its size, among events that meet no block."""
    yield "alloc 0 5000 vector\nwrite 0 8\n"
    for n in range(rounds):
        old, new = n << 21, (n + 1) << 21
        yield f"realloc {old} {new} {5000 + n * 7919 % 1_000_000}\nfree {old}\nread {old} 8\n"


def cleared(rounds):
    """A reply buffer is cleared before each use, which also drops the copy that was in it."""
    yield "alloc 0 512 text\nwrite 0 512\nalloc 4096 4096 reply\n"
    yield from ("zero 4096 4096\ncopy 4096 0 512\nread 4096 100\n" for _ in range(rounds))


for trace, findings in [
    (churn, ["bytes to 100\n", "buffer  unread bytes: 60..100\n"]),
    (chain, ["first  unread bytes: 0..8, 16..64\n", "next   unread bytes: 0..8, 16..64\n"]),
    (queue, ["queue  unread fields: +8..24 of each 24-byte record in 0..2400\n"]),
    (in_place, ["same  unread bytes: 0..8, 16..64\n"]),
    (shuffle, ["sorted  unread fields: +8..24 of each 24-byte record in 0..24024\n"]),
    (ragged, ["text  write-only blocks: 1 of 1\n"]),
    (resized, ["bytes to 8\n"]),
    (cleared, ["shrink from 4,096 bytes to 512\n", "reply  unread bytes: 100..512\n"]),
]:
    short_report, short_memory = run(trace(300_000))
    long_report, long_memory = run(trace(2_400_000))
    expect(short_report, *findings)
    expect(long_report, *findings)
    assert long_memory < short_memory + 10, (
        f"{trace.__name__}: {short_memory:.0f} MB grew to {long_memory:.0f} MB"
    )


def large_heap(blocks):
    """All the blocks are live at once, and are visited out of order."""
    for n in range(blocks):
        yield f"alloc {4096 + 48 * n} 40 node\n"
    for n in range(blocks):
        yield f"read {4096 + 48 * (n * 7919 % blocks)} 24\n"


report, _ = run(large_heap(1_000_000))
expect(report, "16,000,000  16,000,000  node  unused tail: shrink from 40 bytes to 24\n")

largest = 1 << 56
report, _ = run([
    f"alloc 0 {largest} from\nalloc {largest} {largest} to\n",
    f"write 0 {largest}\ncopy {largest} 0 {largest}\nread {2 * largest - 8} 8\n",
])
expect(report, f"from  unread bytes: 0..{largest - 8}\n", f"to    unread bytes: 0..{largest - 8}\n")

report, _ = run([f"alloc 0 {largest} all\nzero 0 {largest}\nread 8 8\n"], "--try", "all=16")
expect(report, " bytes to 16\n", "all   unread bytes: 0..8\n", "all at 16: fits 1 of 1\n")


def long_line(start, filler, end):
    """One line of 100 MB, in a trace that's otherwise short."""
    yield f"alloc 16 8 a\n{start}"
    yield from [filler * (1_000_000 // len(filler))] * 100
    yield f"{end}\nread 16 2\n"


_, least_memory = run([])
for start, filler, end in [
    ("# ", "comment ", ""),
    ("", " ", ""),
    ("write 16", "\t", "2"),
    ("write 0x", "0", "10 2"),
    ("write 16 2", " ", ""),
    ("alloc 32 0", " ", "b"),
]:
    report, memory = run(long_line(start, filler, end))
    expect(report, "shrink from 8 bytes to 2\n")
    assert memory < least_memory + 10, f"a long line of {start + filler!r} took {memory:.0f} MB"


def table(offsets):
    """The 16-byte records at these offsets have three uses each, in a block of 64 MB."""
    yield f"alloc 0 64000000 table\nalloc {1 << 40} 6 item\n"
    for at in offsets:
        yield f"write {at} 12\nread {at} 8\ncopy {1 << 40} {at + 8} 6\n"


# README.md allows 3.5 bits for each byte, which is 27 MB here. The second trace uses only the last
# two words of each bitmap, so that every bitmap has to grow when it's nearly at its full size.
for offsets, finding in [
    (
        range(0, 64_000_000, 16),
        "24,000,000  table  unread fields: +8..14 of each 16-byte record in 0..64000000\n",
    ),
    ((at for at in range(0, 64_000_000, 64) if at % 4096 >= 3968), "table  unread fields: "),
]:
    report, memory = run(table(offsets), "--profiles")
    expect(report, finding)
    assert memory < least_memory + 27, f"a 64 MB table took {memory:.0f} MB"


def cleared_table():
    """The whole table is cleared, and the first half of its records are read."""
    yield "alloc 0 64000000 table\nzero 0 64000000\n"
    yield from (f"read {at} 8\n" for at in range(0, 32_000_000, 16))


report, memory = run(cleared_table())
expect(
    report,
    "32,000,000  table  unused tail: shrink from 64,000,000 bytes to 32,000,000\n",
    "16,000,000  table  unread fields: +8..16 of each 16-byte record in 0..32000000\n",
)
assert memory < least_memory + 27, f"a cleared 64 MB table took {memory:.0f} MB"


def summarized_table():
    """The records are moved along by one, until the copies are too many to follow."""
    yield "alloc 0 64000000 table\n"
    for at in range(0, 64_000_000, 16):
        yield f"write {at} 12\nread {at} 8\n"
    yield from ["copy 0 16 63999984\n"] * 100


# A summary is allowed as much again.
report, memory = run(summarized_table(), "--copy-budget", "0")
expect(report, "32,000,000  table  unread fields: +8..16 of each 16-byte record in 0..64000000\n")
assert memory < least_memory + 2 * 27, f"a 64 MB table and its summary took {memory:.0f} MB"
