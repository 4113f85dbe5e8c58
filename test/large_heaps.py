#!/usr/bin/env python3
"""Checks the answers for many blocks and for huge ones, and the memory that their profiles take."""
import sys

sys.dont_write_bytecode = True
from driver import expect, expect_memory, run, run_checks, save

LARGEST_SIZE = 1 << 56

# README.md allows a profile 3.5 bits for each byte, which is this many megabytes for 64 MB.
PROFILE = 27


def large_heap(blocks):
    """All the blocks are live at once, and are visited out of order."""
    for n in range(blocks):
        yield f"alloc {4096 + 48 * n} 40 node\n"
    for n in range(blocks):
        yield f"read {4096 + 48 * (n * 7919 % blocks)} 24\n"


def table(offsets):
    """The 16-byte records at these offsets have three uses each, in a block of 64 MB."""
    yield f"alloc 0 64000000 table\nalloc {1 << 40} 6 item\n"
    for at in offsets:
        yield f"write {at} 12\nread {at} 8\ncopy {1 << 40} {at + 8} 6\n"


def cleared_table():
    """The whole table is cleared, and the first half of its records are read."""
    yield "alloc 0 64000000 table\nzero 0 64000000\n"
    yield from (f"read {at} 8\n" for at in range(0, 32_000_000, 16))


def summarized_table():
    """The records are moved along by one, until the copies are too many to follow."""
    yield "alloc 0 64000000 table\n"
    for at in range(0, 64_000_000, 16):
        yield f"write {at} 12\nread {at} 8\n"
    yield from ["copy 0 16 63999984\n"] * 100


def sparse_table():
    """Only the start of each 64-byte record is used."""
    yield "alloc 0 64000000 table\n"
    yield from (f"write {at} 12\nread {at} 8\n" for at in range(0, 64_000_000, 64))


def check_a_million_live_blocks():
    result = run(large_heap(1_000_000))
    expect(result, "16,000,000  16,000,000  node  unused tail: shrink from 40 bytes to 24\n")


def check_the_largest_block_can_be_copied():
    size = LARGEST_SIZE
    result = run([
        f"alloc 0 {size} from\nalloc {size} {size} to\n",
        f"write 0 {size}\ncopy {size} 0 {size}\nread {2 * size - 8} 8\n",
    ])
    expect(result, f"from  unread bytes: 0..{size - 8}\n", f"to    unread bytes: 0..{size - 8}\n")


def check_the_largest_block_can_be_cleared():
    size = LARGEST_SIZE
    result = run([f"alloc 0 {size} all\nzero 0 {size}\nread 8 8\n"], "--try", "all=16")
    expect(result, " bytes to 16\n", "all   unread bytes: 0..8\n", "all at 16: fits 1 of 1\n")


def check_a_profile_stays_within_its_bits():
    # The second trace uses only the last two words of each bitmap, so that every bitmap has to grow
    # when it's nearly at its full size.
    for offsets, finding in [
        (
            range(0, 64_000_000, 16),
            "24,000,000  table  unread fields: +8..14 of each 16-byte record in 0..64000000\n",
        ),
        ((at for at in range(0, 64_000_000, 64) if at % 4096 >= 3968), "table  unread fields: "),
    ]:
        result = run(table(offsets), "--profiles")
        expect(result, finding)
        expect_memory(result, under=PROFILE)


def check_a_cleared_profile_stays_within_its_bits():
    result = run(cleared_table())
    expect(
        result,
        "32,000,000  table  unused tail: shrink from 64,000,000 bytes to 32,000,000\n",
        "16,000,000  table  unread fields: +8..16 of each 16-byte record in 0..32000000\n",
    )
    expect_memory(result, under=PROFILE)


def check_a_summary_takes_at_most_another_profile():
    result = run(summarized_table(), "--copy-budget", "0")
    expect(
        result, "32,000,000  table  unread fields: +8..16 of each 16-byte record in 0..64000000\n"
    )
    expect_memory(result, under=2 * PROFILE)


def check_earlier_runs_take_at_most_another_profile():
    save("table", sparse_table())
    result = run([], *["table"] * 5)
    expect(result, "table  unread fields: +8..12 of each 64-byte record in 0..64000000\n")
    expect_memory(result, under=2 * PROFILE)


run_checks(globals())
