#!/usr/bin/env python3
"""Checks the time and memory for bytes that pass through a long chain of copies."""
import random
import sys

sys.dont_write_bytecode = True
from driver import expect, expect_flat_memory, run, run_checks


def chain(rounds):
    """One value is handed from block to block, and only a part of the last copy is read."""
    yield "alloc 4096 64 first\nwrite 4096 64\n"
    for n in range(1, rounds + 1):
        old, new = n << 12, (n + 1) << 12
        yield f"alloc {new} 64 next\ncopy {new} {old} 64\nfree {old}\n"
    yield f"read {new + 8} 8\n"


def in_place(rounds):
    """A block is copied onto itself."""
    yield "alloc 4096 64 same\nwrite 4096 64\n"
    yield from ("copy 4096 4096 64\n" for _ in range(rounds))
    yield "read 4104 8\n"


def queue(rounds, records, reads_each_key):
    """The records are moved down by one. The first one's key is read each time, or at the end."""
    size, read = 24 * records, "read 0 8\n"
    move = f"copy 0 24 {size - 24}\nwrite {size - 24} 24\n"
    yield f"alloc 0 {size} queue\nwrite 0 {size}\n"
    yield from (read + move if reads_each_key else move for _ in range(rounds))
    if not reads_each_key:
        yield read


def shifted(records, rounds):
    """Items are copied into a queue that has been read. A summary would call them all read."""
    yield f"alloc 0 {24 * records} queue\nread 0 {24 * records}\nalloc {1 << 32} 24 item\n"
    for _ in range(rounds):
        yield f"read 0 8\ncopy 0 24 {24 * records - 24}\ncopy {24 * records - 24} {1 << 32} 24\n"


def shuffle(rounds):
    """Records are swapped within a block, through a spare one, and their keys are read."""
    rng = random.Random(1)
    yield "alloc 0 24024 sorted\nwrite 0 24024\n"
    for _ in range(rounds // 3):
        a, b = 24 * rng.randrange(1000), 24 * rng.randrange(1000)
        yield f"read {a} 8\ncopy 24000 {a} 24\ncopy {a} {b} 24\ncopy {b} 24000 24\n"


def ragged(rounds):
    """Pieces of any length are copied within a block, so that earlier copies are cut up."""
    rng = random.Random(1)
    yield "alloc 0 20000 text\nwrite 0 20000\n"
    for _ in range(rounds):
        yield f"copy {rng.randrange(19000)} {rng.randrange(19000)} {rng.randrange(200)}\n"


def appended(items):
    """An array is copied to a larger block for each item, and is then read item by item."""
    yield "alloc 0 0 array\n"
    for n in range(items):
        old, new = n % 2 << 32, (n + 1) % 2 << 32
        yield f"alloc {new} {16 * n + 16} array\ncopy {new} {old} {16 * n}\nfree {old}\n"
        yield f"write {new + 16 * n} 16\n"
    for n in range(1, items):
        yield f"read {new + 16 * n} 16\n"


def swapped(rounds):
    """Two buffers are copied back and forth, and then most of one is read backward."""
    yield f"alloc 0 {8 * rounds} front\nalloc {1 << 32} {8 * rounds} back\nwrite 0 {8 * rounds}\n"
    yield from [f"copy {1 << 32} 0 {8 * rounds}\ncopy 0 {1 << 32} {8 * rounds}\n"] * rounds
    yield from (f"read {8 * n} 8\n" for n in range(rounds - 1, 0, -1))


def inserted(records):
    """Each record is put in its place in a sorted array, after a binary search of the keys."""
    rng = random.Random(1)
    yield f"alloc 0 {24 * records} sorted\n"
    for count in range(records):
        low, high = 0, count
        while low < high:
            middle = (low + high) // 2
            yield f"read {24 * middle} 8\n"
            low, high = rng.choice([(low, middle), (middle + 1, high)])
        yield f"copy {24 * low + 24} {24 * low} {24 * (count - low)}\nwrite {24 * low} 24\n"


def check_memory_is_flat_along_a_chain_of_blocks():
    expect_flat_memory(
        chain, "first  unread bytes: 0..8, 16..64\n", "next   unread bytes: 0..8, 16..64\n"
    )


def check_memory_is_flat_for_copies_within_a_block():
    expect_flat_memory(in_place, "same  unread bytes: 0..8, 16..64\n")
    expect_flat_memory(
        lambda rounds: queue(rounds, records=100, reads_each_key=False),
        "queue  unread fields: +8..24 of each 24-byte record in 0..2400\n",
    )
    expect_flat_memory(
        shuffle, "sorted  unread fields: +8..24 of each 24-byte record in 0..24024\n"
    )
    expect_flat_memory(ragged, "text  write-only blocks: 1 of 1\n")


def check_many_reads_through_long_chains_take_little_time():
    for trace, finding in [
        (appended(40_000), "array  unread bytes: 0..16\n"),
        (
            queue(300_000, records=1000, reads_each_key=True),
            "queue  unread fields: +8..24 of each 24-byte record in 0..24000\n",
        ),
        (swapped(30_000), "back   unread bytes: 0..8\n"),
        (inserted(80_000), "sorted  unread fields: +8..24 of each 24-byte record in 0..1920000\n"),
        (shifted(50, 200_000), "item  unread bytes: 8..24\n"),
    ]:
        expect(run(trace), finding)


run_checks(globals())
