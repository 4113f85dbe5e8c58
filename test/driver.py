"""Runs the built program, for the scripts beside this file."""
import os
import re
import subprocess
from collections import namedtuple

# What the program printed, and its peak memory in megabytes.
Result = namedtuple("Result", "report memory")


def keep_to_one_core():
    os.sched_setaffinity(0, [min(os.sched_getaffinity(0))])


def run(pieces, *options, code=0, one_core=False):
    """Pipes a trace through the program, and returns the Result.

    The time has to be in proportion to the trace. This allows several times the usual.
    """
    child = subprocess.Popen(
        [os.environ["PROGRAM"], *options],
        stdin=subprocess.PIPE,
        stdout=subprocess.PIPE,
        text=True,
        preexec_fn=keep_to_one_core if one_core else None,
    )
    child.stdin.writelines(pieces)
    child.stdin.close()
    report = child.stdout.read()
    _, status, usage = os.wait4(child.pid, 0)
    assert os.waitstatus_to_exitcode(status) == code, f"the program ended with status {status}"
    events = int(re.search(r"([\d,]+) event", report)[1].replace(",", ""))
    seconds = usage.ru_utime + usage.ru_stime
    assert seconds < 15 + events * 15e-6, f"{events:,} events took {seconds:.0f} s"
    return Result(report, usage.ru_maxrss / 1024)


def save(name, pieces):
    with open(name, "w") as file:
        file.writelines(pieces)


def expect(result, *findings):
    for finding in findings:
        assert finding in result.report, f"expected {finding!r} in:\n{result.report}"


EMPTY_TRACE = run([])


def expect_memory(result, under, beyond=EMPTY_TRACE):
    """The program took under this many megabytes more than it did for the other result."""
    assert result.memory < beyond.memory + under, (
        f"{beyond.memory:.0f} MB grew by {under} MB or more, to {result.memory:.0f} MB, for:\n"
        f"{result.report}"
    )


def expect_flat_memory(trace, *findings):
    """The trace has the same findings, in about the same memory, when it's eight times as long."""
    short, long = run(trace(300_000)), run(trace(2_400_000))
    expect(short, *findings)
    expect(long, *findings)
    expect_memory(long, under=10, beyond=short)


def run_checks(names):
    """Calls each of a script's functions whose name starts with check_."""
    for name, check in list(names.items()):
        if name.startswith("check_"):
            check()
