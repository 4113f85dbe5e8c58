"""Runs the built program, for the scripts beside this file."""
import os
import re
import subprocess


def keep_to_one_core():
    os.sched_setaffinity(0, [min(os.sched_getaffinity(0))])


def run(pieces, *options, code=0, one_core=False):
    """Returns the report for a trace, and the program's peak memory in megabytes.

    The time has to be in proportion to the trace. This allows several times the usual.
    """
    child = subprocess.Popen(
        [os.environ["PROGRAM"], *options],
        stdin=subprocess.PIPE,
        stdout=subprocess.PIPE,
        text=True,
        preexec_fn=keep_to_one_core if one_core else None,
    )
    child.stdin.writelines(pieces)
    child.stdin.close()
    report = child.stdout.read()
    _, status, usage = os.wait4(child.pid, 0)
    assert os.waitstatus_to_exitcode(status) == code, f"the program ended with status {status}"
    events = int(re.search(r"([\d,]+) event", report)[1].replace(",", ""))
    seconds = usage.ru_utime + usage.ru_stime
    assert seconds < 15 + events * 15e-6, f"{events:,} events took {seconds:.0f} s"
    return report, usage.ru_maxrss / 1024


def expect(report, *findings):
    for finding in findings:
        assert finding in report, f"expected {finding!r} in:\n{report}"
