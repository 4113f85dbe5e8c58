"""Runs the built program, for the scripts beside this file."""
import os
import subprocess


def run(pieces, *options):
    """Returns the report for a trace, and the program's peak memory in megabytes."""
    child = subprocess.Popen(
        [os.environ["PROGRAM"], *options], stdin=subprocess.PIPE, stdout=subprocess.PIPE, text=True
    )
    child.stdin.writelines(pieces)
    child.stdin.close()
    report = child.stdout.read()
    _, status, usage = os.wait4(child.pid, 0)
    assert status == 0, f"the program ended with status {status}"
    return report, usage.ru_maxrss / 1024


def expect(report, *findings):
    for finding in findings:
        assert finding in report, f"expected {finding!r} in:\n{report}"
