#!/usr/bin/env python3
"""Checks that each command in README.md prints what's shown below it."""
import os
import re
import shlex
import subprocess
from pathlib import Path

project = Path(__file__).resolve().parent.parent
readme = (project / "README.md").read_text()
examples = re.findall(r"^```console\n\$ tmp/unread (.*?)\n(.*?)^```", readme, re.M | re.S)
assert 0 < len(examples) == readme.count("```console"), "an example isn't in the usual form"

for arguments, shown in examples:
    command = [os.environ["PROGRAM"], *shlex.split(arguments)]
    result = subprocess.run(command, cwd=project, capture_output=True, text=True)
    printed = result.stdout + result.stderr
    assert printed == shown, f"unread {arguments} printed:\n{printed}"
    assert result.returncode == (4 if "first miss" in shown else 0)
