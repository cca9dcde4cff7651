#!/usr/bin/env python3
"""Runs each command that README.md shows after a "$", and compares what it prints."""
import os
import re
import shlex
import subprocess
from pathlib import Path

TOP = Path(__file__).parent.parent
program = shlex.quote(os.path.abspath(os.environ["PROGRAM"]))

examples = re.findall(r"```console\n\$ (.*?)\n(.*?)```", (TOP / "README.md").read_text(), re.DOTALL)
assert examples, "README.md shows no commands"
for command, shown in examples:
    line = command.replace("tmp/nickel-invoice", program)
    ran = subprocess.run(line, shell=True, cwd=TOP, capture_output=True, text=True)
    assert (ran.stdout, ran.stderr) == (shown, ""), (command, ran.stdout, ran.stderr)
