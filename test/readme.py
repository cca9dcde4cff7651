#!/usr/bin/env python3
"""Checks that README.md's commands print what it shows, and that its JSON is the examples'."""
import os
import re
import shlex
import subprocess
from pathlib import Path

TOP = Path(__file__).parent.parent
program = shlex.quote(os.path.abspath(os.environ["PROGRAM"]))
readme = (TOP / "README.md").read_text()

examples = re.findall(r"```console\n\$ (.*?)\n(.*?)```", readme, re.DOTALL)
assert examples, "README.md shows no commands"
for command, shown in examples:
    line = command.replace("tmp/nickel-invoice", program)
    ran = subprocess.run(line, shell=True, cwd=TOP, capture_output=True, text=True)
    assert (ran.stdout, ran.stderr) == (shown, ""), (command, ran.stdout, ran.stderr)

papers = re.findall(r"\((examples/\S+)\):\n\n```json\n(.*?)```", readme, re.DOTALL)
assert len(papers) == readme.count("```json") > 0, "each JSON block has to follow its file's link"
for path, shown in papers:
    assert shown == (TOP / path).read_text(), path
