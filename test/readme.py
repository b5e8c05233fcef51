#!/usr/bin/env python3
# Runs the commands that README.md shows after a `$`, in order. Each has to succeed, and print just
# what's shown under it, with no warning.
import os
import re
import subprocess
import textwrap

project = os.path.abspath(os.path.join(os.path.dirname(__file__), ".."))
os.mkdir("tmp")
os.symlink(os.environ["PROGRAM"], "tmp/zoning")
os.symlink(os.path.join(project, "examples"), "examples")

with open(os.path.join(project, "README.md")) as file:
    steps = re.findall(r"^    \$ (.*)\n((?:\n*    (?!\$).*\n)*)", file.read(), re.M)

for command, shown in steps:
    run = subprocess.run(command, shell=True, capture_output=True, text=True)
    assert (run.returncode, run.stdout, run.stderr) == (0, textwrap.dedent(shown), ""), run

with open("tmp/town.txt") as file:
    assert file.read().endswith("  closed: heard\n")
