#!/usr/bin/env python3
"""Runs each command that README.md shows after a $, and compares what it prints with the page."""
import os
import pathlib
import re
import shutil
import subprocess
import textwrap

project = pathlib.Path(__file__).resolve().parent.parent
shutil.copytree(project / "example", "example")
os.mkdir("tmp")

# A command's output is the rest of its indented block.
examples = re.findall(r"^    \$ tmp/stands (.*)\n((?:    .*\n|\n)*)", (project / "README.md").read_text(), re.MULTILINE)
assert [arguments.split()[0] for arguments, _ in examples] == ["plan", "replan"]
for arguments, shown in examples:
    run = subprocess.run([os.environ["PROGRAM"], *arguments.split()], capture_output=True, text=True)
    assert run.stdout == textwrap.dedent(shown).rstrip() + "\n", run.stdout + run.stderr
