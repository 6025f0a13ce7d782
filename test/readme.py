#!/usr/bin/env python3
"""Runs README.md's example with the built program, $PROGRAM, and compares what it prints. A last
line of "..." stands for the rest of the output."""
import os
import re
import subprocess
import textwrap
from pathlib import Path

PROJECT = Path(__file__).resolve().parent.parent
Path("examples").symlink_to(PROJECT / "examples")

readme = (PROJECT / "README.md").read_text()
steps = re.findall(r"^    \$ \./bingo (.*)\n((?:    .*\n|\n)*)", readme, re.MULTILINE)
assert [arguments.split()[0] for arguments, _ in steps] == ["plan", "call", "correct", "check", "award"]

for arguments, block in steps:
    command = [os.environ["PROGRAM"], *arguments.split()]
    printed = subprocess.run(command, capture_output=True, text=True, check=True).stdout
    shown = textwrap.dedent(block).rstrip("\n") + "\n"
    if shown.endswith("\n...\n"):
        shown = shown.removesuffix("...\n")
        printed = printed[: len(shown)]
    assert printed == shown, f"{arguments}:\n{printed}"
