#!/usr/bin/env python3
"""Runs each command that README.md shows after a $, and checks that it prints the lines below it."""
import os
import re
import shutil
import subprocess
from pathlib import Path

project = Path(__file__).resolve().parent.parent
shutil.copytree(project / "example", "example")
os.mkdir("tmp")
os.symlink(os.environ["PROGRAM"], "tmp/main")

# A command goes on after a backslash, and its output ends at the next command or the block's end.
shown = re.compile(r"^    \$ ((?:.*\\\n)*.*)\n((?:    (?!\$ ).*\n)*)", re.MULTILINE)
examples = shown.findall((project / "README.md").read_text(encoding="utf-8"))
assert any(command.startswith("tmp/main ") for command, _ in examples), "the examples were found"

for command, output in examples:
    if command == "stet build":
        continue
    printed = subprocess.run(command, shell=True, check=True, stdout=subprocess.PIPE, text=True).stdout
    expected = re.sub(r"^    ", "", output, flags=re.MULTILINE)
    assert printed == expected, f"{command}\nprinted\n{printed}but README.md shows\n{expected}"
