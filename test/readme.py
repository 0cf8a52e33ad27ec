#!/usr/bin/env python3
"""Checks that README.md's examples print just what it shows, with $PROGRAM as tmp/main."""

import os
import re
import shutil
import subprocess
from pathlib import Path

TOP = Path(__file__).resolve().parent.parent
readme = (TOP / "README.md").read_text(encoding="utf-8")
assert (TOP / "examples/morning.json").read_text(encoding="utf-8") in readme

shutil.copytree(TOP / "examples", "examples")
os.mkdir("tmp")
os.symlink(os.environ["PROGRAM"], "tmp/main")

session = "".join(re.findall(r"```console\n(.*?)```", readme, re.DOTALL))
steps = re.split(r"^\$ ", session, flags=re.MULTILINE)[1:]
assert steps
for step in steps:
    command, shown = step.split("\n", 1)
    printed = subprocess.check_output(command, shell=True, encoding="utf-8", timeout=60)
    assert printed == shown, f"{command}\n{printed}"
