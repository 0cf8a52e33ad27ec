#!/usr/bin/env python3
"""Checks that the built program, $PROGRAM, puts a plan back on a real disk if its cards are lost."""

import json
import os
import subprocess
from pathlib import Path

DAY = json.dumps({
    "hours": ["09:00-17:00"],
    "slot_minutes": 20,
    "specialists": [{"name": "Li"}],
    "buyers": [{"name": "Bo", "wants": ["Li"]}],
})


def save(plan, output):
    with open(output, "w") as cards:
        return subprocess.run(
            [os.environ["PROGRAM"], "--save", plan],
            input=DAY, stdout=cards, stderr=subprocess.PIPE, encoding="utf-8", timeout=60,
        )


# A first save through a link.
os.mkdir("shared")
os.symlink("shared/plan.json", "plan.json")
assert save("plan.json", "/dev/full").returncode == 3
assert Path("plan.json").is_symlink() and os.listdir("shared") == []
