#!/usr/bin/env python3
"""Checks that the built program, $PROGRAM, puts a plan back on a real disk if its cards are lost."""

import os
import sys
import tempfile
from pathlib import Path

sys.dont_write_bytecode = True

from program import run

DAY = {
    "hours": ["09:00-17:00"],
    "slot_minutes": 20,
    "specialists": [{"name": "Li"}],
    "buyers": [{"name": "Bo", "wants": ["Li"]}],
}


def save(plan, output):
    with open(output, "w") as cards:
        return run(DAY, "--save", plan, stdout=cards)


# A first save through a link.
os.mkdir("shared")
os.symlink("shared/plan.json", "plan.json")
assert save("plan.json", "/dev/full").returncode == 3
assert Path("plan.json").is_symlink() and os.listdir("shared") == []


def snapshot(top):
    """Where each link leads, and each file's mode and bytes."""
    return {
        path: os.readlink(path) if path.is_symlink()
        else (path.stat().st_mode, path.is_file() and path.read_bytes())
        for path in top.rglob("*")
    }


# Each way of reaching shared/plan.json is the name that's given, and the links by their targets.
ROUTES = [
    ("shared/plan.json", {}),
    ("plan.json", {"plan.json": "shared/plan.json"}),
    ("plan.json", {"plan.json": "./shared/./plan.json"}),
    ("plan.json", {"plan.json": "{top}/shared/plan.json"}),
    ("plan.json", {"plan.json": "shared/today.json", "shared/today.json": "../shared/plan.json"}),
    ("desk/plan.json", {"desk": "shared"}),
    ("desk/today.json", {"desk": "shared", "shared/today.json": "plan.json"}),
    ("shared/plan.json", {"plan.json": "shared/plan.json"}),
]
for name, links in ROUTES:
    for held in [None, "", '{"meetings": []}']:
        top = Path(tempfile.mkdtemp(dir=".")).resolve()
        plan = top / "shared/plan.json"
        plan.parent.mkdir()
        if held is not None:
            plan.write_text(held)
            plan.chmod(0o640)
        for link, target in links.items():
            (top / link).symlink_to(target.format(top=top))

        before = snapshot(top)
        ran = save(top / name, "/dev/full")
        assert ran.returncode == 3 and "the output is incomplete" in ran.stderr, ran.stderr
        assert snapshot(top) == before, (name, links, held)

        # A second try reaches the same file, and changes nothing else.
        assert save(top / name, os.devnull).returncode == 0 and "Bo" in plan.read_text()
        assert snapshot(top) | {plan: None} == before | {plan: None}, (name, links, held)
