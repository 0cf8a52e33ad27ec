#!/usr/bin/env python3
"""Checks that the built program, $PROGRAM, soon refuses a day of fifteen buyers that can't fit."""

import json
import os
import random
import sys
from pathlib import Path

sys.dont_write_bytecode = True

from program import clock, run

# A refusal should take a few seconds. This is the processor's time, and allows for a slow one.
MAX_SECONDS = 12
KEEP = ["--keep", "plan.json", "--now", "09:05"]


def period(start, end):
    return f"{clock(start)}-{clock(end)}"


def expect_refusal(minutes, specialists, group, options):
    """Bo's meeting is in the plan. Cy is there all day, so no specialist seems short of slots."""
    day = {
        "hours": ["09:00-17:00"],
        "slot_minutes": minutes,
        "specialists": [{"name": name} for name in specialists],
        "buyers": [{"name": "Bo", "wants": specialists[:1]}, {"name": "Cy", "wants": specialists}] + [
            {"name": f"B{number}", "wants": wants, "available": [visit]}
            for number, (wants, visit) in enumerate(group)
        ],
    }
    Path("plan.json").write_text(json.dumps({"meetings": [
        {"buyer": "Bo", "specialist": specialists[0], "time": period(540, 540 + minutes)}
    ]}))

    start = os.times().children_user
    ran = run(day, *options)
    seconds = os.times().children_user - start
    assert (ran.returncode, ran.stdout) == (1, "") and "found no way" in ran.stderr, ran.stderr
    assert ("09:05" in ran.stderr) == ("--now" in options), ran.stderr
    assert seconds < MAX_SECONDS, f"{seconds:.0f} s with {minutes}-minute slots and {options}"


# Thirteen buyers want the same six specialists within twelve slots.
six = ["Li", "Wu", "Xu", "Ma", "He", "Lu"]
for options in [[], KEEP, [*KEEP, "--may-move"]]:
    expect_refusal(10, six, [(six, "15:00-17:00")] * 13, options)

# Other shapes of day, in slots of any length, with the options that search longest.
for minutes in [1, 2, 5, 30]:
    rng = random.Random(minutes)

    def last_slots(count):
        return period(1020 - count * minutes, 1020)

    # A group has too few slots. The more specialists it wants, the longer its chains are.
    slots = rng.randint(8, 12)
    specialists = [f"S{number}" for number in range(rng.randint(slots - 3, slots))]
    crowd = [(specialists, last_slots(slots))] * 13

    # Two buyers take the last slot, which leaves a third just one for both of their specialists.
    knot = [([name], last_slots(1)) for name in specialists[:2]] + [(specialists[:2], last_slots(2))]
    others = [(rng.sample(specialists, 4), "09:00-17:00") for _ in range(10)]
    for group in [crowd, knot + others]:
        expect_refusal(minutes, specialists, group, [*KEEP, "--may-move"])
