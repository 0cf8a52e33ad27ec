#!/usr/bin/env python3
"""Has the built program, $PROGRAM, rebook generated days, and checks the rules in NOTES.md."""

import json
import random
import sys
from collections import Counter
from pathlib import Path

sys.dont_write_bytecode = True

from model import Day, check_booking, check_reports, check_times, old_rule

PLAN = Path("plan.json")
KEEP = ["--keep", PLAN, "--save", PLAN]


def check_saved(day, booked):
    assert json.loads(PLAN.read_bytes()) == {"meetings": [
        {"buyer": buyer, "specialist": specialist, "time": day.period([slot])}
        for (buyer, specialist), slot in booked.items()
    ]}


def book(day):
    booked = check_booking(day, "--save", PLAN)
    check_saved(day, booked)
    return booked


def change(day, rng, count):
    """Some buyers leave, and as many arrive or change their minds, with little time to spare."""
    for _ in range(count):
        gone = rng.choice(list(day.wants))
        del day.wants[gone], day.visits[gone]
        for buyer in [rng.choice(list(day.wants)), f"New{rng.getrandbits(32)}"]:
            if buyer not in day.wants or rng.random() < 0.3:
                day.wants[buyer] = rng.sample(day.specialists, rng.randint(1, 4))
            stay = len(day.wants[buyer]) + rng.randint(1, 4)
            arrival = rng.randint(day.begun, len(day.slots) - stay)
            day.visits[buyer] = range(arrival, arrival + stay)
    day.pairs = [(buyer, want) for buyer, wants in day.wants.items() for want in wants]


def walk_up(day, wants):
    """A buyer arrives now, with no slot to spare."""
    buyer = f"Passing{day.begun}"
    day.wants[buyer], day.visits[buyer] = wants, range(day.begun, day.begun + len(wants))
    day.pairs += [(buyer, want) for want in wants]


def expected_changes(day, plan, booked):
    def time(slot):
        return day.period([slot])

    listed = (
        [("Cancelled", pair, time(plan[pair])) for pair in plan if pair not in booked]
        + [
            ("Moved", pair, f"{time(plan[pair])} to {time(slot)}")
            for pair, slot in booked.items() if plan.get(pair, slot) != slot
        ]
        + [("New", pair, time(slot)) for pair, slot in booked.items() if pair not in plan]
    )
    lines = [f"{kind}: {' with '.join(pair)}, {times}" for kind, pair, times in listed]
    named = {name for _, pair, _ in listed for name in pair}
    reprint = [name for name in [*day.wants, *day.specialists] if name in named]
    return (lines or ["No changes."]) + ([f"Reprint: {', '.join(reprint)}"] if reprint else [])


def rebook(day, plan):
    """Returns the new plan, and how many standing appointments moved. Both are None if it can't."""
    pairs = set(day.pairs)
    standing = {
        pair: slot for pair, slot in plan.items() if pair in pairs and slot in day.visits[pair[0]]
    }
    saved = PLAN.read_bytes()
    ran = day.run(*KEEP)
    was_refused = ran.returncode != 0
    if was_refused:
        assert (ran.returncode, ran.stdout, PLAN.read_bytes()) == (1, "", saved), ran.stderr
        assert len(old_rule(day, standing)) < len(pairs)
        assert ("--may-move" in ran.stderr) == ("found no way" in ran.stderr), ran.stderr
        ran = day.run(*KEEP, "--may-move")
    if ran.returncode != 0:
        assert (ran.returncode, ran.stdout, PLAN.read_bytes()) == (1, "", saved), ran.stderr
        assert "--may-move" not in ran.stderr and day.run().returncode == 1
        return None, None

    reports, changes = ran.stdout.rsplit("\n\n", 1)
    booked = check_reports(day, reports, standing)
    check_times(day, booked, plan)
    assert changes.splitlines() == expected_changes(day, plan, booked), changes
    check_saved(day, booked)
    moves = sum(booked[pair] != slot for pair, slot in standing.items())
    assert was_refused or moves == 0

    again = day.run(*KEEP).stdout.split("\n\n")
    assert again[:-4] == reports.split("\n\n")[:-3] and again[-1] == "No changes.\n"
    return booked, moves


outcomes = Counter()
for seed in range(8):
    rng = random.Random(seed)
    day = Day(seed, buyers=30, specialists=8, most_wants=5, slots=20, minutes=20, stay=[20, 10][seed % 2])
    plan = book(day)
    for _ in range(3):
        change(day, rng, 1)
        plan, moves = rebook(day, plan)
        outcomes[moves] += 1
        if plan is None:
            break
assert outcomes[0] and outcomes[1] and outcomes[2], outcomes

# The same as the day goes on, with buyers who walk up for just the next few slots.
outcomes = Counter()
for seed in range(8):
    rng = random.Random(seed)
    day = Day(seed, buyers=30, specialists=8, most_wants=5, slots=24, minutes=20, stay=[24, 12][seed % 2])
    day.begun = 1
    plan = book(day)
    for day.begun in [3, 7, 11, 15]:
        change(day, rng, 1)
        walk_up(day, rng.sample(day.specialists, 2))
        plan, moves = rebook(day, plan)
        outcomes[moves] += 1

    # This buyer's first slot begins before they're booked.
    day.begun = 17
    walk_up(day, day.specialists[:2])
    day.begun = 18
    assert rebook(day, plan) == (None, None)
assert outcomes[0] and outcomes[1] and outcomes[2] and not outcomes[None], outcomes

# About 5,000 meetings. A buyer comes for just one slot, when their one specialist is taken.
day = Day(0, buyers=1000, specialists=60, most_wants=9, slots=120, minutes=5, stay=120)
plan = book(day)
(_, specialist), slot = next(iter(plan.items()))
day.wants["Late"], day.visits["Late"] = [specialist], range(slot, slot + 1)
day.pairs.append(("Late", specialist))
plan, moves = rebook(day, plan)
assert moves == 1

# Then a hundred and fifty people's plans change at once.
change(day, random.Random(0), 50)
plan, moves = rebook(day, plan)
assert plan is not None and moves < 200, moves

# That day is booked ten slots late. Halfway through, a buyer walks up to three busy specialists.
day = Day(0, buyers=1000, specialists=60, most_wants=9, slots=120, minutes=5, stay=120)
day.begun = 10
plan = book(day)
day.begun = 60
walk_up(day, day.specialists[:3])
plan, moves = rebook(day, plan)
assert plan is not None and 1 <= moves <= 3, moves
