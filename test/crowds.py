#!/usr/bin/env python3
"""Checks that the built program, $PROGRAM, soon ends a hopeless search on a day of 5,000 meetings."""

import random
import sys

sys.dont_write_bytecode = True

from model import Day, check_booking

SLOTS = 120


def large_day():
    return Day(0, buyers=1000, specialists=60, most_wants=9, slots=SLOTS, minutes=5, stay=SLOTS)


def crowd(day, specialist):
    """All but the first of a specialist's buyers."""
    return [buyer for buyer, wanted in day.pairs if wanted == day.specialists[specialist]][1:]


# A crowd comes just in time to fill the end of the day, so that it can't be shortened.
day = large_day()
late = crowd(day, 0)
day.visits.update({buyer: range(SLOTS - len(late), SLOTS) for buyer in late})
check_booking(day)

# Any specialist's crowd comes at any time. It has a slot too few, so the day can't fit.
for seed in range(3):
    rng = random.Random(seed)
    day = large_day()
    buyers = crowd(day, rng.randrange(len(day.specialists)))
    first = rng.randint(0, SLOTS - len(buyers))
    day.visits.update({buyer: range(first + 1, first + len(buyers)) for buyer in buyers})
    ran = day.run()
    assert (ran.returncode, ran.stdout) == (1, "") and "found no way" in ran.stderr, ran.stderr
