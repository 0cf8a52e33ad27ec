#!/usr/bin/env python3
"""Runs the built program, $PROGRAM, on generated days, and checks the rules from what it prints."""

import sys

sys.dont_write_bytecode = True

from model import Day, check_booking

for seed in range(10):
    check_booking(Day(seed, buyers=10, specialists=7, most_wants=7, slots=16, minutes=30, stay=16))
    check_booking(Day(seed, buyers=30, specialists=8, most_wants=5, slots=24, minutes=20, stay=8))

# Far more than any real stand has: about 5,000 meetings.
check_booking(Day(0, buyers=1000, specialists=60, most_wants=9, slots=120, minutes=5, stay=120))
check_booking(Day(0, buyers=1000, specialists=60, most_wants=9, slots=120, minutes=5, stay=30))
