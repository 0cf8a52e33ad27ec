#!/usr/bin/env python3
"""Tests the old module by itself, as plain Python."""

import sys
import unittest
from pathlib import Path

sys.dont_write_bytecode = True
sys.path.insert(0, str(Path(__file__).resolve().parent.parent / "legacy"))

from booking import Pair, RequestError, earliest_free_slots, pair_up

SUBJECTS = [["Li Wei", "LED lamps", "cables"], ["王芳", "pumps", "cables"]]


class PairUp(unittest.TestCase):
    def test_requests_for_one_specialist_share_a_meeting(self):
        self.assertEqual(
            pair_up([["LED lamps", "王芳", "Li Wei", "LED lamps"], [], ["pumps"]], SUBJECTS),
            [Pair(0, 0, ["LED lamps", "Li Wei"]), Pair(0, 1, ["王芳"]), Pair(2, 1, ["pumps"])],
        )

    def test_case_spacing_and_width_are_ignored(self):
        self.assertEqual(pair_up([[" ｌｅｄ  Lamps"]], SUBJECTS)[0].specialist, 0)

    def test_a_request_has_to_fit_exactly_one_specialist(self):
        for request, specialists in [("tea", []), ("cables", [0, 1])]:
            with self.assertRaises(RequestError) as caught:
                pair_up([[], [request]], SUBJECTS)
            self.assertEqual(caught.exception.buyer, 1)
            self.assertEqual(caught.exception.specialists, specialists)


class EarliestFreeSlots(unittest.TestCase):
    def test_it_can_take_three_slots_where_two_would_do(self):
        pairs = [Pair(0, 0, []), Pair(1, 1, []), Pair(2, 0, []), Pair(2, 1, [])]
        self.assertEqual(earliest_free_slots(pairs, [range(9)] * 3, [range(9)] * 2), [0, 0, 1, 2])

    def test_an_earlier_request_can_take_a_buyers_only_slot(self):
        pairs = [Pair(0, 0, []), Pair(1, 0, [])]
        self.assertEqual(earliest_free_slots(pairs, [[0, 1], [0]], [[0, 1]]), [0, None])


if __name__ == "__main__":
    unittest.main()
