"""Generates days, and checks what the program prints for them against a slow model of the rules."""

import random
import re
from collections import Counter, defaultdict

import program
from program import clock

OPENS = 8 * 60


def clock(minutes):
    return f"{minutes // 60:02}:{minutes % 60:02}"


class Day:
    """Each buyer wants up to `most_wants` specialists, and is there for `stay` slots in a row."""

    def __init__(self, seed, buyers, specialists, most_wants, slots, minutes, stay):
        rng = random.Random(seed)
        self.slots, self.minutes = range(slots), minutes
        self.begun = 0  # If any slots have begun, --now is a minute into the last of them.
        self.specialists = [f"专员{number}" for number in range(specialists)]
        self.wants, self.visits = {}, {}
        for number in range(buyers):
            arrival = rng.randint(0, slots - stay)
            self.visits[f"B{number}"] = range(arrival, arrival + stay)
            self.wants[f"B{number}"] = rng.sample(self.specialists, rng.randint(1, most_wants))
        self.pairs = [(buyer, want) for buyer, wants in self.wants.items() for want in wants]

    def time(self, slot):
        return clock(OPENS + slot * self.minutes)

    def period(self, slots):
        return f"{self.time(slots[0])}-{self.time(slots[-1] + 1)}"

    def as_file(self):
        return {
            "hours": [self.period(self.slots)],
            "slot_minutes": self.minutes,
            "specialists": [{"name": name} for name in self.specialists],
            "buyers": [
                {"name": name, "wants": wants, "available": [self.period(self.visits[name])]}
                for name, wants in self.wants.items()
            ],
        }

    def run(self, *options):
        now = ["--now", clock(OPENS + (self.begun - 1) * self.minutes + 1)] if self.begun else []
        return program.run(self.as_file(), *options, *now)


def old_rule(day, standing):
    """Returns (buyer, specialist, slot) for each meeting that stands or gets a free slot in turn."""
    meetings = [(*pair, slot) for pair, slot in standing.items()]
    busy = {(name, slot) for pair, slot in standing.items() for name in pair}
    for buyer, specialist in day.pairs:
        if (buyer, specialist) in standing:
            continue
        for slot in day.visits[buyer]:
            if slot >= day.begun and busy.isdisjoint([(buyer, slot), (specialist, slot)]):
                busy.update([(buyer, slot), (specialist, slot)])
                meetings.append((buyer, specialist, slot))
                break
    return meetings


def rows(block):
    return [re.split("  +", line.strip()) for line in block.splitlines()[1:]]


def read_cards(day, cards, role):
    """Returns (owner, other person, slot) for each line on that role's cards."""
    slot_at = {day.period([slot]): slot for slot in day.slots}
    return [
        (card.splitlines()[0].removeprefix(role), row[1], slot_at[row[0]])
        for card in cards if card.startswith(role)
        for row in rows(card) if row != ["No meetings"]
    ]


def check_figures(day, meetings, by_buyer, totals, column):
    """Checks the comparison's old figures if `column` is 1, and its new ones if it's 2."""
    waiting = 0
    for buyer, row in zip(day.wants, rows(by_buyer), strict=True):
        slots = [slot for owner, _, slot in meetings if owner == buyer]
        wait = (max(slots) + 1 - min(slots) - len(slots)) * day.minutes if slots else 0
        missed = len(day.wants[buyer]) - len(slots)
        finish = f"{missed} unbooked" if missed else day.time(max(slots) + 1)
        assert [row[0], row[column], row[column + 2]] == [buyer, finish, f"{wait} min"], row
        waiting += wait

    length = max(slot for _, _, slot in meetings) + 1
    booked = f"{len(meetings)} of {len(day.pairs)}"
    expected = [booked, str(length), day.time(length), f"{waiting} min"]
    assert [row[column] for row in rows(totals)] == expected, totals


def check_times(day, booked, plan):
    """No meeting is needlessly late, or far from its old time. The last two have slots by pair."""
    taken = {(specialist, slot) for (_, specialist), slot in booked.items()}
    cards = defaultdict(dict)
    for pair, slot in booked.items():
        cards[pair[0]][pair] = slot

    def span(card):
        return max(card.values()) - min(card.values())

    def could_have(buyer, changes):
        """The slots are free for both people and haven't begun, and the buyer waits no longer."""
        card = cards[buyer] | changes
        return len(set(card.values())) == len(card) and span(card) <= span(cards[buyer]) and all(
            slot >= day.begun and slot in day.visits[buyer] and (specialist, slot) not in taken
            for (_, specialist), slot in changes.items()
        )

    for buyer, card in cards.items():
        new = [pair for pair in card if pair not in plan]
        for pair in new:
            for offset in range(1, card[pair] + 1):
                for group in [[pair], new]:
                    earlier = {each: card[each] - offset for each in group}
                    assert not could_have(buyer, earlier), (card, earlier)

    # Of two slots that are equally near, the later counts as nearer.
    length = max(booked.values()) + 1
    for pair, own in booked.items():
        if plan.get(pair, own) != own:
            for slot in range(length):
                if (abs(slot - plan[pair]), -slot) < (abs(own - plan[pair]), -own):
                    assert not could_have(pair[0], {pair: slot}), (pair, plan[pair], own, slot)


def check_reports(day, output, standing):
    """`standing` has slots by pair. Returns the same for the buyers' cards, in their order."""
    *cards, by_buyer, totals, _ = output.split("\n\n")
    meetings = read_cards(day, cards, "Buyer: ")
    mirrored = read_cards(day, cards, "Specialist: ")

    assert sorted((buyer, specialist) for buyer, specialist, _ in meetings) == sorted(day.pairs)
    assert sorted((buyer, owner, slot) for owner, buyer, slot in mirrored) == sorted(meetings)
    assert len({(owner, slot) for owner, _, slot in meetings + mirrored}) == 2 * len(meetings)
    assert all(slot in day.visits[buyer] for buyer, _, slot in meetings)
    assert {meeting for meeting in meetings if meeting[2] < day.begun} == {
        (*pair, slot) for pair, slot in standing.items() if slot < day.begun
    }

    used = {slot for _, _, slot in meetings}
    if not standing and all(visit == day.slots for visit in day.visits.values()):
        busiest = max(Counter(name for pair in day.pairs for name in pair).values())
        assert used == set(range(day.begun, day.begun + busiest))

    old = old_rule(day, standing)
    if len(old) == len(day.pairs):
        assert max(used) <= max(slot for _, _, slot in old)
    check_figures(day, old, by_buyer, totals, 1)
    check_figures(day, meetings, by_buyer, totals, 2)
    return {(buyer, specialist): slot for buyer, specialist, slot in meetings}


def check_booking(day, *options):
    """Books the day with no plan, checks all that's printed, and returns the slots by pair."""
    ran = day.run(*options)
    assert ran.returncode == 0, ran.stderr
    booked = check_reports(day, ran.stdout, standing={})
    check_times(day, booked, plan={})
    return booked
