"""Books buyers' meetings at the stand, first come, first served.

Buyers, specialists and slots are all numbered from 0.
"""

import unicodedata
from collections import defaultdict, namedtuple

Pair = namedtuple("Pair", "buyer specialist topics")


class RequestError(ValueError):
    """A request fits no specialist, or more than one."""

    def __init__(self, buyer, request, specialists):
        super().__init__(f"{request!r} fits {len(specialists)} specialists")
        self.buyer = buyer
        self.request = request
        self.specialists = specialists


def _key(text):
    """Ignores case, extra spaces and the full-width letters that Chinese input methods type."""
    return " ".join(unicodedata.normalize("NFKC", text).casefold().split())


def pair_up(requests, subjects):
    """Returns a Pair for each buyer and specialist who have to meet, in the order of the requests.

    `requests` has a list for each buyer, of what they asked for. `subjects` has a list for each
    specialist, of their name and products. A buyer's requests for one specialist share a meeting.
    """
    directory = defaultdict(set)
    for specialist, names in enumerate(subjects):
        for name in names:
            directory[_key(name)].add(specialist)

    topics = defaultdict(list)
    for buyer, wants in enumerate(requests):
        for request in dict.fromkeys(wants):
            specialists = sorted(directory[_key(request)])
            if len(specialists) != 1:
                raise RequestError(buyer, request, specialists)
            topics[buyer, specialists[0]].append(request)

    return [Pair(buyer, specialist, asked) for (buyer, specialist), asked in topics.items()]


def earliest_free_slots(pairs, buyer_slots, specialist_slots):
    """Gives each pair in turn the earliest slot that both have free, or None if there's none.

    `buyer_slots` and `specialist_slots` list the slots in which each person is available.
    """
    buyer_free = [set(slots) for slots in buyer_slots]
    specialist_free = [set(slots) for slots in specialist_slots]

    booked = []
    for pair in pairs:
        slot = min(buyer_free[pair.buyer] & specialist_free[pair.specialist], default=None)
        buyer_free[pair.buyer].discard(slot)
        specialist_free[pair.specialist].discard(slot)
        booked.append(slot)

    return booked
