"""The Python side of old_booking.stet. It only converts to and from the old module's types."""

import booking
from stet import Pair, UnclearRequest


def pair_up(requests, subjects):
    try:
        return [Pair(*pair) for pair in booking.pair_up(requests, subjects)]
    except booking.RequestError as error:
        raise UnclearRequest(error.buyer, error.request, error.specialists) from error


def earliest_free_slots(pairs, buyer_slots, specialist_slots):
    return booking.earliest_free_slots(pairs, buyer_slots, specialist_slots)
