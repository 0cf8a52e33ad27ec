// The way in to the old Python module, legacy/booking.py. old_booking.py answers the port.
// Here buyers and specialists are each numbered from 0, as that module has them, and every text is
// a `spelling.code`.

pub data Pair { buyer: Size, specialist: Size, topics: List<Text> }

// A request that fits no specialist, or more than one.
pub data UnclearRequest { buyer: Size, request: Text, specialists: List<Size> }

pub port OldBooking {
  // `subjects` has each specialist's name and products.
  pair_up(requests: [List<Text>], subjects: [List<Text>]) readonly -> List<Pair>
    fails UnclearRequest

  // Takes the slots in which each person is available. A pair that finds no slot gets none.
  earliest_free_slots(
    pairs: [Pair],
    buyer_slots: [List<Size>],
    specialist_slots: [List<Size>],
  ) readonly -> List<Size?>
}
