// Tells what a shift would do to a buyer's waiting, without reading their whole diary each time.
// Their number of meetings doesn't change, so it only depends on when the first and last are.
import ./day { Person, Slot }
import ./timetable { Shift, Timetable }

pub type Stay {
  booked: List<Slot>,
  there_before: List<Size>,  // For each slot, how many earlier ones the buyer is there for.
}

pub fn Stay.of(timetable: Timetable, buyer: Person) -> Stay {
  var there_before = List<Size>(), count: Size = 0
  for is_there in timetable.day.availability[buyer] {
    there_before.push(count)
    if is_there { count += 1 }
  }

  Stay { booked: timetable.booked_slots(buyer), there_before }
}

// This is negative if the shift adds waiting.
pub fn Stay.waiting_saved(self, shift: Shift) -> Int {
  @span(@booked) - @span(@booked.map(slot => shift.destination(slot)))
}

// How many slots the buyer is there for, from the first of these up to the last.
fn Stay.span(self, slots: [Slot]) -> Size {
  (some(first), some(last)) = (slots.min(), slots.max()) else return 0
  @there_before[last] - @there_before[first]
}
