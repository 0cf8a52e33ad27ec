// Tells what a shift would do to a buyer's waiting, without reading their whole diary each time.
// Their number of meetings doesn't change, so it only depends on when the first and last are.
import ../day { Person, Slot }
import ../gaps
import ../timetable { Shift, Timetable, shifted }
import ./totals

pub type Stay {
  booked: List<Slot>,
  there_before: List<Size>,  // For each slot, how many earlier ones the buyer is there for.
}

spec fn slots_there(availability: [Bool], limit: Int) -> Int {
  range_list(0, limit).count(slot => slot < availability.size and availability[slot])
}

pub spec fn Stay.is_of(self, timetable: Timetable, buyer: Person) -> Bool {
  @there_before.size == timetable.day.slot_count
    and (every slot in @booked { slot < timetable.day.slot_count })
    and every slot in 0..timetable.day.slot_count {
      @booked.has(slot) != timetable.is_free(buyer, slot)
        and @there_before[slot] == slots_there(timetable.day.availability[buyer], slot)
    }
}

pub spec fn waiting_saved_by(
  timetable: Timetable,
  buyer: Person,
  slots: [Slot],
  offset: Int,
) -> Int {
  opaque
  if buyer >= timetable.day.buyer_count { return 0 }
  after = shifted(timetable.diaries[buyer], slots, offset)
  gaps.waiting(timetable, buyer) - gaps.idle_count(after, timetable.day.availability[buyer])
}

pub fn Stay.of(timetable: Timetable, buyer: Person) -> Stay {
  proved require buyer < timetable.day.buyer_count
  claim result.is_of(timetable, buyer)

  var there_before = List<Size>(), count: Size = 0
  availability = timetable.day.availability[buyer]
  for slot, is_there in availability {
    invariant count == slots_there(availability, slot) and there_before.size == slot
    invariant every done in 0..slot { there_before[done] == slots_there(availability, done) }

    there_before.push(count)
    if is_there { count += 1 }
  }

  Stay { booked: timetable.booked_slots(buyer), there_before }
}

// This is negative if the shift adds waiting.
pub fn Stay.waiting_saved(self, timetable: Timetable, shift: Shift) -> Int {
  proved require shift.buyer < timetable.day.buyer_count and @is_of(timetable, shift.buyer)
  proved require timetable.has_room(
    shift.buyer, shift.slots, shift.offset, timetable.day.slot_count,
  )
  claim result == waiting_saved_by(timetable, shift.buyer, shift.slots, shift.offset)

  after = @booked.map(slot => shift.destination(slot))
  spec diary = timetable.diaries[shift.buyer]
  spec availability = timetable.day.availability[shift.buyer]
  proof totals.shift_changes(timetable, shift.buyer, shift.slots, shift.offset, (_, _) => 1)
  proof waits_or_meets(diary, availability, @booked)
  proof waits_or_meets(shifted(diary, shift.slots, shift.offset), availability, after)
  @span(@booked) - @span(after)
}

// How many slots the buyer is there for, from the first of these to the last.
fn Stay.span(self, slots: [Slot]) -> Int {
  (some(first), some(last)) = (slots.min(), slots.max()) else return 0
  @there_before[last] - @there_before[first] + 1
}

// From their first meeting to their last, a buyer who is there is either waiting or in a meeting.
proof fn waits_or_meets(diary: [Person?], availability: [Bool], booked: [Slot]) {
  require diary.size == availability.size
    and every slot in booked { slot < diary.size and availability[slot] }
  require every slot in 0..diary.size {
    (any each in booked { each == slot }) == (diary[slot] is not none)
  }

  claim gaps.idle_count(diary, availability) + totals.total(diary, (_, _) => 1)
    == if booked.min() is some(first) and booked.max() is some(last) {
      slots_there(availability, last) - slots_there(availability, first) + 1
    } else {
      0
    }

  if booked.min() is some(first) and booked.max() is some(last) {
    waits_or_meets_until(diary, availability, first, last, diary.size)
  }
}

proof fn waits_or_meets_until(
  diary: [Person?],
  availability: [Bool],
  first: Int,
  last: Int,
  limit: Int,
) {
  require 0 <= first <= last < diary.size
    and 0 <= limit <= diary.size
    and diary.size == availability.size
  require diary[first] is not none and diary[last] is not none
  require every slot in 0..diary.size {
    diary[slot] is none or (first <= slot <= last and availability[slot])
  }

  claim range_list(0, limit).count(slot => gaps.is_idle(diary, availability, slot))
      + range_list(0, limit).sum(slot => totals.amount_of(diary[slot], slot, (_, _) => 1))
    == slots_there(availability, min(limit, last + 1))
      - slots_there(availability, min(limit, first))

  if limit > 0 {
    waits_or_meets_until(diary, availability, first, last, limit - 1)
  }
}
