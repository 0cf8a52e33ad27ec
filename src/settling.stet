// Chooses among timetables that finish as early, with as little waiting. Meetings go as early as
// they can.
import ./day { Person, Slot }
import ./stay { Stay }
import ./timetable { Shift, Timetable }

// Shifts meetings, a buyer at a time, until no shift helps.
pub fn settle(edit timetable: Timetable) {
  loop {
    limit = timetable.length()
    var has_shifted = false
    for buyer in 0..timetable.day.buyer_count {
      while shift_once(edit timetable, buyer, limit) { has_shifted = true }
    }

    if not has_shifted { return }
  }
}

// Makes the shift that helps this buyer most. Returns false if none helps.
fn shift_once(edit timetable: Timetable, buyer: Person, limit: Size) -> Bool {
  stay = Stay.of(timetable, buyer)
  candidates = groups(timetable, buyer)
  var best: Shift? = none, most = (0, 0)
  for slots in candidates {
    first = slots.first() else continue
    for slot in timetable.first_slot..limit {
      shift = Shift { buyer, slots, offset: slot - first }
      if not timetable.can_shift(shift, limit) { continue }
      saved = (stay.waiting_saved(shift), -shift.offset * slots.size)
      if saved > most {
        best = shift
        most = saved
      }
    }
  }

  timetable.shift(best else return false)
  true
}

// The slots of meetings that might shift together. Back-to-back ones can't go far one at a time,
// since that would add waiting.
fn groups(timetable: Timetable, buyer: Person) -> List<List<Slot>> {
  movable = timetable.booked_slots(buyer).filter(slot => timetable.is_movable(buyer, slot))
  var found = movable.map(slot => List.filled(1, slot))
  found.push_unique(movable)
  found
}
