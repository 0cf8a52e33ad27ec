// Chooses among timetables that finish as early, with as little waiting. Moved appointments go as
// near their old times as they can, and then new meetings go as early.
import ./day { Person, Slot }
import ./old_times { OldTimes }
import ./stay { Stay }
import ./timetable { Shift, Timetable }

// Shifts meetings, a buyer at a time, until no shift helps.
pub fn settle(edit timetable: Timetable, old_times: OldTimes) {
  loop {
    limit = timetable.length()
    var has_shifted = false
    for buyer in 0..timetable.day.buyer_count {
      while shift_once(edit timetable, buyer, limit, old_times) { has_shifted = true }
    }

    if not has_shifted { return }
  }
}

// Makes the shift that helps this buyer most. Returns false if none helps.
fn shift_once(edit timetable: Timetable, buyer: Person, limit: Size, old_times: OldTimes) -> Bool {
  stay = Stay.of(timetable, buyer)
  candidates = groups(timetable, buyer, old_times)
  var best: Shift? = none, most = (0, 0)
  for slots in candidates {
    first = slots.first() else continue
    for slot in timetable.first_slot..limit {
      shift = Shift { buyer, slots, offset: slot - first }
      if not timetable.can_shift(shift, limit) { continue }
      waiting_saved = stay.waiting_saved(shift)
      if waiting_saved < most.0 { continue }
      saved = (waiting_saved, penalty_saved(timetable, shift, old_times))
      if saved > most {
        best = shift
        most = saved
      }
    }
  }

  timetable.shift(best else return false)
  true
}

// The slots of meetings that might shift together. Back-to-back ones can't go far one at a time,
// since that would add waiting.
fn groups(timetable: Timetable, buyer: Person, old_times: OldTimes) -> List<List<Slot>> {
  movable = timetable.booked_slots(buyer).filter(slot => timetable.is_movable(buyer, slot))
  var found = movable.map(slot => List.filled(1, slot))
  found.push_unique(movable)
  for is_new in [false, true] {
    found.push_unique(
      movable.filter(slot => old_times.is_new(timetable.meeting_at(buyer, slot)) == is_new)
    )
  }

  found
}

fn penalty_saved(timetable: Timetable, shift: Shift, old_times: OldTimes) -> Int {
  shift.slots.sum(from => {
    meeting = timetable.meeting_at(shift.buyer, from)
    old_times.penalty(meeting, from) - old_times.penalty(meeting, from + shift.offset)
  })
}
