// Measures the time that buyers wait between their meetings.
import ./day { Person }
import ./timetable { Timetable }

// The diary's owner is there with nothing to do, after one meeting and before another.
pub spec fn is_idle(diary: [Person?], availability: [Bool], slot: Int) -> Bool {
  0 <= slot < min(diary.size, availability.size)
    and diary[slot] is none
    and availability[slot]
    and (any earlier in 0..slot { diary[earlier] is not none })
    and any later in slot + 1..diary.size { diary[later] is not none }
}

pub spec fn idle_count(diary: [Person?], availability: [Bool]) -> Int {
  range_list(0, diary.size).count(slot => is_idle(diary, availability, slot))
}

pub fn idle_slots(diary: [Person?], availability: [Bool]) -> Size {
  require diary.size == availability.size
  claim never panics
  claim result == idle_count(diary, availability)

  var idle: Size = 0, gap: Size = 0, has_started = false
  for slot, entry in diary {
    invariant has_started == any earlier in 0..slot { diary[earlier] is not none }

    // The open gap only counts if a meeting is still to come.
    invariant range_list(0, slot).count(done => is_idle(diary, availability, done))
      == idle + if (any later in slot..diary.size { diary[later] is not none }) { gap } else { 0 }

    if entry is not none {
      idle += gap
      gap = 0
      has_started = true
    } else if has_started and availability[slot] {
      gap += 1
    }
  }

  idle
}

// Specialists are at the stand anyway, so only buyers count as waiting.
pub fn waiting(timetable: Timetable, person: Person) -> Size {
  claim result
    == if person < timetable.day.buyer_count {
      range_list(0, timetable.day.slot_count)
        .count(slot => is_idle(timetable.diaries[person], timetable.day.availability[person], slot))
    } else {
      0
    }

  if not timetable.day.is_buyer(person) { return 0 }
  idle_slots(timetable.diaries[person], timetable.day.availability[person])
}

pub spec fn waiting_of_all(timetable: Timetable) -> Int {
  claim result >= 0

  range_list(0, timetable.diaries.size).sum(person => waiting(timetable, person))
}

pub fn total_waiting(timetable: Timetable) -> Int {
  claim result == waiting_of_all(timetable)

  var total = 0
  for person in 0..timetable.diaries.size { total += waiting(timetable, person) }
  total
}
