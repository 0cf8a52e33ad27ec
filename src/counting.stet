// Counting arguments for the proofs: each meeting takes exactly one slot in each of its diaries, so
// a person's meetings and free slots limit each other.
import ./day { Day, Meeting, Person, Slot }
import ./timetable { Timetable }

// Someone who still has a meeting to book has a free slot among any number that's enough for them,
// counting from the first that hasn't begun.
pub proof fn has_free_slot(timetable: Timetable, unbooked: Meeting, person: Person, limit: Size) {
  require timetable.day.meetings.has(unbooked)
    and unbooked.involves(person)
    and not timetable.has(unbooked)
  require timetable.first_slot + timetable.day.load(person) <= limit <= timetable.day.slot_count
  claim any slot in timetable.first_slot..limit { timetable.is_free(person, slot) }

  // Otherwise their slots' meetings and the unbooked one would be more meetings than they have.
  if every slot in timetable.first_slot..limit { not timetable.is_free(person, slot) } {
    pigeonhole(
      range_list(timetable.first_slot, limit + 1),
      slot => if slot < limit { meeting_at(timetable, person, slot) } else { some(unbooked) },
      timetable.day.meetings
        .filter(meeting => meeting.involves(person))
        .map(meeting => some(meeting)),
    )
  }
}

// Each of a person's meetings takes a slot of its own, from `first` up to `limit`.
pub proof fn fills_slots(timetable: Timetable, person: Person, first: Size, limit: Size) {
  require person < timetable.diaries.size and limit <= timetable.day.slot_count
  require timetable.is_complete() and timetable.is_within(limit)
  require timetable.is_empty_before(first)
  claim timetable.day.load(person) == 0 or first + timetable.day.load(person) <= limit
  claim if first + timetable.day.load(person) == limit {
    every slot in first..limit { not timetable.is_free(person, slot) }
  }

  pigeonhole_in_range(
    timetable.day.meetings.filter(meeting => meeting.involves(person)),
    meeting => slot_of(timetable, meeting),
    first,
    max(first, limit),
  )
}

pub proof fn is_no_shorter_than_ideal(timetable: Timetable) {
  require timetable.is_complete()
  claim if timetable.is_empty_before(timetable.first_slot) {
    timetable.ideal_length() <= timetable.length()
  }

  prove every person in 0..timetable.diaries.size {
    if timetable.is_empty_before(timetable.first_slot) and timetable.day.load(person) > 0 {
      timetable.first_slot + timetable.day.load(person) <= timetable.length()
    }
  } by {
    fills_slots(timetable, person, timetable.first_slot, timetable.length())
  }
}

// Each meeting that hasn't begun takes a slot that hasn't either, when both people are there.
pub proof fn needs_usable_slots(timetable: Timetable, rest: Day, person: Person, limit: Size) {
  require timetable.has_left(rest) and person < timetable.diaries.size and limit <= rest.slot_count
  require timetable.is_complete() and timetable.is_within(timetable.first_slot + limit)
  claim rest.load(person) <= rest.usable_slots(person, limit)

  prove every meeting in rest.meetings {
    0 <= slots_until(timetable, meeting) < limit
      and rest.allows(meeting, slots_until(timetable, meeting))
  }

  theirs = rest.meetings.filter(meeting => meeting.involves(person))
  usable = range_list(0, limit).filter(slot => rest.can_use(person, slot))
  prove theirs.all_distinct(meeting => slots_until(timetable, meeting))
  prove every meeting in theirs { rest.can_use(person, slots_until(timetable, meeting)) }
  prove every slot in 0..limit {
    range_list(0, limit)[slot] == slot and usable.has(slot) == rest.can_use(person, slot)
  }

  prove every meeting in theirs { usable.has(slots_until(timetable, meeting)) }
  pigeonhole(theirs, meeting => slots_until(timetable, meeting), usable)
}

// Each meeting is in both people's diaries exactly once.
pub proof fn meets_once(timetable: Timetable) {
  require timetable.is_complete()
  claim every meeting in timetable.day.meetings {
    timetable.diaries[meeting.buyer].count(entry => entry == meeting.specialist) == 1
      and timetable.diaries[meeting.specialist].count(entry => entry == meeting.buyer) == 1
  }
}

spec fn meeting_at(timetable: Timetable, person: Person, slot: Int) -> Meeting? {
  Meeting.between(person, try timetable.diaries[person][slot])
}

spec fn slot_of(timetable: Timetable, meeting: Meeting) -> Int {
  timetable.diaries[meeting.buyer].find(meeting.specialist) else -1
}

pub spec fn slots_until(timetable: Timetable, meeting: Meeting) -> Int {
  slot_of(timetable, meeting) - timetable.first_slot
}
