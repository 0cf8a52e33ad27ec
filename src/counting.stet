// Counting arguments about a person's diary, for the proofs of how many slots a day takes.
import ./day { Meeting, Person }
import ./timetable { Timetable }

// Someone who still has a meeting to book has a free slot among any number that's enough for them.
pub proof fn has_free_slot(timetable: Timetable, unbooked: Meeting, person: Person, limit: Size) {
  require timetable.day.meetings.has(unbooked)
    and unbooked.involves(person)
    and not timetable.has(unbooked)
  require timetable.day.load(person) <= limit <= timetable.day.slot_count
  claim any slot in 0..limit { timetable.is_free(person, slot) }

  // Otherwise their slots' meetings and the unbooked one would be more meetings than they have.
  if every slot in 0..limit { not timetable.is_free(person, slot) } {
    pigeonhole(
      range_list(0, limit + 1),
      slot => if slot < limit { meeting_at(timetable, person, slot) } else { some(unbooked) },
      timetable.day.meetings
        .filter(meeting => meeting.involves(person))
        .map(meeting => some(meeting)),
    )
  }
}

// Each of a person's meetings takes a slot of its own.
pub proof fn fills_slots(timetable: Timetable, person: Person, limit: Size) {
  require person < timetable.diaries.size and limit <= timetable.day.slot_count
  require timetable.is_complete() and timetable.is_within(limit)
  claim timetable.day.load(person) <= limit
  claim if timetable.day.load(person) == limit {
    every slot in 0..limit { not timetable.is_free(person, slot) }
  }

  pigeonhole_in_range(
    timetable.day.meetings.filter(meeting => meeting.involves(person)),
    meeting => slot_of(timetable, meeting),
    0,
    limit,
  )
}

// Each of those slots is one when the other person is there too.
pub proof fn needs_usable_slots(timetable: Timetable, person: Person, limit: Size) {
  require person < timetable.diaries.size and limit <= timetable.day.slot_count
  require timetable.is_complete() and timetable.is_within(limit)
  claim timetable.day.load(person) <= timetable.day.usable_slots(person, limit)

  prove every meeting in timetable.day.meetings {
    0 <= slot_of(timetable, meeting) < limit
      and timetable.day.allows(meeting, slot_of(timetable, meeting))
  }

  theirs = timetable.day.meetings.filter(meeting => meeting.involves(person))
  usable = range_list(0, limit).filter(slot => timetable.day.can_use(person, slot))
  prove theirs.all_distinct(meeting => slot_of(timetable, meeting))
  prove every meeting in theirs { timetable.day.can_use(person, slot_of(timetable, meeting)) }
  prove every slot in 0..limit {
    range_list(0, limit)[slot] == slot and usable.has(slot) == timetable.day.can_use(person, slot)
  }

  prove every meeting in theirs { usable.has(slot_of(timetable, meeting)) }
  pigeonhole(theirs, meeting => slot_of(timetable, meeting), usable)
}

// Each meeting is in both people's diaries exactly once.
pub proof fn meets_once(timetable: Timetable) {
  require timetable.is_complete()
  claim every meeting in timetable.day.meetings {
    timetable.diaries[meeting.buyer].count(entry => entry == meeting.specialist) == 1
      and timetable.diaries[meeting.specialist].count(entry => entry == meeting.buyer) == 1
  }
}

spec fn meeting_at(timetable: Timetable, person: Person, slot: Int) -> Meeting? {
  Meeting.between(person, try timetable.diaries[person][slot])
}

spec fn slot_of(timetable: Timetable, meeting: Meeting) -> Int {
  timetable.diaries[meeting.buyer].find(meeting.specialist) else -1
}
