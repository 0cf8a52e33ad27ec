// Two counting arguments about a person's diary, for the proof that a day with no absences takes
// exactly as many slots as the busiest person has meetings.
import ./day { Meeting, Person }
import ./timetable { Timetable }

// Someone who still has a meeting to book has a free slot among any number that's enough for them.
pub proof fn has_free_slot(timetable: Timetable, unbooked: Meeting, person: Person, limit: Size) {
  require timetable.day.meetings.has(unbooked)
    and unbooked.involves(person)
    and not timetable.has(unbooked)
  require timetable.day.load(person) <= limit <= timetable.day.slot_count
  claim any slot in 0..limit { timetable.is_free(person, slot) }

  // Otherwise their slots' meetings and the unbooked one would be more meetings than they have.
  if every slot in 0..limit { not timetable.is_free(person, slot) } {
    pigeonhole(
      range_list(0, limit + 1),
      slot => if slot < limit { meeting_at(timetable, person, slot) } else { some(unbooked) },
      timetable.day.meetings
        .filter(meeting => meeting.involves(person))
        .map(meeting => some(meeting)),
    )
  }
}

// Each of a person's meetings takes a slot of its own.
pub proof fn fills_slots(timetable: Timetable, person: Person, limit: Size) {
  require person < timetable.diaries.size and limit <= timetable.day.slot_count
  require timetable.is_complete() and timetable.is_within(limit)
  claim timetable.day.load(person) <= limit
  claim if timetable.day.load(person) == limit {
    every slot in 0..limit { not timetable.is_free(person, slot) }
  }

  pigeonhole_in_range(
    timetable.day.meetings.filter(meeting => meeting.involves(person)),
    meeting => slot_of(timetable, meeting),
    0,
    limit,
  )
}

spec fn meeting_at(timetable: Timetable, person: Person, slot: Int) -> Meeting? {
  Meeting.between(person, try timetable.diaries[person][slot])
}

spec fn slot_of(timetable: Timetable, meeting: Meeting) -> Int {
  timetable.diaries[meeting.buyer].find(meeting.specialist) else -1
}
