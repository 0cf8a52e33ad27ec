// Everyone's diary for one day. The type's claims hold for every timetable that the program makes,
// even one that's only partly filled in.
part chains, shifts/shift, standing

import ./day { Day, Meeting, Person, Slot }

// `diaries[person][slot]` is whom that person meets then. `standing` has just the entries that may
// not move.
pub type Timetable {
  pub readonly day: Frozen<Day>,
  pub readonly diaries: List<List<Person?>>,
  pub readonly standing: Frozen<List<List<Person?>>>,
  pub readonly standing_length: Size,  // The slots up to the end of the last of those.
  pub readonly first_slot: Slot,       // The slots before this one have already begun.
}
  claim @diaries.size == @day.person_count() and @standing.size == @day.person_count()
  claim every diary in @diaries { diary.size == @day.slot_count }
  claim every diary in @standing { diary.size == @day.slot_count }

  // Both people's diaries agree, they asked to meet, and neither is away.
  claim every person in 0..@diaries.size {
    every slot in 0..@day.slot_count {
      if @diaries[person][slot] is some(other) {
        other < @diaries.size
          and @diaries[other][slot] == person
          and @day.is_buyer(person) != @day.is_buyer(other)
          and @day.meetings.has(Meeting.between(person, other))
          and @day.is_available(person, slot)
      }
    }
  }

  // Nobody meets the same person twice.
  claim every person in 0..@diaries.size {
    every slot in 0..@day.slot_count {
      every other in 0..@day.slot_count {
        if slot != other and @diaries[person][slot] is not none {
          @diaries[person][slot] != @diaries[person][other]
        }
      }
    }
  }

  // A standing appointment is always booked at its time, and stands for both people.
  claim every person in 0..@diaries.size {
    every slot in 0..@day.slot_count {
      if @standing[person][slot] is some(other) {
        @diaries[person][slot] == other
          and other < @standing.size
          and @standing[other][slot] == person
      }
    }
  }

  claim @stands_within(@standing_length)
  claim @standing_length == 0 or not @stands_within(@standing_length - 1)

  // A slot that has begun holds nothing but standing appointments.
  claim @first_slot <= @day.slot_count
  claim every person in 0..@diaries.size {
    every slot in 0..@first_slot { @diaries[person][slot] == @standing[person][slot] }
  }

pub spec fn Timetable.is_complete(self) -> Bool {
  every meeting in @day.meetings { @has(meeting) }
}

// Nothing is booked after the first `limit` slots.
pub spec fn Timetable.is_within(self, limit: Int) -> Bool {
  every person in 0..@diaries.size {
    every slot in 0..@day.slot_count { slot < limit or @diaries[person][slot] is none }
  }
}

pub spec fn Timetable.is_empty_before(self, first: Int) -> Bool {
  every person in 0..@diaries.size {
    every slot in 0..@day.slot_count { slot >= first or @diaries[person][slot] is none }
  }
}

// Nobody is away and nothing stands, so any meeting could have any slot that hasn't begun.
pub spec fn Timetable.is_unrestricted(self) -> Bool { @day.has_no_absences() and @stands_within(0) }

// The day's length if the busiest person's meetings fill the first slots that haven't begun.
pub spec fn Timetable.ideal_length(self) -> Int {
  if @day.heaviest_load() == 0 { 0 } else { @first_slot + @day.heaviest_load() }
}

// It's for the same day, the same slots have begun, and the same appointments stand.
pub spec fn Timetable.follows(self, other: Timetable) -> Bool {
  identical(@day, other.day)
    and @first_slot == other.first_slot
    and identical(@standing, other.standing)
}

// The same meetings are booked, though those that don't stand may be at other times.
pub spec fn Timetable.rearranges(self, other: Timetable) -> Bool {
  @follows(other) and every meeting in @day.meetings { @has(meeting) == other.has(meeting) }
}

pub fn Timetable.empty(day: Day) -> Timetable {
  claim result.day.meetings == day.meetings and result.is_within(0)

  diary = List<Person?>.filled(day.slot_count, none)
  diaries = List.filled(day.person_count(), diary)
  Timetable {
    day: Frozen.of(day),
    diaries,
    standing: Frozen.of(diaries),
    standing_length: 0,
    first_slot: 0,
  }
}

pub fn Timetable.is_free(self, person: Person, slot: Slot) -> Bool {
  @diaries[person][slot] is none
}

pub fn Timetable.has(self, meeting: Meeting) -> Bool {
  @diaries[meeting.buyer].has(meeting.specialist)
}

pub fn Timetable.slot_of(self, meeting: Meeting) -> Slot {
  @diaries[meeting.buyer].find(meeting.specialist) else panic("the meeting is booked")
}

pub fn Timetable.booked_slots(self, person: Person) -> List<Slot> {
  proved require person < @diaries.size
  claim result.all_distinct(slot => slot) and every slot in result { slot < @day.slot_count }
  claim every slot in 0..@day.slot_count { result.has(slot) != @is_free(person, slot) }

  var slots = List<Slot>()
  for slot, entry in @diaries[person] {
    if entry is not none { slots.push(slot) }
  }

  slots
}

pub fn Timetable.meeting_at(self, buyer: Person, slot: Slot) -> Meeting {
  Meeting { buyer, specialist: @diaries[buyer][slot] else panic("the slot is booked") }
}

pub fn Timetable.unbooked(self) -> List<Meeting> {
  @day.meetings.filter(meeting => not @has(meeting))
}

pub fn Timetable.can_book(self, meeting: Meeting, slot: Slot) -> Bool {
  @first_slot <= slot < @day.slot_count
    and @day.allows(meeting, slot)
    and @is_free(meeting.buyer, slot)
    and @is_free(meeting.specialist, slot)
}

// The number of slots from the start of the day to the end of its last meeting.
pub fn Timetable.length(self) -> Size {
  claim result <= @day.slot_count and @is_within(result)
  claim result == 0 or not @is_within(result - 1)

  for slot in reverse 0..@day.slot_count {
    if @diaries.any(diary => diary[slot] is not none) { return slot + 1 }
  }

  0
}

pub fn Timetable.book(edit self, meeting: Meeting, slot: Slot) {
  proved require @day.meetings.has(meeting) and not @has(meeting) and @can_book(meeting, slot)
  claim @follows(old self)
  claim every other in @day.meetings { @has(other) == (other == meeting or (old self).has(other)) }
  claim every limit: Int {
    if slot < limit and (old self).is_within(limit) { @is_within(limit) }
  }

  @diaries[meeting.buyer][slot] = meeting.specialist
  @diaries[meeting.specialist][slot] = meeting.buyer
}

// Frees a person's slot, and returns the meeting that was in it.
pub fn Timetable.cancel(edit self, person: Person, slot: Slot) -> Meeting? {
  proved require person < @diaries.size and slot < @day.slot_count and not @is_fixed(person, slot)
  claim @follows(old self) and @is_free(person, slot)
  claim if result is some(meeting) { @day.meetings.has(meeting) and (old self).has(meeting) }
  claim every meeting in @day.meetings {
    @has(meeting) == (result != meeting and (old self).has(meeting))
  }

  claim every other in 0..@diaries.size {
    if (old self).is_free(other, slot) { @is_free(other, slot) }
  }

  claim every limit: Int {
    if (old self).is_within(limit) { @is_within(limit) }
  }

  other = try @diaries[person][slot]
  @diaries[person][slot] = none
  @diaries[other][slot] = none
  Meeting.between(person, other)
}

// Cancels every meeting that isn't in the first `limit` slots.
pub fn Timetable.cancel_from(edit self, limit: Size) {
  proved require @stands_within(limit)
  claim @follows(old self) and @is_within(limit)
  claim if (old self).is_within(limit) { @diaries == old @diaries }

  @diaries = @diaries.map(diary => cleared_from(diary, limit))
}

fn cleared_from(diary: [Person?], limit: Size) -> List<Person?> {
  List.filled_by(diary.size, slot => if slot < limit { diary[slot] } else { none })
}
