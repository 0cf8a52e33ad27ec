// Everyone's diary for one day. The type's claims hold for every timetable that the program makes,
// even one that's only partly filled in.
import ./day { Day, Meeting, Person, Slot }

// `diaries[person][slot]` is whom that person meets then.
pub type Timetable { pub readonly day: Frozen<Day>, pub readonly diaries: List<List<Person?>> }
  claim @diaries.size == @day.person_count()
  claim every diary in @diaries { diary.size == @day.slot_count }

  // Both people's diaries agree, they asked to meet, and neither is away.
  claim every person in 0..@diaries.size {
    every slot in 0..@day.slot_count {
      if @diaries[person][slot] is some(other) {
        other < @diaries.size
          and @diaries[other][slot] == person
          and @day.is_buyer(person) != @day.is_buyer(other)
          and @day.meetings.has(Meeting.between(person, other))
          and @day.is_available(person, slot)
      }
    }
  }

  // Nobody meets the same person twice.
  claim every person in 0..@diaries.size {
    every slot in 0..@day.slot_count {
      every other in 0..@day.slot_count {
        if slot != other and @diaries[person][slot] is not none {
          @diaries[person][slot] != @diaries[person][other]
        }
      }
    }
  }

pub fn Timetable.empty(day: Day) -> Timetable {
  diary = List<Person?>.filled(day.slot_count, none)
  Timetable { day: Frozen.of(day), diaries: List.filled(day.person_count(), diary) }
}

pub fn Timetable.is_free(self, person: Person, slot: Slot) -> Bool {
  @diaries[person][slot] is none
}

pub fn Timetable.has(self, meeting: Meeting) -> Bool {
  @diaries[meeting.buyer].has(meeting.specialist)
}

pub fn Timetable.unbooked(self) -> List<Meeting> {
  @day.meetings.filter(meeting => not @has(meeting))
}

pub fn Timetable.can_book(self, meeting: Meeting, slot: Slot) -> Bool {
  slot < @day.slot_count
    and @day.allows(meeting, slot)
    and @is_free(meeting.buyer, slot)
    and @is_free(meeting.specialist, slot)
}

// The number of slots from the start of the day to the end of its last meeting.
pub fn Timetable.length(self) -> Size {
  for slot in reverse 0..@day.slot_count {
    if @diaries.any(diary => diary[slot] is not none) { return slot + 1 }
  }

  0
}

pub fn Timetable.book(edit self, meeting: Meeting, slot: Slot) {
  proved require @day.meetings.has(meeting) and not @has(meeting) and @can_book(meeting, slot)

  @diaries[meeting.buyer][slot] = meeting.specialist
  @diaries[meeting.specialist][slot] = meeting.buyer
}

// Frees a person's slot, and returns the meeting that was in it.
pub fn Timetable.cancel(edit self, person: Person, slot: Slot) -> Meeting? {
  other = try @diaries[person][slot]
  @diaries[person][slot] = none
  @diaries[other][slot] = none
  Meeting.between(person, other)
}

// Cancels every meeting that isn't in the first `limit` slots.
pub fn Timetable.cancel_from(edit self, limit: Size) {
  for edit diary in @diaries {
    for slot in limit..diary.size { diary[slot] = none }
  }
}

// Everyone who is linked to `start` by meetings in these two slots. Each person has at most one
// meeting in each, so they form a path or a ring whose meetings alternate between the slots.
pub fn Timetable.chain(self, start: Person, one: Slot, other: Slot) -> List<Person> {
  var people: List<Person> = [start], visited = 0
  while visited < people.size {
    person = people[visited]
    if @diaries[person][one] is some(partner) { people.push_unique(partner) }
    if @diaries[person][other] is some(partner) { people.push_unique(partner) }
    visited += 1
  }

  people
}

// False if swapping would move someone's meeting to a time when they're away.
pub fn Timetable.can_swap(self, chain: [Person], one: Slot, other: Slot) -> Bool {
  chain.all(
    person => (@is_free(person, one) or @day.is_available(person, other))
      and (@is_free(person, other) or @day.is_available(person, one))
  )
}

// Recolors a chain: its meetings in each of the two slots move to the other.
pub fn Timetable.swap(edit self, chain: [Person], one: Slot, other: Slot) {
  for person in chain { @diaries[person].swap(one, other) }
}

// Frees a person's slot, by swapping it along their chain with a slot that they have spare.
// Returns false if someone's absence prevents that.
pub fn Timetable.vacate(edit self, person: Person, slot: Slot, spare: Slot) -> Bool {
  chain = @chain(person, slot, spare)
  if not @can_swap(chain, slot, spare) { return false }
  @swap(chain, slot, spare)
  true
}
