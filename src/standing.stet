// What a search may not change in a timetable: appointments that stand, and slots that have begun.
part of timetable

// Nothing stands after the first `limit` slots.
pub spec fn Timetable.stands_within(self, limit: Int) -> Bool {
  every person in 0..@diaries.size {
    every slot in 0..@day.slot_count { slot < limit or @standing[person][slot] is none }
  }
}

// Nothing is booked but the appointments that stand.
pub spec fn Timetable.has_only_standing(self) -> Bool { @diaries == @standing.value }

// Makes everything that's booked so far stand.
pub fn Timetable.fix_bookings(edit self) {
  claim identical(@day, old @day) and @diaries == old @diaries and @has_only_standing()

  @standing_length = @length()
  @standing = Frozen.of(@diaries)
}

pub fn Timetable.stands(self, meeting: Meeting) -> Bool {
  @standing[meeting.buyer].has(meeting.specialist)
}

// The meetings that don't stand, whether or not they're booked.
pub fn Timetable.movable(self) -> List<Meeting> {
  @day.meetings.filter(meeting => not @stands(meeting))
}

// It's for the same day, and the same slots have begun, with the same meetings in them.
pub spec fn Timetable.has_past_of(self, other: Timetable) -> Bool {
  identical(@day, other.day)
    and @first_slot == other.first_slot
    and every person in 0..@diaries.size {
      every slot in 0..@first_slot { @diaries[person][slot] == other.diaries[person][slot] }
    }
}

// The same standing appointments, once the slots before `first_slot` have begun.
pub fn Timetable.starting_at(take self, first_slot: Slot) -> Timetable {
  proved require first_slot <= @day.slot_count and @has_only_standing()
  claim identical(result.day, @day) and identical(result.standing, @standing)
  claim result.diaries == @diaries and result.first_slot == first_slot

  Timetable { ..self, first_slot }
}

pub fn Timetable.has_begun(self, meeting: Meeting) -> Bool {
  @standing[meeting.buyer][..@first_slot].has(meeting.specialist)
}

// Just the appointments that have begun, which still stand.
pub fn Timetable.past(self) -> Timetable {
  claim result.has_past_of(self) and result.is_within(@first_slot)

  var past = Timetable.empty(@day)
  past.diaries = @diaries.map(diary => cleared_from(diary, @first_slot))
  past.fix_bookings()
  past.starting_at(@first_slot)
}

// `rest` has just the meetings and the slots that haven't begun, as a day of their own.
pub spec fn Timetable.has_left(self, rest: Day) -> Bool {
  rest.meetings == @day.meetings.filter(meeting => not @has_begun(meeting))
    and rest.person_count() == @day.person_count()
    and rest.slot_count == @day.slot_count - @first_slot
    and every person in 0..@diaries.size {
      every slot in 0..rest.slot_count {
        rest.is_available(person, slot) == @day.is_available(person, @first_slot + slot)
      }
    }
}

pub fn Timetable.rest_of_day(self) -> Day {
  claim @has_left(result)
  claim if @is_unrestricted() {
    result.has_no_absences() and result.heaviest_load() == @day.heaviest_load()
  }

  @day.rest(@first_slot, @day.meetings.filter(meeting => not @has_begun(meeting)))
}

// This entry of the diary can't change, since its slot has begun or its appointment stands.
pub fn Timetable.is_fixed(self, person: Person, slot: Slot) -> Bool {
  // Testing the length spares the search a lookup, above all when nothing stands.
  slot < @first_slot or (slot < @standing_length and @standing[person][slot] is not none)
}

pub fn Timetable.is_movable(self, person: Person, slot: Slot) -> Bool {
  not @is_free(person, slot) and not @is_fixed(person, slot)
}

// The slot hasn't begun, both people are there, and whatever they have booked then could make way.
pub fn Timetable.is_open(self, meeting: Meeting, slot: Slot) -> Bool {
  claim result
    == (slot >= @first_slot
      and @day.allows(meeting, slot)
      and @standing[meeting.buyer][slot] is none
      and @standing[meeting.specialist][slot] is none)

  @day.allows(meeting, slot)
    and not @is_fixed(meeting.buyer, slot)
    and not @is_fixed(meeting.specialist, slot)
}
