// Everyone's diary for one day. The type's claims hold for every timetable that the program makes,
// even one that's only partly filled in.
import ./day { Day, Meeting, Person, Slot }

// `diaries[person][slot]` is whom that person meets then. `standing` has just the entries that may
// not move.
pub type Timetable {
  pub readonly day: Frozen<Day>,
  pub readonly diaries: List<List<Person?>>,
  pub readonly standing: Frozen<List<List<Person?>>>,
  pub readonly standing_length: Size,  // The slots up to the end of the last of those.
  pub readonly first_slot: Slot,       // The slots before this one have already begun.
}
  claim @diaries.size == @day.person_count() and @standing.size == @day.person_count()
  claim every diary in @diaries { diary.size == @day.slot_count }
  claim every diary in @standing { diary.size == @day.slot_count }

  // Both people's diaries agree, they asked to meet, and neither is away.
  claim every person in 0..@diaries.size {
    every slot in 0..@day.slot_count {
      if @diaries[person][slot] is some(other) {
        other < @diaries.size
          and @diaries[other][slot] == person
          and @day.is_buyer(person) != @day.is_buyer(other)
          and @day.meetings.has(Meeting.between(person, other))
          and @day.is_available(person, slot)
      }
    }
  }

  // Nobody meets the same person twice.
  claim every person in 0..@diaries.size {
    every slot in 0..@day.slot_count {
      every other in 0..@day.slot_count {
        if slot != other and @diaries[person][slot] is not none {
          @diaries[person][slot] != @diaries[person][other]
        }
      }
    }
  }

  // A standing appointment is always booked at its time, and stands for both people.
  claim every person in 0..@diaries.size {
    every slot in 0..@day.slot_count {
      if @standing[person][slot] is some(other) {
        @diaries[person][slot] == other
          and other < @standing.size
          and @standing[other][slot] == person
      }
    }
  }

  claim @stands_within(@standing_length)
  claim @standing_length == 0 or not @stands_within(@standing_length - 1)

  // A slot that has begun holds nothing but standing appointments.
  claim @first_slot <= @day.slot_count
  claim every person in 0..@diaries.size {
    every slot in 0..@first_slot { @diaries[person][slot] == @standing[person][slot] }
  }

pub spec fn Timetable.is_complete(self) -> Bool {
  every meeting in @day.meetings { @has(meeting) }
}

// Nothing is booked after the first `limit` slots.
pub spec fn Timetable.is_within(self, limit: Int) -> Bool {
  every person in 0..@diaries.size {
    every slot in 0..@day.slot_count { slot < limit or @diaries[person][slot] is none }
  }
}

pub spec fn Timetable.is_empty_before(self, first: Int) -> Bool {
  every person in 0..@diaries.size {
    every slot in 0..@day.slot_count { slot >= first or @diaries[person][slot] is none }
  }
}

// Nothing stands after the first `limit` slots.
pub spec fn Timetable.stands_within(self, limit: Int) -> Bool {
  every person in 0..@diaries.size {
    every slot in 0..@day.slot_count { slot < limit or @standing[person][slot] is none }
  }
}

// Nothing is booked but the appointments that stand.
pub spec fn Timetable.has_only_standing(self) -> Bool { @diaries == @standing.value }

// Nobody is away and nothing stands, so any meeting could have any slot that hasn't begun.
pub spec fn Timetable.is_unrestricted(self) -> Bool { @day.has_no_absences() and @stands_within(0) }

// The day's length if the busiest person's meetings fill the first slots that haven't begun.
pub spec fn Timetable.ideal_length(self) -> Int {
  if @day.heaviest_load() == 0 { 0 } else { @first_slot + @day.heaviest_load() }
}

// It's for the same day, and the same slots have begun, with the same meetings in them.
pub spec fn Timetable.has_past_of(self, other: Timetable) -> Bool {
  identical(@day, other.day)
    and @first_slot == other.first_slot
    and every person in 0..@diaries.size {
      every slot in 0..@first_slot { @diaries[person][slot] == other.diaries[person][slot] }
    }
}

// It's for the same day, the same slots have begun, and the same appointments stand.
pub spec fn Timetable.follows(self, other: Timetable) -> Bool {
  identical(@day, other.day)
    and @first_slot == other.first_slot
    and identical(@standing, other.standing)
}

// The same meetings are booked, though those that don't stand may be at other times.
pub spec fn Timetable.rearranges(self, other: Timetable) -> Bool {
  @follows(other) and every meeting in @day.meetings { @has(meeting) == other.has(meeting) }
}

pub fn Timetable.empty(day: Day) -> Timetable {
  claim result.day.meetings == day.meetings and result.is_within(0)

  diary = List<Person?>.filled(day.slot_count, none)
  diaries = List.filled(day.person_count(), diary)
  Timetable {
    day: Frozen.of(day),
    diaries,
    standing: Frozen.of(diaries),
    standing_length: 0,
    first_slot: 0,
  }
}

// Makes everything that's booked so far stand.
pub fn Timetable.fix_bookings(edit self) {
  claim identical(@day, old @day) and @diaries == old @diaries and @has_only_standing()

  @standing_length = @length()
  @standing = Frozen.of(@diaries)
}

// The same standing appointments, once the slots before `first_slot` have begun.
pub fn Timetable.starting_at(take self, first_slot: Slot) -> Timetable {
  proved require first_slot <= @day.slot_count and @has_only_standing()
  claim identical(result.day, @day) and identical(result.standing, @standing)
  claim result.diaries == @diaries and result.first_slot == first_slot

  Timetable { ..self, first_slot }
}

pub fn Timetable.has_begun(self, meeting: Meeting) -> Bool {
  @standing[meeting.buyer][..@first_slot].has(meeting.specialist)
}

// Just the appointments that have begun, which still stand.
pub fn Timetable.past(self) -> Timetable {
  claim result.has_past_of(self) and result.is_within(@first_slot)

  var past = Timetable.empty(@day)
  past.diaries = @diaries.map(diary => cleared_from(diary, @first_slot))
  past.fix_bookings()
  past.starting_at(@first_slot)
}

// `rest` has just the meetings and the slots that haven't begun, as a day of their own.
pub spec fn Timetable.has_left(self, rest: Day) -> Bool {
  rest.meetings == @day.meetings.filter(meeting => not @has_begun(meeting))
    and rest.person_count() == @day.person_count()
    and rest.slot_count == @day.slot_count - @first_slot
    and every person in 0..@diaries.size {
      every slot in 0..rest.slot_count {
        rest.is_available(person, slot) == @day.is_available(person, @first_slot + slot)
      }
    }
}

pub fn Timetable.rest_of_day(self) -> Day {
  claim @has_left(result)
  claim if @is_unrestricted() {
    result.has_no_absences() and result.heaviest_load() == @day.heaviest_load()
  }

  @day.rest(@first_slot, @day.meetings.filter(meeting => not @has_begun(meeting)))
}

// This entry of the diary can't change, since its slot has begun or its appointment stands.
pub fn Timetable.is_fixed(self, person: Person, slot: Slot) -> Bool {
  // Testing the length spares the search a lookup, above all when nothing stands.
  slot < @first_slot or (slot < @standing_length and @standing[person][slot] is not none)
}

pub fn Timetable.stands(self, meeting: Meeting) -> Bool {
  @standing[meeting.buyer].has(meeting.specialist)
}

// The meetings that don't stand, whether or not they're booked.
pub fn Timetable.movable(self) -> List<Meeting> {
  @day.meetings.filter(meeting => not @stands(meeting))
}

// The slot hasn't begun, both people are there, and whatever they have booked then could make way.
pub fn Timetable.is_open(self, meeting: Meeting, slot: Slot) -> Bool {
  claim result
    == (slot >= @first_slot
      and @day.allows(meeting, slot)
      and @standing[meeting.buyer][slot] is none
      and @standing[meeting.specialist][slot] is none)

  @day.allows(meeting, slot)
    and not @is_fixed(meeting.buyer, slot)
    and not @is_fixed(meeting.specialist, slot)
}

pub fn Timetable.is_free(self, person: Person, slot: Slot) -> Bool {
  @diaries[person][slot] is none
}

pub fn Timetable.has(self, meeting: Meeting) -> Bool {
  @diaries[meeting.buyer].has(meeting.specialist)
}

pub fn Timetable.slot_of(self, meeting: Meeting) -> Slot {
  @diaries[meeting.buyer].find(meeting.specialist) else panic("the meeting is booked")
}

pub fn Timetable.unbooked(self) -> List<Meeting> {
  @day.meetings.filter(meeting => not @has(meeting))
}

pub fn Timetable.can_book(self, meeting: Meeting, slot: Slot) -> Bool {
  @first_slot <= slot < @day.slot_count
    and @day.allows(meeting, slot)
    and @is_free(meeting.buyer, slot)
    and @is_free(meeting.specialist, slot)
}

// The number of slots from the start of the day to the end of its last meeting.
pub fn Timetable.length(self) -> Size {
  claim result <= @day.slot_count and @is_within(result)
  claim result == 0 or not @is_within(result - 1)

  for slot in reverse 0..@day.slot_count {
    if @diaries.any(diary => diary[slot] is not none) { return slot + 1 }
  }

  0
}

pub fn Timetable.book(edit self, meeting: Meeting, slot: Slot) {
  proved require @day.meetings.has(meeting) and not @has(meeting) and @can_book(meeting, slot)
  claim @follows(old self)
  claim every other in @day.meetings { @has(other) == (other == meeting or (old self).has(other)) }
  claim every limit: Int {
    if slot < limit and (old self).is_within(limit) { @is_within(limit) }
  }

  @diaries[meeting.buyer][slot] = meeting.specialist
  @diaries[meeting.specialist][slot] = meeting.buyer
}

// Frees a person's slot, and returns the meeting that was in it.
pub fn Timetable.cancel(edit self, person: Person, slot: Slot) -> Meeting? {
  proved require person < @diaries.size and slot < @day.slot_count and not @is_fixed(person, slot)
  claim @follows(old self) and @is_free(person, slot)
  claim if result is some(meeting) { @day.meetings.has(meeting) and (old self).has(meeting) }
  claim every meeting in @day.meetings {
    @has(meeting) == (result != meeting and (old self).has(meeting))
  }

  claim every other in 0..@diaries.size {
    if (old self).is_free(other, slot) { @is_free(other, slot) }
  }

  claim every limit: Int {
    if (old self).is_within(limit) { @is_within(limit) }
  }

  other = try @diaries[person][slot]
  @diaries[person][slot] = none
  @diaries[other][slot] = none
  Meeting.between(person, other)
}

// Cancels every meeting that isn't in the first `limit` slots.
pub fn Timetable.cancel_from(edit self, limit: Size) {
  proved require @stands_within(limit)
  claim @follows(old self) and @is_within(limit)
  claim if (old self).is_within(limit) { @diaries == old @diaries }

  @diaries = @diaries.map(diary => cleared_from(diary, limit))
}

fn cleared_from(diary: [Person?], limit: Size) -> List<Person?> {
  List.filled_by(diary.size, slot => if slot < limit { diary[slot] } else { none })
}

// Nobody is listed twice, and nobody meets an outsider in either slot.
pub spec fn Timetable.is_closed(self, people: [Person], one: Slot, other: Slot) -> Bool {
  one < @day.slot_count
    and other < @day.slot_count
    and people.all_distinct(person => person)
    and every person in people {
      person < @diaries.size
        and @stays_among(people, person, one)
        and @stays_among(people, person, other)
    }
}

spec fn Timetable.stays_among(self, people: [Person], person: Person, slot: Slot) -> Bool {
  if @diaries[person][slot] is some(partner) { people.has(partner) } else { true }
}

// Everyone who is linked to `start` by meetings in these two slots. Each person has at most one
// meeting in each, so they form a path or a ring whose meetings alternate between the slots.
pub fn Timetable.chain(self, start: Person, one: Slot, other: Slot) -> List<Person> {
  require start < @diaries.size and one < @day.slot_count and other < @day.slot_count
  claim result.has(start) and @is_closed(result, one, other)

  // This is the heart of König's theorem. A path that leaves `start` by slot `one` always crosses
  // to the far side by that slot, so it can't reach anyone there who has it free.
  claim if @is_free(start, other) {
    every person in result {
      @day.is_buyer(person) == @day.is_buyer(start) or not @is_free(person, one)
    }
  }

  var people: List<Person> = [start], visited = 0
  while visited < people.size {
    decreases @diaries.size - visited

    // The partners of everyone who has been visited are already listed.
    invariant every at in 0..visited {
      @stays_among(people, people[at], one) and @stays_among(people, people[at], other)
    }

    invariant if @is_free(start, other) {
      every member in people {
        if @day.is_buyer(member) == @day.is_buyer(start) {
          @stays_among(people, member, other)
        } else {
          not @is_free(member, one) and @stays_among(people, member, one)
        }
      }
    }

    proof pigeonhole_in_range(people, member => member, 0, @diaries.size)
    person = people[visited]
    if @diaries[person][one] is some(partner) { people.push_unique(partner) }
    if @diaries[person][other] is some(partner) { people.push_unique(partner) }
    visited += 1
  }

  people
}

pub spec fn Timetable.swap_is_allowed(self, people: [Person], one: Slot, other: Slot) -> Bool {
  every person in people {
    (@diaries[person][one] is none or @day.availability[person][other])
      and (@diaries[person][other] is none or @day.availability[person][one])
      and @standing[person][one] is none
      and @standing[person][other] is none
      and @first_slot <= min(one, other)
  }
}

// False if swapping would move a standing appointment, or move someone's meeting to a time when
// they're away or that has passed.
// It's inline because a crowded day's search is about a tenth slower otherwise.
pub inline fn Timetable.can_swap(self, chain: [Person], one: Slot, other: Slot) -> Bool {
  proved require @is_closed(chain, one, other)
  claim result == @swap_is_allowed(chain, one, other)

  chain.all(
    person => (@is_free(person, one) or @day.is_available(person, other))
      and (@is_free(person, other) or @day.is_available(person, one))
  ) and not @has_fixed(chain, one, other)
}

fn Timetable.has_fixed(self, people: [Person], one: Slot, other: Slot) -> Bool {
  people.any(person => @is_fixed(person, one) or @is_fixed(person, other))
}

spec fn swapped(diary: [Person?], one: Slot, other: Slot) -> [Person?] {
  diary.with_item_at(one, diary[other]).with_item_at(other, diary[one])
}

// Recolors a chain: its meetings in each of the two slots move to the other.
pub fn Timetable.swap(edit self, chain: [Person], one: Slot, other: Slot) {
  proved require @is_closed(chain, one, other) and @swap_is_allowed(chain, one, other)
  claim @rearranges(old self)
  claim every person in 0..@diaries.size {
    @diaries[person]
      == if chain.has(person) {
        swapped((old @diaries)[person], one, other)
      } else {
        (old @diaries)[person]
      }
  }

  claim every limit: Int {
    if one < limit and other < limit and (old self).is_within(limit) { @is_within(limit) }
  }

  for at, member in chain {
    invariant @diaries.size == (old @diaries).size
    invariant every person in 0..@diaries.size {
      @diaries[person]
        == if chain[..at].has(person) {
          swapped((old @diaries)[person], one, other)
        } else {
          (old @diaries)[person]
        }
    }

    @diaries[member].swap(one, other)
  }
}

// The person has the slot free, and so does everyone on the other side who had it free before.
pub spec fn Timetable.has_made_room(self, before: Timetable, person: Person, slot: Slot) -> Bool {
  @is_free(person, slot) and every other in 0..@diaries.size {
    if @day.is_buyer(other) != @day.is_buyer(person) and before.is_free(other, slot) {
      @is_free(other, slot)
    }
  }
}

// Frees a person's slot, by swapping it along their chain with a slot that they have spare.
// Returns false if an absence or a standing appointment prevents that.
pub fn Timetable.vacate(edit self, person: Person, slot: Slot, spare: Slot) -> Bool {
  proved require person < @diaries.size and spare < @day.slot_count and @is_free(person, spare)
  claim @rearranges(old self)
  claim if result { @has_made_room(old self, person, slot) } else { identical(self, old self) }
  claim if @is_unrestricted() and @first_slot <= min(slot, spare) { result }
  claim every limit: Int {
    if slot < limit and spare < limit and (old self).is_within(limit) { @is_within(limit) }
  }

  chain = @chain(person, slot, spare)
  if not @can_swap(chain, slot, spare) { return false }
  @swap(chain, slot, spare)
  true
}

// A buyer's meetings in these slots all go `offset` slots later, or earlier if that's negative.
pub data Shift { buyer: Person, slots: [Slot], offset: Int }

pub fn Shift.destination(self, slot: Slot) -> Slot {
  if @slots.has(slot) { slot + @offset } else { slot }
}

pub fn Timetable.booked_slots(self, person: Person) -> List<Slot> {
  proved require person < @diaries.size
  claim result.all_distinct(slot => slot) and every slot in result { slot < @day.slot_count }
  claim every slot in 0..@day.slot_count { result.has(slot) != @is_free(person, slot) }

  var slots = List<Slot>()
  for slot, entry in @diaries[person] {
    if entry is not none { slots.push(slot) }
  }

  slots
}

pub fn Timetable.meeting_at(self, buyer: Person, slot: Slot) -> Meeting {
  Meeting { buyer, specialist: @diaries[buyer][slot] else panic("the slot is booked") }
}

pub fn Timetable.is_movable(self, person: Person, slot: Slot) -> Bool {
  not @is_free(person, slot) and not @is_fixed(person, slot)
}

// These are different slots, in each of which the buyer has a meeting that may move.
pub spec fn Timetable.are_movable(self, buyer: Person, slots: [Slot]) -> Bool {
  buyer < @day.buyer_count
    and slots.all_distinct(slot => slot)
    and every slot in slots { slot < @day.slot_count and @is_movable(buyer, slot) }
}

// Each meeting would have a slot before `limit` that hasn't begun, when both people are there and
// have nothing else.
pub spec fn Timetable.has_room(
  self,
  buyer: Person,
  slots: [Slot],
  offset: Int,
  limit: Int,
) -> Bool {
  @are_movable(buyer, slots) and limit <= @day.slot_count and every from in slots {
    to = from + offset
    @first_slot <= to < limit
      and @diaries[buyer][from] is some(specialist)
      and @day.availability[buyer][to]
      and @day.availability[specialist][to]
      and @diaries[specialist][to] is none
      and (@diaries[buyer][to] is none or slots.has(to))
  }
}

pub fn Timetable.can_shift(self, shift: Shift, limit: Size) -> Bool {
  proved require @are_movable(shift.buyer, shift.slots) and limit <= @day.slot_count
  claim result == @has_room(shift.buyer, shift.slots, shift.offset, limit)

  shift.slots.all(from => {
    @first_slot - from <= shift.offset < limit - from
      and @diaries[shift.buyer][from] is some(specialist)
      and @is_free(specialist, from + shift.offset)
      and @day.allows(Meeting { buyer: shift.buyer, specialist }, from + shift.offset)
      and (@is_free(shift.buyer, from + shift.offset) or shift.slots.has(from + shift.offset))
  })
}

pub spec fn shifted(diary: [Person?], slots: [Slot], offset: Int) -> [Person?] {
  range_list(0, diary.size).map(slot => {
    if 0 <= slot - offset < diary.size and slots.has(slot - offset) {
      diary[slot - offset]
    } else if slots.has(slot) {
      none
    } else {
      diary[slot]
    }
  })
}

fn Timetable.diary_after(self, shift: Shift) -> List<Person?> {
  proved require @has_room(shift.buyer, shift.slots, shift.offset, @day.slot_count)
  claim result == shifted(@diaries[shift.buyer], shift.slots, shift.offset)

  before = @diaries[shift.buyer]
  var diary = List<Person?>.filled_by(before.size, slot => if shift.slots.has(slot) {
    none
  } else {
    before[slot]
  })

  for at, from in shift.slots {
    invariant diary.size == before.size and every slot in 0..before.size {
      diary[slot]
        == if 0 <= slot - shift.offset < before.size
            and shift.slots[..at].has(slot - shift.offset) {
              before[slot - shift.offset]
            } else if shift.slots.has(slot) {
              none
            } else {
              before[slot]
            }
    }

    diary[from + shift.offset] = before[from]
  }

  diary
}

pub fn Timetable.shift(edit self, shift: Shift) {
  proved require @has_room(shift.buyer, shift.slots, shift.offset, @day.slot_count)
  claim @rearranges(old self)
  claim every buyer in 0..@day.buyer_count {
    @diaries[buyer]
      == if buyer == shift.buyer {
        shifted((old @diaries)[buyer], shift.slots, shift.offset)
      } else {
        (old @diaries)[buyer]
      }
  }

  claim every limit: Int {
    if (old self).has_room(shift.buyer, shift.slots, shift.offset, limit)
        and (old self).is_within(limit) {
      @is_within(limit)
    }
  }

  diary = @diary_after(shift)
  spec before = @diaries
  for at, from in shift.slots {
    invariant @diaries.size == before.size
      and every each in @diaries { each.size == @day.slot_count }
    invariant every person in 0..before.size {
      (any done in shift.slots[..at] { before[shift.buyer][done] == person })
        or @diaries[person] == before[person]
    }

    invariant every done in shift.slots[..at] {
      before[shift.buyer][done] is some(person)
        and @diaries[person] == swapped(before[person], done, done + shift.offset)
    }

    if @diaries[shift.buyer][from] is some(specialist) {
      @diaries[specialist].swap(from, from + shift.offset)
    }
  }

  @diaries[shift.buyer] = diary
}
