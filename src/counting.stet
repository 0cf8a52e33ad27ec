// Counting arguments about a person's diary, for the proofs of how many slots a day takes.
import ./day { Day, Meeting, Person, Slot }
import ./timetable { Timetable, shifted }

// Someone who still has a meeting to book has a free slot among any number that's enough for them,
// counting from the first that hasn't begun.
pub proof fn has_free_slot(timetable: Timetable, unbooked: Meeting, person: Person, limit: Size) {
  require timetable.day.meetings.has(unbooked)
    and unbooked.involves(person)
    and not timetable.has(unbooked)
  require timetable.first_slot + timetable.day.load(person) <= limit <= timetable.day.slot_count
  claim any slot in timetable.first_slot..limit { timetable.is_free(person, slot) }

  // Otherwise their slots' meetings and the unbooked one would be more meetings than they have.
  if every slot in timetable.first_slot..limit { not timetable.is_free(person, slot) } {
    pigeonhole(
      range_list(timetable.first_slot, limit + 1),
      slot => if slot < limit { meeting_at(timetable, person, slot) } else { some(unbooked) },
      timetable.day.meetings
        .filter(meeting => meeting.involves(person))
        .map(meeting => some(meeting)),
    )
  }
}

// Each of a person's meetings takes a slot of its own, from `first` up to `limit`.
pub proof fn fills_slots(timetable: Timetable, person: Person, first: Size, limit: Size) {
  require person < timetable.diaries.size and limit <= timetable.day.slot_count
  require timetable.is_complete() and timetable.is_within(limit)
  require timetable.is_empty_before(first)
  claim timetable.day.load(person) == 0 or first + timetable.day.load(person) <= limit
  claim if first + timetable.day.load(person) == limit {
    every slot in first..limit { not timetable.is_free(person, slot) }
  }

  pigeonhole_in_range(
    timetable.day.meetings.filter(meeting => meeting.involves(person)),
    meeting => slot_of(timetable, meeting),
    first,
    max(first, limit),
  )
}

pub proof fn is_no_shorter_than_ideal(timetable: Timetable) {
  require timetable.is_complete()
  claim if timetable.is_empty_before(timetable.first_slot) {
    timetable.ideal_length() <= timetable.length()
  }

  prove every person in 0..timetable.diaries.size {
    if timetable.is_empty_before(timetable.first_slot) and timetable.day.load(person) > 0 {
      timetable.first_slot + timetable.day.load(person) <= timetable.length()
    }
  } by {
    fills_slots(timetable, person, timetable.first_slot, timetable.length())
  }
}

// Each meeting that hasn't begun takes a slot that hasn't either, when both people are there.
pub proof fn needs_usable_slots(timetable: Timetable, rest: Day, person: Person, limit: Size) {
  require timetable.has_left(rest) and person < timetable.diaries.size and limit <= rest.slot_count
  require timetable.is_complete() and timetable.is_within(timetable.first_slot + limit)
  claim rest.load(person) <= rest.usable_slots(person, limit)

  prove every meeting in rest.meetings {
    0 <= slots_until(timetable, meeting) < limit
      and rest.allows(meeting, slots_until(timetable, meeting))
  }

  theirs = rest.meetings.filter(meeting => meeting.involves(person))
  usable = range_list(0, limit).filter(slot => rest.can_use(person, slot))
  prove theirs.all_distinct(meeting => slots_until(timetable, meeting))
  prove every meeting in theirs { rest.can_use(person, slots_until(timetable, meeting)) }
  prove every slot in 0..limit {
    range_list(0, limit)[slot] == slot and usable.has(slot) == rest.can_use(person, slot)
  }

  prove every meeting in theirs { usable.has(slots_until(timetable, meeting)) }
  pigeonhole(theirs, meeting => slots_until(timetable, meeting), usable)
}

// Each meeting is in both people's diaries exactly once.
pub proof fn meets_once(timetable: Timetable) {
  require timetable.is_complete()
  claim every meeting in timetable.day.meetings {
    timetable.diaries[meeting.buyer].count(entry => entry == meeting.specialist) == 1
      and timetable.diaries[meeting.specialist].count(entry => entry == meeting.buyer) == 1
  }
}

spec fn meeting_at(timetable: Timetable, person: Person, slot: Int) -> Meeting? {
  Meeting.between(person, try timetable.diaries[person][slot])
}

spec fn slot_of(timetable: Timetable, meeting: Meeting) -> Int {
  timetable.diaries[meeting.buyer].find(meeting.specialist) else -1
}

pub spec fn slots_until(timetable: Timetable, meeting: Meeting) -> Int {
  slot_of(timetable, meeting) - timetable.first_slot
}

// Adds up an amount for each meeting in a diary, by whom it's with and its slot.
pub spec fn total(diary: [Person?], amount: fn(Person, Int) -> Int) -> Int {
  amounts(diary, amount).sum()
}

// The same for just the meetings in these slots, if they were `offset` slots later.
pub spec fn subtotal(
  diary: [Person?],
  slots: [Slot],
  offset: Int,
  amount: fn(Person, Int) -> Int,
) -> Int {
  slots.sum(from => amount_of(diary.get(from) else none, from + offset, amount))
}

spec fn amounts(diary: [Person?], amount: fn(Person, Int) -> Int) -> [Int] {
  range_list(0, diary.size).map(slot => amount_of(diary[slot], slot, amount))
}

pub spec fn amount_of(entry: Person?, slot: Int, amount: fn(Person, Int) -> Int) -> Int {
  if entry is some(other) { amount(other, slot) } else { 0 }
}

// A shift changes such a total just by the meetings that it moves.
pub proof fn shift_changes(
  timetable: Timetable,
  buyer: Person,
  slots: [Slot],
  offset: Int,
  amount: fn(Person, Int) -> Int,
) {
  require timetable.has_room(buyer, slots, offset, timetable.day.slot_count)

  spec diary = timetable.diaries[buyer]
  claim total(diary, amount) - total(shifted(diary, slots, offset), amount)
    == subtotal(diary, slots, 0, amount) - subtotal(diary, slots, offset, amount)

  // Each diary is compared with one that has none of those meetings.
  before = amounts(diary, amount)
  after = amounts(shifted(diary, slots, offset), amount)
  without = range_list(0, diary.size).map(slot => if slots.has(slot) { 0 } else { before[slot] })
  lists_differ(slots, before, without)
  lists_differ(offset_by(slots, offset), after, without)
  prove before.sum() - without.sum() == subtotal(diary, slots, 0, amount)
  prove offset_by(slots, offset).sum(at => without[at]) == 0
  prove offset_by(slots, offset).map(at => after[at])
    == slots.map(from => amount_of(diary.get(from) else none, from + offset, amount))
}

spec fn offset_by(places: [Size], offset: Int) -> [Int] { places.map(at => at + offset) }

// If two amounts differ only for some people, their totals over everyone differ by those people's.
pub proof fn only_these_differ(
  people: [Person],
  count: Size,
  before: fn(Int) -> Int,
  after: fn(Int) -> Int,
) {
  require count <= Size.max_items()
  require people.all_distinct(person => person), every person in people { person < count }
  require every person in 0..count { people.has(person) or before(person) == after(person) }
  claim range_list(0, count).sum(before) - range_list(0, count).sum(after)
    == people.sum(person => before(person)) - people.sum(person => after(person))

  lists_differ(people, range_list(0, count).map(before), range_list(0, count).map(after))
}

proof fn lists_differ(places: [Int], before: [Int], after: [Int]) {
  require places.all_distinct(at => at), every at in places { 0 <= at < before.size }
  require before.size == after.size,
    every at in 0..before.size { places.has(at) or before[at] == after[at] }
  claim before.sum() - after.sum() == places.sum(at => before[at]) - places.sum(at => after[at])

  if places.last() is some(last) {
    lists_differ(places[..places.size - 1], before.with_item_at(last, after[last]), after)
  }
}
