// What a shift does to a total over a diary, for the proofs about waiting and penalties.
import ../day { Person, Slot }
import ../sums
import ../timetable { Timetable, shifted }

// Adds up an amount for each meeting in a diary, by whom it's with and its slot.
pub spec fn total(diary: [Person?], amount: fn(Person, Int) -> Int) -> Int {
  amounts(diary, amount).sum()
}

// The same for just the meetings in these slots, if they were `offset` slots later.
pub spec fn subtotal(
  diary: [Person?],
  slots: [Slot],
  offset: Int,
  amount: fn(Person, Int) -> Int,
) -> Int {
  slots.sum(from => amount_of(diary.get(from) else none, from + offset, amount))
}

spec fn amounts(diary: [Person?], amount: fn(Person, Int) -> Int) -> [Int] {
  range_list(0, diary.size).map(slot => amount_of(diary[slot], slot, amount))
}

pub spec fn amount_of(entry: Person?, slot: Int, amount: fn(Person, Int) -> Int) -> Int {
  if entry is some(other) { amount(other, slot) } else { 0 }
}

// A shift changes such a total just by the meetings that it moves.
pub proof fn shift_changes(
  timetable: Timetable,
  buyer: Person,
  slots: [Slot],
  offset: Int,
  amount: fn(Person, Int) -> Int,
) {
  require timetable.has_room(buyer, slots, offset, timetable.day.slot_count)

  spec diary = timetable.diaries[buyer]
  claim total(diary, amount) - total(shifted(diary, slots, offset), amount)
    == subtotal(diary, slots, 0, amount) - subtotal(diary, slots, offset, amount)

  // Each diary is compared with one that has none of those meetings.
  before = amounts(diary, amount)
  after = amounts(shifted(diary, slots, offset), amount)
  without = range_list(0, diary.size).map(slot => if slots.has(slot) { 0 } else { before[slot] })
  sums.lists_differ(slots, before, without)
  sums.lists_differ(offset_by(slots, offset), after, without)
  prove before.sum() - without.sum() == subtotal(diary, slots, 0, amount)
  prove offset_by(slots, offset).sum(at => without[at]) == 0
  prove offset_by(slots, offset).map(at => after[at])
    == slots.map(from => amount_of(diary.get(from) else none, from + offset, amount))
}

spec fn offset_by(places: [Size], offset: Int) -> [Int] { places.map(at => at + offset) }
