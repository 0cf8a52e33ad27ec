// Reduces the time that buyers wait between their meetings, by swapping chains within the day's
// length.
import random
import ./day { Person, Slot }
import ./sums
import ./timetable { Timetable }

// How long to search while anyone still waits.
const tries_per_meeting = 1_000

// The diary's owner is there with nothing to do, after one meeting and before another.
pub spec fn is_idle(diary: [Person?], availability: [Bool], slot: Int) -> Bool {
  0 <= slot < min(diary.size, availability.size)
    and diary[slot] is none
    and availability[slot]
    and (any earlier in 0..slot { diary[earlier] is not none })
    and any later in slot + 1..diary.size { diary[later] is not none }
}

pub spec fn idle_count(diary: [Person?], availability: [Bool]) -> Int {
  range_list(0, diary.size).count(slot => is_idle(diary, availability, slot))
}

pub fn idle_slots(diary: [Person?], availability: [Bool]) -> Size {
  require diary.size == availability.size
  claim never panics
  claim result == idle_count(diary, availability)

  var idle: Size = 0, gap: Size = 0, has_started = false
  for slot, entry in diary {
    invariant has_started == any earlier in 0..slot { diary[earlier] is not none }

    // The open gap only counts if a meeting is still to come.
    invariant range_list(0, slot).count(done => is_idle(diary, availability, done))
      == idle + if (any later in slot..diary.size { diary[later] is not none }) { gap } else { 0 }

    if entry is not none {
      idle += gap
      gap = 0
      has_started = true
    } else if has_started and availability[slot] {
      gap += 1
    }
  }

  idle
}

// Specialists are at the stand anyway, so only buyers count as waiting.
pub fn waiting(timetable: Timetable, person: Person) -> Size {
  claim result
    == if person < timetable.day.buyer_count {
      range_list(0, timetable.day.slot_count)
        .count(slot => is_idle(timetable.diaries[person], timetable.day.availability[person], slot))
    } else {
      0
    }

  if not timetable.day.is_buyer(person) { return 0 }
  idle_slots(timetable.diaries[person], timetable.day.availability[person])
}

pub spec fn waiting_of_all(timetable: Timetable) -> Int {
  claim result >= 0

  range_list(0, timetable.diaries.size).sum(person => waiting(timetable, person))
}

pub fn total_waiting(timetable: Timetable) -> Int {
  claim result == waiting_of_all(timetable)

  var total = 0
  for person in 0..timetable.diaries.size { total += waiting(timetable, person) }
  total
}

// Tries moving random meetings to random slots. The seed is fixed, so that the same requests always
// give the same cards.
pub fn reduce(edit timetable: Timetable) {
  proved require timetable.is_complete()
  claim timetable.rearranges(old timetable) and timetable.length() <= (old timetable).length()
  claim waiting_of_all(timetable) <= waiting_of_all(old timetable)

  length = timetable.length()
  movable = timetable.movable()
  var rng = random.new(1), remaining = total_waiting(timetable)
  for _ in 0..tries_per_meeting * movable.size {
    invariant timetable.rearranges(old timetable) and timetable.is_within(length)
    invariant remaining == waiting_of_all(timetable)

    if remaining == 0 { return }
    meeting = movable[rng.below(movable.size)]
    slot = timetable.slot_of(meeting)
    other = timetable.first_slot + rng.below(length - timetable.first_slot)
    remaining -= try_swap(edit timetable, meeting.buyer, slot, other)
  }
}

// Swaps a buyer's chain unless that adds waiting, and returns the slots that it saved. A swap that
// saves nothing is kept too, since it often opens the way for one that does.
pub fn try_swap(edit timetable: Timetable, buyer: Person, one: Slot, other: Slot) -> Int {
  proved require buyer < timetable.diaries.size and max(one, other) < timetable.day.slot_count
  claim timetable.rearranges(old timetable)
  claim result >= 0 and waiting_of_all(timetable) == waiting_of_all(old timetable) - result
  claim every limit: Int {
    if one < limit and other < limit and (old timetable).is_within(limit) {
      timetable.is_within(limit)
    }
  }

  chain = timetable.chain(buyer, one, other)
  if not timetable.can_swap(chain, one, other) { return 0 }

  before = chain.sum(person => waiting(timetable, person))
  timetable.swap(chain, one, other)
  saved = before - chain.sum(person => waiting(timetable, person))
  proof sums.only_these_differ(
    chain,
    timetable.diaries.size,
    person => waiting(old timetable, person),
    person => waiting(timetable, person),
  )
  if saved >= 0 { return saved }

  // Swapping again puts everything back.
  timetable.swap(chain, one, other)
  prove every person in 0..timetable.diaries.size {
    timetable.diaries[person] == (old timetable).diaries[person]
  }

  0
}
