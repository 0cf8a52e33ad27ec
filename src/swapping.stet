// A search that swaps random chains. It never lengthens the day, or adds to the buyers' waiting.
import random { Rng }
import ./day { Person, Slot }
import ./gaps
import ./old_times { OldTimes }
import ./sums
import ./timetable { Timetable }

// Closing gaps ends as soon as nobody waits. Stirring goes on, to reach other timetables that are
// as good. It takes moved appointments no further from their old times in total, but new meetings
// may go anywhere, and so get out of their way.
pub type Purpose = close_gaps | stir(read OldTimes)

pub table tries_per_meeting(purpose: Purpose) -> Int {
  :close_gaps => 1_000
  :stir(_)    => 50
}

pub fn close_gaps(edit timetable: Timetable) {
  proved require timetable.is_complete()
  claim timetable.rearranges(old timetable) and timetable.length() <= (old timetable).length()
  claim gaps.waiting_of_all(timetable) <= gaps.waiting_of_all(old timetable)

  // The seed is fixed, so that the same files always give the same cards.
  var rng = random.new(1)
  swap_at_random(edit timetable, :close_gaps, edit rng)
}

pub fn swap_at_random(edit timetable: Timetable, purpose: Purpose, edit rng: Rng) {
  proved require timetable.is_complete()
  proved require if purpose is :stir(old_times) { old_times.are_for(timetable.day) }
  claim timetable.rearranges(old timetable) and timetable.length() <= (old timetable).length()
  claim gaps.waiting_of_all(timetable) <= gaps.waiting_of_all(old timetable)
  claim never panics except [gaps.total_waiting, prelude.Slice.sum]

  length = timetable.length()
  movable = timetable.movable()
  var waiting = gaps.total_waiting(timetable)
  for _ in 0..tries_per_meeting(purpose) * movable.size {
    invariant timetable.rearranges(old timetable) and timetable.is_within(length)
    invariant waiting == gaps.waiting_of_all(timetable)

    if purpose is :close_gaps and waiting == 0 { return }
    meeting = movable[rng.below(movable.size)]
    slot = timetable.slot_of(meeting)

    // In a quiet day, a random slot would seldom have a meeting to change places with.
    other = if purpose is :stir(_) and rng.below(2) == 0 {
      timetable.slot_of(movable[rng.below(movable.size)])
    } else {
      timetable.first_slot + rng.below(length - timetable.first_slot)
    }

    if purpose is :stir(old_times)
        and takes_further(timetable, meeting.buyer, slot, other, old_times) {
      continue
    }

    waiting -= try_swap(edit timetable, meeting.buyer, slot, other)
  }
}

// Swaps a buyer's chain unless that adds waiting, and returns the slots that it saved. A swap that
// saves nothing is kept too, since it often opens the way for one that does.
fn try_swap(edit timetable: Timetable, buyer: Person, one: Slot, other: Slot) -> Int {
  proved require buyer < timetable.diaries.size and max(one, other) < timetable.day.slot_count
  claim timetable.rearranges(old timetable)
  claim result >= 0
    and gaps.waiting_of_all(timetable) == gaps.waiting_of_all(old timetable) - result
  claim every limit: Int {
    if one < limit and other < limit and (old timetable).is_within(limit) {
      timetable.is_within(limit)
    }
  }

  chain = timetable.chain(buyer, one, other)
  if not timetable.can_swap(chain, one, other) { return 0 }

  before = chain.sum(person => gaps.waiting(timetable, person))
  timetable.swap(chain, one, other)
  saved = before - chain.sum(person => gaps.waiting(timetable, person))
  proof sums.only_these_differ(
    chain,
    timetable.diaries.size,
    person => gaps.waiting(old timetable, person),
    person => gaps.waiting(timetable, person),
  )
  if saved >= 0 { return saved }

  // Swapping again puts everything back.
  timetable.swap(chain, one, other)
  prove every person in 0..timetable.diaries.size {
    timetable.diaries[person] == (old timetable).diaries[person]
  }

  0
}

// Swapping a buyer's chain would take its moved appointments further from their old times in total.
fn takes_further(
  timetable: Timetable,
  buyer: Person,
  one: Slot,
  other: Slot,
  old_times: OldTimes,
) -> Bool {
  proved require buyer < timetable.diaries.size and max(one, other) < timetable.day.slot_count
  proved require old_times.are_for(timetable.day)

  added = timetable.chain(buyer, one, other).sum(person => {
    added_penalty(timetable, person, one, other, old_times)
      + added_penalty(timetable, person, other, one, old_times)
  })

  added > 0
}

// If this is a buyer with a moved appointment in one slot, what going to another adds to its
// penalty.
fn added_penalty(
  timetable: Timetable,
  person: Person,
  from: Slot,
  to: Slot,
  old_times: OldTimes,
) -> Int {
  if not timetable.day.is_buyer(person) or timetable.is_free(person, from) { return 0 }
  meeting = timetable.meeting_at(person, from)
  if old_times.is_new(meeting) { return 0 }
  old_times.penalty(meeting, to) - old_times.penalty(meeting, from)
}
