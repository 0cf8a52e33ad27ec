// Chooses among timetables that finish as early, with as little waiting. Moved appointments go as
// near their old times as they can, and then new meetings go as early.
import random { Rng }
import ./day { Meeting, Person, Slot }
import ./gaps
import ./old_times { OldTimes }
import ./stay { Stay }
import ./timetable { Shift, Timetable }

// How long to stir. A step is one slot of a diary that's read, and `max_steps` take under half a
// second, so a large day gets fewer rounds or none.
const max_rounds = 20
const tries_per_meeting = 50
const max_steps = 20_000_000

// A shift can't reorder a buyer's meetings, or have another buyer make way. So it also stirs the
// day, shifts again, and keeps the best that it sees.
pub fn settle(edit timetable: Timetable, old_times: OldTimes) {
  proved require timetable.is_complete() and old_times.are_for(timetable.day)

  shift_all(edit timetable, old_times)
  movable = timetable.movable()
  if movable.is_empty() { return }

  // The seed is fixed, so that the same files always give the same cards.
  var rng = random.new(1)
  diaries_per_round = tries_per_meeting * movable.size + timetable.diaries.size
  for _ in 0..min(max_rounds, max_steps / diaries_per_round / timetable.day.slot_count) {
    var stirred = copy timetable
    stir(edit stirred, old_times, edit rng)
    shift_all(edit stirred, old_times)
    if score(stirred, old_times) < score(timetable, old_times) { timetable = stirred }
  }
}

// Lower is better, and each measure outranks those after it.
fn score(timetable: Timetable, old_times: OldTimes) -> (Int, Int, Int) {
  penalties =
    List.filled_by(timetable.day.buyer_count, buyer => penalty_of(timetable, buyer, old_times))
  (timetable.length(), gaps.total_waiting(timetable), penalties.sum())
}

fn penalty_of(timetable: Timetable, buyer: Person, old_times: OldTimes) -> Int {
  timetable.booked_slots(buyer)
    .sum(slot => old_times.penalty(timetable.meeting_at(buyer, slot), slot))
}

// Swaps random chains within the day's length, unless that adds waiting or takes moved appointments
// further from their times. New meetings may go anywhere, and so get out of their way.
fn stir(edit timetable: Timetable, old_times: OldTimes, edit rng: Rng) {
  length = timetable.length()
  movable = timetable.movable()
  for _ in 0..tries_per_meeting * movable.size {
    meeting = movable[rng.below(movable.size)]
    slot = timetable.slot_of(meeting)

    // In a quiet day, a random slot would seldom have a meeting to change places with.
    other = if rng.below(2) == 0 {
      timetable.slot_of(movable[rng.below(movable.size)])
    } else {
      timetable.first_slot + rng.below(length - timetable.first_slot)
    }

    added = timetable.chain(meeting.buyer, slot, other).sum(person => {
      detour(timetable, person, slot, other, old_times)
        + detour(timetable, person, other, slot, old_times)
    })

    if added <= 0 {
      _ = gaps.try_swap(edit timetable, meeting.buyer, slot, other)
    }
  }
}

// If this is a buyer with a moved appointment in one slot, what going to another adds to its
// penalty.
fn detour(timetable: Timetable, person: Person, from: Slot, to: Slot, old_times: OldTimes) -> Int {
  if not timetable.day.is_buyer(person) or timetable.is_free(person, from) { return 0 }
  meeting = timetable.meeting_at(person, from)
  if old_times.is_new(meeting) { return 0 }
  old_times.penalty(meeting, to) - old_times.penalty(meeting, from)
}

// Shifts meetings, a buyer at a time, until no shift helps.
fn shift_all(edit timetable: Timetable, old_times: OldTimes) {
  loop {
    limit = timetable.length()
    var has_shifted = false
    for buyer in 0..timetable.day.buyer_count {
      while shift_once(edit timetable, buyer, limit, old_times) { has_shifted = true }
    }

    if not has_shifted { return }
  }
}

// Makes the shift that helps this buyer most. Returns false if none helps.
fn shift_once(edit timetable: Timetable, buyer: Person, limit: Size, old_times: OldTimes) -> Bool {
  stay = Stay.of(timetable, buyer)
  candidates = groups(timetable, buyer, old_times)
  var best: Shift? = none, most = (0, 0)
  for slots in candidates {
    first = slots.first() else continue
    for slot in timetable.first_slot..limit {
      shift = Shift { buyer, slots, offset: slot - first }
      if not timetable.can_shift(shift, limit) { continue }
      waiting_saved = stay.waiting_saved(shift)
      if waiting_saved < most.0 { continue }
      saved = (waiting_saved, penalty_saved(timetable, shift, old_times))
      if saved > most {
        best = shift
        most = saved
      }
    }
  }

  timetable.shift(best else return false)
  true
}

// The slots of meetings that might shift together. Back-to-back ones can't go far one at a time,
// since that would add waiting.
fn groups(timetable: Timetable, buyer: Person, old_times: OldTimes) -> List<List<Slot>> {
  movable = timetable.booked_slots(buyer).filter(slot => timetable.is_movable(buyer, slot))
  var found = movable.map(slot => List.filled(1, slot))
  found.push_unique(movable)
  for is_new in [false, true] {
    found.push_unique(
      movable.filter(slot => old_times.is_new(timetable.meeting_at(buyer, slot)) == is_new)
    )
  }

  found
}

fn penalty_saved(timetable: Timetable, shift: Shift, old_times: OldTimes) -> Int {
  shift.slots.sum(from => {
    meeting = timetable.meeting_at(shift.buyer, from)
    old_times.penalty(meeting, from) - old_times.penalty(meeting, from + shift.offset)
  })
}
