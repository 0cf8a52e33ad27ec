// Shifts one of a buyer's meetings to a free slot, or several together, until no shift helps.
import ../day { Meeting, Person, Slot }
import ../gaps
import ../old_times { OldTimes }
import ../sums
import ../timetable { Shift, Timetable, shifted }
import ./stay { Stay, waiting_saved_by }
import ./totals

// Short of lengthening the day or adding waiting, no buyer could have better times.
pub spec fn is_settled(timetable: Timetable, old_times: OldTimes) -> Bool {
  opaque
  every buyer in 0..timetable.day.buyer_count {
    has_no_better_times(timetable, buyer, timetable.length(), old_times)
  }
}

// None of the buyer's meetings could go to a slot that it prefers, unless it stands. Nor could all
// of their new ones go earlier together.
spec fn has_no_better_times(
  timetable: Timetable,
  buyer: Person,
  limit: Int,
  old_times: OldTimes,
) -> Bool {
  opaque
  if buyer >= timetable.day.buyer_count or not old_times.are_for(timetable.day) { return false }
  new = new_slots(timetable, buyer, old_times)
  (every from in 0..timetable.day.slot_count {
    every to in 0..timetable.day.slot_count {
      if timetable.is_movable(buyer, from)
          and old_times.prefers(timetable.meeting_at(buyer, from), to, from) {
        not could_shift(timetable, buyer, [from], to - from, limit)
      }
    }
  })
    and every offset in -limit..0 {
      new.is_empty() or not could_shift(timetable, buyer, new, offset, limit)
    }
}

spec fn could_shift(
  timetable: Timetable,
  buyer: Person,
  slots: [Slot],
  offset: Int,
  limit: Int,
) -> Bool {
  timetable.has_room(buyer, slots, offset, limit)
    and waiting_saved_by(timetable, buyer, slots, offset) >= 0
}

// Each shift does this, which is why they come to an end.
spec fn is_better(after: Timetable, before: Timetable, old_times: OldTimes) -> Bool {
  saved = gaps.waiting_of_all(before) - gaps.waiting_of_all(after)
  saved > 0 or (saved == 0 and penalty_of_all(after, old_times) < penalty_of_all(before, old_times))
}

spec fn penalty_of_all(timetable: Timetable, old_times: OldTimes) -> Int {
  opaque

  claim result >= 0

  range_list(0, timetable.day.buyer_count).sum(buyer => penalty_of(timetable, buyer, old_times))
}

spec fn penalty_of(timetable: Timetable, buyer: Person, old_times: OldTimes) -> Int {
  opaque

  claim result >= 0

  diary = timetable.diaries.get(buyer) else return 0
  totals.total(
    diary,
    (specialist, slot) => old_times.penalty_if_any(Meeting { buyer, specialist }, slot),
  )
}

pub fn shift_all(edit timetable: Timetable, old_times: OldTimes) {
  proved require old_times.are_for(timetable.day)
  claim timetable.rearranges(old timetable) and timetable.length() <= (old timetable).length()
  claim gaps.waiting_of_all(timetable) <= gaps.waiting_of_all(old timetable)
  claim is_settled(timetable, old_times)

  while shift_each(edit timetable, old_times) {
    decreases (gaps.waiting_of_all(timetable), penalty_of_all(timetable, old_times))
  }
}

// Gives each buyer a turn. Returns false if nothing helped.
fn shift_each(edit timetable: Timetable, old_times: OldTimes) -> Bool {
  proved require old_times.are_for(timetable.day)
  claim timetable.rearranges(old timetable) and timetable.length() <= (old timetable).length()
  claim if result { is_better(timetable, old timetable, old_times) }
  claim if not result {
    identical(timetable, old timetable) and is_settled(timetable, old_times)
  }

  limit = timetable.length()
  var has_shifted = false, buyer: Person = 0
  while buyer < timetable.day.buyer_count {
    decreases (
      timetable.day.buyer_count - buyer,
      gaps.waiting_of_all(timetable),
      penalty_of_all(timetable, old_times),
    )
    invariant if has_shifted {
      is_better(timetable, old timetable, old_times)
    } else {
      identical(timetable, old timetable)
    }

    invariant has_shifted
      or every done in 0..buyer { has_no_better_times(timetable, done, limit, old_times) }

    if shift_once(edit timetable, buyer, limit, old_times) {
      has_shifted = true
    } else {
      buyer += 1
    }
  }

  has_shifted
}

// Makes the shift that helps this buyer most. Returns false if none helps.
fn shift_once(edit timetable: Timetable, buyer: Person, limit: Size, old_times: OldTimes) -> Bool {
  proved require buyer < timetable.day.buyer_count and old_times.are_for(timetable.day)
  proved require limit <= timetable.day.slot_count and timetable.is_within(limit)
  claim timetable.rearranges(old timetable) and timetable.is_within(limit)
  claim if result { is_better(timetable, old timetable, old_times) }
  claim if not result {
    identical(timetable, old timetable) and has_no_better_times(timetable, buyer, limit, old_times)
  }

  candidates = groups(timetable, buyer, old_times)
  shift = best_shift(timetable, buyer, candidates, limit, old_times) else {
    proof none_is_better(timetable, buyer, limit, old_times)
    return false
  }

  timetable.shift(shift)
  proof helps_the_day(old timetable, timetable, buyer, shift.slots, shift.offset, limit, old_times)
  true
}

// The slots of meetings that might shift together. Back-to-back ones can't go far one at a time,
// since that would add waiting.
fn groups(timetable: Timetable, buyer: Person, old_times: OldTimes) -> List<List<Slot>> {
  proved require buyer < timetable.day.buyer_count
  claim every slots in result { timetable.are_movable(buyer, slots) }
  claim result.has(new_slots(timetable, buyer, old_times))
  claim every slot in 0..timetable.day.slot_count {
    if timetable.is_movable(buyer, slot) {
      any slots in result { slots == [slot] }
    }
  }

  movable = timetable.booked_slots(buyer).filter(slot => timetable.is_movable(buyer, slot))
  new = new_slots(timetable, buyer, old_times)
  moved = movable.filter(slot => not new.has(slot))
  var together: List<List<Slot>> = [new]
  if not moved.is_empty() { together.push(moved) }
  together.push_unique(movable)
  singles = movable.map(slot => List.filled(1, slot))
  prove every slot in movable {
    any slots in singles { slots == [slot] }
  }

  singles + together
}

fn new_slots(timetable: Timetable, buyer: Person, old_times: OldTimes) -> List<Slot> {
  require buyer < timetable.day.buyer_count
  claim never panics
  claim timetable.are_movable(buyer, result)
  claim every slot in 0..timetable.day.slot_count {
    result.has(slot)
      == (timetable.is_movable(buyer, slot) and old_times.is_new(timetable.meeting_at(buyer, slot)))
  }

  timetable.booked_slots(buyer).filter(
    slot => timetable.is_movable(buyer, slot)
      and old_times.is_new(timetable.meeting_at(buyer, slot))
  )
}

// There's room for the shift. It saves waiting, or else leaves that the same and lowers the
// penalty.
spec fn helps(
  timetable: Timetable,
  buyer: Person,
  slots: [Slot],
  offset: Int,
  limit: Int,
  old_times: OldTimes,
) -> Bool {
  opaque
  could_shift(timetable, buyer, slots, offset, limit)
    and (waiting_saved_by(timetable, buyer, slots, offset) > 0
      or penalty_at(timetable.diaries[buyer], buyer, slots, offset, old_times)
        < penalty_at(timetable.diaries[buyer], buyer, slots, 0, old_times))
}

spec fn none_helps(
  timetable: Timetable,
  buyer: Person,
  slots: [Slot],
  limit: Int,
  old_times: OldTimes,
) -> Bool {
  opaque
  slots.is_empty() or every offset in -timetable.day.slot_count..timetable.day.slot_count {
    not helps(timetable, buyer, slots, offset, limit, old_times)
  }
}

// The penalty of the meetings in these slots, if they were shifted.
spec fn penalty_at(
  diary: [Person?],
  buyer: Person,
  slots: [Slot],
  offset: Int,
  old_times: OldTimes,
) -> Int {
  totals.subtotal(
    diary,
    slots,
    offset,
    (specialist, slot) => old_times.penalty_if_any(Meeting { buyer, specialist }, slot),
  )
}

fn best_shift(
  timetable: Timetable,
  buyer: Person,
  candidates: [List<Slot>],
  limit: Size,
  old_times: OldTimes,
) -> Shift? {
  from candidates
  proved require buyer < timetable.day.buyer_count and old_times.are_for(timetable.day)
  proved require limit <= timetable.day.slot_count
  proved require every slots in candidates { timetable.are_movable(buyer, slots) }
  claim if result is some(shift) {
    shift.buyer == buyer and helps(timetable, buyer, shift.slots, shift.offset, limit, old_times)
  }

  claim result is not none
    or every slots in candidates { none_helps(timetable, buyer, slots, limit, old_times) }

  stay = Stay.of(timetable, buyer)
  var best: Shift? = none, most = (0, 0)
  for at, slots in candidates {
    first = slots.first() else continue
    for offset in timetable.first_slot - first..limit - first {
      invariant best is not none
        or every done in candidates[..at] { none_helps(timetable, buyer, done, limit, old_times) }
      invariant best is not none or every done in timetable.first_slot - first..offset {
        not helps(timetable, buyer, slots, done, limit, old_times)
      }

      shift = Shift { buyer, slots, offset }
      if savings(timetable, shift, stay, limit, old_times) is some(saved)
          and (best is none or saved > most) {
        best = shift
        most = saved
      }
    }
  }

  best
}

// What a shift saves in waiting, and then in penalty. Returns none unless it helps.
inline fn savings(
  timetable: Timetable,
  shift: Shift,
  stay: Stay,
  limit: Size,
  old_times: OldTimes,
) -> (Int, Int)? {
  proved require timetable.are_movable(shift.buyer, shift.slots)
    and stay.is_of(timetable, shift.buyer)
  proved require limit <= timetable.day.slot_count and old_times.are_for(timetable.day)
  claim (result is not none)
    == helps(timetable, shift.buyer, shift.slots, shift.offset, limit, old_times)

  if not timetable.can_shift(shift, limit) { return none }
  waiting = stay.waiting_saved(timetable, shift)
  if waiting < 0 { return none }
  penalty = penalty_saved(timetable, shift, old_times)
  if waiting > 0 or penalty > 0 { (waiting, penalty) } else { none }
}

fn penalty_saved(timetable: Timetable, shift: Shift, old_times: OldTimes) -> Int {
  proved require timetable.has_room(
    shift.buyer, shift.slots, shift.offset, timetable.day.slot_count,
  )
  proved require old_times.are_for(timetable.day)
  spec diary = timetable.diaries[shift.buyer]
  claim result
    == penalty_at(diary, shift.buyer, shift.slots, 0, old_times)
      - penalty_at(diary, shift.buyer, shift.slots, shift.offset, old_times)

  before = shift.slots.sum(from => old_times.penalty(timetable.meeting_at(shift.buyer, from), from))
  after = shift.slots.sum(
    from => old_times.penalty(timetable.meeting_at(shift.buyer, from), from + shift.offset)
  )
  before - after
}

// A slot that a meeting prefers has a lower penalty, so a shift to it would have helped.
proof fn none_is_better(timetable: Timetable, buyer: Person, limit: Size, old_times: OldTimes) {
  require buyer < timetable.day.buyer_count
    and old_times.are_for(timetable.day)
    and limit <= timetable.day.slot_count
  require none_helps(timetable, buyer, new_slots(timetable, buyer, old_times), limit, old_times)
  require every slot in 0..timetable.day.slot_count {
    if timetable.is_movable(buyer, slot) { none_helps(timetable, buyer, [slot], limit, old_times) }
  }

  claim has_no_better_times(timetable, buyer, limit, old_times)

  new = new_slots(timetable, buyer, old_times)
  prove every from in 0..timetable.day.slot_count {
    every to in 0..timetable.day.slot_count {
      if timetable.is_movable(buyer, from)
          and old_times.prefers(timetable.meeting_at(buyer, from), to, from) {
        not could_shift(timetable, buyer, [from], to - from, limit)
      }
    }
  } by {
    would_help(timetable, buyer, [from], to - from, limit, old_times)
  }

  prove every offset in -limit..0 {
    new.is_empty() or not could_shift(timetable, buyer, new, offset, limit)
  } by {
    would_help(timetable, buyer, new, offset, limit, old_times)
  }
}

proof fn would_help(
  timetable: Timetable,
  buyer: Person,
  slots: [Slot],
  offset: Int,
  limit: Int,
  old_times: OldTimes,
) {
  require old_times.are_for(timetable.day)

  spec is_preferred = could_shift(timetable, buyer, slots, offset, limit)
    and not slots.is_empty()
    and every from in slots {
      old_times.prefers(timetable.meeting_at(buyer, from), from + offset, from)
    }

  claim if is_preferred { helps(timetable, buyer, slots, offset, limit, old_times) }

  prove if is_preferred {
    every from in slots {
      old_times.penalty_if_any(timetable.meeting_at(buyer, from), from + offset)
        < old_times.penalty_if_any(timetable.meeting_at(buyer, from), from)
    }
  }
}

// A shift that helps its buyer harms no other.
proof fn helps_the_day(
  before: Timetable,
  after: Timetable,
  buyer: Person,
  slots: [Slot],
  offset: Int,
  limit: Int,
  old_times: OldTimes,
) {
  require after.follows(before)
    and buyer < before.day.buyer_count
    and helps(before, buyer, slots, offset, limit, old_times)
  require after.diaries[buyer] == shifted(before.diaries[buyer], slots, offset)
  require every other in 0..before.day.buyer_count {
    other == buyer or after.diaries[other] == before.diaries[other]
  }

  claim is_better(after, before, old_times)

  diary = before.diaries[buyer]
  saved = penalty_at(diary, buyer, slots, 0, old_times)
    - penalty_at(diary, buyer, slots, offset, old_times)
  prove penalty_of(before, buyer, old_times) - penalty_of(after, buyer, old_times) == saved by {
    totals.shift_changes(
      before,
      buyer,
      slots,
      offset,
      (specialist, slot) => old_times.penalty_if_any(Meeting { buyer, specialist }, slot),
    )
  }

  prove penalty_of_all(before, old_times) - penalty_of_all(after, old_times) == saved by {
    sums.only_these_differ(
      [buyer],
      before.day.buyer_count,
      person => penalty_of(before, person, old_times),
      person => penalty_of(after, person, old_times),
    )
  }

  prove gaps.waiting_of_all(before) - gaps.waiting_of_all(after)
      == waiting_saved_by(before, buyer, slots, offset) by {
    sums.only_these_differ(
      [buyer],
      before.diaries.size,
      person => gaps.waiting(before, person),
      person => gaps.waiting(after, person),
    )
  }
}
