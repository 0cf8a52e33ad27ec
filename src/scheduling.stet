// The new rule, from start to end. It fits the meetings into as few slots as it can, closes the
// buyers' gaps and settles their times. With --may-move, a day that doesn't fit gets a second try.
import ./counting
import ./fitting { is_sure_to_fit }
import ./gaps
import ./moving
import ./old_times { OldTimes }
import ./settling
import ./shifts/shifting
import ./swapping
import ./timetable { Timetable }

// `before` is the old rule's timetable around the standing appointments, and `fresh` is its
// timetable without them. Returns none if it finds no way to book every meeting.
pub fn schedule(
  before: Timetable,
  fresh: Timetable,
  old_times: OldTimes,
  may_move: Bool,
) -> Timetable? {
  proved require old_times.are_for(before.day)
  proved require identical(before.day, fresh.day) and before.first_slot == fresh.first_slot
  claim if result is some(after) { after.has_past_of(before) and after.is_complete() }
  claim if result is some(after) { shifting.is_settled(after, old_times) }
  claim if not may_move or fitting.tighten(before) is not none {
    identical(result, improve(before, old_times))
  }

  claim if result is some(after) {
    (after.follows(before) or (may_move and fitting.tighten(before) is none))
      and (not before.is_complete() or is_no_worse(after, before))
  }

  claim if is_sure_to_fit(before) or (may_move and is_sure_to_fit(fresh)) { result is not none }
  claim if fitting.tighten(before) is not none { result is not none }
  claim if may_move and fitting.tighten(fresh) is not none { result is not none }
  claim if before.is_unrestricted() and result is some(after) {
    after.length() == after.ideal_length()
  }

  if improve(before, old_times) is some(after) { return after }
  if not may_move { return none }
  fitted = try moving.make_fit(before, fresh, old_times)

  // An unrestricted day was only refused for having too few slots, which no moving can mend.
  prove not before.is_unrestricted() by { counting.is_no_shorter_than_ideal(fitted) }
  improve(fitted, old_times)
}

// It finishes earlier, or else at the same time with no more waiting.
pub spec fn is_no_worse(after: Timetable, before: Timetable) -> Bool {
  after.length() < before.length()
    or (after.length() == before.length()
      and gaps.waiting_of_all(after) <= gaps.waiting_of_all(before))
}

// Tightens the old rule's timetable, closes its gaps, and then settles its times. Returns none if
// it finds no way to book every meeting around those that stand.
pub fn improve(start: Timetable, old_times: OldTimes) -> Timetable? {
  proved require old_times.are_for(start.day)
  claim (result is none) == (fitting.tighten(start) is none)
  claim terminates

  // These two add up the slots that buyers wait, which would only overflow past 2^63 of them.
  claim never panics except [gaps.total_waiting, prelude.Slice.sum]

  claim if result is some(after) {
    after.is_complete() and after.day.heaviest_load() <= after.length()
  }

  // Every requested meeting is in both people's diaries exactly once.
  claim if result is some(after) {
    after.follows(start) and every meeting in start.day.meetings {
      after.diaries[meeting.buyer].count(entry => entry == meeting.specialist) == 1
        and after.diaries[meeting.specialist].count(entry => entry == meeting.buyer) == 1
    }
  }

  // With no absences and nothing standing, it uses one slot for each of the busiest person's
  // meetings, from the first that hasn't begun.
  claim if start.is_unrestricted() and start.ideal_length() <= start.day.slot_count {
    result is some(after) and every slot in 0..start.day.slot_count {
      (any person in 0..after.diaries.size { not after.is_free(person, slot) })
        == (start.first_slot <= slot < start.first_slot + start.day.heaviest_load())
    }
  }

  claim if start.is_unrestricted() and result is some(after) {
    after.length() == start.ideal_length()
  }

  // If the old rule booked everything, so does this, and it finishes no later.
  claim if start.is_complete() { result is some(after) and after.length() <= start.length() }

  // In total, buyers wait no longer than they would in the tightened day.
  claim if result is some(after) {
    fitting.tighten(start) is some(tight)
      and after.length() <= tight.length()
      and gaps.waiting_of_all(after) <= gaps.waiting_of_all(tight)
  }

  // They only wait longer than under the old rule in return for more meetings, or an earlier
  // finish.
  claim if start.is_complete() and result is some(after) and after.length() == start.length() {
    gaps.waiting_of_all(after) <= gaps.waiting_of_all(start)
  }

  claim if result is some(after) { shifting.is_settled(after, old_times) }

  var timetable = try fitting.tighten(start)
  swapping.close_gaps(edit timetable)
  settling.settle(edit timetable, old_times)

  proof counting.meets_once(timetable)
  proof counting.is_no_shorter_than_ideal(timetable)

  spec first = timetable.first_slot
  spec busiest = timetable.day.heaviest_load()
  prove every person in 0..timetable.diaries.size {
    timetable.day.load(person) <= timetable.length()
  } by {
    counting.fills_slots(timetable, person, 0, timetable.length())
  }

  prove every person in 0..timetable.diaries.size {
    if timetable.is_empty_before(first)
        and timetable.day.load(person) == busiest
        and first + busiest == timetable.length() {
      every slot in first..first + busiest { not timetable.is_free(person, slot) }
    }
  } by {
    counting.fills_slots(timetable, person, first, timetable.length())
  }

  timetable
}
