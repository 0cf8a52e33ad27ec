// The new rule, from start to end.
import ./counting
import ./fitting
import ./gaps
import ./old_times { OldTimes }
import ./settling
import ./shifting
import ./timetable { Timetable }

// Tightens the old rule's timetable, closes its gaps, and then settles its times. Returns none if
// it finds no way to book every meeting around those that stand.
pub fn improve(start: Timetable, old_times: OldTimes = OldTimes {}) -> Timetable? {
  proved require old_times.are_for(start.day)
  claim (result is none) == (fitting.tighten(start) is none)
  claim terminates

  // These two add up the slots that buyers wait, which would only overflow past 2^63 of them.
  claim never panics except [gaps.total_waiting, prelude.Slice.sum]

  claim if result is some(plan) {
    plan.is_complete() and plan.day.heaviest_load() <= plan.length()
  }

  // Every requested meeting is in both people's diaries exactly once.
  claim if result is some(plan) {
    plan.follows(start) and every meeting in start.day.meetings {
      plan.diaries[meeting.buyer].count(entry => entry == meeting.specialist) == 1
        and plan.diaries[meeting.specialist].count(entry => entry == meeting.buyer) == 1
    }
  }

  // With no absences and nothing standing, it uses one slot for each of the busiest person's
  // meetings, from the first that hasn't begun.
  claim if start.is_unrestricted() and start.ideal_length() <= start.day.slot_count {
    result is some(plan) and every slot in 0..start.day.slot_count {
      (any person in 0..plan.diaries.size { not plan.is_free(person, slot) })
        == (start.first_slot <= slot < start.first_slot + start.day.heaviest_load())
    }
  }

  claim if start.is_unrestricted() and result is some(plan) {
    plan.length() == start.ideal_length()
  }

  // If the old rule booked everything, so does this, and it finishes no later.
  claim if start.is_complete() { result is some(plan) and plan.length() <= start.length() }

  // In total, buyers wait no longer than they would in the tightened day.
  claim if result is some(plan) {
    fitting.tighten(start) is some(tight)
      and plan.length() <= tight.length()
      and gaps.waiting_of_all(plan) <= gaps.waiting_of_all(tight)
  }

  // They only wait longer than under the old rule in return for more meetings, or an earlier
  // finish.
  claim if start.is_complete() and result is some(plan) and plan.length() == start.length() {
    gaps.waiting_of_all(plan) <= gaps.waiting_of_all(start)
  }

  claim if result is some(plan) { shifting.is_settled(plan, old_times) }

  var timetable = try fitting.tighten(start)
  gaps.reduce(edit timetable)
  settling.settle(edit timetable, old_times)

  proof counting.meets_once(timetable)
  proof counting.is_no_shorter_than_ideal(timetable)

  spec first = timetable.first_slot
  spec busiest = timetable.day.heaviest_load()
  prove every person in 0..timetable.diaries.size {
    timetable.day.load(person) <= timetable.length()
  } by {
    counting.fills_slots(timetable, person, 0, timetable.length())
  }

  prove every person in 0..timetable.diaries.size {
    if timetable.is_empty_before(first)
        and timetable.day.load(person) == busiest
        and first + busiest == timetable.length() {
      every slot in first..first + busiest { not timetable.is_free(person, slot) }
    }
  } by {
    counting.fills_slots(timetable, person, first, timetable.length())
  }

  timetable
}
