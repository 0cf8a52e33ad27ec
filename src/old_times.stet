// When a kept plan had each meeting, and so which slots suit it best.
import ./day { Day, Meeting, Slot }
import ./hours { Period, Time, minutes_in_day }
import ./plan_file { Plan, pair_key }
import ./stand { Stand }

// With no plan it's empty, and every meeting is new.
pub data OldTimes { starts: Map<Meeting, Time> = Map(), slots: List<Period> = [] }

pub spec fn OldTimes.are_for(self, day: Day) -> Bool {
  @starts.is_empty() or @slots.size == day.slot_count
}

pub fn OldTimes.of(plan: Plan, stand: Stand, day: Day) -> OldTimes {
  names = stand.names()
  times = plan.times()
  var starts = Map<Meeting, Time>()
  for meeting in day.meetings {
    time = times.get(pair_key(names[meeting.buyer], names[meeting.specialist])) else continue
    starts[meeting] = time.start
  }

  OldTimes { starts, slots: stand.slots() }
}

pub fn OldTimes.is_new(self, meeting: Meeting) -> Bool { not @starts.has(meeting) }

// This is more than the slots of a whole diary of new meetings can add up to.
const moved_weight = minutes_in_day * minutes_in_day

// Lower is better. Above all, a moved appointment starts near its old start, and later rather than
// earlier. After that, a new meeting is early.
pub fn OldTimes.penalty(self, meeting: Meeting, slot: Slot) -> Size {
  old_start = @starts.get(meeting) else return slot
  delay = @slots[slot].start - old_start
  moved_weight * if delay >= 0 { 2 * delay } else { 1 - 2 * delay }
}
