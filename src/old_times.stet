// When a kept plan had each meeting, and so which slots suit it best.
import ./day { Day, Meeting, Slot }
import ./day_file { DayFile }
import ./hours { Period, Time, minutes_in_day }
import ./plan_file { Plan, pair_key }

// With no plan it's empty, and every meeting is new.
pub data OldTimes { starts: Map<Meeting, Time> = Map(), slots: List<Period> = [] }

pub spec fn OldTimes.are_for(self, day: Day) -> Bool {
  @starts.is_empty() or @slots.size == day.slot_count
}

// `found` is when the plan has the meeting start, or none if it doesn't have it.
spec fn is_start_in(plan: Plan, day_file: DayFile, meeting: Meeting, found: Time?) -> Bool {
  pair = pair_key(day_file.names()[meeting.buyer], day_file.names()[meeting.specialist])
  start = found else return not plan.lists(pair)
  any appointment in plan.meetings {
    appointment.pair() == pair and appointment.time.start == start
  }
}

pub spec fn OldTimes.are_from(self, plan: Plan, day_file: DayFile, day: Day) -> Bool {
  @slots == day_file.slots()
    and every meeting in day.meetings { is_start_in(plan, day_file, meeting, @starts.get(meeting)) }
}

pub fn OldTimes.of(plan: Plan, day_file: DayFile, day: Day) -> OldTimes {
  claim result.are_from(plan, day_file, day)

  names = day_file.names()
  times = plan.times()
  var starts = Map<Meeting, Time>()
  for at, meeting in day.meetings {
    invariant every later in day.meetings[at..] { not starts.has(later) }

    time = times.get(pair_key(names[meeting.buyer], names[meeting.specialist])) else continue
    starts[meeting] = time.start
  }

  OldTimes { starts, slots: day_file.slots() }
}

pub fn OldTimes.is_new(self, meeting: Meeting) -> Bool { not @starts.has(meeting) }

// A new meeting prefers an earlier slot. A moved appointment prefers one that starts nearer its old
// start, or the later of two that are as near.
pub spec fn OldTimes.prefers(self, meeting: Meeting, slot: Int, other: Int) -> Bool {
  old_start = @starts.get(meeting) else return slot < other
  (start, other_start) = (@slots[slot].start, @slots[other].start)
  (distance, other_distance) = ((start - old_start).abs(), (other_start - old_start).abs())
  distance < other_distance or (distance == other_distance and start > other_start)
}

// This is more than the slots of a whole diary of new meetings can add up to.
const moved_weight = minutes_in_day * minutes_in_day

// Lower is better. Above all, a moved appointment starts near its old start, and later rather than
// earlier. After that, a new meeting is early.
pub fn OldTimes.penalty(self, meeting: Meeting, slot: Slot) -> Size {
  old_start = @starts.get(meeting) else return slot
  delay = @slots[slot].start - old_start

  // The distance is in half minutes, and an earlier start counts as one more. So the later of two
  // slots that are equally near wins, but never over one that's a whole minute nearer.
  half_minutes = 2 * delay.abs() + if delay < 0 { 1 } else { 0 }
  moved_weight * half_minutes
}

// Unlike `penalty`, this can be asked about a slot that doesn't exist.
pub spec fn OldTimes.penalty_if_any(self, meeting: Meeting, slot: Int) -> Int {
  claim result >= 0

  exists = 0 <= slot and if @is_new(meeting) { slot <= Size.largest() } else { slot < @slots.size }
  if exists { @penalty(meeting, slot) } else { 0 }
}
