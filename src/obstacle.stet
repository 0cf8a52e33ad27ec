// Simple reasons why a day's meetings can't fit. They spare a hopeless search, and tell the staff
// what to change. A day that has none may still not fit.
import ./counting
import ./day { Day, Meeting, Person }
import ./timetable { Timetable }

pub type Obstacle =
  | never_together(Meeting)
  | overbooked(person: Person, meetings: Size, slots: Size)

// What the staff are told is true of the first `limit` slots.
pub spec fn Obstacle.is_true_of(self, day: Day, limit: Size) -> Bool {
  match self {
    :never_together(meeting) => day.meetings.has(meeting)
      and every slot in 0..limit { not day.allows(meeting, slot) }
    :overbooked(person, meetings, slots) => person < day.person_count()
      and meetings == day.load(person)
      and slots == day.usable_slots(person, limit)
      and slots < meetings
  }
}

// Nobody could have fitted a day that's refused for an obstacle in the rest of it, by any method.
pub proof fn never_refuses_what_fits(timetable: Timetable, rest: Day, limit: Size) {
  require timetable.has_left(rest) and limit <= rest.slot_count
  require timetable.is_complete() and timetable.is_within(timetable.first_slot + limit)
  claim Obstacle.find(rest, limit) is none

  prove every meeting in rest.meetings {
    slot = counting.slots_until(timetable, meeting)
    0 <= slot < limit and rest.allows(meeting, slot)
  }

  prove every person in 0..timetable.diaries.size {
    rest.load(person) <= rest.usable_slots(person, limit)
  } by {
    counting.needs_usable_slots(timetable, rest, person, limit)
  }
}

// Looks for a reason why the first `limit` slots aren't enough.
pub fn Obstacle.find(day: Day, limit: Size) -> Obstacle? {
  require limit <= day.slot_count
  claim never panics
  claim if day.has_no_absences() and day.heaviest_load() <= limit { result is none }
  claim if result is some(obstacle) { obstacle.is_true_of(day, limit) }

  // For each person, the slots in which they're there with someone whom they have to meet.
  var usable = List.filled(day.person_count(), List.filled(limit, false))
  for at, meeting in day.meetings {
    invariant usable.size == day.availability.size and every row in usable { row.size == limit }
    invariant if day.has_no_absences() {
      every done in day.meetings[..at] {
        every slot in 0..limit { usable[done.buyer][slot] and usable[done.specialist][slot] }
      }
    }

    invariant every person in 0..usable.size {
      every slot in 0..limit {
        usable[person][slot]
          == any done in day.meetings[..at] { done.involves(person) and day.allows(done, slot) }
      }
    }

    prove day.load(meeting.buyer) >= 1
    spec before = usable
    var can_meet = false
    for slot in 0..limit {
      invariant every person in 0..usable.size {
        every other in 0..limit {
          usable[person][other]
            == (before[person][other]
              or (other < slot and meeting.involves(person) and day.allows(meeting, other)))
        }
      }

      if not day.allows(meeting, slot) { continue }
      can_meet = true
      usable[meeting.buyer][slot] = true
      usable[meeting.specialist][slot] = true
    }

    if not can_meet { return :never_together(meeting) }
  }

  for person, row in usable {
    slots = row.count(is_usable => is_usable)
    prove row == range_list(0, limit).map(slot => day.can_use(person, slot))
    if day.load(person) > slots { return :overbooked(person, day.load(person), slots) }
  }

  none
}

pub fn Obstacle.describe(self, names: [Text]) -> Text {
  match self {
    :never_together(meeting) =>
      "{names[meeting.buyer]} and {names[meeting.specialist]} have no slot in common"
    :overbooked(person, meetings, slots) =>
      "{names[person]} has {meetings} meetings, but only {slots.with_noun("slot")} for them"
  }
}
