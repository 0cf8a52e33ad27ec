// Simple reasons why a day's meetings can't fit. They spare a hopeless search, and tell the staff
// what to change. A day that has none may still not fit.
import ./day { Day, Meeting, Person }

pub type Obstacle =
  | never_together(Meeting)
  | overbooked(person: Person, meetings: Size, slots: Size)

// Looks for a reason why the first `limit` slots aren't enough.
pub fn Obstacle.find(day: Day, limit: Size) -> Obstacle? {
  require limit <= day.slot_count
  claim if day.has_no_absences() and day.heaviest_load() <= limit { result is none }

  // For each person, the slots in which they're there with someone whom they have to meet.
  var usable = List.filled(day.person_count(), List.filled(limit, false))
  for at, meeting in day.meetings {
    invariant usable.size == day.availability.size and every row in usable { row.size == limit }
    invariant if day.has_no_absences() {
      every done in day.meetings[..at] {
        every slot in 0..limit { usable[done.buyer][slot] and usable[done.specialist][slot] }
      }
    }

    prove day.load(meeting.buyer) >= 1
    var can_meet = false
    for slot in 0..limit {
      if not day.allows(meeting, slot) { continue }
      can_meet = true
      usable[meeting.buyer][slot] = true
      usable[meeting.specialist][slot] = true
    }

    if not can_meet { return :never_together(meeting) }
  }

  for person, row in usable {
    slots = row.count(is_usable => is_usable)
    if day.load(person) > slots { return :overbooked(person, day.load(person), slots) }
  }

  none
}

pub fn Obstacle.describe(self, names: [Text]) -> Text {
  match self {
    :never_together(meeting) =>
      "{names[meeting.buyer]} and {names[meeting.specialist]} have no slot in common"
    :overbooked(person, meetings, slots) =>
      "{names[person]} has {meetings} meetings, but only {slots.with_noun("slot")} for them"
  }
}
