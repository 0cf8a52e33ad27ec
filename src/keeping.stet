// Which of a plan's appointments stand in today's file.
import ./day { Day }
import ./hours { Period }
import ./plan_file { Plan, pair_key }
import ./stand { Stand }
import ./timetable { Timetable }

pub data Clash { name: Text, time: Period }

pub Clash is Shown {
  fn text(self) -> Text { "{@name} has two appointments at {@time}" }
}

// Returns a timetable in which just the standing appointments are booked. One stands if its meeting
// is still asked for, its time is exactly a slot, and both people are there for it.
pub fn standing(plan: Plan, stand: Stand, day: Day) -> Timetable {
  names = stand.names()
  slots = stand.slots()
  times = plan.times()
  var timetable = Timetable.empty(day)
  for meeting in day.meetings {
    time = times.get(pair_key(names[meeting.buyer], names[meeting.specialist])) else continue
    slot = slots.find(time) else continue
    if not day.allows(meeting, slot) { continue }
    for person in [meeting.buyer, meeting.specialist] {
      if not timetable.is_free(person, slot) { fail Clash { name: names[person], time } }
    }

    timetable.book(meeting, slot)
  }

  timetable.fix_bookings()
  timetable
}
