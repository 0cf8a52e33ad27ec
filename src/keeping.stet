// Which of a plan's appointments stand in today's file.
import ./day { Day, Meeting }
import ./hours { Period }
import ./plan_file { Plan, pair_key }
import ./stand { Stand }
import ./timetable { Timetable }

pub data Clash { name: Text, time: Period }

pub Clash is Shown {
  fn text(self) -> Text { "{@name} has two appointments at {@time}" }
}

// The plan has this meeting at exactly this slot's time, and both people are there for it.
spec fn should_stand(plan: Plan, stand: Stand, meeting: Meeting, slot: Int) -> Bool {
  time = stand.slots()[slot]
  plan.lists_at(pair_key(stand.names()[meeting.buyer], stand.names()[meeting.specialist]), time)
    and stand.is_there_throughout(meeting.buyer, time)
    and stand.is_there_throughout(meeting.specialist, time)
}

// What stands in the timetable, and so is booked at its time, is just what should.
pub spec fn keeps(timetable: Timetable, plan: Plan, stand: Stand) -> Bool {
  opaque
  every meeting in timetable.day.meetings {
    every slot in 0..timetable.day.slot_count {
      (timetable.standing[meeting.buyer][slot] == meeting.specialist)
        == should_stand(plan, stand, meeting, slot)
    }
  }
}

// Returns a timetable in which just the standing appointments are booked.
pub fn standing(plan: Plan, stand: Stand, day: Day) -> Timetable {
  proved require plan.has_no_repeats()
  proved require day.slot_count == stand.slots().size and day.availability == stand.availability()
  claim if succeeds {
    identical(result.day, Frozen.of(day)) and result.diaries == result.standing.value
  }

  claim if succeeds { keeps(result, plan, stand) }

  names = stand.names()
  slots = stand.slots()
  times = plan.times()
  var timetable = Timetable.empty(day)
  for at, meeting in day.meetings {
    invariant identical(timetable.day, Frozen.of(day))
    invariant every later in day.meetings[at..] { not timetable.has(later) }
    invariant every done in day.meetings[..at] {
      every slot in 0..day.slot_count {
        (timetable.diaries[done.buyer][slot] == done.specialist)
          == should_stand(plan, stand, done, slot)
      }
    }

    time = times.get(pair_key(names[meeting.buyer], names[meeting.specialist])) else continue
    slot = slots.find(time) else continue
    if not day.allows(meeting, slot) { continue }
    if not timetable.can_book(meeting, slot) {
      busy = if timetable.is_free(meeting.buyer, slot) { meeting.specialist } else { meeting.buyer }
      fail Clash { name: names[busy], time }
    }

    timetable.book(meeting, slot)
  }

  timetable.fix_bookings()
  timetable
}
