// Which of a plan's appointments stand in today's file.
import ./day { Day, Meeting }
import ./day_file { DayFile }
import ./hours { Period }
import ./plan_file { Plan, pair_key }
import ./timetable { Timetable }

pub data Clash { name: Text, time: Period }

pub Clash is Shown {
  fn text(self) -> Text { "{@name} has two appointments at {@time}" }
}

// The plan has this meeting at exactly this slot's time, and both people are there for it.
spec fn should_stand(plan: Plan, day_file: DayFile, meeting: Meeting, slot: Int) -> Bool {
  time = day_file.slots()[slot]
  plan.lists_at(
    pair_key(day_file.names()[meeting.buyer], day_file.names()[meeting.specialist]),
    time,
  )
    and day_file.is_there_throughout(meeting.buyer, time)
    and day_file.is_there_throughout(meeting.specialist, time)
}

// What stands in the timetable, and so is booked at its time, is just what should.
pub spec fn keeps(timetable: Timetable, plan: Plan, day_file: DayFile) -> Bool {
  opaque
  every meeting in timetable.day.meetings {
    every slot in 0..timetable.day.slot_count {
      (timetable.standing[meeting.buyer][slot] == meeting.specialist)
        == should_stand(plan, day_file, meeting, slot)
    }
  }
}

// Returns a timetable in which just the standing appointments are booked.
pub fn book_standing(plan: Plan, day_file: DayFile, day: Day) -> Timetable {
  proved require plan.has_no_repeats()
  proved require day.slot_count == day_file.slots().size
    and day.availability == day_file.availability()
  claim if succeeds {
    identical(result.day, Frozen.of(day)) and result.has_only_standing()
  }

  claim if succeeds { keeps(result, plan, day_file) }

  names = day_file.names()
  slots = day_file.slots()
  times = plan.times()
  var timetable = Timetable.empty(day)
  for at, meeting in day.meetings {
    invariant identical(timetable.day, Frozen.of(day))
    invariant every later in day.meetings[at..] { not timetable.has(later) }
    invariant every done in day.meetings[..at] {
      every slot in 0..day.slot_count {
        (timetable.diaries[done.buyer][slot] == done.specialist)
          == should_stand(plan, day_file, done, slot)
      }
    }

    time = times.get(pair_key(names[meeting.buyer], names[meeting.specialist])) else continue
    slot = slots.find(time) else continue
    if not day.allows(meeting, slot) { continue }
    if not timetable.can_book(meeting, slot) {
      busy = if timetable.is_free(meeting.buyer, slot) { meeting.specialist } else { meeting.buyer }
      fail Clash { name: names[busy], time }
    }

    timetable.book(meeting, slot)
  }

  timetable.fix_bookings()
  timetable
}
