// The rules as the people at the stand would put them: in terms of the file's requests and of clock
// times. Outcome claims them of the timetable that's printed.
import ./day { Day, Meeting, Person }
import ./day_file { DayFile }
import ./hours { Period, Time }
import ./requests
import ./timetable { Timetable }

// It has the file's meetings, people and slots, and says who is there as the file does.
pub spec fn is_day_of(day: Day, day_file: DayFile) -> Bool {
  are_as_requested(day.meetings, day_file)
    and day.buyer_count == day_file.buyers.size
    and day.person_count() == day_file.person_count()
    and day.slot_count == day_file.slots().size
    and day.availability == day_file.availability()
    and (not everyone_stays_all_day(day_file) or day.has_no_absences())
}

// The meetings are just those that the file asks for.
pub spec fn are_as_requested(meetings: [Meeting], day_file: DayFile) -> Bool {
  opaque
  (every meeting in meetings { asked_for(day_file, meeting.buyer, meeting.specialist) })
    and every at, buyer in day_file.buyers {
      every request in buyer.wants {
        any meeting in meetings {
          meeting.buyer == at and means_person(day_file, request, meeting.specialist)
        }
      }
    }
}

spec fn means_person(day_file: DayFile, request: Str, person: Person) -> Bool {
  requests.means(day_file, request, person - day_file.buyers.size)
}

spec fn asked_for(day_file: DayFile, buyer: Person, specialist: Person) -> Bool {
  opaque
  buyer < day_file.buyers.size
    and any request in day_file.buyers[buyer].wants { means_person(day_file, request, specialist) }
}

spec fn meets_once(timetable: Timetable, person: Person, other: Person) -> Bool {
  person < timetable.diaries.size and timetable.diaries[person].count(entry => entry == other) == 1
}

pub spec fn every_request_is_met_once(timetable: Timetable, day_file: DayFile) -> Bool {
  every at, buyer in day_file.buyers {
    every request in buyer.wants {
      any specialist in 0..timetable.diaries.size {
        means_person(day_file, request, specialist)
          and meets_once(timetable, at, specialist)
          and meets_once(timetable, specialist, at)
      }
    }
  }
}

pub spec fn nobody_meets_unasked(timetable: Timetable, day_file: DayFile) -> Bool {
  every person, diary in timetable.diaries {
    every entry in diary {
      if entry is some(other) {
        asked_for(day_file, person, other) or asked_for(day_file, other, person)
      }
    }
  }
}

// `times` has each slot's clock times.
pub spec fn nobodys_meetings_overlap(timetable: Timetable, times: [Period]) -> Bool {
  times.size == timetable.day.slot_count and every diary in timetable.diaries {
    every later in 0..times.size {
      every earlier in 0..later {
        diary[earlier] is none or diary[later] is none or times[earlier].end <= times[later].start
      }
    }
  }
}

// For the whole of each meeting, the stand is open and both people are there.
pub spec fn everyone_can_attend(timetable: Timetable, day_file: DayFile, times: [Period]) -> Bool {
  times.size == timetable.day.slot_count
    and timetable.diaries.size == day_file.person_count()
    and every person, diary in timetable.diaries {
      every slot, time in times {
        if diary[slot] is not none {
          day_file.is_there_throughout(person, time)
            and any open in day_file.hours { time.is_inside(open) }
        }
      }
    }
}

// The slots that count as begun are just those that start before `now`.
pub spec fn is_as_of(timetable: Timetable, times: [Period], now: Time) -> Bool {
  times.size == timetable.day.slot_count
    and every slot, time in times { (slot < timetable.first_slot) == (time.start < now) }
}

pub spec fn nobody_meets_before(timetable: Timetable, times: [Period], now: Time) -> Bool {
  times.size == timetable.day.slot_count and every diary in timetable.diaries {
    every slot, time in times { time.start >= now or diary[slot] is none }
  }
}

// The meetings that start before `now` are just the appointments that stand at those times in
// `kept`. So nobody is sent back to a time that has passed, or to a meeting that they've had.
pub spec fn past_is_unchanged(
  timetable: Timetable,
  kept: Timetable,
  times: [Period],
  now: Time,
) -> Bool {
  times.size == timetable.day.slot_count
    and identical(timetable.day, kept.day)
    and every person, diary in timetable.diaries {
      every slot, time in times {
        time.start >= now or diary[slot] == kept.standing[person][slot]
      }
    }
}

pub spec fn everyone_stays_all_day(day_file: DayFile) -> Bool {
  every person in 0..day_file.person_count() {
    every open in day_file.hours { day_file.is_there_throughout(person, open) }
  }
}

pub proof fn follow_from_the_day(timetable: Timetable, day_file: DayFile) {
  require are_as_requested(timetable.day.meetings, day_file) and timetable.is_complete()
  claim every_request_is_met_once(timetable, day_file) and nobody_meets_unasked(timetable, day_file)

  prove every meeting in timetable.day.meetings {
    asked_for(day_file, meeting.buyer, meeting.specialist)
  } by {
    unfold are_as_requested(timetable.day.meetings, day_file)
  }

  prove every meeting in timetable.day.meetings {
    meets_once(timetable, meeting.buyer, meeting.specialist)
      and meets_once(timetable, meeting.specialist, meeting.buyer)
  }
}
