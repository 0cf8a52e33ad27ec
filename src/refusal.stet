// What the staff are told when a day's meetings don't fit.
import ./day { Day }
import ./day_file { DayFile }
import ./hours { Time }
import ./obstacle { Obstacle }
import ./timetable { Timetable }

pub fn explain(start: Timetable, day_file: DayFile, now: Time, suggests_moving: Bool) -> Text {
  // The reason is about just the meetings and slots that haven't begun.
  claim before reason_for(rest, _, _) { start.has_left(rest) }

  since = if day_file.opens_before(now) { "from {hours.clock(now)} on, " } else { "" }
  since + reason_for(start.rest_of_day(), day_file.names(), suggests_moving)
}

fn reason_for(day: Day, names: [Text], suggests_moving: Bool) -> Text {
  // Any obstacle that's named is true of all of these slots.
  claim before Obstacle.describe(reason, _) { reason.is_true_of(day, day.slot_count) }

  if Obstacle.find(day, day.slot_count) is some(reason) { return reason.describe(names) }
  if suggests_moving {
    return "found no way to fit every meeting around the appointments that stand; try --may-move"
  }

  "found no way to fit every meeting into the hours when people are there"
}
