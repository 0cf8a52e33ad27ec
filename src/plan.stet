// The new rule, from start to end.
import ./fitting
import ./gaps
import ./timetable { Timetable }

// Tightens the old rule's timetable, and then closes its gaps. Returns none if it finds no way to
// book every meeting.
pub fn improve(start: Timetable) -> Timetable? {
  var timetable = try fitting.tighten(start)
  gaps.reduce(edit timetable)
  timetable
}
