import ./fitting
import ./gaps { total_waiting }
import ./samples { day_of, earliest_first, expect_valid, random_day }

test "a gap is closed" {
  var timetable = earliest_first(day_of(3, 2, 5, [(0, 3), (1, 3), (2, 3), (2, 4)]))
  expect total_waiting(timetable) == 1
  close_gaps(edit timetable)
  expect total_waiting(timetable) == 0 and timetable.length() == 3
}

test "a gap that absences force is left alone" {
  day = day_of(1, 2, 3, [(0, 1), (0, 2)], absences: [(1, 1), (1, 2), (2, 0), (2, 1)])
  var timetable = earliest_first(day)
  close_gaps(edit timetable)
  expect timetable.diaries[0] == [1, none, 2]
}

test "every meeting is kept, with no later finish and no more waiting" (seed: u64) {
  day = random_day(seed, 6, 5, 14, meets: 0.6, away: each(0.0, 0.2))
  tight = fitting.tighten(earliest_first(day)) else return
  var timetable = copy tight
  close_gaps(edit timetable)
  expect_valid(timetable, day)
  expect timetable.length() <= tight.length()
  expect total_waiting(timetable) <= total_waiting(tight)
}

test "thirty buyers' waiting is all removed" {
  day = random_day(u64(each(0..5)), 30, 8, 30, meets: 0.45, away: 0.0)
  var timetable = try fitting.tighten(earliest_first(day))
  expect total_waiting(timetable) > 50
  close_gaps(edit timetable)
  expect total_waiting(timetable) == 0
}
