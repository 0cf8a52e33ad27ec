import ./samples { day_of, earliest_first, expect_valid, random_day }

test "a day that can't be shortened still has its gap closed" {
  start = earliest_first(day_of(3, 2, 5, [(0, 3), (1, 3), (2, 3), (2, 4)]))
  plan = try improve(start)
  expect (start.length(), gaps.total_waiting(start)) == (3, 1)
  expect (plan.length(), gaps.total_waiting(plan)) == (3, 0)
}

test "gaps are closed after the day is tightened, so that tightening can't open new ones" {
  day = random_day(u64(each(0..5)), 30, 8, 30, meets: 0.45, away: 0.0)
  plan = try improve(earliest_first(day))
  expect_valid(plan, day)
  expect plan.length() == day.heaviest_load() and gaps.total_waiting(plan) == 0
}
