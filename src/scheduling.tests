import ./samples {
  count_moves, day_of, earliest_around, earliest_first, expect_valid, random_day, random_standing,
  standing_at,
}

test "a day that can't be shortened still has its gap closed" {
  start = earliest_first(day_of(3, 2, 5, [(0, 3), (1, 3), (2, 3), (2, 4)]))
  after = try improve(start, OldTimes {})
  expect (start.length(), gaps.total_waiting(start)) == (3, 1)
  expect (after.length(), gaps.total_waiting(after)) == (3, 0)
}

test "gaps are closed after the day is tightened, so that tightening can't open new ones" {
  day = random_day(u64(each(0..5)), 30, 8, 30, meets: 0.45, away: 0.0)
  after = try improve(earliest_first(day), OldTimes {})
  expect_valid(after, day)
  expect after.length() == day.heaviest_load() and gaps.total_waiting(after) == 0
}

test "a new meeting is put next to a late one that stands" {
  start = earliest_around(standing_at(day_of(1, 2, 6, [(0, 1), (0, 2)]), [(0, 1, 4)]))
  expect start.diaries[0] == [2, none, none, none, 1, none]
  expect (try improve(start, OldTimes {})).diaries[0] == [none, none, none, 2, 1, none]
}

test "a standing appointment isn't moved to shorten the day or to close a gap" (seed: u64) {
  day = random_day(seed, 6, 5, 14, meets: 0.6, away: each(0.0, 0.2))
  standing = random_standing(seed, day, 0.5)
  after = improve(earliest_around(standing), OldTimes {}) else return
  expect_valid(after, day)
  expect count_moves(standing, after) == 0
}

test "a gap isn't closed by moving a meeting into a slot that has begun" {
  standing = standing_at(day_of(1, 2, 6, [(0, 1), (0, 2)]), [(0, 1, 0)]).starting_at(3)
  expect (try improve(earliest_around(standing), OldTimes {})).diaries[0]
    == [1, none, none, 2, none, none]
}

test "with nothing standing, a day that has begun is booked like one that opens late" (seed: u64) {
  day = random_day(seed, 6, 5, 14, meets: 0.6, away: each(0.0, 0.2))
  begun = Timetable.empty(day).starting_at(3)
  late = improve(earliest_first(begun.rest_of_day()), OldTimes {})
  expect improve(earliest_around(begun), OldTimes {})?.diaries
    == late.map(after => after.diaries.map(diary => List<Size?>.filled(3, none) + diary))
}
