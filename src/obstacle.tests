import ./fitting
import ./samples { day_of, earliest_first, random_day }

test "two people who are never there together" {
  day = day_of(1, 1, 2, [(0, 1)], absences: [(0, 0), (1, 1)])
  expect Obstacle.find(day, day.slot_count) == :never_together(Meeting { buyer: 0, specialist: 1 })
}

test "a specialist whose buyers all come at once" {
  day = day_of(2, 1, 2, [(0, 2), (1, 2)], absences: [(0, 1), (1, 1)])
  expect Obstacle.find(day, day.slot_count) == :overbooked(2, 2, 1)
}

test "a day that can be fitted has no obstacle" (seed: u64) {
  day = random_day(seed, 4, 3, 4, meets: 0.6, away: 0.2)
  if fitting.tighten(earliest_first(day)) is not none {
    expect Obstacle.find(day, day.slot_count) is none
  }
}

test "a specialist's break adds a slot to what they need" {
  day = day_of(2, 1, 4, [(0, 2), (1, 2)], absences: [(2, 1)])
  expect Obstacle.find(day, 2) == :overbooked(2, 2, 1) and Obstacle.find(day, 3) is none
}
