import ./samples { day_of }

const first = Meeting { buyer: 0, specialist: 2 }
const second = Meeting { buyer: 1, specialist: 2 }

fn with_first_booked() -> Timetable {
  var timetable = Timetable.empty(day_of(2, 1, 3, [(0, 2), (1, 2)], absences: [(1, 0)]))
  timetable.book(first, 1)
  timetable
}

test "a booking goes in both diaries" {
  timetable = with_first_booked()
  expect timetable.diaries == [[none, 2, none], [none, none, none], [none, 0, none]]
  expect timetable.unbooked() == [second] and timetable.length() == 2
}

test "a slot can't be booked if someone is away or busy, or after closing" {
  slot = each(0..4)
  expect with_first_booked().can_book(second, slot) == (slot == 2)
}

test "either person can cancel for both" {
  var timetable = with_first_booked()
  expect timetable.cancel(1, 1) is none
  expect timetable.cancel(each(0, 2), 1) == first
  expect timetable.unbooked() == [first, second] and timetable.length() == 0
}

// The path 0-3-1-4 alternates between the two slots, and 2 meets 5 apart from it.
fn with_a_path(absences: [(Int, Int)]) -> Timetable {
  day = day_of(3, 3, 2, [(0, 3), (1, 3), (1, 4), (2, 5)], absences)
  var timetable = Timetable.empty(day)
  for at, slot in [0, 1, 0, 0] { timetable.book(day.meetings[at], slot) }
  timetable
}

test "a chain is the same from any of its people" {
  expect with_a_path([]).chain(each(0, 1, 3, 4), 0, 1).sorted() == [0, 1, 3, 4]
}

test "a chain can be a ring" {
  day = day_of(2, 2, 2, [(0, 2), (0, 3), (1, 2), (1, 3)])
  var timetable = Timetable.empty(day)
  for at, slot in [0, 1, 1, 0] { timetable.book(day.meetings[at], slot) }
  expect timetable.chain(0, 0, 1) == [0, 2, 3, 1]
}

test "vacating a slot moves the whole chain, and nobody else" {
  var timetable = with_a_path([])
  expect timetable.vacate(0, slot: 0, spare: 1)
  expect timetable.diaries == [[none, 3], [3, 4], [5, none], [1, 0], [none, 1], [2, none]]
}

test "an absence at the far end of a chain stops the swap" {
  var timetable = with_a_path([(4, 1)])
  expect not timetable.vacate(0, slot: 0, spare: 1)
  expect timetable == with_a_path([(4, 1)])
}

test "a standing appointment at the far end of a chain stops the swap" {
  var timetable = samples.standing_at(with_a_path([]).day, [(1, 4, 0)])
  timetable.book(Meeting { buyer: 0, specialist: 3 }, 0)
  timetable.book(Meeting { buyer: 1, specialist: 3 }, 1)
  before = copy timetable
  expect not timetable.vacate(0, slot: 0, spare: 1) and timetable == before
}

test "nothing is booked or swapped into a slot that has begun" {
  var timetable = Timetable.empty(day_of(2, 1, 3, [(0, 2), (1, 2)])).starting_at(1)
  expect not timetable.can_book(first, 0) and timetable.can_book(first, 1)
  timetable.book(first, 1)
  expect not timetable.vacate(0, slot: 1, spare: 0)
  expect timetable.vacate(0, slot: 1, spare: 2)
}

test "the rest of the day leaves out the slots and the meetings that have begun" {
  day = day_of(3, 1, 4, [(0, 3), (1, 3), (2, 3)], absences: [(2, 0), (2, 3)])
  standing = samples.standing_at(day, [(0, 3, 1), (1, 3, 2)])
  expect standing.rest_of_day() == day
  expect standing.starting_at(2).rest_of_day()
    == day_of(3, 1, 2, [(1, 3), (2, 3)], absences: [(2, 1)])
}
