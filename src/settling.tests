import ./day { Meeting }
import ./samples { day_of, standing_at }

// Each booking is a buyer, a specialist and a slot.
fn settled(start: Timetable, bookings: [(Int, Int, Int)]) -> List<List<Person?>> {
  var timetable = copy start
  for (buyer, specialist, slot) in bookings { timetable.book(Meeting { buyer, specialist }, slot) }
  settle(edit timetable, OldTimes {})
  timetable.diaries
}

test "a meeting takes the slot that a later buyer's leaves, but none that has begun" {
  day = day_of(2, 1, 6, [(0, 2), (1, 2)], absences: [(0, 1)])
  expect settled(Timetable.empty(day).starting_at(1), [(0, 2, 5), (1, 2, 2)])[2]
    == [none, 1, 0, none, none, none]
}

test "back-to-back meetings jump together over slots that neither can have" {
  day = day_of(1, 2, 6, [(0, 1), (0, 2)], absences: [(1, 3), (2, 3)])
  expect settled(Timetable.empty(day), [(0, 1, 4), (0, 2, 5)])[0] == [1, 2, none, none, none, none]
}

test "a meeting comes no earlier than the slot before one that stands" {
  start = standing_at(day_of(1, 2, 5, [(0, 1), (0, 2)]), [(0, 1, 3)])
  expect settled(start, [(0, 2, 4)])[0] == [none, none, 2, 1, none]
}

test "a buyer's meetings change places if they only fit earlier that way round" {
  day = day_of(1, 2, 6, [(0, 1), (0, 2)], absences: [
    (1, 0),
    (2, 1),
    (1, 2),
    (2, 2),
    (1, 3),
    (2, 3),
  ])
  expect settled(Timetable.empty(day), [(0, 1, 4), (0, 2, 5)])[0] == [2, 1, none, none, none, none]
}
