import ./samples { day_of }

const first = Meeting { buyer: 0, specialist: 2 }
const second = Meeting { buyer: 1, specialist: 2 }

fn with_first_booked() -> Timetable {
  var timetable = Timetable.empty(day_of(2, 1, 3, [(0, 2), (1, 2)], absences: [(1, 0)]))
  timetable.book(first, 1)
  timetable
}

test "a booking goes in both diaries" {
  timetable = with_first_booked()
  expect timetable.diaries == [[none, 2, none], [none, none, none], [none, 0, none]]
  expect timetable.unbooked() == [second] and timetable.length() == 2
}

test "a slot can't be booked if someone is away or busy, or after closing" {
  slot = each(0..4)
  expect with_first_booked().can_book(second, slot) == (slot == 2)
}

test "either person can cancel for both" {
  var timetable = with_first_booked()
  expect timetable.cancel(1, 1) is none
  expect timetable.cancel(each(0, 2), 1) == first
  expect timetable.unbooked() == [first, second] and timetable.length() == 0
}
