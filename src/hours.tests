fn period(text: Str) -> Period { Period.read(text) else panic("not a period") }
fn periods(text: Str) -> List<Period> { text.words().map(word => period(word)) }

test "a period reads back as it's printed" (given: Period) {
  expect Period.read("{given}") == given
}

expect Period.read("9:05 - 24:00") == Period { start: 545, end: 1440 }

test "what isn't a period is refused" {
  text = each(
    "",
    "09:00",
    "09:00-09:00",
    "12:00-09:00",
    "09:60-11:00",
    "23:00-24:01",
    "9:0-10:00",
    ":00-10:00",
    "+9:00-10:00",
    "09:00:00-10:00",
  )
  expect Period.read(text) is none
}

test "slots start again after a break, and never run into one" {
  expect cut_into_slots(periods("09:00-10:10 13:00-13:30 14:00-14:29"), 30)
    == periods("09:00-09:30 09:30-10:00 13:00-13:30")
}

test "a slot is covered only if all of it is" {
  slot = period("10:00-10:30")
  expect cover(periods(each("10:00-10:30", "09:00-17:00", "10:10-11:00 09:00-10:10")), slot)
  expect not cover(periods(each("", "10:01-11:00", "09:00-10:29", "09:00-10:10 10:11-11:00")), slot)
}

test "a slot can be one minute, or the whole day" {
  whole_day = periods("00:00-24:00")
  expect cut_into_slots(whole_day, 1440) == whole_day
  expect cut_into_slots(whole_day, 1).last() == period("23:59-24:00")
}

test "periods that touch are still cut separately" {
  expect cut_into_slots(periods("09:00-09:45 09:45-10:30"), 30)
    == periods("09:00-09:30 09:45-10:15")
}

test "every time of day is printed and read as a clock shows it" {
  var hour = 0, minute = 0
  for time in 0..=minutes_in_day {
    shown = "{hour / 10}{hour % 10}:{minute / 10}{minute % 10}"
    expect clock(time) == shown and read_time(shown) == time
    minute += 1
    if minute == 60 {
      hour += 1
      minute = 0
    }
  }
}
