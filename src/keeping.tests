import ./baseline { Baseline }
import ./files { plan_json }

// The slots start at 09:00, 09:20, 09:40 and 13:00.
const sample = `
  {
    "hours": ["09:00-10:10", "13:00-13:20"],
    "slot_minutes": 20,
    "specialists": [{"name": "Li", "available": ["09:00-09:50", "13:00-14:00"]}, {"name": "Wu"}],
    "buyers": [
      {"name": "Bo", "wants": ["Li", "Wu"], "available": ["09:10-18:00"]},
      {"name": "Παΐσιος", "wants": ["Li"]}
    ]
  }
  `

// Each is a buyer, a specialist and a slot.
fn standing_of(lines: [Str]) -> List<(Int, Int, Int)> {
  day_file = DayFile.read(sample)
  day = Baseline.of(day_file, now: 0).timetable.day
  timetable = book_standing(Plan.read(plan_json(lines)), day_file, day)
  expect timetable.diaries == timetable.standing.value
  day.meetings.filter_map(meeting => {
    slot = try timetable.standing[meeting.buyer].find(meeting.specialist)
    (Int(meeting.buyer), Int(meeting.specialist), Int(slot))
  })
}

test "an appointment stands in a slot when both are there" {
  expect standing_of(["Bo Wu 13:00-13:20", "Bo Li 9:20-9:40"]) == [(0, 2, 1), (0, 3, 3)]
}

test "names match by the usual spelling rules" {
  expect standing_of([each("BO li 09:20-09:40", "Ｂo L\u{200b}i 09:20-09:40")]) == [(0, 2, 1)]
  expect standing_of(["ΠΑ\u{3aa}\u{301}ΣΙΟΣ Li 09:00-09:20"]) == [(1, 2, 0)]
}

test "it doesn't stand unless its time is exactly a slot" {
  time = each("09:30-09:50", "09:20-09:30", "09:20-10:00", "10:00-10:20", "13:20-13:40")
  expect standing_of(["Bo Wu {time}"]) == []
}

test "it doesn't stand if either is away for part of it" {
  expect standing_of([each("Bo Li 09:00-09:20", "Bo Li 09:40-10:00")]) == []
}

test "it doesn't stand if it's no longer asked for, or either has left" {
  pair = each("Παΐσιος Wu", "Dee Li", "Bo Xu", "Li Bo", "Li Wu")
  expect standing_of(["{pair} 09:20-09:40"]) == []
}

test "nobody can have two standing appointments at once" {
  expect standing_of(["Bo Li 09:20-09:40", "bo Wu 09:20-09:40"]) fails Clash { name: "Bo", .. }
  expect standing_of(["Bo Li 09:20-09:40", "Παΐσιος LI 09:20-09:40"]) fails Clash { name: "Li", .. }
}

test "an appointment that doesn't stand clashes with nothing" {
  expect standing_of(["Bo Li 09:40-10:00", "Dee Wu 09:40-10:00", "Bo Wu 09:40-10:00"])
    == [(0, 3, 2)]
}
