// Days and characters for the other tests to share.
import random
import unicode
import ./day { Day, Meeting }
import ./timetable { Timetable }

// Each pair is a buyer and a specialist, and each absence is a person and a slot.
pub fn day_of(
  buyers: Size,
  specialists: Size,
  slots: Size,
  pairs: [(Int, Int)],
  absences: [(Int, Int)] = [],
) -> Day {
  var availability = List.filled(buyers + specialists, List.filled(slots, true))
  for (person, slot) in absences { availability[person][slot] = false }
  meetings = pairs.map(((buyer, specialist)) => Meeting { buyer, specialist })
  Day.of(buyers, slots, availability, meetings) else panic("not a day")
}

// Each pair meets, and each person is away in each slot, with the given chances.
pub fn random_day(
  seed: u64,
  buyers: Size,
  specialists: Size,
  slots: Size,
  meets: F64,
  away: F64,
) -> Day {
  var rng = random.new(seed), pairs = List<(Int, Int)>(), absences = List<(Int, Int)>()
  for buyer in 0..buyers {
    for specialist in buyers..buyers + specialists {
      if rng.chance(meets) { pairs.push((buyer, specialist)) }
    }
  }

  for person in 0..buyers + specialists {
    for slot in 0..slots {
      if rng.chance(away) { absences.push((person, slot)) }
    }
  }

  rng.shuffle(edit pairs)
  day_of(buyers, specialists, slots, pairs, absences)
}

// Builds a day around a timetable for thirty buyers. People are there only in the slots when they
// have a meeting in it.
pub fn day_without_slack(seed: u64) -> Day {
  (buyers, specialists, slots) = (30, 8, 24)
  var rng = random.new(seed), pairs = List<(Int, Int)>(), absences = List<(Int, Int)>()
  for slot in 0..slots {
    var idle = List.filled_by(buyers, buyer => Int(buyer))
    rng.shuffle(edit idle)
    for specialist in buyers..buyers + specialists {
      if rng.chance(0.7)
          and idle.find_where(buyer => not pairs.has((buyer, specialist))) is some(at) {
        pairs.push((idle.remove(at), specialist))
      } else {
        absences.push((specialist, slot))
      }
    }

    for buyer in idle { absences.push((buyer, slot)) }
  }

  day_of(buyers, specialists, slots, pairs.sorted(), absences)
}

// Each appointment is a buyer, a specialist and a slot.
pub fn standing_at(day: Day, appointments: [(Int, Int, Int)]) -> Timetable {
  var timetable = Timetable.empty(day)
  for (buyer, specialist, slot) in appointments {
    timetable.book(Meeting { buyer, specialist }, slot)
  }

  timetable.fix_bookings()
  timetable
}

// Each meeting has the given chance of a random slot, and stands there if it can.
pub fn random_standing(seed: u64, day: Day, chance: F64) -> Timetable {
  var rng = random.new(~seed), timetable = Timetable.empty(day)
  for meeting in day.meetings {
    slot = rng.below(day.slot_count)
    if rng.chance(chance) and timetable.can_book(meeting, slot) { timetable.book(meeting, slot) }
  }

  timetable.fix_bookings()
  timetable
}

// The number of meetings that are booked in `before`, and at another time in `after`.
pub fn count_moves(before: Timetable, after: Timetable) -> Int {
  before.day.meetings.count(meeting => {
    before.diaries[meeting.buyer].find(meeting.specialist) is some(slot)
      and after.diaries[meeting.buyer][slot] != meeting.specialist
  })
}

// The old rule, without the trip to Python.
pub fn earliest_first(day: Day) -> Timetable { earliest_around(Timetable.empty(day)) }

pub fn earliest_around(standing: Timetable) -> Timetable {
  var timetable = copy standing
  for meeting in standing.unbooked() {
    for slot in 0..standing.day.slot_count {
      if timetable.can_book(meeting, slot) {
        timetable.book(meeting, slot)
        break
      }
    }
  }

  timetable
}

// Reads the diaries directly, so that it relies on none of Timetable's methods.
pub fn expect_valid(timetable: Timetable, day: Day) {
  for meeting in day.meetings {
    slot = timetable.diaries[meeting.buyer].find(meeting.specialist) else panic("a meeting is lost")
    expect timetable.diaries[meeting.specialist][slot] == meeting.buyer
    expect day.availability[meeting.buyer][slot] and day.availability[meeting.specialist][slot]
  }

  entries = timetable.diaries.sum(diary => diary.count(entry => entry is not none))
  expect entries == 2 * day.meetings.size
}

pub fn expect_same_past(before: Timetable, after: Timetable) {
  for person, diary in before.diaries {
    expect after.diaries[person][..before.first_slot] == diary[..before.first_slot]
  }
}

// The control characters that count as spaces.
pub const blank_controls = "\t\n\u{b}\u{c}\r\u{1c}\u{1d}\u{1e}\u{1f}\u{85}"

// The characters that Unicode says have no shape, other than spaces.
pub fn shapeless_chars() -> List<Char> {
  ignorable = unicode.property_ranges("Default_Ignorable_Code_Point") else panic("no such property")
  controls = unicode.category_ranges("Cc") else panic("no such category")
  var chars = List<Char>()
  for range in (ignorable + controls).chunks(2) {
    for code in range[0]..=range[1] { chars.push(Char.of(u32(code)) else panic("not a character")) }
  }

  chars.filter(char => not blank_controls.char_list().has(char))
}
