// Days for the other tests to share.
import ./day { Day, Meeting }

// Each pair is a buyer and a specialist, and each absence is a person and a slot.
pub fn day_of(
  buyers: Size,
  specialists: Size,
  slots: Size,
  pairs: [(Int, Int)],
  absences: [(Int, Int)] = [],
) -> Day {
  var availability = List.filled(buyers + specialists, List.filled(slots, true))
  for (person, slot) in absences { availability[person][slot] = false }
  meetings = pairs.map(((buyer, specialist)) => Meeting { buyer, specialist })
  Day.of(buyers, slots, availability, meetings) else panic("not a day")
}
