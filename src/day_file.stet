// The day's file: the opening hours, the specialists and the buyers' requests.
import json { Json }
import ./hours { Period, SlotMinutes, Time }
import ./spelling

// A person's name, or what a buyer asks for.
pub type Name = Text where not spelling.key(it).is_empty(), "can't be blank"

// A person with no `available` is there all day.
pub data Specialist { name: Name, products: List<Text> = [], available: List<Period>? = none }
pub data Buyer { name: Name, wants: List<Name>, available: List<Period>? = none }

// Unlike `wants.has`, this can be asked about a text that's blank.
pub fn Buyer.asks_for(self, request: Str) -> Bool { @wants.any(wanted => wanted == request) }

// The buyer's requests in order, without any that counts as the same as an earlier one.
pub fn Buyer.distinct_wants(self) -> List<Text> {
  claim every kept in result { @asks_for(kept) }
  claim every request in @wants {
    any kept in result { spelling.key(kept) == spelling.key(request) }
  }

  var seen = Set<Text>(), distinct = List<Text>()
  for request in @wants {
    invariant every key in seen {
      any kept in distinct { spelling.key(kept) == key }
    }

    if seen.add(spelling.key(request)) { distinct.push(request) }
  }

  distinct
}

pub type OpeningHours = List<Period>
  where every i in 1..it.size { it[i - 1].end <= it[i].start }, "must be in order, and not overlap"

pub data DayFile {
  hours: OpeningHours,
  slot_minutes: SlotMinutes,
  specialists: List<Specialist>,
  buyers: List<Buyer>,
}

pub DayFile is Json

// One person who was listed twice would get two cards, whose times could clash.
pub data ListedTwice { name: Text }

pub ListedTwice is Shown {
  fn text(self) -> Text { "{@name} is listed twice" }
}

pub fn DayFile.read(source: [u8]) -> DayFile {
  claim if succeeds { are_different_people(result.names()) }

  day_file = json.decode_strict<DayFile>(source)
  refuse_repeats(day_file.names())
  day_file
}

// A request can tell any two of these names apart.
pub spec fn are_different_people(names: [Text]) -> Bool {
  every at, name in names {
    every earlier in names[..at] { spelling.key(earlier) != spelling.key(name) }
  }
}

fn refuse_repeats(names: [Text]) {
  claim if succeeds { are_different_people(names) }

  var seen = Set<Text>()
  for at, name in names {
    invariant every earlier in names[..at] { seen.has(spelling.name_key(earlier)) }

    // Names with one `key` have one `name_key`, so `seen` would have caught a repeat.
    invariant are_different_people(names[..at])

    if not seen.add(spelling.name_key(name)) { fail ListedTwice { name } }
  }
}

// Lists everyone, with the buyers first. A position here is that person's number everywhere else.
pub fn DayFile.names(self) -> List<Text> {
  @buyers.map(buyer => buyer.name) + @specialists.map(specialist => specialist.name)
}

pub fn DayFile.slots(self) -> List<Period> {
  claim every slot in result {
    slot.end - slot.start == @slot_minutes and any period in @hours { slot.is_inside(period) }
  }

  // No slot that would fit is left out.
  claim result.size == @hours.sum(period => (period.end - period.start) / @slot_minutes)

  claim every later in 0..result.size {
    every earlier in 0..later { result[earlier].end <= result[later].start }
  } by {
    // Neighboring slots are in order, so any two are.
    hours.never_overlap(result, earlier, later)
  }

  hours.cut_into_slots(@hours, @slot_minutes)
}

// The number of slots that have begun. One that starts just now hasn't.
pub fn DayFile.slots_begun(self, now: Time) -> Size {
  claim result <= @slots().size
  claim every at, slot in @slots() { (at < result) == (slot.start < now) }
  claim @opens_before(now) or result == 0

  slots = @slots()
  slots.find_where(slot => slot.start >= now) else slots.size
}

pub fn DayFile.opens_before(self, now: Time) -> Bool { @hours.any(period => period.start < now) }

pub spec fn DayFile.person_count(self) -> Int { @buyers.size + @specialists.size }

// What the file says about a person in the minute that begins at this time.
pub spec fn DayFile.is_there(self, person: Int, minute: Int) -> Bool {
  available = if person < @buyers.size {
    @buyers[person].available
  } else {
    @specialists[person - @buyers.size].available
  }

  periods = available else return true
  any period in periods { period.includes(minute) }
}

pub spec fn DayFile.is_there_throughout(self, person: Int, period: Period) -> Bool {
  every minute in period.start..period.end { @is_there(person, minute) }
}

// Says for each person, and then each slot, whether they're there for the whole of it.
pub fn DayFile.availability(self) -> List<List<Bool>> {
  claim result.size == @person_count() and every row in result { row.size == @slots().size }
  claim every person in 0..result.size {
    every at, slot in @slots() { result[person][at] == @is_there_throughout(person, slot) }
  }

  slots = @slots()
  everyone =
    @buyers.map(buyer => buyer.available) + @specialists.map(specialist => specialist.available)
  everyone.map(available => slots.map(slot => hours.cover(available else @hours, slot)))
}
