// What has to be scheduled, with people and slots as numbers.

// Buyers are numbered first, and then specialists.
pub type Person = Size
pub type Slot = Size
pub data Meeting { buyer: Person, specialist: Person }

pub fn Meeting.involves(self, person: Person) -> Bool { person == @buyer or person == @specialist }

pub fn Meeting.between(one: Person, other: Person) -> Meeting {
  Meeting { buyer: min(one, other), specialist: max(one, other) }
}

pub type Day {
  pub readonly buyer_count: Size,
  pub readonly slot_count: Size,
  pub readonly availability: List<List<Bool>>,  // By person, and then by slot.
  pub readonly meetings: List<Meeting>,
}
  claim @buyer_count <= @availability.size
  claim every row in @availability { row.size == @slot_count }
  claim every meeting in @meetings {
    meeting.buyer < @buyer_count <= meeting.specialist < @availability.size
  }
  claim @meetings.all_distinct(meeting => meeting)

// Returns none if a meeting is repeated, or isn't between a buyer and a specialist.
pub fn Day.of(
  buyer_count: Size,
  slot_count: Size,
  availability: [List<Bool>],
  meetings: [Meeting],
) -> Day? {
  require buyer_count <= availability.size
  require every row in availability { row.size == slot_count }
  claim if result is some(day) {
    day.buyer_count == buyer_count
      and day.slot_count == slot_count
      and day.meetings == meetings
      and day.availability == availability
  }

  var seen = Set<Meeting>()
  for at, meeting in meetings {
    invariant every earlier in meetings[..at] { seen.has(earlier) }

    if not (meeting.buyer < buyer_count <= meeting.specialist < availability.size) { return none }
    if not seen.add(meeting) { return none }
  }

  Day { buyer_count, slot_count, availability, meetings }
}

// A day of just these meetings, which opens at the slot `first` and numbers its slots from there.
pub fn Day.rest(self, first: Slot, meetings: [Meeting]) -> Day {
  proved require first <= @slot_count and meetings.all_distinct(meeting => meeting)
  proved require every meeting in meetings { @meetings.has(meeting) }

  slot_count = @slot_count - first
  availability = @availability.map(row => List.filled_by(slot_count, slot => row[first + slot]))
  Day { buyer_count: @buyer_count, slot_count, availability, meetings }
}

pub fn Day.person_count(self) -> Size { @availability.size }
pub fn Day.is_buyer(self, person: Person) -> Bool { person < @buyer_count }
pub fn Day.is_available(self, person: Person, slot: Slot) -> Bool { @availability[person][slot] }

pub spec fn Day.has_no_absences(self) -> Bool {
  every person in 0..@availability.size {
    every slot in 0..@slot_count { @availability[person][slot] }
  }
}

pub fn Day.allows(self, meeting: Meeting, slot: Slot) -> Bool {
  @is_available(meeting.buyer, slot) and @is_available(meeting.specialist, slot)
}

// The person is there in this slot, and so is someone whom they have to meet.
pub spec fn Day.can_use(self, person: Person, slot: Int) -> Bool {
  0 <= slot < @slot_count
    and any meeting in @meetings { meeting.involves(person) and @allows(meeting, slot) }
}

pub spec fn Day.usable_slots(self, person: Person, limit: Size) -> Int {
  range_list(0, limit).count(slot => @can_use(person, slot))
}

// The number of meetings that a person has.
pub fn Day.load(self, person: Person) -> Size {
  @meetings.count(meeting => meeting.involves(person))
}

// The busiest person's number of meetings. No timetable can take fewer slots.
pub fn Day.heaviest_load(self) -> Size {
  claim every person in 0..@person_count() { @load(person) <= result }
  claim result == 0 or any person in 0..@person_count() { @load(person) == result }

  var heaviest: Size = 0
  for person in 0..@person_count() { heaviest = max(heaviest, @load(person)) }
  heaviest
}
