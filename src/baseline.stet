// Asks the old module who meets whom, and when. Nothing is proved about Python, so its answers are
// checked here before anything relies on them.
import ./day { Day, Meeting, Person, Slot }
import ./day_file { DayFile }
import ./hours { Time }
import ./old_booking { OldBooking, Pair, UnclearRequest }
import ./requests
import ./rules
import ./spelling
import ./timetable { Timetable }

// The timetable leaves out any meeting that the old rule found no slot for.
pub data Baseline { timetable: Timetable, topics: Map<Meeting, List<Text>> }

pub data BadRequest { buyer: Text, request: Text, specialists: List<Text> }

pub BadRequest is Shown {
  fn text(self) -> Text {
    reason = if @specialists.is_empty() {
      "isn't a specialist or a product"
    } else {
      "could mean {@specialists.join(" or ")}"
    }

    "{@buyer} asks for \"{@request}\", which {reason}"
  }
}

pub table WrongAnswer | message: Str {
  pairs               | "the Python module's pairs don't match the requests"
  slots               | "the Python module's slots aren't the earliest free ones"
}

pub fn Baseline.of(day_file: DayFile, now: Time) -> Baseline {
  claim if fails BadRequest { .. } { requests.has_unclear_request(day_file) }
  claim if succeeds {
    is_earliest_first(result.timetable) and result.timetable.stands_within(0)
  }

  claim if succeeds { rules.is_day_of(result.timetable.day, day_file) }
  claim if succeeds { rules.is_as_of(result.timetable, day_file.slots(), now) }

  pairs = pair_up(day_file)
  meetings = meetings_of(pairs, day_file)
  day = Day.of(day_file.buyers.size, day_file.slots().size, day_file.availability(), meetings)
    else fail WrongAnswer.pairs

  var topics = Map<Meeting, List<Text>>()
  for at, pair in pairs { topics[meetings[at]] = pair.topics }
  empty = Timetable.empty(day).starting_at(day_file.slots_begun(now))
  Baseline { timetable: book_around(empty), topics }
}

// Has the old module book every meeting that doesn't stand, in the slots that are left.
pub fn book_around(start: Timetable) -> Timetable {
  proved require start.has_only_standing()
  claim if succeeds { result.follows(start) and is_earliest_first(result) }

  // It doesn't look at topics to choose a slot.
  buyer_count = start.day.buyer_count
  pairs = start.movable().map(meeting => {
    Pair { buyer: meeting.buyer, specialist: meeting.specialist - buyer_count, topics: [] }
  })

  open = List.filled_by(start.diaries.size, person => free_slots(start, person))
  book_all(start, OldBooking.earliest_free_slots(pairs, open[..buyer_count], open[buyer_count..]))
}

fn pair_up(day_file: DayFile) -> List<Pair> {
  claim if succeeds { requests.are_right_pairs(result, day_file) }

  wants = day_file.buyers.map(buyer => {
    Map.of(buyer.distinct_wants(), request => (spelling.code(request), request))
  })

  subjects = day_file.specialists.map(specialist => {
    (specialist.products + [specialist.name]).map(spelling.code)
  })

  var pairs = OldBooking.pair_up(wants.map(by_code => by_code.keys()), subjects) catch coded {
    unclear = UnclearRequest { ..coded, request: as_written(wants, coded.buyer, coded.request) }
    if not requests.confirm_unclear(unclear, day_file) { fail WrongAnswer.pairs }
    fail with_names(unclear, day_file)
  }

  for edit pair in pairs {
    pair.topics = pair.topics.map(code => as_written(wants, pair.buyer, code))
  }

  if not requests.confirm_pairs(pairs, day_file) { fail WrongAnswer.pairs }
  pairs
}

// Turns a code in Python's answer back into the request. `wants` has each buyer's, by their codes.
fn as_written(wants: [Map<Text, Text>], buyer: Size, code: Str) -> Text {
  by_code = wants.get(buyer) else fail WrongAnswer.pairs
  by_code.get(code) else fail WrongAnswer.pairs
}

fn with_names(unclear: UnclearRequest, day_file: DayFile) -> BadRequest {
  BadRequest {
    buyer: day_file.buyers[unclear.buyer].name,
    request: unclear.request,
    specialists: unclear.specialists.map(at => day_file.specialists[at].name),
  }
}

fn meetings_of(pairs: [Pair], day_file: DayFile) -> List<Meeting> {
  proved require requests.are_right_pairs(pairs, day_file)
  claim rules.are_as_requested(result, day_file)

  pairs.map(pair => Meeting {
    buyer: pair.buyer,
    specialist: day_file.buyers.size + pair.specialist,
  })
}

fn free_slots(timetable: Timetable, person: Person) -> List<Slot> {
  var slots = List<Slot>()
  for slot in timetable.first_slot..timetable.day.slot_count {
    if timetable.day.is_available(person, slot) and timetable.is_free(person, slot) {
      slots.push(slot)
    }
  }

  slots
}

// The old rule: a meeting that doesn't stand is booked by the first slot that hasn't begun when
// both people are there, and neither is taken by a standing appointment or a meeting that's listed
// before it.
pub spec fn is_earliest_first(timetable: Timetable) -> Bool {
  every at in 0..timetable.day.meetings.size { had_its_turn(timetable, at) }
}

spec fn had_its_turn(timetable: Timetable, at: Int) -> Bool {
  meeting = timetable.day.meetings[at]
  timetable.stands(meeting) or every slot in 0..timetable.day.slot_count {
    not timetable.is_open(meeting, slot)
      or (any sooner in 0..=slot { is_booked_in(timetable, meeting, sooner) })
      or any earlier in timetable.day.meetings[..at] {
        (earlier.buyer == meeting.buyer or earlier.specialist == meeting.specialist)
          and is_booked_in(timetable, earlier, slot)
      }
  }
}

spec fn is_booked_in(timetable: Timetable, meeting: Meeting, slot: Int) -> Bool {
  timetable.diaries[meeting.buyer][slot] == meeting.specialist
}

// `slots` has one for each meeting that doesn't stand. It has to be the earliest that's free, and
// may only be none if none is.
fn book_all(start: Timetable, slots: [Slot?]) -> Timetable {
  proved require start.has_only_standing()
  claim if succeeds { result.follows(start) and is_earliest_first(result) }

  if slots.size != start.movable().size { fail WrongAnswer.slots }

  var timetable = copy start, next = 0
  for at, meeting in start.day.meetings {
    invariant timetable.follows(start)
    invariant every later in start.day.meetings[at..] {
      timetable.has(later) == start.stands(later)
    }

    invariant every done in 0..at { had_its_turn(timetable, done) }

    if start.stands(meeting) { continue }
    if slots[next] != earliest_free_slot(timetable, meeting) { fail WrongAnswer.slots }
    proof taken_by_earlier(timetable, at)
    spec before = timetable
    if slots[next] is some(slot) { timetable.book(meeting, slot) }
    prove every person in 0..timetable.diaries.size {
      every slot in 0..timetable.day.slot_count {
        before.diaries[person][slot] is none
          or timetable.diaries[person][slot] == before.diaries[person][slot]
      }
    }

    prove had_its_turn(timetable, at)
    next += 1
  }

  timetable
}

// Until a meeting's turn, only those before it can have taken a slot that's open to it.
proof fn taken_by_earlier(timetable: Timetable, at: Size) {
  require at < timetable.day.meetings.size
  require every later in timetable.day.meetings[at..] {
    timetable.has(later) == timetable.stands(later)
  }

  spec meeting = timetable.day.meetings[at]
  claim every slot in 0..timetable.day.slot_count {
    if timetable.is_open(meeting, slot) and not timetable.can_book(meeting, slot) {
      any earlier in timetable.day.meetings[..at] {
        (earlier.buyer == meeting.buyer or earlier.specialist == meeting.specialist)
          and is_booked_in(timetable, earlier, slot)
      }
    }
  }

  prove every each in timetable.day.meetings {
    every slot in 0..timetable.day.slot_count {
      if is_booked_in(timetable, each, slot) and not timetable.is_fixed(each.buyer, slot) {
        not timetable.stands(each) and timetable.day.meetings[..at].has(each)
      }
    }
  }
}

fn earliest_free_slot(timetable: Timetable, meeting: Meeting) -> Slot? {
  claim if result is some(slot) { timetable.can_book(meeting, slot) }
  claim every slot in 0..(result else timetable.day.slot_count) {
    not timetable.can_book(meeting, slot)
  }

  for slot in 0..timetable.day.slot_count {
    if timetable.can_book(meeting, slot) { return slot }
  }

  none
}
