// Asks the old module who meets whom, and when. Nothing is proved about Python, so its answers are
// checked here before anything relies on them.
import ./day { Day, Meeting, Slot }
import ./old_booking { OldBooking, Pair, UnclearRequest }
import ./requests
import ./stand { Stand }
import ./timetable { Timetable }

// The timetable leaves out any meeting that the old rule found no slot for.
pub data Baseline { timetable: Timetable, topics: Map<Meeting, List<Text>> }

pub data BadRequest { buyer: Text, request: Text, specialists: List<Text> }

pub BadRequest is Shown {
  fn text(self) -> Text {
    reason = if @specialists.is_empty() {
      "isn't a specialist or a product"
    } else {
      "could mean {@specialists.join(" or ")}"
    }

    "{@buyer} asks for \"{@request}\", which {reason}"
  }
}

pub table WrongAnswer | message: Str {
  pairs               | "the Python module's pairs don't match the requests"
  slots               | "the Python module's slots can't all be booked"
}

pub fn Baseline.of(stand: Stand) -> Baseline {
  pairs = pair_up(stand)
  buyer_count = stand.buyers.size
  meetings =
    pairs.map(pair => Meeting { buyer: pair.buyer, specialist: buyer_count + pair.specialist })
  day = Day.of(buyer_count, stand.slots().size, stand.availability(), meetings)
    else fail WrongAnswer.pairs

  open = day.availability.map(row => available_slots(row))
  slots = OldBooking.earliest_free_slots(pairs, open[..buyer_count], open[buyer_count..])

  var topics = Map<Meeting, List<Text>>()
  for at, pair in pairs { topics[meetings[at]] = pair.topics }
  Baseline { timetable: book_all(day, slots), topics }
}

fn pair_up(stand: Stand) -> List<Pair> {
  claim if succeeds { requests.are_right_pairs(result, stand) }

  wants = stand.buyers.map(buyer => buyer.wants)
  subjects = stand.specialists.map(specialist => specialist.products + [specialist.name])
  pairs = OldBooking.pair_up(wants, subjects) catch unclear {
    if not requests.confirm_unclear(unclear, stand) { fail WrongAnswer.pairs }
    fail with_names(unclear, stand)
  }

  if not requests.confirm_pairs(pairs, stand) { fail WrongAnswer.pairs }
  pairs
}

fn with_names(unclear: UnclearRequest, stand: Stand) -> BadRequest {
  BadRequest {
    buyer: stand.buyers[unclear.buyer].name,
    request: unclear.request,
    specialists: unclear.specialists.map(at => stand.specialists[at].name),
  }
}

fn available_slots(availability: [Bool]) -> List<Slot> {
  var slots = List<Slot>()
  for slot, is_available in availability {
    if is_available { slots.push(slot) }
  }

  slots
}

fn book_all(day: Day, slots: [Slot?]) -> Timetable {
  if slots.size != day.meetings.size { fail WrongAnswer.slots }

  var timetable = Timetable.empty(day)
  for at, meeting in day.meetings {
    slot = slots[at] else continue
    if not timetable.can_book(meeting, slot) { fail WrongAnswer.slots }
    timetable.book(meeting, slot)
  }

  timetable
}
