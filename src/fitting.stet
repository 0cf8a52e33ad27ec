// Fits every meeting into as few slots as it can.
//
// If everyone is there all day, a chain can always make room, as in König's edge coloring theorem.
// With absences or standing appointments the problem is NP-hard, so when no chain helps, a meeting
// bumps others out of a slot and they look for new ones.
import random { Rng }
import ./counting
import ./day { Meeting, Person, Slot }
import ./obstacle { Obstacle }
import ./timetable { Timetable }

// How long to search before giving up on a number of slots. It tries harder to fit the day at all,
// since otherwise nobody gets a card.
table Goal    | bumps_per_meeting: Int {
  any_fit     | 50_000
  shorter_day | 500
}

// A bump costs far more in a long day, so a search's steps are limited too. A step is a pair of
// slots that a chain might swap, and this many take a few seconds.
const max_steps = 1_000_000_000

type Budget { bumps: Int, steps: Size = max_steps }

// Pays for a bump, and for the chains that were tried before it. Returns false if it can't.
fn Budget.spend(edit self, timetable: Timetable, meeting: Meeting, limit: Size) -> Bool {
  proved require timetable.day.meetings.has(meeting) and limit <= timetable.day.slot_count
  claim never panics
  claim if result { 0 <= @bumps < old @bumps }

  for slot in timetable.first_slot..limit {
    if not timetable.day.allows(meeting, slot) { continue }
    @steps = Size.of(@steps - (limit - timetable.first_slot)) else return false
  }

  if @bumps <= 0 { return false }
  @bumps -= 1
  true
}

// Returns none if it finds no way to book every meeting.
pub fn tighten(start: Timetable) -> Timetable? {
  claim if result is some(tight) { tight.follows(start) and tight.is_complete() }
  claim if start.is_complete() { result is some(tight) and tight.length() <= start.length() }
  claim if start.is_unrestricted() and start.ideal_length() <= start.day.slot_count {
    result is some(tight) and tight.length() <= start.ideal_length()
  }

  // It only moves meetings in order to fit more of them, or to finish earlier.
  claim if start.is_complete() and result is some(tight) and tight.length() == start.length() {
    tight.diaries == start.diaries
  }

  rest = start.rest_of_day()
  prove if start.is_complete() { Obstacle.find(rest, rest.slot_count) is none } by {
    obstacle.never_refuses_what_fits(start, rest, rest.slot_count)
  }

  if Obstacle.find(rest, rest.slot_count) is not none { return none }

  var best = try fit_within(start, start.day.slot_count, :any_fit)
  fewest = max(start.day.heaviest_load(), start.standing_length)
  while best.length() > fewest {
    decreases best.length()

    limit = best.length() - 1
    if Obstacle.find(rest, limit - start.first_slot) is not none { break }
    best = fit_within(best, limit, :shorter_day) else break
  }

  best
}

// Books every meeting in the first `limit` slots, or returns none.
fn fit_within(start: Timetable, limit: Size, goal: Goal) -> Timetable? {
  require limit <= start.day.slot_count
  proved require start.stands_within(limit)
  claim if result is some(fitted) {
    fitted.follows(start) and fitted.is_complete() and fitted.is_within(limit)
  }

  claim if start.is_complete() and start.is_within(limit) {
    result is some(fitted) and fitted.diaries == start.diaries
  }

  claim if start.is_unrestricted() and start.ideal_length() <= limit { result is not none }

  var timetable = copy start
  timetable.cancel_from(limit)

  // The seed is fixed, so that the same requests always give the same cards.
  var pending = timetable.unbooked(), rng = random.new(1)
  var budget = Budget { bumps: goal.bumps_per_meeting.saturating_mul(start.movable().size) }
  while pending.pop() is some(meeting) {
    decreases (budget.bumps, pending.size)
    invariant timetable.follows(start) and timetable.is_within(limit)
    invariant pending.all_distinct(each => each)
    invariant every each in pending { timetable.day.meetings.has(each) }
    invariant every each in timetable.day.meetings { pending.has(each) != timetable.has(each) }
    invariant if start.is_complete() and start.is_within(limit) {
      timetable.diaries == start.diaries
    }

    if make_room(edit timetable, meeting, limit) is some(slot) {
      timetable.book(meeting, slot)
      continue
    }

    if not budget.spend(timetable, meeting, limit) { return none }
    slot = try slot_to_take(timetable, meeting, limit, edit rng)
    if timetable.cancel(meeting.buyer, slot) is some(bumped) { pending.push(bumped) }
    if timetable.cancel(meeting.specialist, slot) is some(bumped) { pending.push(bumped) }
    timetable.book(meeting, slot)
  }

  timetable
}

// Finds a slot that both people have free, by swapping a chain if need be.
fn make_room(edit timetable: Timetable, meeting: Meeting, limit: Size) -> Slot? {
  proved require timetable.day.meetings.has(meeting) and not timetable.has(meeting)
  proved require limit <= timetable.day.slot_count and timetable.is_within(limit)
  claim timetable.rearranges(old timetable) and timetable.is_within(limit)
  claim if result is some(slot) { slot < limit and timetable.can_book(meeting, slot) }
  claim if timetable.is_unrestricted() and timetable.ideal_length() <= limit { result is not none }

  prove if timetable.ideal_length() <= limit {
    (any slot in timetable.first_slot..limit { timetable.is_free(meeting.buyer, slot) })
      and (any slot in timetable.first_slot..limit { timetable.is_free(meeting.specialist, slot) })
  } by {
    counting.has_free_slot(timetable, meeting, meeting.buyer, limit)
    counting.has_free_slot(timetable, meeting, meeting.specialist, limit)
  }

  for slot in timetable.first_slot..limit {
    if timetable.can_book(meeting, slot) { return slot }
  }

  for slot in timetable.first_slot..limit {
    invariant identical(timetable, old timetable)
    invariant if timetable.is_unrestricted() and timetable.ideal_length() <= limit {
      every earlier in timetable.first_slot..slot { not timetable.is_free(meeting.buyer, earlier) }
    }

    if not timetable.is_open(meeting, slot) { continue }
    if timetable.is_free(meeting.buyer, slot) {
      if move_aside(edit timetable, meeting.specialist, slot, limit) { return slot }
    } else if timetable.is_free(meeting.specialist, slot) {
      if move_aside(edit timetable, meeting.buyer, slot, limit) { return slot }
    }
  }

  none
}

// Frees a person's slot, trying each of their spare slots in turn.
fn move_aside(edit timetable: Timetable, person: Person, slot: Slot, limit: Size) -> Bool {
  proved require person < timetable.diaries.size
    and timetable.first_slot <= slot < limit <= timetable.day.slot_count
    and timetable.is_within(limit)
  claim timetable.rearranges(old timetable) and timetable.is_within(limit)
  claim if result {
    timetable.has_made_room(old timetable, person, slot)
  } else {
    identical(timetable, old timetable)
  }

  claim if timetable.is_unrestricted() and not result {
    every spare in timetable.first_slot..limit { not timetable.is_free(person, spare) }
  }

  for spare in timetable.first_slot..limit {
    is_spare = timetable.is_free(person, spare) and timetable.day.is_available(person, spare)
    if is_spare and timetable.vacate(person, slot, spare) { return true }
  }

  false
}

// Prefers a slot where just one meeting is in the way, so that the pending ones don't multiply. But
// now and then it picks any, since some timetables can't be reached otherwise.
fn slot_to_take(timetable: Timetable, meeting: Meeting, limit: Size, edit rng: Rng) -> Slot? {
  proved require timetable.day.meetings.has(meeting) and limit <= timetable.day.slot_count
  claim if result is some(slot) { slot < limit and timetable.is_open(meeting, slot) }

  var allowed = List<Slot>()
  for slot in timetable.first_slot..limit {
    invariant every each in allowed { each < limit and timetable.is_open(meeting, each) }

    if timetable.is_open(meeting, slot) { allowed.push(slot) }
  }

  half_free = allowed.filter(
    slot => timetable.is_free(meeting.buyer, slot) or timetable.is_free(meeting.specialist, slot)
  )
  if half_free.is_empty() or rng.below(5) == 0 {
    rng.choice(allowed)
  } else {
    rng.choice(half_free)
  }
}
