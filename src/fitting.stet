// Fits every meeting into as few slots as it can.
//
// If everyone is there all day, a chain can always make room, as in König's edge coloring theorem.
// With absences or standing appointments the problem is NP-hard, so when no chain helps, a meeting
// bumps others out of a slot and they look for new ones.
import random { Rng }
import ./counting
import ./day { Meeting, Person, Slot }
import ./obstacle { Obstacle }
import ./timetable { Timetable }

// How long to search before giving up on a number of slots. It tries harder to fit the day at all,
// since otherwise nobody gets a card.
table Goal    | bumps_per_meeting: Int {
  any_fit     | 50_000
  shorter_day | 500
}

// A bump costs far more in some days than in others, so a search's steps are limited too. A step is
// a look at one entry of a diary, and `max_steps` take a few seconds. A small day gets fewer, since
// --may-move can search three times before it refuses.
const steps_per_person = 30_000_000
const max_steps = 4_000_000_000

// A bump, and each link of a chain that's followed, take about as long as this many steps.
const steps_per_bump = 80
const steps_per_link = 8

type Budget { bumps: Int, steps: Size }

fn Budget.charge(edit self, steps: Size) { @steps -= min(steps, @steps) }

// Returns false if the search has to give up.
fn Budget.pay_for_bump(edit self) -> Bool {
  claim never panics
  claim if result { 0 <= @bumps < old @bumps }

  if @bumps <= 0 or @steps == 0 { return false }
  @bumps -= 1
  @charge(steps_per_bump)
  true
}

// For each person, the slots before `limit` that haven't begun and that they're there for. With
// these, a short visit costs no more to search in a day of many slots.
type Visits { limit: Size, slots: List<List<Slot>> }

spec fn Visits.are_of(self, timetable: Timetable) -> Bool {
  @limit <= timetable.day.slot_count
    and @slots.size == timetable.day.person_count()
    and every person, slots in @slots {
      (every slot in slots { timetable.first_slot <= slot < @limit })
        and every slot in timetable.first_slot..@limit {
          slots.has(slot) == timetable.day.is_available(person, slot)
        }
    }
}

fn Visits.of(timetable: Timetable, limit: Size) -> Visits {
  proved require limit <= timetable.day.slot_count
  claim result.limit == limit and result.are_of(timetable)

  all: List<Slot> = List.filled_by(limit, slot => slot)
  slots = timetable.day.availability.map(
    row => all.filter(slot => slot >= timetable.first_slot and row[slot])
  )
  Visits { limit, slots }
}

// Every meeting is booked already, or chains can always make room and there are enough slots.
pub spec fn is_sure_to_fit(start: Timetable) -> Bool {
  start.is_complete() or (start.is_unrestricted() and start.ideal_length() <= start.day.slot_count)
}

// Returns none if it finds no way to book every meeting.
pub fn tighten(start: Timetable) -> Timetable? {
  claim if result is some(tight) { tight.follows(start) and tight.is_complete() }
  claim if start.is_complete() { result is some(tight) and tight.length() <= start.length() }
  claim if start.is_unrestricted() and start.ideal_length() <= start.day.slot_count {
    result is some(tight) and tight.length() <= start.ideal_length()
  }

  // It only moves meetings in order to fit more of them, or to finish earlier.
  claim if start.is_complete() and result is some(tight) and tight.length() == start.length() {
    tight.diaries == start.diaries
  }

  rest = start.rest_of_day()
  prove if start.is_complete() { Obstacle.find(rest, rest.slot_count) is none } by {
    obstacle.never_refuses_what_fits(start, rest, rest.slot_count)
  }

  if Obstacle.find(rest, rest.slot_count) is not none { return none }

  var best = try fit_within(start, start.day.slot_count, :any_fit)
  fewest = max(start.day.heaviest_load(), start.standing_length)
  while best.length() > fewest {
    decreases best.length()

    limit = best.length() - 1
    if Obstacle.find(rest, limit - start.first_slot) is not none { break }
    best = fit_within(best, limit, :shorter_day) else break
  }

  best
}

// Books every meeting in the first `limit` slots, or returns none.
fn fit_within(start: Timetable, limit: Size, goal: Goal) -> Timetable? {
  require limit <= start.day.slot_count
  proved require start.stands_within(limit)
  claim if result is some(fitted) {
    fitted.follows(start) and fitted.is_complete() and fitted.is_within(limit)
  }

  claim if start.is_complete() and start.is_within(limit) {
    result is some(fitted) and fitted.diaries == start.diaries
  }

  claim if start.is_unrestricted() and start.ideal_length() <= limit { result is not none }

  var timetable = copy start
  timetable.cancel_from(limit)

  // The seed is fixed, so that the same requests always give the same cards.
  var pending = timetable.unbooked(), rng = random.new(1)
  var budget = Budget {
    bumps: goal.bumps_per_meeting.saturating_mul(start.movable().size),
    steps: min(start.day.person_count(), max_steps / steps_per_person) * steps_per_person,
  }

  visits = Visits.of(start, limit)
  while pending.pop() is some(meeting) {
    decreases (budget.bumps, pending.size)
    invariant timetable.follows(start) and timetable.is_within(limit)
    invariant pending.all_distinct(each => each)
    invariant every each in pending { timetable.day.meetings.has(each) }
    invariant every each in timetable.day.meetings { pending.has(each) != timetable.has(each) }
    invariant if start.is_complete() and start.is_within(limit) {
      timetable.diaries == start.diaries
    }

    if make_room(edit timetable, meeting, visits, edit budget) is some(slot) {
      timetable.book(meeting, slot)
      continue
    }

    if not budget.pay_for_bump() { return none }
    slot = try slot_to_take(timetable, meeting, visits, edit rng)
    if timetable.cancel(meeting.buyer, slot) is some(bumped) { pending.push(bumped) }
    if timetable.cancel(meeting.specialist, slot) is some(bumped) { pending.push(bumped) }
    timetable.book(meeting, slot)
  }

  timetable
}

// Finds a slot that both people have free, by swapping a chain if need be.
fn make_room(
  edit timetable: Timetable,
  meeting: Meeting,
  visits: Visits,
  edit budget: Budget,
) -> Slot? {
  spec limit = visits.limit
  proved require timetable.day.meetings.has(meeting) and not timetable.has(meeting)
  proved require visits.are_of(timetable) and timetable.is_within(limit)
  claim timetable.rearranges(old timetable) and timetable.is_within(limit)
  claim if result is some(slot) { slot < limit and timetable.can_book(meeting, slot) }
  claim if timetable.is_unrestricted() and timetable.ideal_length() <= limit { result is not none }

  prove if timetable.ideal_length() <= limit {
    (any slot in timetable.first_slot..limit { timetable.is_free(meeting.buyer, slot) })
      and (any slot in timetable.first_slot..limit { timetable.is_free(meeting.specialist, slot) })
  } by {
    counting.has_free_slot(timetable, meeting, meeting.buyer, limit)
    counting.has_free_slot(timetable, meeting, meeting.specialist, limit)
  }

  // These are looked through twice here, and once more if it comes to a bump.
  slots = visits.slots[meeting.buyer]
  budget.charge(3 * slots.size)
  for slot in slots {
    if timetable.can_book(meeting, slot) { return slot }
  }

  for at, slot in slots {
    invariant identical(timetable, old timetable)
    invariant if timetable.is_unrestricted() and timetable.ideal_length() <= limit {
      every earlier in slots[..at] { not timetable.is_free(meeting.buyer, earlier) }
    }

    if not timetable.is_open(meeting, slot) { continue }
    if timetable.is_free(meeting.buyer, slot) {
      if move_aside(edit timetable, meeting.specialist, slot, visits, edit budget) { return slot }
    } else if timetable.is_free(meeting.specialist, slot) {
      if move_aside(edit timetable, meeting.buyer, slot, visits, edit budget) { return slot }
    }
  }

  none
}

// Frees a person's slot, trying each of their spare slots in turn.
fn move_aside(
  edit timetable: Timetable,
  person: Person,
  slot: Slot,
  visits: Visits,
  edit budget: Budget,
) -> Bool {
  proved require person < timetable.diaries.size and timetable.first_slot <= slot < visits.limit
  proved require visits.are_of(timetable) and timetable.is_within(visits.limit)
  claim timetable.rearranges(old timetable) and timetable.is_within(visits.limit)
  claim if result {
    timetable.has_made_room(old timetable, person, slot)
  } else {
    identical(timetable, old timetable)
  }

  claim if timetable.is_unrestricted() and not result {
    every spare in timetable.first_slot..visits.limit { not timetable.is_free(person, spare) }
  }

  budget.charge(visits.slots[person].size)
  for spare in visits.slots[person] {
    if not timetable.is_free(person, spare)
        or is_blocked(timetable, person, slot, spare, edit budget) {
      continue
    }

    if timetable.vacate(person, slot, spare) { return true }
  }

  false
}

// Follows a chain until someone can't take its other slot. Most chains are blocked within a link or
// two, so this is far quicker than having `vacate` list them.
inline fn is_blocked(
  timetable: Timetable,
  start: Person,
  slot: Slot,
  spare: Slot,
  edit budget: Budget,
) -> Bool {
  proved require start < timetable.diaries.size
  proved require timetable.first_slot <= min(slot, spare)
    and max(slot, spare) < timetable.day.slot_count
  claim not (result and timetable.is_unrestricted())

  var person = start, from = slot, to = spare
  for _ in 0..timetable.diaries.size {
    budget.charge(steps_per_link)
    person = timetable.diaries[person][from] else break
    if not timetable.day.is_available(person, to) or timetable.is_fixed(person, to) { return true }
    swap(edit from, edit to)
  }

  false
}

// Prefers a slot where just one meeting is in the way, so that the pending ones don't multiply. But
// now and then it picks any, since some timetables can't be reached otherwise.
fn slot_to_take(timetable: Timetable, meeting: Meeting, visits: Visits, edit rng: Rng) -> Slot? {
  proved require timetable.day.meetings.has(meeting) and visits.are_of(timetable)
  claim if result is some(slot) { slot < visits.limit and timetable.is_open(meeting, slot) }

  allowed = visits.slots[meeting.buyer].filter(slot => timetable.is_open(meeting, slot))
  half_free = allowed.filter(
    slot => timetable.is_free(meeting.buyer, slot) or timetable.is_free(meeting.specialist, slot)
  )
  if half_free.is_empty() or rng.below(5) == 0 {
    rng.choice(allowed)
  } else {
    rng.choice(half_free)
  }
}
