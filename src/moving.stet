// Fits a day that has no room around its standing appointments, by moving as few as it can.
//
// Each try gives one meeting another slot, and those that it bumps look for new ones in turn. The
// try is undone if it leaves the day worse. Nothing is proved about these steps, so the answer is
// checked as it's booked into a Timetable.
import random { Rng }
import ./aims { Aim, Score }
import ./day { Day, Slot }
import ./fitting
import ./gaps
import ./old_times { OldTimes }
import ./timetable { Timetable }

// The search takes the aims in turn, and wanders freely among timetables that only differ in later
// ones. A step is a slot that's considered for a meeting. A hundred million take about a second.
table max_steps(aim: Aim) -> Int {
  :all_booked or :few_moves or :early_finish or :less_waiting => 100_000_000
  :better_times => 20_000_000
}

// On a small day, this ends the search for each aim sooner.
const tries_per_meeting = 1_000

// A meeting is displaced if it's put anywhere but in a slot where it stood. A try may displace as
// many as are moved already, since it might bring those all back, and this many more.
const extra_displaced = 12

// In choosing a slot, bumping an appointment from where it stood is worse than bumping both
// people's other meetings, since those can go anywhere without adding a move.
const bump_cost = 1
const move_cost = 2 * bump_cost + 1

// A meeting's position in the day's list.
type Number = Size

type Search {
  day: Frozen<Day>,
  first_slot: Slot,    // No try puts a meeting before this, so none that has begun is bumped.
  homes: List<Slot?>,  // Where each meeting stood, if it did.
  slots: List<Slot?>,  // Where it is now.
  old_times: OldTimes,
  diaries: List<List<Number?>>,
  booked_in: List<Int>,  // How many meetings each slot has.
  unbooked: Int,
  moved: Int,
  waiting: Int = 0,
  penalty: Int = 0,
  steps: Int = 0,
  rng: Rng,
}

// `before` has the standing appointments, and `fresh` is the old rule's timetable without them. In
// the result, those that didn't have to move still stand, as do all that have begun.
pub fn make_fit(before: Timetable, fresh: Timetable, old_times: OldTimes) -> Timetable? {
  proved require identical(before.day, fresh.day) and before.first_slot == fresh.first_slot
  claim if result is some(fitted) { fitted.has_past_of(before) and fitted.is_complete() }
  claim if result is none {
    fitting.tighten(fresh) is none and not fitting.is_sure_to_fit(fresh)
  }

  var search = Search.of(before, start: before, old_times: old_times)
  search.pursue(:all_booked)
  if search.unbooked > 0 {
    search = Search.of(before, start: try start_over(before, fresh), old_times: old_times)
  }

  for aim in Aim.all.filter(each => each != :all_booked) { search.pursue(aim) }
  search.timetable(before)
}

// Fits the day with no regard for the appointments that could move. Those that have begun need no
// slot, so the day may fit around them though it doesn't with no plan.
fn start_over(before: Timetable, fresh: Timetable) -> Timetable? {
  past = before.past()
  if past.length() > 0 and fitting.tighten(past) is some(fitted) { return fitted }
  fitting.tighten(fresh)
}

// Each meeting is where `start` has it, unless it has begun.
fn Search.of(before: Timetable, start: Timetable, old_times: OldTimes) -> Search {
  day = before.day
  homes: List<Slot?> = day.meetings.map(each => before.standing[each.buyer].find(each.specialist))

  // The seed is fixed, so that the same files always give the same cards.
  var search = Search {
    day,
    first_slot: before.first_slot,
    homes,
    slots: List.filled(homes.size, none),
    old_times,
    diaries: List.filled(day.person_count(), List<Number?>.filled(day.slot_count, none)),
    booked_in: List.filled(day.slot_count, 0),
    unbooked: homes.size,
    moved: homes.count(home => home is not none),
    rng: random.new(1),
  }

  for number, meeting in day.meetings {
    source = if before.has_begun(meeting) { before } else { start }
    if source.diaries[meeting.buyer].find(meeting.specialist) is some(slot) {
      search.book(number, slot)
    }
  }

  search
}

fn Search.score(self) -> Score {
  Score {
    unbooked: @unbooked,
    moved: @moved,
    length: @length(),
    waiting: @waiting,
    penalty: @penalty,
  }
}

fn Search.length(self) -> Size {
  @booked_in.find_last_where(count => count > 0).map(last => last + 1) else 0
}

fn Search.is_home(self, number: Number) -> Bool {
  @homes[number] is not none and @slots[number] == @homes[number]
}

fn Search.book(edit self, number: Number, slot: Slot) {
  @slots[number] = slot
  @write(number, slot, number)
  @booked_in[slot] += 1
  @unbooked -= 1
  @penalty += @old_times.penalty(@day.meetings[number], slot)
  if @homes[number] == slot { @moved -= 1 }
}

fn Search.unbook(edit self, number: Number) {
  slot = @slots[number].take() else return
  @write(number, slot, none)
  @booked_in[slot] -= 1
  @unbooked += 1
  @penalty -= @old_times.penalty(@day.meetings[number], slot)
  if @homes[number] == slot { @moved += 1 }
}

fn Search.write(edit self, number: Number, slot: Slot, entry: Number?) {
  meeting = @day.meetings[number]
  @waiting -= gaps.idle_slots(@diaries[meeting.buyer], @day.availability[meeting.buyer])
  @diaries[meeting.buyer][slot] = entry
  @diaries[meeting.specialist][slot] = entry
  @waiting += gaps.idle_slots(@diaries[meeting.buyer], @day.availability[meeting.buyer])
}

fn Search.pursue(edit self, aim: Aim) {
  @steps = 0
  for _ in 0..tries_per_meeting {
    for number in 0..@slots.size {
      if @steps > max_steps(aim) { return }
      if @is_worth_trying(number, aim) { @try_to_move(number, aim) }
    }
  }
}

fn Search.is_worth_trying(self, number: Number, aim: Aim) -> Bool {
  match aim {
    :all_booked => @slots[number] is none
    :few_moves => @homes[number] is not none and not @is_home(number)
    :early_finish | :less_waiting | :better_times => not @is_home(number)
  }
}

fn Search.try_to_move(edit self, first: Number, aim: Aim) {
  before = @score()
  max_displaced = @moved + extra_displaced
  limit = if aim is :all_booked | :few_moves { @day.slot_count } else { @length() }

  // Each meeting that the try has taken out, in order, with the slot that it had.
  var taken: List<Number> = [first], had = Map.of_pairs([(first, @slots[first])])
  @unbook(first)
  var next = 0, displaced = 0
  while next < taken.size and displaced < max_displaced {
    number = taken[next]
    next += 1
    slot = @choose_slot(number, limit, had) else break
    for in_the_way in @in_the_way(number, slot) {
      bumped = in_the_way else continue
      taken.push(bumped)
      had[bumped] = slot
      @unbook(bumped)
    }

    @book(number, slot)
    if not @is_home(number) { displaced += 1 }
  }

  if not before.beats(@score(), up_to: aim) { return }
  for number in taken { @unbook(number) }
  for number, slot in had {
    if slot is some(earlier) { @book(number, earlier) }
  }
}

// The buyer's and the specialist's meetings in a slot.
fn Search.in_the_way(self, number: Number, slot: Slot) -> [Number?; 2] {
  meeting = @day.meetings[number]
  [@diaries[meeting.buyer][slot], @diaries[meeting.specialist][slot]]
}

// Prefers a slot that disturbs least. But now and then it picks any, since some timetables can't be
// reached otherwise. No meeting goes back to the slot that it had, or is bumped twice.
fn Search.choose_slot(edit self, number: Number, limit: Size, had: Map<Number, Slot?>) -> Slot? {
  @steps += @day.slot_count
  picks_any = @rng.below(4) == 0
  own = had[number]
  var best = List<Slot>(), least = Int.max_value()
  for slot in @first_slot..limit {
    if own == slot or not @day.allows(@day.meetings[number], slot) { continue }
    cost = if picks_any { 0 } else { @disturbance(number, slot) }
    if cost > least { continue }
    if @in_the_way(number, slot).any(other => other is some(placed) and had.has(placed)) {
      continue
    }

    if cost < least { best.clear() }
    least = cost
    best.push(slot)
  }

  @rng.choice(best)
}

// Each meeting that's bumped adds to the cost. An appointment that goes back to where it stood
// undoes a move, and so earns back what that cost.
fn Search.disturbance(self, number: Number, slot: Slot) -> Int {
  var cost = if @homes[number] == slot { -move_cost } else { 0 }
  for other in @in_the_way(number, slot) {
    if other is some(bumped) {
      cost += if @homes[bumped] == slot { move_cost } else { bump_cost }
    }
  }

  cost
}

fn Search.timetable(self, before: Timetable) -> Timetable {
  claim result.has_past_of(before) and result.is_complete()

  day = before.day
  var timetable = before.past()
  for number, meeting in day.meetings {
    invariant timetable.has_past_of(before)
    invariant every done in 0..number { not @is_home(done) or timetable.has(day.meetings[done]) }

    if @is_home(number) and not before.has_begun(meeting) { @copy_to(edit timetable, number) }
  }

  timetable.fix_bookings()
  for number in 0..day.meetings.size {
    invariant timetable.has_past_of(before)
    invariant every at, meeting in day.meetings {
      (at >= number and not @is_home(at)) or timetable.has(meeting)
    }

    if not @is_home(number) { @copy_to(edit timetable, number) }
  }

  timetable
}

fn Search.copy_to(self, edit timetable: Timetable, number: Number) {
  meeting = timetable.day.meetings[number]
  slot = @slots[number] else panic("no try leaves more meetings unbooked")
  if timetable.has(meeting) or not timetable.can_book(meeting, slot) {
    panic("no try makes a clash")
  }

  timetable.book(meeting, slot)
}
