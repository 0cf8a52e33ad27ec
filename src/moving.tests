import ./samples {
  count_moves, day_of, day_without_slack, earliest_around, earliest_first, expect_same_past,
  expect_valid, random_day, random_standing, standing_at,
}
import ./scheduling

fn measure(standing: Timetable, after: Timetable) -> (Int, Int, Int) {
  (count_moves(standing, after), after.length(), gaps.total_waiting(after))
}

// Tries every slot for every meeting that `partial` lacks, and keeps the best measures in `best`.
fn try_everything(
  standing: Timetable,
  edit partial: Timetable,
  next: Int,
  moves: Int,
  edit best: (Int, Int, Int)?,
) {
  if best is some((fewest, _, _)) and moves > fewest { return }
  meeting = standing.day.meetings.get(next) else {
    found = measure(standing, partial)
    best = min(best else found, found)
    return
  }

  if partial.has(meeting) {
    return try_everything(standing, edit partial, next + 1, moves, edit best)
  }

  home = standing.diaries[meeting.buyer].find(meeting.specialist)
  for slot in 0..standing.day.slot_count {
    if not partial.can_book(meeting, slot) { continue }
    partial.book(meeting, slot)
    is_moved = home is not none and home != slot
    try_everything(
      standing,
      edit partial,
      next + 1,
      moves + if is_moved { 1 } else { 0 },
      edit best,
    )
    _ = partial.cancel(meeting.buyer, slot)
  }
}

fn best_possible(standing: Timetable) -> (Int, Int, Int)? {
  begun = standing.day.meetings.filter_map(meeting => {
    slot = try standing.diaries[meeting.buyer][..standing.first_slot].find(meeting.specialist)
    (Int(meeting.buyer), Int(meeting.specialist), Int(slot))
  })

  var partial = standing_at(standing.day, begun).starting_at(standing.first_slot)
  var best: (Int, Int, Int)? = none
  try_everything(standing, edit partial, 0, 0, edit best)
  best
}

fn rebooked(standing: Timetable) -> Timetable? {
  fresh = earliest_around(Timetable.empty(standing.day).starting_at(standing.first_slot))
  make_fit(earliest_around(standing), fresh, OldTimes {})
}

test "small days move as few, and then finish as early, as an exhaustive search makes them" {
  set_time_limit(120s)
  batch = each(0..4)
  var days_with_moves = 0
  for seed in 100 * batch..100 * (batch + 1) {
    day = random_day(u64(seed), 4, 4, 5, meets: 0.7, away: 0.2)
    standing = random_standing(u64(seed), day, 1.0)
    (fewest, earliest, _) = best_possible(standing) else continue
    if fewest == 0 { continue }
    days_with_moves += 1
    found = try rebooked(standing)
    expect_valid(found, day)
    expect (count_moves(standing, found), found.length()) == (fewest, earliest)
    expect found.movable().size == standing.movable().size + fewest
  }

  expect days_with_moves >= 10
}

test "once slots have begun, they're left alone, and the rest still matches an exhaustive search" {
  set_time_limit(120s)
  first_slot = each(1, 2)
  var days_with_moves = 0
  for seed in 100 * first_slot..100 * (first_slot + 1) {
    day = random_day(u64(seed), 4, 4, 4 + first_slot, meets: 0.7, away: 0.1)
    standing = random_standing(u64(seed), day, 1.0).starting_at(first_slot)
    (fewest, earliest, _) = best_possible(standing) else continue
    if fewest == 0 { continue }
    days_with_moves += 1
    found = try rebooked(standing)
    expect_valid(found, day)
    expect_same_past(standing, found)
    expect (count_moves(standing, found), found.length()) == (fewest, earliest)
  }

  expect days_with_moves >= 10
}

test "an appointment doesn't make way by going back to a slot that has begun" {
  standing = standing_at(day_of(2, 1, 2, [(0, 2), (1, 2)], absences: [(1, 0)]), [(0, 2, 1)])
  expect rebooked(standing) is not none
  expect rebooked(standing.starting_at(1)) is none
}

test "starting over, a meeting that has begun needs no other slot" {
  before = standing_at(day_of(2, 1, 2, [(0, 2), (1, 2)]), [(0, 2, 0)]).starting_at(1)
  fresh = Timetable.empty(before.day).starting_at(1)
  expect fitting.tighten(fresh) is none
  expect (try start_over(before, fresh)).diaries[2] == [0, 1]
}

test "starting from a fresh timetable, a meeting that has begun is put back" {
  before = standing_at(day_of(2, 1, 3, [(0, 2), (1, 2)]), [(0, 2, 0)]).starting_at(1)
  fresh = earliest_around(Timetable.empty(before.day).starting_at(1))
  expect Search.of(before, start: fresh, old_times: OldTimes {}).timetable(before).diaries[2]
    == [0, none, 1]
}

test "a day that no timetable fits is refused" {
  day = day_of(3, 2, 2, [(0, 3), (1, 4), (2, 3), (2, 4)], absences: [(0, 1), (1, 1)])
  expect rebooked(standing_at(day, [(0, 3, 0)])) is none
}

test "of two appointments that could make way, the one that leaves less waiting moves" {
  // Buyer 2 can have either of the first two slots. The others each have a second meeting.
  day = day_of(3, 3, 4, [(0, 3), (1, 3), (2, 3), (0, 4), (1, 5)], absences: [
    (2, 2),
    (2, 3),
    (3, 2),
  ])
  (waits, other) = each((0, 1), (1, 0))
  standing =
    standing_at(day, [(waits, 3, 0), (other, 3, 1), (waits, 4 + waits, 2), (other, 4 + other, 0)])
  expect (try rebooked(standing)).diaries[3] == [2, other, none, waits]
}

// One specialist has a buyer standing in every slot but the first and the last. Each could move
// just one slot away from the middle, where a new buyer needs one of two slots.
fn two_queues(early: Size, late: Size) -> Timetable {
  buyers = early + late + 1
  var absences = List<(Int, Int)>()
  for buyer in 0..buyers {
    first = if buyer < early { buyer } else if buyer < early + late { buyer + 1 } else { early }
    for slot in 0..buyers + 1 {
      if not (first <= slot <= first + 1) { absences.push((buyer, slot)) }
    }
  }

  day = day_of(
    buyers,
    1,
    buyers + 1,
    List.filled_by(buyers, buyer => (Int(buyer), Int(buyers))),
    absences,
  )
  standing_at(day, List.filled_by(buyers - 1, buyer => (Int(buyer), Int(buyers), buyer + 1)))
}

test "the shorter of two long queues moves" {
  standing = two_queues(each(20, 30), 25)
  expect count_moves(standing, try rebooked(standing)) == min(standing.day.buyer_count - 26, 25)
}

test "starting from a fresh timetable, the search brings back what can stand" {
  set_time_limit(120s)
  day = random_day(u64(each(0..3)), 30, 8, 30, meets: 0.45, away: 0.0)
  var standing = try scheduling.improve(earliest_first(day), OldTimes {})
  standing.fix_bookings()
  var search = Search.of(standing, start: earliest_first(day), old_times: OldTimes {})
  expect search.moved > 50
  search.pursue(:few_moves)
  expect search.timetable(standing).diaries == standing.diaries
}

test "a day with no slot to spare fits whatever stands, though the search alone can't fit it" {
  set_time_limit(120s)
  seed = u64(each(0, 1))
  day = day_without_slack(seed)
  standing = random_standing(seed, day, 1.0)
  var search = Search.of(standing, start: earliest_around(standing), old_times: OldTimes {})
  search.pursue(:all_booked)
  expect search.unbooked > 0
  expect_valid(try rebooked(standing), day)
}
