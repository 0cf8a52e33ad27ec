import ./day { Day }
import ./samples {
  count_moves, day_of, day_without_slack, earliest_around, earliest_first, expect_same_past,
  expect_valid, random_day, random_standing,
}

test "three slots become two" {
  start = earliest_first(day_of(3, 2, 5, [(0, 3), (1, 4), (2, 3), (2, 4)]))
  expect start.length() == 3 and (try tighten(start)).length() == 2
}

test "a buyer who leaves early gets the slot that the old rule gave away" {
  start = earliest_first(day_of(2, 1, 2, [(0, 2), (1, 2)], absences: [(1, 1)]))
  expect start.unbooked().size == 1
  expect (try tighten(start)).diaries[2] == [1, 0]
}

test "with no absences, a day needs just the busiest person's slots" (seed: u64) {
  (buyers, specialists, meets) = each((0, 0, 0.0), (9, 9, 1.0), (12, 10, 0.7), (4, 15, 0.5))
  busiest = random_day(seed, buyers, specialists, 0, meets, away: 0.0).heaviest_load()
  day = random_day(seed, buyers, specialists, busiest + each(0, 9), meets, away: 0.0)
  tight = try tighten(earliest_first(day))
  expect_valid(tight, day)
  expect tight.length() == busiest
}

// Tries every slot for every meeting. `slots` has those of the meetings that are placed so far.
fn can_fit(standing: Timetable, limit: Int, slots: [Int]) -> Bool {
  day = standing.day
  next = day.meetings.get(slots.size) else return true
  for slot in 0..limit {
    own = standing.diaries[next.buyer].find(next.specialist)
    if own != slot and (own is not none or slot < standing.first_slot) { continue }
    var is_open = day.availability[next.buyer][slot] and day.availability[next.specialist][slot]
    for at, taken in slots {
      placed = day.meetings[at]
      if taken == slot and (placed.buyer == next.buyer or placed.specialist == next.specialist) {
        is_open = false
      }
    }

    if is_open and can_fit(standing, limit, slots + [slot]) { return true }
  }

  false
}

fn shortest_possible(standing: Timetable) -> Size? {
  for limit in 0..=standing.day.slot_count {
    if can_fit(standing, limit, []) { return limit }
  }

  none
}

test "with absences, small days are as short as an exhaustive search makes them" {
  set_time_limit(120s)
  for seed in 0..2_000 {
    day = random_day(u64(seed), 4, 4, 5, meets: 0.6, away: 0.2)
    tight = tighten(earliest_first(day))
    if tight is some(found) { expect_valid(found, day) }
    expect tight?.length() == shortest_possible(Timetable.empty(day))
  }
}

test "around standing appointments, small days are as short as an exhaustive search makes them" {
  set_time_limit(120s)
  for seed in 0..1_000 {
    day = random_day(u64(seed), 4, 4, 5, meets: 0.6, away: if seed % 2 == 0 { 0.0 } else { 0.1 })
    standing = random_standing(u64(seed), day, 0.4)
    tight = tighten(earliest_around(standing))
    if tight is some(found) {
      expect_valid(found, day)
      expect count_moves(standing, found) == 0
    }

    expect tight?.length() == shortest_possible(standing)
  }
}

test "once slots have begun, small days are as short as an exhaustive search makes them" {
  set_time_limit(120s)
  var fitted = 0
  for seed in 0..600 {
    day = random_day(u64(seed), 4, 4, 6, meets: 0.6, away: if seed % 2 == 0 { 0.0 } else { 0.1 })
    standing = random_standing(u64(seed), day, 0.6).starting_at(1 + seed % 3)
    tight = tighten(earliest_around(standing))
    if tight is some(found) {
      fitted += 1
      expect_valid(found, day)
      expect_same_past(standing, found)
      expect count_moves(standing, found) == 0
    }

    expect tight?.length() == shortest_possible(standing)
  }

  expect 300 < fitted < 600
}

// Builds a day around a timetable that keeps the specialists 90% busy. Each buyer stays for just
// eight slots.
fn crowded_day(seed: u64) -> Day {
  (buyers, specialists, slots, stay) = (60, 10, 24, 8)
  var rng = random.new(seed), pairs = List<(Int, Int)>(), absences = List<(Int, Int)>()
  arrivals = List.filled_by(buyers, _ => rng.between(-4, slots - 4).clamp(0, slots - stay))
  for slot in 0..slots {
    var idle = List<Int>()
    for buyer, arrival in arrivals {
      if arrival <= slot < arrival + stay { idle.push(buyer) } else { absences.push((buyer, slot)) }
    }

    rng.shuffle(edit idle)
    for specialist in buyers..buyers + specialists {
      at = idle.find_where(buyer => not pairs.has((buyer, specialist))) else continue
      if rng.chance(0.9) { pairs.push((idle.remove(at), specialist)) }
    }
  }

  day_of(buyers, specialists, slots, pairs.sorted(), absences)
}

test "a crowded day of short visits is fitted, where the old rule fails" {
  day = crowded_day(u64(each(0..100)))
  start = earliest_first(day)
  expect not start.unbooked().is_empty()
  expect_valid(try tighten(start), day)
}

test "a busy specialist's break doesn't start a long, hopeless search" {
  day = day_of(600, 1, 700, List.filled_by(600, buyer => (Int(buyer), 600)), absences: [(600, 5)])
  expect (try tighten(earliest_first(day))).length() == 601
}

test "a day is fitted though nobody has a slot to spare" {
  day = day_without_slack(u64(each(0..40)))
  expect_valid(try tighten(earliest_first(day)), day)
}

test "the hardest of those is still fitted at the start of a day of one-minute slots" {
  set_time_limit(120s)
  short = day_without_slack(28)
  availability = short.availability.map(row => row + List.filled(1440 - row.size, false))
  day = try Day.of(short.buyer_count, 1440, availability, short.meetings)
  expect_valid(try tighten(earliest_first(day)), day)
}

test "following a chain finds it blocked just when it can't be swapped" (seed: u64) {
  day = random_day(seed, 5, 5, 6, meets: 0.7, away: 0.15)
  timetable = earliest_around(random_standing(seed, day, 0.2))
  var budget = Budget { bumps: 0, steps: 0 }
  for person, slots in Visits.of(timetable, 6).slots {
    for slot in slots.filter(slot => not timetable.is_fixed(person, slot)) {
      for spare in slots.filter(spare => timetable.is_free(person, spare)) {
        expect is_blocked(timetable, person, slot, spare, edit budget)
          != timetable.can_swap(timetable.chain(person, slot, spare), slot, spare)
      }
    }
  }
}
