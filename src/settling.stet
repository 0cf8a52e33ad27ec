// Chooses among timetables that finish as early, with as little waiting. Moved appointments go as
// near their old times as they can, and then new meetings go as early.
import random
import ./aims { Score }
import ./day { Person }
import ./gaps
import ./old_times { OldTimes }
import ./shifts/shifting
import ./swapping
import ./timetable { Timetable }

// How long to stir. A step is one slot of a diary that's read, and `max_steps` take under half a
// second, so a large day gets fewer rounds or none.
const max_rounds = 20
const max_steps = 20_000_000

// A shift can't reorder a buyer's meetings, or have another buyer make way. So it also stirs the
// day, shifts again, and keeps the best that it sees.
pub fn settle(edit timetable: Timetable, old_times: OldTimes) {
  proved require timetable.is_complete() and old_times.are_for(timetable.day)
  claim timetable.rearranges(old timetable) and timetable.length() <= (old timetable).length()
  claim gaps.waiting_of_all(timetable) <= gaps.waiting_of_all(old timetable)
  claim shifting.is_settled(timetable, old_times)

  shifting.shift_all(edit timetable, old_times)
  movable = timetable.movable()
  if movable.is_empty() { return }

  tries = swapping.tries_per_meeting(:stir(old_times)) * movable.size
  diaries_per_round = tries + timetable.diaries.size
  rounds = min(max_rounds, max_steps / diaries_per_round / timetable.day.slot_count)
  if rounds == 0 { return }

  // The seed is fixed, so that the same files always give the same cards.
  var rng = random.new(1), best = score(timetable, old_times)
  for _ in 0..rounds {
    invariant timetable.rearranges(old timetable) and timetable.length() <= (old timetable).length()
    invariant gaps.waiting_of_all(timetable) <= gaps.waiting_of_all(old timetable)
    invariant shifting.is_settled(timetable, old_times)

    var stirred = copy timetable
    swapping.swap_at_random(edit stirred, :stir(old_times), edit rng)
    shifting.shift_all(edit stirred, old_times)
    found = score(stirred, old_times)
    if found.beats(best, up_to: :better_times) {
      timetable = stirred
      best = found
    }
  }
}

// By now every meeting is booked, and no standing appointment can move.
fn score(timetable: Timetable, old_times: OldTimes) -> Score {
  proved require old_times.are_for(timetable.day)

  penalties =
    List.filled_by(timetable.day.buyer_count, buyer => penalty_of(timetable, buyer, old_times))
  waiting = gaps.total_waiting(timetable)
  Score { unbooked: 0, moved: 0, length: timetable.length(), waiting, penalty: penalties.sum() }
}

fn penalty_of(timetable: Timetable, buyer: Person, old_times: OldTimes) -> Int {
  proved require buyer < timetable.day.buyer_count and old_times.are_for(timetable.day)

  timetable.booked_slots(buyer)
    .sum(slot => old_times.penalty(timetable.meeting_at(buyer, slot), slot))
}
