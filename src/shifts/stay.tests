import ../gaps
import ../samples { earliest_around, random_day, random_standing }

test "a shift saves just the waiting that it's said to" (seed: u64) {
  day = random_day(seed, 3, 5, 12, meets: 0.7, away: 0.2)
  before = earliest_around(random_standing(seed, day, 0.4))
  movable = before.booked_slots(0).filter(slot => before.is_movable(0, slot))
  for count in 0..=movable.size {
    for offset in -12..12 {
      shift = Shift { buyer: 0, slots: movable[..count], offset }
      if not before.can_shift(shift, 12) { continue }
      var after = copy before
      after.shift(shift)
      expect Stay.of(before, 0).waiting_saved(before, shift)
        == gaps.total_waiting(before) - gaps.total_waiting(after)
    }
  }
}
