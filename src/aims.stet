// What makes one timetable better than another.

// These are in order of importance: any gain in one outweighs any loss in those after it.
pub type Aim = all_booked | few_moves | early_finish | less_waiting | better_times

// How a timetable does on each aim. Lower is better.
pub data Score { unbooked: Int, moved: Int, length: Int, waiting: Int, penalty: Int }

fn Score.on(self, aim: Aim) -> Int {
  match aim {
    :all_booked => @unbooked
    :few_moves => @moved
    :early_finish => @length
    :less_waiting => @waiting
    :better_times => @penalty
  }
}

// Judges by the aims as far as `up_to`, and ignores the later ones.
pub fn Score.beats(self, other: Score, up_to: Aim) -> Bool {
  for aim in Aim.all {
    if @on(aim) != other.on(aim) { return @on(aim) < other.on(aim) }
    if aim == up_to { break }
  }

  false
}
