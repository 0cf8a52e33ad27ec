// The timetable that a run prints and saves. Its claims are the program's main promises, and hold
// whatever Python answered and whatever the plan says.
import ./failure { Failure }
import ./fitting { is_sure_to_fit }
import ./keeping
import ./refusal
import ./rules
import ./scheduling { is_no_worse }
import ./shifts/shifting
import ./situation { Situation }
import ./timetable { Timetable }

pub type Outcome {
  pub readonly given: Situation,
  pub readonly may_move: Bool,
  pub readonly after: Timetable,
}
  claim identical(@after.day, @given.before.day)
  claim rules.every_request_is_met_once(@after, @given.day_file)
  claim rules.nobody_meets_unasked(@after, @given.day_file)
  claim rules.nobodys_meetings_overlap(@after, @given.day_file.slots())
  claim rules.everyone_can_attend(@after, @given.day_file, @given.day_file.slots())

  // If nobody is away and nothing stands, it takes a slot for each meeting of the busiest person.
  claim if rules.everyone_stays_all_day(@given.day_file) and @given.before.stands_within(0) {
    @after.length() == @after.ideal_length()
  }

  // Nobody is booked into a slot that has begun, or moved out of one, even by --may-move.
  claim rules.is_as_of(@after, @given.day_file.slots(), @given.now)
  claim rules.past_is_unchanged(@after, @given.before, @given.day_file.slots(), @given.now)
  claim if @given.kept is none {
    rules.nobody_meets_before(@after, @given.day_file.slots(), @given.now)
  }

  // Standing appointments only move with --may-move, on a day that would be refused without it.
  claim if @given.kept is some(plan) {
    keeping.keeps(@after, plan, @given.day_file)
      or (@may_move and fitting.tighten(@given.before) is none)
  }

  // No new meeting is needlessly late, and no moved one needlessly far from its time in the plan.
  claim shifting.is_settled(@after, @given.old_times)

  claim if @given.before.is_complete() { is_no_worse(@after, @given.before) }

pub fn Outcome.of(take given: Situation, may_move: Bool) -> Outcome {
  claim if succeeds {
    identical(result.given, given) and result.may_move == may_move
  }

  // A day is never said not to fit if the old rule booked all of it, or if nobody is away, nothing
  // stands and there are enough slots left for the busiest person.
  claim if fails { fails Failure.no_fit(_) and not is_sure_to_fit(given.before) }

  // With --may-move, it's only refused if it would be with no plan.
  claim if fails and (given.kept is none or may_move) {
    not is_sure_to_fit(given.fresh) and fitting.tighten(given.fresh) is none
  }

  after = scheduling.schedule(given.before, given.fresh, given.old_times, may_move) else {
    suggests_moving = given.kept is not none and not may_move
    fail Failure.no_fit(refusal.explain(given.before, given.day_file, given.now, suggests_moving))
  }

  proof rules.follow_from_the_day(after, given.day_file)
  Outcome { given, may_move, after }
}
