// All that a run knows before it searches: the day's file, the time, any plan that it keeps, and
// what the old rule makes of those.
import cli
import io
import ./baseline { BadRequest, Baseline, WrongAnswer }
import ./day { Meeting }
import ./day_file { DayFile, are_different_people }
import ./failure { Failure }
import ./hours { Time }
import ./keeping
import ./old_times { OldTimes }
import ./plan_file { Plan }
import ./rules
import ./timetable { Timetable }

pub type Situation {
  pub readonly day_file: DayFile,
  pub readonly now: Time,
  pub readonly topics: Map<Meeting, List<Text>>,
  pub readonly fresh: Frozen<Timetable>,   // The old rule's timetable with no plan.
  pub readonly before: Frozen<Timetable>,  // Its timetable around the appointments that stand.
  pub readonly kept: Plan?,
  pub readonly old_times: OldTimes,
}
  claim are_different_people(@day_file.names()) and rules.is_day_of(@fresh.day, @day_file)
  claim rules.is_as_of(@fresh, @day_file.slots(), @now) and @fresh.stands_within(0)
  claim identical(@before.day, @fresh.day) and @before.first_slot == @fresh.first_slot
  claim baseline.is_earliest_first(@fresh) and baseline.is_earliest_first(@before)
  claim if @kept is none { identical(@before, @fresh) and @old_times.starts.is_empty() }
  claim if @kept is some(plan) {
    plan.has_no_repeats()
      and keeping.keeps(@before, plan, @day_file)
      and @old_times.are_from(plan, @day_file, @before.day)
  }

pub fn Situation.of(take day_file: DayFile, keep: cli.File?, now: Time) -> Situation {
  proved require are_different_people(day_file.names())
  claim if succeeds { result.day_file == day_file and result.now == now }
  claim if succeeds { result.has_plan_from(keep) }

  // The input is only blamed if there's a request that's unclear, or a mistake in the plan.
  claim if fails Failure.bad_input(_) {
    Baseline.of failed BadRequest { .. } or read_plan failed or keeping.book_standing failed
  }

  claim if fails Failure.wrong_answer(_) {
    Baseline.of failed WrongAnswer(_) or baseline.book_around failed
  }

  claim if fails { fails Failure.bad_input(_) or fails Failure.wrong_answer(_) }

  situation = Situation.without_plan(day_file, now)
  if keep is some(file) { situation.with_plan(file) } else { situation }
}

pub spec fn Situation.has_plan_from(self, keep: cli.File?) -> Bool {
  if keep is some(file) {
    any read_plan(source) returned plan { identical(source, file) and @kept == plan }
  } else {
    @kept is none
  }
}

fn Situation.without_plan(take day_file: DayFile, now: Time) -> Situation {
  proved require are_different_people(day_file.names())

  Baseline { timetable, topics } = Baseline.of(day_file, now) catch e {
    fail match e {
      BadRequest(request) => Failure.bad_input("{request}")
      WrongAnswer(answer) => Failure.wrong_answer(answer.message)
    }
  }

  fresh = Frozen.of(timetable)
  Situation { day_file, now, topics, fresh, before: fresh, kept: none, old_times: OldTimes {} }
}

fn Situation.with_plan(take self, file: cli.File) -> Situation {
  plan = read_plan(file)
  standing = keeping.book_standing(plan, @day_file, @fresh.day) catch e {
    fail mistake_in(file, "{e}")
  }

  start = standing.starting_at(@fresh.first_slot)
  before = baseline.book_around(start) catch e { fail Failure.wrong_answer(e.message) }
  old_times = OldTimes.of(plan, @day_file, @fresh.day)
  Situation { ..self, before: Frozen.of(before), kept: plan, old_times }
}

fn read_plan(file: cli.File) -> Plan {
  claim if succeeds { result.has_no_repeats() and Plan.read returned result }

  source = io.reader(file.path()).read_all() catch e { fail Failure.bad_input("{e}") }
  plan = Plan.read(source) catch e { fail mistake_in(file, "{e}") }
  plan.refuse_repeats() catch e { fail mistake_in(file, "{e}") }
  plan
}

fn mistake_in(file: cli.File, message: Str) -> Failure { :bad_input("{file}: {message}") }
