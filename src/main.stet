// fair [--keep PLAN [--may-move]] [--save PLAN] [--now TIME] [FILE]
//
// Exits with 1 if the meetings don't fit, 2 for a mistake in the input, 3 if the plan can't be
// saved or the output is lost, and 4 if the Python module gave a wrong answer.
import cli
import io
import system
import ./baseline { BadRequest, Baseline, WrongAnswer }
import ./changes { Changes }
import ./day { Day, Slot }
import ./day_file { DayFile, are_different_people }
import ./failure { Failure }
import ./fitting
import ./hours { ClockTime }
import ./keeping
import ./old_times { OldTimes }
import ./plan_file { Plan }
import ./refusal
import ./report
import ./rules
import ./saving { Destination }
import ./scheduling
import ./shifting
import ./timetable { Timetable }

// Schedules buyers' meetings with specialists, and prints their appointment cards.
data Options {
  file: cli.File?,  // the day's requests, as JSON (standard input if it's left out)
  keep: cli.File?,  // start from this plan, and leave the appointments that still stand
  may_move: Bool,  // let standing appointments move if the day doesn't fit otherwise
  save: cli.File?,  // also write the timetable to this file, as a plan
  now: ClockTime = ClockTime { time: 0 },  // book no slot that starts before this time
} where keep is not none or not may_move, "--may-move needs --keep"

Options is cli.Cli {
  file as "FILE", keep as "--keep PLAN", save as "--save PLAN", now as "--now TIME"
}

fn read_day_file(file: cli.File?) -> DayFile {
  claim if succeeds { are_different_people(result.names()) }

  input = io.reader_or_stdin(file?.path())
  DayFile.read(input.read_all())
}

// The plan that --keep names, and the old rule's timetable around its standing appointments.
data Kept { plan: Plan, before: Timetable }

fn Kept.read(file: cli.File, day_file: DayFile, day: Day, first_slot: Slot) -> Kept {
  proved require first_slot <= day.slot_count
  proved require day.slot_count == day_file.slots().size
    and day.availability == day_file.availability()
  claim if succeeds {
    identical(result.before.day, Frozen.of(day)) and result.plan.has_no_repeats()
  }

  claim if succeeds {
    keeping.keeps(result.before, result.plan, day_file)
      and baseline.is_earliest_first(result.before)
  }

  claim if fails Failure.wrong_answer(_) { baseline.book_around failed }
  claim if succeeds { result.before.first_slot == first_slot }
  claim if succeeds {
    any Plan.read returned read_plan { read_plan == result.plan }
  }

  source = io.reader(file.path()).read_all() catch e { fail Failure.bad_input("{e}") }
  earlier = Plan.read(source) catch e { fail mistake_in(file, "{e}") }
  earlier.refuse_repeats() catch e { fail mistake_in(file, "{e}") }
  standing = keeping.book_standing(earlier, day_file, day) catch e { fail mistake_in(file, "{e}") }
  start = standing.starting_at(first_slot)
  before = baseline.book_around(start) catch e { fail Failure.wrong_answer(e.message) }
  Kept { plan: earlier, before }
}

fn mistake_in(file: cli.File, message: Str) -> Failure { :bad_input("{file}: {message}") }

fn run(options: Options) {
  // The cards are printed from a timetable that keeps the rules, whatever Python answered.
  claim before report.cards(day_file, shown, _) {
    rules.every_request_is_met_once(shown, day_file) and rules.nobody_meets_unasked(shown, day_file)
  }

  claim before report.cards(day_file, shown, _) {
    are_different_people(day_file.names())
      and rules.nobodys_meetings_overlap(shown, day_file.slots())
      and rules.everyone_can_attend(shown, day_file, day_file.slots())
  }

  claim before report.cards(day_file, shown, _) {
    if rules.everyone_stays_all_day(day_file)
        and every Kept.read returned kept { kept.before.stands_within(0) } {
      rules.is_as_of(shown, day_file.slots(), options.now.time)
        and shown.length() == shown.ideal_length()
    }
  }

  // Nobody is booked into a slot that has begun, or moved out of one, even by --may-move.
  claim before report.cards(day_file, shown, _) {
    (options.keep is not none
        or rules.nobody_meets_before(shown, day_file.slots(), options.now.time))
      and every Kept.read returned kept {
        rules.past_is_unchanged(shown, kept.before, day_file.slots(), options.now.time)
      }
  }

  // Standing appointments only move with --may-move, on a day that would be refused without it.
  claim before report.cards(day_file, shown, _) {
    (options.keep is not none) == (Kept.read returned _)
      and every Kept.read returned kept {
        keeping.keeps(shown, kept.plan, day_file)
          or (options.may_move and fitting.tighten(kept.before) is none)
      }
  }

  // No new meeting is needlessly late, and no moved one needlessly far from its time in the plan.
  claim before report.cards(_, shown, _) {
    if options.keep is none {
      shifting.is_settled(shown, OldTimes {})
    } else {
      any OldTimes.of returned old_times { shifting.is_settled(shown, old_times) }
    }
  }

  claim before OldTimes.of(earlier, day_file, day) {
    read_day_file(options.file) returned day_file
      and any Kept.read returned kept {
        kept.plan == earlier and kept.before.day.meetings == day.meetings
      }
  }

  // The comparison sets that timetable beside the old rule's for the same day.
  claim before report.comparison(_, before, after) {
    baseline.is_earliest_first(before)
      and identical(before.day, after.day)
      and any report.cards(_, shown, _) returned _ { identical(shown, after) }
  }

  claim before report.comparison(day_file, before, _) {
    rules.is_as_of(before, day_file.slots(), options.now.time)
  }

  claim before report.comparison(day_file, before, _) {
    if options.keep is none {
      before.stands_within(0)
    } else {
      any Kept.read returned kept { keeping.keeps(before, kept.plan, day_file) }
    }
  }

  claim before report.comparison(_, before, after) {
    if before.is_complete() { scheduling.is_no_worse(after, before) }
  }

  // A day is never said not to fit if the old rule booked all of it, or if nobody is away, nothing
  // stands and there are enough slots left for the busiest person.
  claim if fails Failure.no_fit(_) {
    every Kept.read returned kept { not scheduling.is_sure_to_fit(kept.before) }
  }

  // With --may-move, it's only refused if it would be with no plan.
  claim if fails Failure.no_fit(_) and (options.keep is none or options.may_move) {
    every Baseline.of returned fresh {
      not scheduling.is_sure_to_fit(fresh.timetable) and fitting.tighten(fresh.timetable) is none
    }
  }

  // The input is only blamed if a file was refused, or there's a request that's unclear.
  claim if fails Failure.bad_input(_) {
    read_day_file failed
      or Baseline.of failed BadRequest { .. }
      or Kept.read failed Failure.bad_input(_)
      or Destination.check failed Failure.bad_input(_)
  }

  claim if fails Failure.wrong_answer(_) {
    Baseline.of failed WrongAnswer(_) or baseline.book_around failed
  }

  // The changes are those from the plan that was kept to the cards, and it's the cards that are
  // saved.
  claim before Plan.of(day_file, booked) {
    any report.cards(named, shown, _) returned _ { named == day_file and identical(shown, booked) }
  }

  claim before Changes.between(earlier, later) {
    Plan.of returned later and any Kept.read returned kept { kept.plan == earlier }
  }

  claim before report.change_list(changed, _) { Changes.between returned changed }
  claim before saving.deliver(_, saved, _) { Plan.of returned saved }

  // No file is touched until it has been checked, or in a run that's refused. No card is printed
  // until the plan is saved.
  claim before io.save(_, _) { Destination.check returned _ }
  claim if fails and not fails Failure.cannot_write(_) {
    io.save never called and io.remove never called
  }

  claim before io.write_stdout(_) { options.save is none or io.save returned _ }

  // The reports are about the file that was read, and success means that all were written whole.
  claim before report.cards(day_file, _, _) { read_day_file(options.file) returned day_file }
  claim before report.comparison(day_file, _, _) { read_day_file(options.file) returned day_file }
  claim before io.write_stdout(output) {
    any report.cards returned cards {
      any report.comparison returned comparison {
        if options.keep is none {
          output == "{cards}\n{comparison}".bytes
        } else {
          any report.change_list returned changed {
            output == "{cards}\n{comparison}\n{changed}".bytes
          }
        }
      }
    }
  }

  claim if succeeds { io.write_stdout returned _ }
  claim if fails Failure.cannot_write(_) {
    io.write_stdout failed or io.save failed or saving.read_if_there failed
  }

  day_file = read_day_file(options.file) catch e { fail Failure.bad_input("{e}") }
  destination: Destination? = if options.save is some(file) {
    Destination.check(file)
  } else {
    none
  }

  fresh = Baseline.of(day_file, options.now.time) catch e {
    fail match e {
      BadRequest(request) => Failure.bad_input("{request}")
      WrongAnswer(answer) => Failure.wrong_answer(answer.message)
    }
  }

  day = fresh.timetable.day
  first_slot = fresh.timetable.first_slot
  kept: Kept? = if options.keep is some(file) {
    Kept.read(file, day_file, day, first_slot)
  } else {
    none
  }

  before = kept?.before else fresh.timetable
  old_times = if kept?.plan is some(earlier) {
    OldTimes.of(earlier, day_file, day)
  } else {
    OldTimes {}
  }

  after = scheduling.schedule(before, fresh.timetable, old_times, options.may_move) else {
    suggests_moving = options.keep is not none and not options.may_move
    fail Failure.no_fit(refusal.explain(before, day_file, options.now.time, suggests_moving))
  }

  proof rules.follow_from_the_day(after, day_file)
  cards = report.cards(day_file, after, fresh.topics)
  comparison = report.comparison(day_file, before, after)
  later = Plan.of(day_file, after)
  var output = "{cards}\n{comparison}"
  if kept?.plan is some(earlier) {
    output.add("\n{report.change_list(Changes.between(earlier, later), day_file.names())}")
  }

  saving.deliver(output, later, destination)
}

fn report_error(exit_code: u8, message: Str) -> u8 {
  io.report(exit_code, "fair: {system.unquoted_line(message)}")
}

fn main() -> u8 {
  options = cli.read<Options>("fair") catch e { return cli.report(e) }
  run(options) catch failure {
    return match failure {
      :no_fit(message) => report_error(1, message)
      :bad_input(message) => report_error(2, message)
      :cannot_write(message) => report_error(3, message)
      :wrong_answer(message) => report_error(4, message)
    }
  }

  0
}
