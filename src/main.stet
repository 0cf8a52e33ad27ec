// fair [--keep PLAN [--may-move]] [--save PLAN] [FILE]
//
// Exits with 1 if the meetings don't fit, 2 for a mistake in the input, 3 if output was lost, and 4
// if the Python module gave a wrong answer.
import cli
import io
import system
import ./baseline { BadRequest, Baseline, WrongAnswer }
import ./changes { Changes }
import ./day { Day }
import ./gaps
import ./keeping
import ./moving
import ./obstacle { Obstacle }
import ./plan
import ./plan_file { Plan }
import ./report
import ./rules
import ./stand { Stand, are_different_people }
import ./timetable { Timetable }

// Schedules buyers' meetings with specialists, and prints their appointment cards.
data Options {
  file: cli.File?,  // the day's requests, as JSON (standard input if it's left out)
  keep: cli.File?,  // start from this plan, and leave the appointments that still stand
  may_move: Bool,   // let standing appointments move if the day doesn't fit otherwise
  save: cli.File?,  // also write the timetable to this file, as a plan
} where keep is not none or not may_move, "--may-move needs --keep"

Options is cli.Cli { file as "FILE", keep as "--keep PLAN", save as "--save PLAN" }

type Failure = no_fit(Text) | bad_input(Text) | output_lost(Text) | wrong_answer(Text)

fn read_stand(file: cli.File?) -> Stand {
  input = io.reader_or_stdin(file?.path())
  Stand.read(input.read_all())
}

// The plan that --keep names, and the old rule's timetable around its standing appointments.
data Kept { plan: Plan, before: Timetable }

fn Kept.read(file: cli.File, stand: Stand, day: Day) -> Kept {
  source = io.reader(file.path()).read_all() catch e { fail Failure.bad_input("{e}") }
  earlier = Plan.read(source) catch e { fail mistake_in(file, "{e}") }
  earlier.refuse_repeats() catch e { fail mistake_in(file, "{e}") }
  standing = keeping.standing(earlier, stand, day) catch e { fail mistake_in(file, "{e}") }
  before = baseline.book_around(standing) catch e { fail Failure.wrong_answer(e.message) }
  Kept { plan: earlier, before }
}

fn mistake_in(file: cli.File, message: Str) -> Failure { :bad_input("{file}: {message}") }

// The file that a plan is to be saved in, and what it holds until then.
data Destination { path: Path, contents: List<u8>? }

// Fails unless the file is missing, is empty or holds a plan.
fn Destination.check(file: cli.File) -> Destination {
  path = file.path()
  contents = read_if_there(path) catch e { fail cannot_save(e) }
  if contents is some(held) and not held.is_empty() {
    _ = Plan.read(held) catch e {
      fail Failure.bad_input("{file} isn't a plan, so it won't be replaced: {e}")
    }
  }

  Destination { path, contents }
}

// A pipe or a device holds nothing to lose, and reading it might never end.
fn read_if_there(path: Path) -> List<u8>? {
  found = try io.stat(path)
  if found.kind is :file { io.read(path) } else { List<u8>() }
}

fn cannot_save(error: io.Error) -> Failure { :output_lost("the plan can't be saved: {error}") }

fn Destination.put_back(self) {
  if @contents is some(held) { io.save(@path, held) } else { io.remove(@path) }
}

// The plan is saved first, so that there are no cards without it. If they're then lost, it's put
// back, so that a second try starts from the cards that people really have.
fn deliver(output: Str, timetable: Plan, destination: Destination?) {
  if destination is some(file) {
    io.save(file.path, timetable.written()) catch e { fail cannot_save(e) }
  }

  io.write_stdout(output) catch lost {
    message = "the output is incomplete: {lost}"
    if destination is some(file) {
      file.put_back() catch e {
        fail Failure.output_lost("{message}, and the new plan couldn't be taken back: {e}")
      }
    }

    fail Failure.output_lost(message)
  }
}

// `before` is the old rule's timetable around the standing appointments, and `fresh` is its
// timetable without them.
fn schedule(before: Timetable, fresh: Timetable, may_move: Bool) -> Timetable? {
  if plan.improve(before) is some(after) { return after }
  if not may_move { return none }
  plan.improve(try moving.make_fit(before, fresh))
}

fn explain_no_fit(day: Day, names: [Text], options: Options) -> Text {
  // Any obstacle that's named is true of the whole day.
  claim before Obstacle.describe(reason, _) { reason.is_true_of(day, day.slot_count) }

  if Obstacle.find(day, day.slot_count) is some(reason) { return reason.describe(names) }
  if options.keep is not none and not options.may_move {
    return "found no way to fit every meeting around the appointments that stand; try --may-move"
  }

  "found no way to fit every meeting into the hours when people are there"
}

spec fn is_sure_to_fit(before: Timetable) -> Bool {
  before.is_complete()
    or (before.day.has_no_absences() and before.day.heaviest_load() <= before.day.slot_count)
}

// It finishes earlier, or else at the same time with no more waiting.
spec fn is_no_worse(after: Timetable, before: Timetable) -> Bool {
  after.length() < before.length()
    or (after.length() == before.length()
      and gaps.waiting_of_all(after) <= gaps.waiting_of_all(before))
}

fn run(options: Options) {
  // The cards are printed from a timetable that keeps the rules, whatever Python answered.
  claim before report.cards(stand, shown, _) {
    rules.every_request_is_met_once(shown, stand) and rules.nobody_meets_unasked(shown, stand)
  }

  claim before report.cards(stand, shown, _) {
    are_different_people(stand.names())
      and rules.nobodys_meetings_overlap(shown, stand.slots())
      and rules.everyone_can_attend(shown, stand, stand.slots())
  }

  claim before report.cards(stand, shown, _) {
    if rules.everyone_stays_all_day(stand) { shown.length() == shown.day.heaviest_load() }
  }

  // The comparison sets that timetable beside the old rule's for the same day.
  claim before report.comparison(_, before, after) {
    baseline.is_earliest_first(before)
      and identical(before.day, after.day)
      and any report.cards(_, shown, _) returned _ { identical(shown, after) }
  }

  claim before report.comparison(_, before, after) {
    if before.is_complete() { is_no_worse(after, before) }
  }

  // A day is never said not to fit if the old rule booked all of it, or if nobody is away and there
  // are enough slots for the busiest person.
  claim if fails Failure.no_fit(_) {
    every Baseline.of(_) returned before { not is_sure_to_fit(before.timetable) }
  }

  // The file is only blamed if it couldn't be read, or has a request that's unclear.
  claim if fails Failure.bad_input(_) { read_stand failed or Baseline.of failed BadRequest { .. } }
  claim if fails Failure.wrong_answer(_) { Baseline.of failed WrongAnswer(_) }

  // The reports are about the file that was read, and success means that both were written whole.
  claim before report.cards(stand, _, _) { read_stand(options.file) returned stand }
  claim before report.comparison(stand, _, _) { read_stand(options.file) returned stand }
  claim before io.write_stdout(output) {
    any report.cards returned cards {
      any report.comparison returned comparison { output == "{cards}\n{comparison}".bytes }
    }
  }

  claim if succeeds { io.write_stdout returned _ }
  claim if fails Failure.output_lost(_) { io.write_stdout failed }

  stand = read_stand(options.file) catch e { fail Failure.bad_input("{e}") }
  destination: Destination? = if options.save is some(file) {
    Destination.check(file)
  } else {
    none
  }

  fresh = Baseline.of(stand) catch e {
    fail match e {
      BadRequest(request) => Failure.bad_input("{request}")
      WrongAnswer(answer) => Failure.wrong_answer(answer.message)
    }
  }

  day = fresh.timetable.day
  kept: Kept? = if options.keep is some(file) { Kept.read(file, stand, day) } else { none }
  before = kept?.before else fresh.timetable
  after = schedule(before, fresh.timetable, options.may_move)
    else fail Failure.no_fit(explain_no_fit(day, stand.names(), options))
  proof rules.follow_from_the_day(after, stand)
  cards = report.cards(stand, after, fresh.topics)
  comparison = report.comparison(stand, before, after)
  later = Plan.of(stand, after)
  var output = "{cards}\n{comparison}"
  if kept?.plan is some(earlier) {
    output.add("\n{report.change_list(Changes.between(earlier, later), stand.names())}")
  }

  deliver(output, later, destination)
}

fn report_error(exit_code: u8, message: Str) -> u8 {
  io.report(exit_code, "fair: {system.unquoted_line(message)}")
}

fn main() -> u8 {
  options = cli.read<Options>("fair") catch e { return cli.report(e) }
  run(options) catch failure {
    return match failure {
      :no_fit(message) => report_error(1, message)
      :bad_input(message) => report_error(2, message)
      :output_lost(message) => report_error(3, message)
      :wrong_answer(message) => report_error(4, message)
    }
  }

  0
}
