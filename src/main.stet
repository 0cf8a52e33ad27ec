// fair [--keep PLAN [--may-move]] [--save PLAN] [--now TIME] [FILE]
//
// Exits with 1 if the meetings don't fit, 2 for a mistake in the input, 3 if the plan can't be
// saved or the output is lost, and 4 if the Python module gave a wrong answer.
import cli
import io
import system
import ./day_file { DayFile, are_different_people }
import ./failure { Failure }
import ./hours { ClockTime }
import ./outcome { Outcome }
import ./plan_file { Plan }
import ./report
import ./saving { Destination }
import ./situation { Situation }

// Schedules buyers' meetings with specialists, and prints their appointment cards.
data Options {
  file: cli.File?,  // the day's requests, as JSON (standard input if it's left out)
  keep: cli.File?,  // start from this plan, and leave the appointments that still stand
  may_move: Bool,  // let standing appointments move if the day doesn't fit otherwise
  save: cli.File?,  // also write the timetable to this file, as a plan
  now: ClockTime = ClockTime { time: 0 },  // book no slot that starts before this time
} where keep is not none or not may_move, "--may-move needs --keep"

Options is cli.Cli {
  file as "FILE", keep as "--keep PLAN", save as "--save PLAN", now as "--now TIME"
}

fn read_day_file(file: cli.File?) -> DayFile {
  claim if succeeds { are_different_people(result.names()) }

  input = io.reader_or_stdin(file?.path())
  DayFile.read(input.read_all())
}

spec fn is_as_given(situation: Situation, options: Options) -> Bool {
  day_file = situation.day_file
  read_day_file(options.file) returned day_file
    and situation.has_plan_from(options.keep)
    and situation.now == options.now.time
}

fn run(options: Options) {
  // Every Outcome keeps the rules. What's printed and saved is the one for these files and options.
  claim before Outcome.of(situation, may_move) {
    is_as_given(situation, options) and may_move == options.may_move
  }

  claim before report.whole(shown, plan) {
    Outcome.of returned shown and plan == Plan.of(shown.given.day_file, shown.after)
  }

  claim before saving.deliver(output, plan, _) { report.whole(_, plan) returned output }
  claim before io.write_stdout(bytes) {
    any report.whole returned output { bytes == output.bytes }
  }

  // No file is touched until it has been checked, or in a run that's refused. No card is printed
  // until the plan is saved.
  claim before io.save(_, _) { Destination.check returned _ }
  claim before io.write_stdout(_) { options.save is none or io.save returned _ }
  claim if fails and not fails Failure.cannot_write(_) {
    io.save never called and io.remove never called
  }

  // Each exit code has the cause that it stands for.
  claim if succeeds { io.write_stdout returned _ }
  claim if fails Failure(failure) { has_cause(failure) }

  day_file = read_day_file(options.file) catch e { fail Failure.bad_input("{e}") }
  destination: Destination? = if options.save is some(file) {
    Destination.check(file)
  } else {
    none
  }

  outcome = Outcome.of(Situation.of(day_file, options.keep, options.now.time), options.may_move)
  plan = Plan.of(outcome.given.day_file, outcome.after)
  saving.deliver(report.whole(outcome, plan), plan, destination)
}

spec fn has_cause(failure: Failure) -> Bool {
  match failure {
    :no_fit(_) => Outcome.of failed
    :bad_input(_) => read_day_file failed
      or Destination.check failed Failure.bad_input(_)
      or Situation.of failed Failure.bad_input(_)
    :cannot_write(_) => io.write_stdout failed or io.save failed or saving.read_if_there failed
    :wrong_answer(_) => Situation.of failed Failure.wrong_answer(_)
  }
}

fn report_error(exit_code: u8, message: Str) -> u8 {
  io.report(exit_code, "fair: {system.unquoted_line(message)}")
}

fn main() -> u8 {
  options = cli.read<Options>("fair") catch e { return cli.report(e) }
  run(options) catch failure {
    return match failure {
      :no_fit(message) => report_error(1, message)
      :bad_input(message) => report_error(2, message)
      :cannot_write(message) => report_error(3, message)
      :wrong_answer(message) => report_error(4, message)
    }
  }

  0
}
