// These tests run the real main, and the real Python module, on a simulated machine. This file has
// the helpers, and tests input, output and exit codes. command/ has a file for each other subject.
import server/scenarios { CommandResult, run_command, start_command, write_file }
import ./files { any_day, buyer, day_json, li, plan_json, specialist, wu }
import ./old_booking

pub fn with_tool(scene: fn()) { scenarios.run(main, autostart: false, scene) }

pub fn refusal(exit_code: u8, message: Str) -> CommandResult {
  CommandResult { exit_code, stderr: "fair: {message}\n" }
}

pub fn expect_refusal(ran: CommandResult, exit_code: Int, mention: Str) {
  expect (ran.exit_code, ran.stdout) == (exit_code, "") and ran.stderr.contains(mention)
}

// The lines that list the changes to a plan.
pub fn changes_to(appointments: [Str], input: Str, options: Str = "") -> List<Text> {
  write_file("plan.json", plan_json(appointments))
  output = run_command("--keep plan.json {options}", input: input).stdout
  output.lines()
    .filter(line => line.starts_with("Moved") or line.starts_with("New"))
    .map(line => "{line}")
}

test "a file and standard input give the same cards, in a shorter day" with scenarios {
  with_tool(() => {
    write_file("day.json", any_day)
    output = run_command("day.json").stdout
    expect output.starts_with("Buyer: Amara\n")
      and output.contains("Finish            10:00   09:40\n")
    expect run_command("", input: any_day) == CommandResult { stdout: output }
  })
}

test "a mistake in the input prints no cards" with scenarios {
  two_cys = day_json(["09:00-12:00"], [li, wu], [buyer("Cy", ["fans"]), buyer("Cy", ["Li", "Wu"])])
  no_tea = day_json(["09:00-12:00"], [li, wu], [buyer("Bo", ["fans"]), buyer("Cy", ["Li", "tea"])])
  both_have_lamps = day_json(
    ["09:00-12:00"],
    [li, specialist("Wu", ["lamps"])],
    [buyer("Amara", ["lamps"]), buyer("Bo", ["fans"])],
  )
  with_tool(() => {
    expect run_command("x") == refusal(2, `"x": no such file or folder`)
    expect run_command("", input: two_cys) == refusal(2, "Cy is listed twice")
    expect run_command("", input: no_tea)
      == refusal(2, `Cy asks for "tea", which isn't a specialist or a product`)
    expect run_command("", input: both_have_lamps)
      == refusal(2, `Amara asks for "lamps", which could mean Li or Wu`)
  })
}

test "a misspelled field isn't ignored" with scenarios {
  input = `
    {
      "hours": ["09:00-12:00"],
      "slot_minutes": 20,
      "specialists": [{"name": "Li", "products": ["lamps"]}, {"name": "Wu", "products": ["fans"]}],
      "buyers": [{"name": "Bo", "wants": ["lamps"], "availible": ["10:00-11:00"]}]
    }
    `
  with_tool(() => expect_refusal(run_command("", input: input), 2, "availible"))
}

test "a wrong answer from Python prints no cards" with scenarios {
  old_booking.OldBooking.pair_up.answer_next([])
  with_tool(() => {
    expect run_command("", input: any_day)
      == refusal(4, "the Python module's pairs don't match the requests")
  })
}

test "late slots from Python print no comparison" with scenarios {
  old_booking.OldBooking.earliest_free_slots.answer_next([0, 0, 1, 8])
  with_tool(() => {
    expect run_command("", input: any_day)
      == refusal(4, "the Python module's slots aren't the earliest free ones")
  })
}

test "lost output is reported" with scenarios {
  with_tool(() => {
    write_file("day.json", any_day)
    process = start_command("day.json")
    process.close_output()
    expect process.wait_for_exit(1m) == 3
  })
}
