// These tests run the real main, and the real Python module, on a simulated machine.
import server/scenarios { CommandResult, run_command, start_command }
import ./old_booking

const sample = `
  {
    "hours": ["09:00-12:00"],
    "slot_minutes": 20,
    "specialists": [{"name": "Li", "products": ["lamps"]}, {"name": "Wu", "products": ["pumps"]}],
    "buyers": [
      {"name": "Amara", "wants": ["lamps"]},
      {"name": "Bo", "wants": ["pumps"]},
      {"name": "Cy", "wants": ["Li", "Wu"]}
    ]
  }
  `

fn with_tool(scene: fn()) {
  scenarios.run(main, autostart: false, files: [("day.json", sample)], scene)
}

fn run_changed(from: Str, to: Str) -> CommandResult {
  run_command("", input: sample.replace(from, to))
}

fn refusal(exit_code: u8, message: Str) -> CommandResult {
  CommandResult { exit_code, stderr: "fair: {message}\n" }
}

test "a file and standard input give the same cards, in a shorter day" with scenarios {
  with_tool(() => {
    output = run_command("day.json").stdout
    expect output.starts_with("Buyer: Amara\n")
      and output.contains("Finish            10:00   09:40\n")
    expect run_command("", input: sample) == CommandResult { stdout: output }
  })
}

test "a day with nobody in it takes no slots" with scenarios {
  with_tool(() => {
    ran = run_command(
      "",
      input: `{"hours": [], "slot_minutes": 5, "specialists": [], "buyers": []}`,
    )
    expect ran.exit_code == 0 and ran.stdout.contains("Slots                 0       0\n")
  })
}

test "a mistake in the input prints no cards" with scenarios {
  with_tool(() => {
    expect run_command("x") == refusal(2, `"x": no such file or folder`)
    expect run_changed("Bo", "Cy") == refusal(2, "Cy is listed twice")
    expect run_changed(`"Wu"]`, `"tea"]`)
      == refusal(2, `Cy asks for "tea", which isn't a specialist or a product`)
    expect run_changed(`"products": ["pumps"`, `"products": ["lamps"`)
      == refusal(2, `Amara asks for "lamps", which could mean Li or Wu`)
  })
}

test "meetings that don't fit print no cards" with scenarios {
  with_tool(() => {
    expect run_changed("12:00", "09:20")
      == refusal(1, "Cy has 2 meetings, but only 1 slot for them")
    expect run_changed(`"Bo"`, `"Bo", "available": ["14:00-15:00"]`)
      == refusal(1, "Bo and Wu have no slot in common")

    // Amara and Bo take the first slot, which leaves Cy just the second for both specialists.
    early = `, "available": ["09:00-09:20"]`
    tangled = sample
      .replace("12:00", "09:40")
      .replace(`"Amara"`, `"Amara"` + early)
      .replace(`"Bo"`, `"Bo"` + early)
    expect run_command("", input: tangled)
      == refusal(1, "found no way to fit every meeting into the hours when people are there")
  })
}

test "a day that only just fits around an absence isn't refused" with scenarios {
  with_tool(() => {
    ran = run_changed(`"Cy"`, `"Cy", "available": ["11:20-12:00"]`)
    expect ran.exit_code == 0 and ran.stdout.contains("Finish            12:00   12:00\n")
  })
}

test "a wrong answer from Python prints no cards" with scenarios {
  old_booking.OldBooking.pair_up.answer_next([])
  with_tool(() => {
    expect run_command("day.json")
      == refusal(4, "the Python module's pairs don't match the requests")
  })
}

test "late slots from Python print no comparison" with scenarios {
  old_booking.OldBooking.earliest_free_slots.answer_next([0, 0, 1, 8])
  with_tool(() => {
    expect run_command("day.json")
      == refusal(4, "the Python module's slots aren't the earliest free ones")
  })
}

test "lost output is reported" with scenarios {
  with_tool(() => {
    process = start_command("day.json")
    process.close_output()
    expect process.wait_for_exit(1m) == 3
  })
}
