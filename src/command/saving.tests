// --save. Links are tested on a real disk, by test/saving.py.
import server/scenarios { CommandResult, read_file, run_command, start_command, write_file }
import /src/files { any_day, buyer, day_json, first_day, first_plan, li, plan_json, wu }
import /src/main { expect_refusal, with_tool }

fn saved_plan() -> Text? {
  read_file("plan.json").map(text => text.words().list().join(""))
}

test "a saved plan has the meetings in the order of the buyers' cards" with scenarios {
  with_tool(() => {
    write_file("day.json", first_day)
    stdout = """
      Buyer: Bo
        09:00-09:20  Li  lamps
        09:20-09:40  Wu  fans

      Buyer: Ana
        09:20-09:40  Li  lamps

      Specialist: Li
        09:00-09:20  Bo   lamps
        09:20-09:40  Ana  lamps

      Specialist: Wu
        09:20-09:40  Bo  fans

      Buyer  Old finish  New finish  Old wait  New wait
      Bo          09:40       09:40     0 min     0 min
      Ana         09:40       09:40     0 min     0 min

      Whole day           Old     New
      Meetings booked  3 of 3  3 of 3
      Slots                 2       2
      Finish            09:40   09:40
      Buyers' waiting   0 min   0 min

      The busiest person has 2 meetings.

      """
    expect run_command("--save plan.json day.json") == CommandResult { stdout }
    expect saved_plan() == first_plan
  })
}

test "an empty file or a plan is replaced" with scenarios {
  held: Text = each("", plan_json([]), plan_json(["Dee Li 08:00-08:05"]))
  with_tool(() => {
    write_file("plan.json", held)
    expect run_command("--save plan.json", input: first_day).exit_code == 0
    expect saved_plan() == first_plan
  })
}

test "a file that holds anything else isn't replaced" with scenarios {
  held: Text =
    each(any_day, "\n", "\{}", "[]", `{"meetings": [], "note": "call Bo"}`, first_plan[..30])
  with_tool(() => {
    write_file("plan.json", held)
    expect_refusal(run_command("--save plan.json", input: any_day), 2, "plan.json")
    expect read_file("plan.json") == held
  })
}

test "the day's file isn't replaced by its own plan" with scenarios {
  with_tool(() => {
    write_file("day.json", first_day)
    expect_refusal(run_command("--save day.json day.json"), 2, "day.json")
    expect read_file("day.json") == first_day
  })
}

test "a refused run leaves the plan untouched" with scenarios {
  (input, exit_code): (Text, Int) = each(
    (day_json(["09:00-09:20"], [li, wu], [buyer("Cy", ["Li", "Wu"])]), 1),
    (day_json(["09:00-12:00"], [li, wu], [buyer("Cy", ["Li", "tea"])]), 2),
    (`{"days": ["09:00-12:00"], "slot_minutes": 20, "specialists": [], "buyers": []}`, 2),
  )
  held: Text? = each(none, some(first_plan))
  with_tool(() => {
    if held is some(text) { write_file("plan.json", text) }
    expect_refusal(run_command("--save plan.json", input: input), exit_code, "")
    expect read_file("plan.json") == held
  })
}

test "no cards are printed if the plan can't be written" with scenarios {
  with_tool(() => {
    ran = run_command("--save nowhere/plan.json", input: any_day)
    expect_refusal(ran, 3, "nowhere/plan.json")
    write_file("plan.json", first_plan)
    scenarios.set_disk_fault(:full)
    expect_refusal(run_command("--save plan.json", input: any_day), 3, "plan.json")
    expect read_file("plan.json") == first_plan
  })
}

test "the plan is put back if the cards are lost" with scenarios {
  held: Text? = each(none, some(first_plan))
  with_tool(() => {
    if held is some(text) { write_file("plan.json", text) }
    write_file("day.json", any_day)
    process = start_command("--save plan.json day.json")
    process.close_output()
    expect process.wait_for_exit(1m) == 3 and read_file("plan.json") == held
  })
}

test "a plan is never left half written" with scenarios {
  with_tool(() => {
    write_file("plan.json", first_plan)
    write_file("day.json", any_day)
    scenarios.check_all_or_nothing("--save plan.json day.json")
  })
}

test "two runs that save at once leave the plan of one" with scenarios {
  with_tool(() => {
    write_file("day.json", any_day)
    write_file("other.json", first_day)
    scenarios.check_concurrent("--save plan.json day.json", "--save plan.json other.json")
  })
}
