// --keep, and the list of changes.
import server/scenarios { CommandResult, read_file, run_command, write_file }
import /src/files {
  ana, any_day, bo, buyer, day_json, first_day, first_plan, li, plan_json, specialist, wu,
}
import /src/main { expect_refusal, refusal, with_tool }

const cards_with_cy = """
  Buyer: Cy
    09:00-09:20  Wu  fans
    09:40-10:00  Li  lamps

  Buyer: Bo
    09:00-09:20  Li  lamps
    09:20-09:40  Wu  fans

  Buyer: Ana
    09:20-09:40  Li  lamps

  Specialist: Li
    09:00-09:20  Bo   lamps
    09:20-09:40  Ana  lamps
    09:40-10:00  Cy   lamps

  Specialist: Wu
    09:00-09:20  Cy  fans
    09:20-09:40  Bo  fans

  Buyer  Old finish  New finish  Old wait  New wait
  Cy          10:00       10:00    20 min    20 min
  Bo          09:40       09:40     0 min     0 min
  Ana         09:40       09:40     0 min     0 min

  Whole day           Old     New
  Meetings booked  5 of 5  5 of 5
  Slots                 3       3
  Finish            10:00   10:00
  Buyers' waiting  20 min  20 min

  The busiest person has 3 meetings.

  """

test "a late buyer is fitted around the plan, which is saved over" with scenarios {
  option = each("", "--may-move")
  input = day_json(["09:00-11:00"], [li, wu], [buyer("Cy", ["fans", "lamps"]), bo, ana])
  with_tool(() => {
    write_file("plan.json", first_plan)
    changes = "New: Cy with Wu, 09:00-09:20\nNew: Cy with Li, 09:40-10:00\nReprint: Cy, Li, Wu\n"
    expect run_command("--keep plan.json --save plan.json", input: input)
      == CommandResult { stdout: "{cards_with_cy}\n{changes}" }
    expect run_command("--keep plan.json {option}", input: input)
      == CommandResult { stdout: "{cards_with_cy}\nNo changes.\n" }
  })
}

test "an edited plan's appointments are cancelled, moved or left standing" with scenarios {
  specialists = [li, specialist("Wu", ["fans"], available: ["09:20-10:00"])]
  input = day_json(["09:00-11:00"], specialists, [
    buyer("Ana", ["fans"], available: ["09:00-09:40"]),
    buyer("Bo", ["lamps"]),
    buyer("Cy", ["lamps"], available: ["09:20-09:50"]),
    buyer("Eve", []),
  ])
  edited = plan_json([
    "Eve Wu 09:40-10:00",
    "Cy Li 09:30-09:50",
    "BO li 10:20-10:40",
    "Dee Li 10:20-10:40",
    "ana Wu 09:00-09:20",
  ])
  with_tool(() => {
    write_file("plan.json", edited)
    stdout = """
      Buyer: Ana
        09:20-09:40  Wu  fans

      Buyer: Bo
        10:20-10:40  Li  lamps

      Buyer: Cy
        09:20-09:40  Li  lamps

      Buyer: Eve
        No meetings

      Specialist: Li
        09:20-09:40  Cy  lamps
        10:20-10:40  Bo  lamps

      Specialist: Wu
        09:20-09:40  Ana  fans

      Buyer  Old finish  New finish  Old wait  New wait
      Ana         09:40       09:40     0 min     0 min
      Bo          10:40       10:40     0 min     0 min
      Cy          09:40       09:40     0 min     0 min
      Eve             -           -     0 min     0 min

      Whole day           Old     New
      Meetings booked  3 of 3  3 of 3
      Slots                 5       5
      Finish            10:40   10:40
      Buyers' waiting   0 min   0 min

      The busiest person has 2 meetings.

      Cancelled: Eve with Wu, 09:40-10:00
      Cancelled: Dee with Li, 10:20-10:40
      Moved: Ana with Wu, 09:00-09:20 to 09:20-09:40
      Moved: Cy with Li, 09:30-09:50 to 09:20-09:40
      Reprint: Ana, Cy, Eve, Li, Wu

      """
    expect run_command("--keep plan.json", input: input) == CommandResult { stdout }
  })
}

test "a plan that was just saved gives the same cards, however odd the names" with scenarios {
  name = each("B\u{7}o", "B\to", "\u{202b}عمر\u{202c}", `"B\o"`, "Παΐσιος", "B\u{fffd}o")
  buyers = [buyer("Amara", ["lamps"]), buyer(name, ["fans"]), buyer("Cy", ["Li", "Wu"])]
  with_tool(() => {
    write_file("day.json", day_json(["09:00-12:00"], [li, wu], buyers))
    saved = run_command("--save plan.json day.json")
    kept = run_command("--keep plan.json day.json")
    expect (saved.exit_code, kept.exit_code) == (0, 0)
      and kept.stdout.ends_with("\n\nNo changes.\n")
    expect kept.stdout.cut_text("Old finish").0 == saved.stdout.cut_text("Old finish").0
  })
}

test "a change of topics alone isn't listed" with scenarios {
  input = day_json(["09:00-11:00"], [li, wu], [buyer("Bo", ["lamps", "Wu"]), ana])
  with_tool(() => {
    write_file("plan.json", first_plan)
    ran = run_command("--keep plan.json", input: input)
    expect ran.stdout.ends_with("\n\nNo changes.\n")
  })
}

test "a mistake in the plan names its file" with scenarios {
  option = each("", "--may-move")
  (edited, mention): (Text, Text) = each(
    ("", ""),
    (first_plan[..30], ""),
    ("\{}", "meetings"),
    (first_plan.replace(`"time"`, `"note":"","time"`), "the name at column 46 isn't allowed here"),
    (plan_json(["Bo Li 09:00"]), "must be a period"),
    (plan_json(["\u{200b} Li 09:00-09:20"]), "can't be blank"),
    (plan_json(["Bo Li 09:00-09:20", "BO li 09:40-10:00"]), "BO with li is listed twice"),
    (plan_json(["Dee Li 09:00-09:20", "Dee Li 09:00-09:20"]), "Dee with Li is listed twice"),
    (
      plan_json(["Bo Li 09:20-09:40", "Ana LI 09:20-09:40"]),
      "Li has two appointments at 09:20-09:40",
    ),
  )
  with_tool(() => {
    write_file("edited.json", edited)
    ran = run_command("--keep edited.json --save plan.json {option}", input: first_day)
    expect_refusal(ran, 2, "edited.json")
    expect ran.stderr.contains(mention) and read_file("plan.json") is none
  })
}

test "a missing plan isn't taken for an empty one" with scenarios {
  with_tool(() => {
    expect run_command("--keep plan.json --save plan.json", input: any_day)
      == refusal(2, `"plan.json": no such file or folder`)
  })
}
