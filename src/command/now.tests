// --now, and what has begun.
import server/scenarios { CommandResult, read_file, run_command, write_file }
import /src/files { any_day, buyer, day_json, first_plan, li, plan_json, specialist, wu }
import /src/main { expect_refusal, refusal, with_tool }

test "--now has to be a time of day" with scenarios {
  now = each("10:60", "24:01", "10", "9:5", "10:05:00", "-9:05", "10:00-10:20", "10:\u{200b}05", "")
  with_tool(() => {
    write_file("plan.json", first_plan)
    expect_refusal(
      run_command("--keep plan.json --save plan.json --now={now}", input: any_day),
      2,
      "--now",
    )
    expect read_file("plan.json") == first_plan
  })
}

test "at or before opening, --now changes no cards and no message" with scenarios {
  now = each("0:00", "08:59", "9:00")
  input = day_json(
    [each("09:00-12:00", "09:00-09:20")],
    [li, wu],
    [buyer("Amara", ["lamps"]), buyer("Bo", ["fans"]), buyer("Cy", ["Li", "Wu"])],
  )
  with_tool(() => {
    expect run_command("--now {now}", input: input) == run_command("", input: input)
  })
}

test "a slot can be booked as it starts, but not a minute later" with scenarios {
  input = day_json(
    ["09:00-10:00", "13:00-14:00"],
    [li],
    [buyer("Bo", ["lamps"]), buyer("Ana", ["lamps"], available: ["09:00-10:00"])],
  )
  stdout = """
    Buyer: Bo
      13:00-13:20  Li  lamps

    Buyer: Ana
      09:40-10:00  Li  lamps

    Specialist: Li
      09:40-10:00  Ana  lamps
      13:00-13:20  Bo   lamps

    Buyer  Old finish  New finish  Old wait  New wait
    Bo          10:00       13:20     0 min     0 min
    Ana    1 unbooked       10:00     0 min     0 min

    Whole day           Old     New
    Meetings booked  1 of 2  2 of 2
    Slots                 3       4
    Finish            10:00   13:20
    Buyers' waiting   0 min   0 min

    The busiest person has 2 meetings.

    """
  with_tool(() => {
    expect run_command("--now 9:40", input: input) == CommandResult { stdout }
    expect run_command("--now 9:41", input: input)
      == refusal(1, "from 09:41 on, Ana and Li have no slot in common")
    expect run_command("--now 24:00", input: input)
      == refusal(1, "from 24:00 on, Bo and Li have no slot in common")
  })
}

test "--now may fall in a break, and slots still count from opening" with scenarios {
  specialists = [li, specialist("Wu", ["fans"], available: ["09:00-13:20"])]
  input = day_json(["09:00-12:00", "13:00-15:00"], specialists, [buyer("Ana", ["lamps", "fans"])])
  stdout = """
    Buyer: Ana
      13:00-13:20  Wu  fans
      13:20-13:40  Li  lamps

    Specialist: Li
      13:20-13:40  Ana  lamps

    Specialist: Wu
      13:00-13:20  Ana  fans

    Buyer  Old finish  New finish  Old wait  New wait
    Ana    1 unbooked       13:40     0 min     0 min

    Whole day           Old     New
    Meetings booked  1 of 2  2 of 2
    Slots                10      11
    Finish            13:20   13:40
    Buyers' waiting   0 min   0 min

    The busiest person has 2 meetings.

    Cancelled: Dee with Li, 13:20-13:40
    Moved: Ana with Wu, 14:00-14:20 to 13:00-13:20
    New: Ana with Li, 13:20-13:40
    Reprint: Ana, Li, Wu

    """
  with_tool(() => {
    write_file("plan.json", plan_json(["Ana Wu 14:00-14:20", "Dee Li 13:20-13:40"]))
    expect run_command("--keep plan.json --now 12:10", input: input) == CommandResult { stdout }
  })
}

const bo_and_late_cy =
  day_json(["09:00-12:00"], [li, wu], [buyer("Bo", ["lamps"]), buyer("Cy", ["lamps", "fans"])])

test "a late buyer is booked from the first slot that hasn't begun" with scenarios {
  cards = """
    Buyer: Bo
      10:20-10:40  Li  lamps

    Buyer: Cy
      10:20-10:40  Wu  fans
      10:40-11:00  Li  lamps

    Specialist: Li
      10:20-10:40  Bo  lamps
      10:40-11:00  Cy  lamps

    Specialist: Wu
      10:20-10:40  Cy  fans

    Buyer  Old finish  New finish  Old wait  New wait
    Bo          10:40       10:40     0 min     0 min
    Cy          11:00       11:00     0 min     0 min

    Whole day           Old     New
    Meetings booked  3 of 3  3 of 3
    Slots                 6       6
    Finish            11:00   11:00
    Buyers' waiting   0 min   0 min

    The busiest person has 2 meetings.

    """
  changes = "New: Cy with Wu, 10:20-10:40\nNew: Cy with Li, 10:40-11:00\nReprint: Cy, Li, Wu\n"
  with_tool(() => {
    write_file("day.json", bo_and_late_cy)
    write_file("plan.json", plan_json(["Bo Li 10:20-10:40"]))
    expect run_command("--keep plan.json --save plan.json --now 10:05 day.json")
      == CommandResult { stdout: "{cards}\n{changes}" }
    for now in ["08:00", "10:20", "10:21", "24:00"] {
      expect run_command("--keep plan.json --now {now} day.json")
        == CommandResult { stdout: "{cards}\nNo changes.\n" }
    }
  })
}

test "an appointment that has begun stands, unless its buyer wasn't there for it" with scenarios {
  came_late = day_json(
    ["09:00-12:00"],
    [li, wu],
    [buyer("Bo", ["lamps"], available: ["11:00-12:00"]), buyer("Cy", ["lamps", "fans"])],
  )
  with_tool(() => {
    write_file("plan.json", plan_json(["Bo Li 09:00-09:20", "Cy Wu 09:00-09:20"]))
    output = run_command("--keep plan.json --now 10:05", input: bo_and_late_cy).stdout
    expect output.starts_with("Buyer: Bo\n  09:00-09:20  Li")
    expect output.contains("Buyers' waiting  60 min  60 min\n")
    expect output.ends_with("\n\nNew: Cy with Li, 10:20-10:40\nReprint: Cy, Li\n")
    moved = run_command("--keep plan.json --now 10:05", input: came_late).stdout
    expect moved.contains("\n\nMoved: Bo with Li, 09:00-09:20 to 11:00-11:20\n")
  })
}
