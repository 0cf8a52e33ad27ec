// --may-move: when it's suggested, and which appointments it moves.
import server/scenarios { CommandResult, read_file, run_command, write_file }
import /src/files {
  any_day, buyer, day_json, first_plan, li, plan_json, specialist, tangled_day, wu, zed,
  zed_is_last,
}
import /src/main { changes_to, expect_refusal, refusal, with_tool }

test "--may-move needs --keep" with scenarios {
  with_tool(() => {
    expect_refusal(
      run_command("--may-move --save plan.json", input: any_day),
      2,
      "--may-move needs --keep",
    )
    expect read_file("plan.json") is none
  })
}

// Cy can only come when Bo has Li.
const tight_day = day_json(
  ["09:00-10:20"],
  [li],
  [
    buyer("Bo", ["lamps"], available: ["09:00-09:40", "10:00-10:20"]),
    buyer("Ana", ["lamps"]),
    buyer("Cy", ["lamps"], available: ["09:00-09:20"]),
  ],
)

const tight_plan = plan_json(["Bo Li 09:00-09:20", "Ana Li 09:20-09:40"])

const cy_leaves_early = day_json(
  ["09:00-11:00"],
  [li],
  [buyer("Bo", ["lamps"]), buyer("Cy", ["lamps"], available: ["09:00-10:20"])],
)

test "--may-move is suggested, unless no timetable could fit" with scenarios {
  cy_comes_too_early = day_json(
    ["09:00-10:20"],
    [li],
    [
      buyer("Bo", ["lamps"]),
      buyer("Ana", ["lamps"]),
      buyer("Cy", ["lamps"], available: ["08:00-08:20"]),
    ],
  )
  with_tool(() => {
    write_file("plan.json", tight_plan)
    expect run_command("--keep plan.json --save plan.json", input: tight_day) == refusal(
      1,
      "found no way to fit every meeting around the appointments that stand; try --may-move",
    )
    expect read_file("plan.json") == tight_plan
    expect run_command("--keep plan.json", input: cy_comes_too_early)
      == refusal(1, "Cy and Li have no slot in common")
  })
}

test "--may-move isn't suggested if the slots that are left could never be enough" with scenarios {
  option = each("", "--may-move")
  crowded = day_json(
    ["09:00-11:00"],
    [li],
    [buyer("Bo", ["lamps"]), buyer("Cy", ["lamps"]), buyer("Di", ["Li"])],
  )
  with_tool(() => {
    write_file("plan.json", plan_json(["Bo Li 09:00-09:20"]))
    expect run_command("--keep plan.json --now 10:01 {option}", input: cy_leaves_early)
      == refusal(1, "from 10:01 on, Cy and Li have no slot in common")
    expect run_command("--keep plan.json --now 10:40 {option}", input: crowded)
      == refusal(1, "from 10:40 on, Li has 2 meetings, but only 1 slot for them")
  })
}

test "--may-move isn't suggested once it's given" with scenarios {
  with_tool(() => {
    write_file("plan.json", first_plan)
    expect_refusal(run_command("--keep plan.json", input: tangled_day), 1, "--may-move")
    expect run_command("--keep plan.json --may-move", input: tangled_day)
      == refusal(1, "found no way to fit every meeting into the hours when people are there")
  })
}

test "--may-move moves nothing just to shorten the day" with scenarios {
  buyers = [buyer("Amara", ["lamps"]), buyer("Bo", ["fans"]), buyer("Cy", ["Li", "Wu"])]
  with_tool(() => {
    write_file("day.json", day_json(["09:00-12:00"], [li, wu], buyers))
    write_file("plan.json", plan_json(["Amara Li 11:40-12:00"]))
    ran = run_command("--keep plan.json --may-move day.json")
    expect ran == run_command("--keep plan.json day.json")
    expect ran.stdout.starts_with("Buyer: Amara\n  11:40-12:00  Li")
  })
}

test "--may-move moves one appointment, though moving two would finish earlier" with scenarios {
  with_tool(() => {
    write_file("plan.json", tight_plan)
    stdout = """
      Buyer: Bo
        10:00-10:20  Li  lamps

      Buyer: Ana
        09:20-09:40  Li  lamps

      Buyer: Cy
        09:00-09:20  Li  lamps

      Specialist: Li
        09:00-09:20  Cy   lamps
        09:20-09:40  Ana  lamps
        10:00-10:20  Bo   lamps

      Buyer  Old finish  New finish  Old wait  New wait
      Bo          09:20       10:20     0 min     0 min
      Ana         09:40       09:40     0 min     0 min
      Cy     1 unbooked       09:20     0 min     0 min

      Whole day           Old     New
      Meetings booked  2 of 3  3 of 3
      Slots                 2       4
      Finish            09:40   10:20
      Buyers' waiting   0 min   0 min

      The busiest person has 3 meetings.

      Moved: Bo with Li, 09:00-09:20 to 10:00-10:20
      New: Cy with Li, 09:00-09:20
      Reprint: Bo, Cy, Li

      """
    expect run_command("--keep plan.json --may-move", input: tight_day) == CommandResult { stdout }
  })
}

test "--may-move sends nobody back to a slot that has begun" with scenarios {
  stdout = """
    Buyer: Bo
      10:20-10:40  Li  lamps

    Buyer: Cy
      10:00-10:20  Li  lamps

    Specialist: Li
      10:00-10:20  Cy  lamps
      10:20-10:40  Bo  lamps

    Buyer  Old finish  New finish  Old wait  New wait
    Bo          10:20       10:40     0 min     0 min
    Cy     1 unbooked       10:20     0 min     0 min

    Whole day           Old     New
    Meetings booked  1 of 2  2 of 2
    Slots                 4       5
    Finish            10:20   10:40
    Buyers' waiting   0 min   0 min

    The busiest person has 2 meetings.

    Moved: Bo with Li, 10:00-10:20 to 10:20-10:40
    New: Cy with Li, 10:00-10:20
    Reprint: Bo, Cy, Li

    """
  reason = "found no way to fit every meeting around the appointments that stand; try --may-move"
  with_tool(() => {
    write_file("day.json", cy_leaves_early)
    write_file("plan.json", plan_json(["Bo Li 10:00-10:20"]))
    expect run_command("--keep plan.json --save plan.json --now 09:50 day.json")
      == refusal(1, "from 09:50 on, {reason}")
    expect run_command("--keep plan.json --may-move --now 09:50 day.json")
      == CommandResult { stdout }
  })
}

test "--may-move leaves an appointment that's over, and moves one that's to come" with scenarios {
  input = day_json(
    ["09:00-12:00"],
    [li, wu],
    [
      buyer("Bo", ["lamps", "fans"]),
      buyer("Ana", ["lamps"]),
      buyer("Cy", ["lamps"], available: ["09:00-10:40"]),
    ],
  )
  stdout = """
    Buyer: Bo
      09:00-09:20  Li  lamps
      10:20-10:40  Wu  fans

    Buyer: Ana
      10:40-11:00  Li  lamps

    Buyer: Cy
      10:20-10:40  Li  lamps

    Specialist: Li
      09:00-09:20  Bo   lamps
      10:20-10:40  Cy   lamps
      10:40-11:00  Ana  lamps

    Specialist: Wu
      10:20-10:40  Bo  fans

    Buyer  Old finish  New finish  Old wait  New wait
    Bo          10:40       10:40    60 min    60 min
    Ana         10:40       11:00     0 min     0 min
    Cy     1 unbooked       10:40     0 min     0 min

    Whole day           Old     New
    Meetings booked  3 of 4  4 of 4
    Slots                 5       6
    Finish            10:40   11:00
    Buyers' waiting  60 min  60 min

    The busiest person has 3 meetings.

    Moved: Ana with Li, 10:20-10:40 to 10:40-11:00
    New: Bo with Wu, 10:20-10:40
    New: Cy with Li, 10:20-10:40
    Reprint: Bo, Ana, Cy, Li, Wu

    """
  with_tool(() => {
    write_file("plan.json", plan_json(["Bo Li 09:00-09:20", "Ana Li 10:20-10:40"]))
    expect run_command("--keep plan.json --may-move --now 10:05", input: input)
      == CommandResult { stdout }
  })
}

test "an appointment that makes way goes to the nearest slot that doesn't lengthen the day"
    with scenarios {
  input = day_json(
    ["09:00-17:00"],
    [li, wu],
    [buyer("Bo", ["lamps"]), buyer("Cy", ["lamps"], available: ["16:00-16:20"])],
  )
  stdout = """
    Buyer: Bo
      15:40-16:00  Li  lamps

    Buyer: Cy
      16:00-16:20  Li  lamps

    Specialist: Li
      15:40-16:00  Bo  lamps
      16:00-16:20  Cy  lamps

    Specialist: Wu
      No meetings

    Buyer  Old finish  New finish  Old wait  New wait
    Bo          16:20       16:00     0 min     0 min
    Cy     1 unbooked       16:20     0 min     0 min

    Whole day           Old     New
    Meetings booked  1 of 2  2 of 2
    Slots                22      22
    Finish            16:20   16:20
    Buyers' waiting   0 min   0 min

    The busiest person has 2 meetings.

    Moved: Bo with Li, 16:00-16:20 to 15:40-16:00
    New: Cy with Li, 16:00-16:20
    Reprint: Bo, Cy, Li

    """
  with_tool(() => {
    write_file("plan.json", plan_json(["Bo Li 16:00-16:20"]))
    expect run_command("--keep plan.json --may-move --now 10:00", input: input)
      == CommandResult { stdout }
  })
}

test "of two appointments that could make way, the one that goes less far moves" with scenarios {
  bo_moves = ("Bo with Li, 14:00-14:20 to 13:40-14:00", "14:00-14:20")
  di_moves = ("Di with Li, 14:20-14:40 to 14:40-15:00", "14:20-14:40")
  (available, (moved, added)): (List<Text>, (Str, Str)) = each(
    (["9:00-14:40", "15:40-17:00"], bo_moves),
    (["9:00-13:00", "14:00-17:00"], di_moves),
    (["9:00-17:00"], di_moves),
  )
  input = day_json(
    ["09:00-17:00"],
    [specialist("Li", ["lamps"], available), wu],
    [
      buyer("Bo", ["lamps"]),
      buyer("Di", ["lamps"]),
      buyer("Cy", ["lamps"], available: ["14:00-14:40"]),
      zed,
    ],
  )
  with_tool(() => {
    expect changes_to(["Bo Li 14:00-14:20", "Di Li 14:20-14:40", zed_is_last], input, "--may-move")
      == ["Moved: {moved}", "New: Cy with Li, {added}"]
  })
}
