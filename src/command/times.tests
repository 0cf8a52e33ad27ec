// Which times new meetings and moved appointments get, where several would do.
import server/scenarios { CommandResult, run_command, write_file }
import /src/files { buyer, day_json, li, plan_json, specialist, wu, zed, zed_is_last }
import /src/main { changes_to, with_tool }

test "without a plan, no meeting is needlessly late either" with scenarios {
  specialists = [
    li,
    specialist("Wu", ["fans"], available: ["09:00-09:20"]),
    specialist("Xu", ["cables"], available: ["16:40-17:00"]),
  ]
  input = day_json(["09:00-17:00"], specialists, [
    buyer("Bo", ["fans", "cables"]),
    buyer("Cy", ["lamps"], available: ["10:00-17:00"]),
  ])
  stdout = """
    Buyer: Bo
      09:00-09:20  Wu  fans
      16:40-17:00  Xu  cables

    Buyer: Cy
      10:00-10:20  Li  lamps

    Specialist: Li
      10:00-10:20  Cy  lamps

    Specialist: Wu
      09:00-09:20  Bo  fans

    Specialist: Xu
      16:40-17:00  Bo  cables

    Buyer  Old finish  New finish  Old wait  New wait
    Bo          17:00       17:00   440 min   440 min
    Cy          10:20       10:20     0 min     0 min

    Whole day            Old      New
    Meetings booked   3 of 3   3 of 3
    Slots                 24       24
    Finish             17:00    17:00
    Buyers' waiting  440 min  440 min

    The busiest person has 2 meetings.

    """
  with_tool(() => {
    expect run_command("", input: input) == CommandResult { stdout }
  })
}

const cy_walks_up =
  day_json(["09:00-17:00"], [li, wu], [buyer("Bo", ["lamps", "fans"]), buyer("Cy", ["lamps"])])

test "a buyer who walks up gets the first free slot, though another buyer waits" with scenarios {
  stdout = """
    Buyer: Bo
      09:00-09:20  Li  lamps
      16:40-17:00  Wu  fans

    Buyer: Cy
      10:00-10:20  Li  lamps

    Specialist: Li
      09:00-09:20  Bo  lamps
      10:00-10:20  Cy  lamps

    Specialist: Wu
      16:40-17:00  Bo  fans

    Buyer  Old finish  New finish  Old wait  New wait
    Bo          17:00       17:00   440 min   440 min
    Cy          10:20       10:20     0 min     0 min

    Whole day            Old      New
    Meetings booked   3 of 3   3 of 3
    Slots                 24       24
    Finish             17:00    17:00
    Buyers' waiting  440 min  440 min

    The busiest person has 2 meetings.

    New: Cy with Li, 10:00-10:20
    Reprint: Cy, Li

    """
  with_tool(() => {
    write_file("plan.json", plan_json(["Bo Li 09:00-09:20", "Bo Wu 16:40-17:00"]))
    expect run_command("--keep plan.json --now 10:00", input: cy_walks_up)
      == CommandResult { stdout }
  })
}

test "a new meeting is still late if that saves waiting" with scenarios {
  stdout = """
    Buyer: Bo
      16:20-16:40  Li  lamps
      16:40-17:00  Wu  fans

    Buyer: Cy
      10:20-10:40  Li  lamps

    Specialist: Li
      10:20-10:40  Cy  lamps
      16:20-16:40  Bo  lamps

    Specialist: Wu
      16:40-17:00  Bo  fans

    Buyer  Old finish  New finish  Old wait  New wait
    Bo          17:00       17:00   360 min     0 min
    Cy          11:00       10:40     0 min     0 min

    Whole day            Old     New
    Meetings booked   3 of 3  3 of 3
    Slots                 24      24
    Finish             17:00   17:00
    Buyers' waiting  360 min   0 min

    The busiest person has 2 meetings.

    New: Bo with Li, 16:20-16:40
    New: Cy with Li, 10:20-10:40
    Reprint: Bo, Cy, Li

    """
  with_tool(() => {
    write_file("plan.json", plan_json(["Bo Wu 16:40-17:00"]))
    expect run_command("--keep plan.json --now 10:05", input: cy_walks_up)
      == CommandResult { stdout }
  })
}

test "an appointment that no longer stands takes the later of the two nearest slots"
    with scenarios {
  specialists = [specialist("Li", ["lamps"], available: ["09:00-16:00", "16:20-17:00"]), wu]
  input = day_json(["09:00-17:00"], specialists, [buyer("Bo", ["lamps"]), buyer("Cy", ["fans"])])
  stdout = """
    Buyer: Bo
      16:20-16:40  Li  lamps

    Buyer: Cy
      16:40-17:00  Wu  fans

    Specialist: Li
      16:20-16:40  Bo  lamps

    Specialist: Wu
      16:40-17:00  Cy  fans

    Buyer  Old finish  New finish  Old wait  New wait
    Bo          10:20       16:40     0 min     0 min
    Cy          17:00       17:00     0 min     0 min

    Whole day           Old     New
    Meetings booked  2 of 2  2 of 2
    Slots                24      24
    Finish            17:00   17:00
    Buyers' waiting   0 min   0 min

    The busiest person has 1 meeting.

    Moved: Bo with Li, 16:00-16:20 to 16:20-16:40
    Reprint: Bo, Li

    """
  with_tool(() => {
    write_file("plan.json", plan_json(["Bo Li 16:00-16:20", "Cy Wu 16:40-17:00"]))
    expect run_command("--keep plan.json --now 10:00", input: input) == CommandResult { stdout }
  })
}

test "a moved appointment doesn't go back over lunch to leave its slot to a new one"
    with scenarios {
  input = day_json(
    ["09:00-12:00", "14:00-17:00"],
    [li, wu],
    [
      buyer("Bo", ["lamps"], available: ["09:00-14:00", "14:40-17:00"]),
      buyer("Cy", ["fans"]),
      buyer("Di", ["lamps"], available: ["14:40-17:00"]),
    ],
  )
  stdout = """
    Buyer: Bo
      14:40-15:00  Li  lamps

    Buyer: Cy
      16:40-17:00  Wu  fans

    Buyer: Di
      15:00-15:20  Li  lamps

    Specialist: Li
      14:40-15:00  Bo  lamps
      15:00-15:20  Di  lamps

    Specialist: Wu
      16:40-17:00  Cy  fans

    Buyer  Old finish  New finish  Old wait  New wait
    Bo          09:20       15:00     0 min     0 min
    Cy          17:00       17:00     0 min     0 min
    Di          15:00       15:20     0 min     0 min

    Whole day           Old     New
    Meetings booked  3 of 3  3 of 3
    Slots                18      18
    Finish            17:00   17:00
    Buyers' waiting   0 min   0 min

    The busiest person has 2 meetings.

    Moved: Bo with Li, 14:00-14:20 to 14:40-15:00
    New: Di with Li, 15:00-15:20
    Reprint: Bo, Di, Li

    """
  with_tool(() => {
    write_file("plan.json", plan_json(["Bo Li 14:00-14:20", "Cy Wu 16:40-17:00"]))
    expect run_command("--keep plan.json", input: input) == CommandResult { stdout }
  })
}

test "nearness is by the clock, across a break or from a time that isn't a slot" with scenarios {
  (from, to) = each(
    ("14:00-14:20", "14:40-15:00"),
    ("12:50-13:10", "11:40-12:00"),
    ("13:10-13:30", "14:40-15:00"),
    ("10:09-11:00", "10:00-10:20"),
    ("10:10-10:30", "10:20-10:40"),
    ("23:00-23:20", "16:40-17:00"),
  )
  input = day_json(
    ["09:00-12:00", "14:00-17:00"],
    [li, wu],
    [buyer("Bo", ["lamps"], available: ["9:00-14:00", "14:40-17:00"]), zed],
  )
  with_tool(() => {
    expect changes_to(["Bo Li {from}", zed_is_last], input) == ["Moved: Bo with Li, {from} to {to}"]
  })
}

test "a buyer's new meeting goes late to keep their moved one near its time" with scenarios {
  input = day_json(
    ["09:00-17:00"],
    [li, wu],
    [buyer("Bo", ["fans", "lamps"], available: ["9:00-15:00"]), zed],
  )
  with_tool(() => {
    expect changes_to(["Bo Li 15:00-15:20", zed_is_last], input)
      == ["Moved: Bo with Li, 15:00-15:20 to 14:40-15:00", "New: Bo with Wu, 14:20-14:40"]
  })
}

test "a new meeting makes way for a moved appointment" with scenarios {
  specialists = [specialist("Li", ["lamps"], available: ["10:00-17:00"]), wu]
  input = day_json(["09:00-17:00"], specialists, [buyer("Cy", ["lamps"]), buyer("Bo", ["lamps"])])
  with_tool(() => {
    expect changes_to(["Bo Li 09:40-10:00"], input)
      == ["Moved: Bo with Li, 09:40-10:00 to 10:00-10:20", "New: Cy with Li, 10:20-10:40"]
  })
}
