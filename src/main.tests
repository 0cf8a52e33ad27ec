// These tests run the real main, and the real Python module, on a simulated machine.
import random
import server/scenarios { CommandResult, read_file, run_command, start_command, write_file }
import ./files { buyer, day_json, li, plan_json, specialist, tangled_day, wu }
import ./old_booking
import ./printed { CardLine, read_card }

// For tests that aren't about the day itself. The old rule takes three slots, where two will do.
const any_day = day_json(
  ["09:00-12:00"],
  [li, wu],
  [buyer("Amara", ["lamps"]), buyer("Bo", ["fans"]), buyer("Cy", ["Li", "Wu"])],
)

fn with_tool(scene: fn()) { scenarios.run(main, autostart: false, scene) }

fn refusal(exit_code: u8, message: Str) -> CommandResult {
  CommandResult { exit_code, stderr: "fair: {message}\n" }
}

test "a file and standard input give the same cards, in a shorter day" with scenarios {
  with_tool(() => {
    write_file("day.json", any_day)
    output = run_command("day.json").stdout
    expect output.starts_with("Buyer: Amara\n")
      and output.contains("Finish            10:00   09:40\n")
    expect run_command("", input: any_day) == CommandResult { stdout: output }
  })
}

test "a day with nobody in it takes no slots" with scenarios {
  with_tool(() => {
    ran = run_command("", input: day_json([], [], [], slot_minutes: 5))
    expect ran.exit_code == 0 and ran.stdout.contains("Slots                 0       0\n")
  })
}

test "a mistake in the input prints no cards" with scenarios {
  two_cys = day_json(["09:00-12:00"], [li, wu], [buyer("Cy", ["fans"]), buyer("Cy", ["Li", "Wu"])])
  no_tea = day_json(["09:00-12:00"], [li, wu], [buyer("Bo", ["fans"]), buyer("Cy", ["Li", "tea"])])
  both_have_lamps = day_json(
    ["09:00-12:00"],
    [li, specialist("Wu", ["lamps"])],
    [buyer("Amara", ["lamps"]), buyer("Bo", ["fans"])],
  )
  with_tool(() => {
    expect run_command("x") == refusal(2, `"x": no such file or folder`)
    expect run_command("", input: two_cys) == refusal(2, "Cy is listed twice")
    expect run_command("", input: no_tea)
      == refusal(2, `Cy asks for "tea", which isn't a specialist or a product`)
    expect run_command("", input: both_have_lamps)
      == refusal(2, `Amara asks for "lamps", which could mean Li or Wu`)
  })
}

test "meetings that don't fit print no cards" with scenarios {
  (amara, cy) = (buyer("Amara", ["lamps"]), buyer("Cy", ["Li", "Wu"]))
  one_slot = day_json(["09:00-09:20"], [li, wu], [amara, buyer("Bo", ["fans"]), cy])
  late_bo = buyer("Bo", ["fans"], available: ["14:00-15:00"])
  with_tool(() => {
    expect run_command("", input: one_slot)
      == refusal(1, "Cy has 2 meetings, but only 1 slot for them")
    expect run_command("", input: day_json(["09:00-12:00"], [li, wu], [amara, late_bo, cy]))
      == refusal(1, "Bo and Wu have no slot in common")
    expect run_command("", input: tangled_day)
      == refusal(1, "found no way to fit every meeting into the hours when people are there")
  })
}

test "a day that only just fits around an absence isn't refused" with scenarios {
  input = day_json(
    ["09:00-12:00"],
    [li, wu],
    [
      buyer("Amara", ["lamps"]),
      buyer("Bo", ["fans"]),
      buyer("Cy", ["Li", "Wu"], available: ["11:20-12:00"]),
    ],
  )
  with_tool(() => {
    ran = run_command("", input: input)
    expect ran.exit_code == 0 and ran.stdout.contains("Finish            12:00   12:00\n")
  })
}

test "a wrong answer from Python prints no cards" with scenarios {
  old_booking.OldBooking.pair_up.answer_next([])
  with_tool(() => {
    expect run_command("", input: any_day)
      == refusal(4, "the Python module's pairs don't match the requests")
  })
}

test "late slots from Python print no comparison" with scenarios {
  old_booking.OldBooking.earliest_free_slots.answer_next([0, 0, 1, 8])
  with_tool(() => {
    expect run_command("", input: any_day)
      == refusal(4, "the Python module's slots aren't the earliest free ones")
  })
}

test "lost output is reported" with scenarios {
  with_tool(() => {
    write_file("day.json", any_day)
    process = start_command("day.json")
    process.close_output()
    expect process.wait_for_exit(1m) == 3
  })
}

test "a name doesn't win over another specialist's product" with scenarios {
  specialists = [specialist("Jade", ["lamps"]), specialist("Wu", ["jade"])]
  with_tool(() => {
    expect run_command("", input: day_json(["09:00-10:00"], specialists, [buyer("Bo", ["Jade"])]))
      == refusal(2, `Bo asks for "Jade", which could mean Jade or Wu`)
  })
}

// Runs a day that has only these two people.
fn bo_visits_li(products: [Text], wants: [Text]) -> CommandResult {
  input = day_json(["09:00-10:00"], [specialist("Li", products)], [buyer("Bo", wants)])
  run_command("", input: input)
}

// All that's printed if Bo and Li have the day's only meeting.
fn bo_meets_li(topics: Str) -> CommandResult {
  stdout = """
    Buyer: Bo
      09:00-09:20  Li  {topics}

    Specialist: Li
      09:00-09:20  Bo  {topics}

    Buyer  Old finish  New finish  Old wait  New wait
    Bo          09:20       09:20     0 min     0 min

    Whole day           Old     New
    Meetings booked  1 of 1  1 of 1
    Slots                 1       1
    Finish            09:20   09:20
    Buyers' waiting   0 min   0 min

    The busiest person has 1 meeting.

    """
  CommandResult { stdout }
}

test "a topic that's asked for in two spellings is shown once" with scenarios {
  with_tool(() => {
    products: List<Text> = ["lamps", "bulbs"]
    expect bo_visits_li(products, wants: ["lamps", "Lamps"]) == bo_meets_li("lamps")
    expect bo_visits_li(products, wants: ["Lamps", "bulbs", "lamps", "ＢＵＬＢＳ", "lam\u{ad}ps"])
      == bo_meets_li("Lamps, bulbs")
  })
}

test "a letter that's newer than Python's tables is matched in either case" with scenarios {
  with_tool(() => {
    expect bo_visits_li(products: ["\u{a7cc}"], wants: ["\u{a7cd}"]) == bo_meets_li("\u{a7cd}")
  })
}

test "a request that reads like a product is matched, and a tab is still a space" with scenarios {
  with_tool(() => {
    expect bo_visits_li(products: ["lamps\u{200b}", "solar\tpanels"], wants: [
      "lamps", "solar panels",
    ]) == bo_meets_li("lamps, solar panels")
    expect bo_visits_li(products: ["LED lamps"], wants: ["\u{202a}LED lamps\u{202c}"])
      == bo_meets_li("LED lamps")
  })
}

test "a name is matched, and adds no topic, whatever invisible characters it has" with scenarios {
  with_tool(() => {
    input = day_json(
      ["09:00-10:00"],
      [specialist("عمر\u{200f}", ["dates"]), li],
      [
        buyer("Bo", ["عمر"], available: ["09:00-09:20"]),
        buyer("Ana", ["L\u{200b}i\u{feff}"], available: ["09:20-09:40"]),
      ],
    )
    stdout = """
      Buyer: Bo
        09:00-09:20  عمر

      Buyer: Ana
        09:20-09:40  Li

      Specialist: عمر
        09:00-09:20  Bo

      Specialist: Li
        09:20-09:40  Ana

      Buyer  Old finish  New finish  Old wait  New wait
      Bo          09:20       09:20     0 min     0 min
      Ana         09:40       09:40     0 min     0 min

      Whole day           Old     New
      Meetings booked  2 of 2  2 of 2
      Slots                 2       2
      Finish            09:40   09:40
      Buyers' waiting   0 min   0 min

      The busiest person has 1 meeting.

      """
    expect run_command("", input: input) == CommandResult { stdout }
  })
}

test "an invisible character doesn't choose between two specialists" with scenarios {
  specialists = [specialist("Li", ["lamps\u{200b}"]), specialist("Wu", ["lamps"])]
  with_tool(() => {
    expect run_command("", input: day_json(["09:00-10:00"], specialists, [buyer("Bo", ["lamps"])]))
      == refusal(2, `Bo asks for "lamps", which could mean Li or Wu`)
  })
}

test "a zero-width space isn't a space, and a refusal quotes the request as written"
    with scenarios {
  with_tool(() => {
    expect bo_visits_li(products: ["solar panels"], wants: ["solar\u{200b}panels"])
      == refusal(2, "Bo asks for \"solar\u{200b}panels\", which isn't a specialist or a product")
  })
}

// From one minute of the day up to another. These helpers share no code with the program's.
data Span { from: Int, to: Int }

fn Span.overlaps(self, other: Span) -> Bool { @from < other.to and other.from < @to }

fn hh_mm(minute: Int) -> Text { "{(minute / 60).zero_pad(2)}:{(minute % 60).zero_pad(2)}" }

fn Span.written(self) -> Text { "{hh_mm(@from)}-{hh_mm(@to)}" }

// The rest of the 24 hours, with the later part first.
fn all_but(away: Span) -> List<Text> {
  [Span { from: away.to, to: 1440 }.written(), Span { from: 0, to: away.from }.written()]
}

fn minute_of(time: Str) -> Int {
  digits = time.replace(":", "").to_int() else panic("not a time")
  digits / 100 * 60 + digits % 100
}

fn Span.read(time: Str) -> Span {
  Span { from: minute_of(time[..5]), to: minute_of(time[6..]) }
}

test "the printed times keep to odd hours and to everyone's breaks" (seed: u64) with scenarios {
  var rng = random.new(seed)
  minutes = rng.between(7, 25)
  morning = Span { from: rng.between(530, 550), to: rng.between(560, 620) }
  afternoon = Span { from: morning.to + rng.below(30), to: 900 }

  // Everyone takes one break, which needn't begin or end with a slot.
  var breaks = Map<Text, Span>()
  for name in ["Amara", "Bo", "Cy", "Li", "Wu"] {
    leaves = rng.between(530, 620)
    breaks[name] = Span { from: leaves, to: leaves + rng.between(1, 45) }
  }

  specialists = [
    specialist("Li", ["lamps"], available: all_but(breaks["Li"])),
    specialist("Wu", ["fans"], available: all_but(breaks["Wu"])),
  ]
  buyers = [
    buyer("Amara", ["lamps"], available: all_but(breaks["Amara"])),
    buyer("Bo", ["fans"], available: all_but(breaks["Bo"])),
    buyer("Cy", ["Li", "Wu"], available: all_but(breaks["Cy"])),
  ]
  input = day_json([morning.written(), afternoon.written()], specialists, buyers, minutes)
  with_tool(() => {
    output = run_command("", input: input).stdout
    for (name, others) in [
      ("Amara", "Li"),
      ("Bo", "Wu"),
      ("Cy", "Li Wu"),
      ("Li", "Amara Cy"),
      ("Wu", "Bo Cy"),
    ] {
      card = read_card(output, name)
      expect card.map(line => line.other).sorted().join(" ") == others
      for line in card {
        time = Span.read(line.time)
        expect time.to - time.from == minutes and not time.overlaps(breaks[name])
        expect [morning, afternoon].any(open => open.from <= time.from and time.to <= open.to)
        expect card.count(another => Span.read(another.time).overlaps(time)) == 1
        expect read_card(output, line.other).has(CardLine { ..line, other: name })
      }
    }
  })
}

const bo = buyer("Bo", ["lamps", "fans"])
const ana = buyer("Ana", ["lamps"], available: ["09:20-09:40"])
const first_day = day_json(["09:00-11:00"], [li, wu], [bo, ana])

fn saved_plan() -> Text? {
  read_file("plan.json").map(text => text.words().list().join(""))
}

const first_plan = plan_json(["Bo Li 09:00-09:20", "Bo Wu 09:20-09:40", "Ana Li 09:20-09:40"])

test "a saved plan has the meetings in the order of the buyers' cards" with scenarios {
  with_tool(() => {
    write_file("day.json", first_day)
    stdout = """
      Buyer: Bo
        09:00-09:20  Li  lamps
        09:20-09:40  Wu  fans

      Buyer: Ana
        09:20-09:40  Li  lamps

      Specialist: Li
        09:00-09:20  Bo   lamps
        09:20-09:40  Ana  lamps

      Specialist: Wu
        09:20-09:40  Bo  fans

      Buyer  Old finish  New finish  Old wait  New wait
      Bo          09:40       09:40     0 min     0 min
      Ana         09:40       09:40     0 min     0 min

      Whole day           Old     New
      Meetings booked  3 of 3  3 of 3
      Slots                 2       2
      Finish            09:40   09:40
      Buyers' waiting   0 min   0 min

      The busiest person has 2 meetings.

      """
    expect run_command("--save plan.json day.json") == CommandResult { stdout }
    expect saved_plan() == first_plan
  })
}

test "an empty file or a plan is replaced" with scenarios {
  held: Text = each("", plan_json([]), plan_json(["Dee Li 08:00-08:05"]))
  with_tool(() => {
    write_file("plan.json", held)
    expect run_command("--save plan.json", input: first_day).exit_code == 0
    expect saved_plan() == first_plan
  })
}

fn expect_refusal(ran: CommandResult, exit_code: Int, mention: Str) {
  expect (ran.exit_code, ran.stdout) == (exit_code, "") and ran.stderr.contains(mention)
}

test "a file that holds anything else isn't replaced" with scenarios {
  held: Text =
    each(any_day, "\n", "\{}", "[]", `{"meetings": [], "note": "call Bo"}`, first_plan[..30])
  with_tool(() => {
    write_file("plan.json", held)
    expect_refusal(run_command("--save plan.json", input: any_day), 2, "plan.json")
    expect read_file("plan.json") == held
  })
}

test "the day's file isn't replaced by its own plan" with scenarios {
  with_tool(() => {
    write_file("day.json", first_day)
    expect_refusal(run_command("--save day.json day.json"), 2, "day.json")
    expect read_file("day.json") == first_day
  })
}

test "a refused run leaves the plan untouched" with scenarios {
  (input, exit_code): (Text, Int) = each(
    (day_json(["09:00-09:20"], [li, wu], [buyer("Cy", ["Li", "Wu"])]), 1),
    (day_json(["09:00-12:00"], [li, wu], [buyer("Cy", ["Li", "tea"])]), 2),
    (`{"days": ["09:00-12:00"], "slot_minutes": 20, "specialists": [], "buyers": []}`, 2),
  )
  held: Text? = each(none, some(first_plan))
  with_tool(() => {
    if held is some(text) { write_file("plan.json", text) }
    expect_refusal(run_command("--save plan.json", input: input), exit_code, "")
    expect read_file("plan.json") == held
  })
}

test "no cards are printed if the plan can't be written" with scenarios {
  with_tool(() => {
    ran = run_command("--save nowhere/plan.json", input: any_day)
    expect_refusal(ran, 3, "nowhere/plan.json")
    write_file("plan.json", first_plan)
    scenarios.set_disk_fault(:full)
    expect_refusal(run_command("--save plan.json", input: any_day), 3, "plan.json")
    expect read_file("plan.json") == first_plan
  })
}

test "the plan is put back if the cards are lost" with scenarios {
  held: Text? = each(none, some(first_plan))
  with_tool(() => {
    if held is some(text) { write_file("plan.json", text) }
    write_file("day.json", any_day)
    process = start_command("--save plan.json day.json")
    process.close_output()
    expect process.wait_for_exit(1m) == 3 and read_file("plan.json") == held
  })
}

test "a plan is never left half written" with scenarios {
  with_tool(() => {
    write_file("plan.json", first_plan)
    write_file("day.json", any_day)
    scenarios.check_all_or_nothing("--save plan.json day.json")
  })
}

test "two runs that save at once leave the plan of one" with scenarios {
  with_tool(() => {
    write_file("day.json", any_day)
    write_file("other.json", first_day)
    scenarios.check_concurrent("--save plan.json day.json", "--save plan.json other.json")
  })
}

const cards_with_cy = """
  Buyer: Cy
    09:00-09:20  Wu  fans
    09:40-10:00  Li  lamps

  Buyer: Bo
    09:00-09:20  Li  lamps
    09:20-09:40  Wu  fans

  Buyer: Ana
    09:20-09:40  Li  lamps

  Specialist: Li
    09:00-09:20  Bo   lamps
    09:20-09:40  Ana  lamps
    09:40-10:00  Cy   lamps

  Specialist: Wu
    09:00-09:20  Cy  fans
    09:20-09:40  Bo  fans

  Buyer  Old finish  New finish  Old wait  New wait
  Cy          10:00       10:00    20 min    20 min
  Bo          09:40       09:40     0 min     0 min
  Ana         09:40       09:40     0 min     0 min

  Whole day           Old     New
  Meetings booked  5 of 5  5 of 5
  Slots                 3       3
  Finish            10:00   10:00
  Buyers' waiting  20 min  20 min

  The busiest person has 3 meetings.

  """

test "a late buyer is fitted around the plan, which is saved over" with scenarios {
  option = each("", "--may-move")
  input = day_json(["09:00-11:00"], [li, wu], [buyer("Cy", ["fans", "lamps"]), bo, ana])
  with_tool(() => {
    write_file("plan.json", first_plan)
    changes = "New: Cy with Wu, 09:00-09:20\nNew: Cy with Li, 09:40-10:00\nReprint: Cy, Li, Wu\n"
    expect run_command("--keep plan.json --save plan.json", input: input)
      == CommandResult { stdout: "{cards_with_cy}\n{changes}" }
    expect run_command("--keep plan.json {option}", input: input)
      == CommandResult { stdout: "{cards_with_cy}\nNo changes.\n" }
  })
}

test "a mistake in the plan names its file" with scenarios {
  option = each("", "--may-move")
  (edited, mention): (Text, Text) = each(
    ("", ""),
    (first_plan[..30], ""),
    ("\{}", "meetings"),
    (first_plan.replace(`"time"`, `"note":"","time"`), "the name at column 46 isn't allowed here"),
    (plan_json(["Bo Li 09:00"]), "must be a period"),
    (plan_json(["\u{200b} Li 09:00-09:20"]), "can't be blank"),
    (plan_json(["Bo Li 09:00-09:20", "BO li 09:40-10:00"]), "BO with li is listed twice"),
    (plan_json(["Dee Li 09:00-09:20", "Dee Li 09:00-09:20"]), "Dee with Li is listed twice"),
    (
      plan_json(["Bo Li 09:20-09:40", "Ana LI 09:20-09:40"]),
      "Li has two appointments at 09:20-09:40",
    ),
  )
  with_tool(() => {
    write_file("edited.json", edited)
    ran = run_command("--keep edited.json --save plan.json {option}", input: first_day)
    expect_refusal(ran, 2, "edited.json")
    expect ran.stderr.contains(mention) and read_file("plan.json") is none
  })
}

test "a missing plan isn't taken for an empty one" with scenarios {
  with_tool(() => {
    expect run_command("--keep plan.json --save plan.json", input: any_day)
      == refusal(2, `"plan.json": no such file or folder`)
  })
}

// Cy can only come when Bo has Li.
const tight_day = day_json(
  ["09:00-10:20"],
  [li],
  [
    buyer("Bo", ["lamps"], available: ["09:00-09:40", "10:00-10:20"]),
    buyer("Ana", ["lamps"]),
    buyer("Cy", ["lamps"], available: ["09:00-09:20"]),
  ],
)

const tight_plan = plan_json(["Bo Li 09:00-09:20", "Ana Li 09:20-09:40"])

test "--may-move is suggested, unless no timetable could fit" with scenarios {
  cy_comes_too_early = day_json(
    ["09:00-10:20"],
    [li],
    [
      buyer("Bo", ["lamps"]),
      buyer("Ana", ["lamps"]),
      buyer("Cy", ["lamps"], available: ["08:00-08:20"]),
    ],
  )
  with_tool(() => {
    write_file("plan.json", tight_plan)
    expect run_command("--keep plan.json --save plan.json", input: tight_day) == refusal(
      1,
      "found no way to fit every meeting around the appointments that stand; try --may-move",
    )
    expect read_file("plan.json") == tight_plan
    expect run_command("--keep plan.json", input: cy_comes_too_early)
      == refusal(1, "Cy and Li have no slot in common")
  })
}

test "an edited plan's appointments are cancelled, moved or left standing" with scenarios {
  specialists = [li, specialist("Wu", ["fans"], available: ["09:20-10:00"])]
  input = day_json(["09:00-11:00"], specialists, [
    buyer("Ana", ["fans"], available: ["09:00-09:40"]),
    buyer("Bo", ["lamps"]),
    buyer("Cy", ["lamps"], available: ["09:20-09:50"]),
    buyer("Eve", []),
  ])
  edited = plan_json([
    "Eve Wu 09:40-10:00",
    "Cy Li 09:30-09:50",
    "BO li 10:20-10:40",
    "Dee Li 10:20-10:40",
    "ana Wu 09:00-09:20",
  ])
  with_tool(() => {
    write_file("plan.json", edited)
    stdout = """
      Buyer: Ana
        09:20-09:40  Wu  fans

      Buyer: Bo
        10:20-10:40  Li  lamps

      Buyer: Cy
        09:20-09:40  Li  lamps

      Buyer: Eve
        No meetings

      Specialist: Li
        09:20-09:40  Cy  lamps
        10:20-10:40  Bo  lamps

      Specialist: Wu
        09:20-09:40  Ana  fans

      Buyer  Old finish  New finish  Old wait  New wait
      Ana         09:40       09:40     0 min     0 min
      Bo          10:40       10:40     0 min     0 min
      Cy          09:40       09:40     0 min     0 min
      Eve             -           -     0 min     0 min

      Whole day           Old     New
      Meetings booked  3 of 3  3 of 3
      Slots                 5       5
      Finish            10:40   10:40
      Buyers' waiting   0 min   0 min

      The busiest person has 2 meetings.

      Cancelled: Eve with Wu, 09:40-10:00
      Cancelled: Dee with Li, 10:20-10:40
      Moved: Ana with Wu, 09:00-09:20 to 09:20-09:40
      Moved: Cy with Li, 09:30-09:50 to 09:20-09:40
      Reprint: Ana, Cy, Eve, Li, Wu

      """
    expect run_command("--keep plan.json", input: input) == CommandResult { stdout }
  })
}

test "a plan that was just saved gives the same cards, however odd the names" with scenarios {
  name = each("B\u{7}o", "B\to", "\u{202b}عمر\u{202c}", `"B\o"`, "Παΐσιος", "B\u{fffd}o")
  buyers = [buyer("Amara", ["lamps"]), buyer(name, ["fans"]), buyer("Cy", ["Li", "Wu"])]
  with_tool(() => {
    write_file("day.json", day_json(["09:00-12:00"], [li, wu], buyers))
    saved = run_command("--save plan.json day.json")
    kept = run_command("--keep plan.json day.json")
    expect (saved.exit_code, kept.exit_code) == (0, 0)
      and kept.stdout.ends_with("\n\nNo changes.\n")
    expect kept.stdout.cut_text("Old finish").0 == saved.stdout.cut_text("Old finish").0
  })
}

test "a change of topics alone isn't listed" with scenarios {
  input = day_json(["09:00-11:00"], [li, wu], [buyer("Bo", ["lamps", "Wu"]), ana])
  with_tool(() => {
    write_file("plan.json", first_plan)
    ran = run_command("--keep plan.json", input: input)
    expect ran.stdout.ends_with("\n\nNo changes.\n")
  })
}

test "--may-move moves one appointment, though moving two would finish earlier" with scenarios {
  with_tool(() => {
    write_file("plan.json", tight_plan)
    stdout = """
      Buyer: Bo
        10:00-10:20  Li  lamps

      Buyer: Ana
        09:20-09:40  Li  lamps

      Buyer: Cy
        09:00-09:20  Li  lamps

      Specialist: Li
        09:00-09:20  Cy   lamps
        09:20-09:40  Ana  lamps
        10:00-10:20  Bo   lamps

      Buyer  Old finish  New finish  Old wait  New wait
      Bo          09:20       10:20     0 min     0 min
      Ana         09:40       09:40     0 min     0 min
      Cy     1 unbooked       09:20     0 min     0 min

      Whole day           Old     New
      Meetings booked  2 of 3  3 of 3
      Slots                 2       4
      Finish            09:40   10:20
      Buyers' waiting   0 min   0 min

      The busiest person has 3 meetings.

      Moved: Bo with Li, 09:00-09:20 to 10:00-10:20
      New: Cy with Li, 09:00-09:20
      Reprint: Bo, Cy, Li

      """
    expect run_command("--keep plan.json --may-move", input: tight_day) == CommandResult { stdout }
  })
}

test "--may-move moves nothing just to shorten the day" with scenarios {
  buyers = [buyer("Amara", ["lamps"]), buyer("Bo", ["fans"]), buyer("Cy", ["Li", "Wu"])]
  with_tool(() => {
    write_file("day.json", day_json(["09:00-12:00"], [li, wu], buyers))
    write_file("plan.json", plan_json(["Amara Li 11:40-12:00"]))
    ran = run_command("--keep plan.json --may-move day.json")
    expect ran == run_command("--keep plan.json day.json")
    expect ran.stdout.starts_with("Buyer: Amara\n  11:40-12:00  Li")
  })
}

test "--may-move isn't suggested once it's given" with scenarios {
  with_tool(() => {
    write_file("plan.json", first_plan)
    expect_refusal(run_command("--keep plan.json", input: tangled_day), 1, "--may-move")
    expect run_command("--keep plan.json --may-move", input: tangled_day)
      == refusal(1, "found no way to fit every meeting into the hours when people are there")
  })
}

test "--may-move needs --keep" with scenarios {
  with_tool(() => {
    expect_refusal(
      run_command("--may-move --save plan.json", input: any_day),
      2,
      "--may-move needs --keep",
    )
    expect read_file("plan.json") is none
  })
}

const bo_and_late_cy =
  day_json(["09:00-12:00"], [li, wu], [buyer("Bo", ["lamps"]), buyer("Cy", ["lamps", "fans"])])

test "a late buyer is booked from the first slot that hasn't begun" with scenarios {
  cards = """
    Buyer: Bo
      10:20-10:40  Li  lamps

    Buyer: Cy
      10:20-10:40  Wu  fans
      10:40-11:00  Li  lamps

    Specialist: Li
      10:20-10:40  Bo  lamps
      10:40-11:00  Cy  lamps

    Specialist: Wu
      10:20-10:40  Cy  fans

    Buyer  Old finish  New finish  Old wait  New wait
    Bo          10:40       10:40     0 min     0 min
    Cy          11:00       11:00     0 min     0 min

    Whole day           Old     New
    Meetings booked  3 of 3  3 of 3
    Slots                 6       6
    Finish            11:00   11:00
    Buyers' waiting   0 min   0 min

    The busiest person has 2 meetings.

    """
  changes = "New: Cy with Wu, 10:20-10:40\nNew: Cy with Li, 10:40-11:00\nReprint: Cy, Li, Wu\n"
  with_tool(() => {
    write_file("day.json", bo_and_late_cy)
    write_file("plan.json", plan_json(["Bo Li 10:20-10:40"]))
    expect run_command("--keep plan.json --save plan.json --now 10:05 day.json")
      == CommandResult { stdout: "{cards}\n{changes}" }
    for now in ["08:00", "10:20", "10:21", "24:00"] {
      expect run_command("--keep plan.json --now {now} day.json")
        == CommandResult { stdout: "{cards}\nNo changes.\n" }
    }
  })
}

test "--now has to be a time of day" with scenarios {
  now = each("10:60", "24:01", "10", "9:5", "10:05:00", "-9:05", "10:00-10:20", "10:\u{200b}05", "")
  with_tool(() => {
    write_file("plan.json", first_plan)
    expect_refusal(
      run_command("--keep plan.json --save plan.json --now={now}", input: any_day),
      2,
      "--now",
    )
    expect read_file("plan.json") == first_plan
  })
}

test "at or before opening, --now changes no cards and no message" with scenarios {
  now = each("0:00", "08:59", "9:00")
  input = day_json(
    [each("09:00-12:00", "09:00-09:20")],
    [li, wu],
    [buyer("Amara", ["lamps"]), buyer("Bo", ["fans"]), buyer("Cy", ["Li", "Wu"])],
  )
  with_tool(() => {
    expect run_command("--now {now}", input: input) == run_command("", input: input)
  })
}

test "a slot can be booked as it starts, but not a minute later" with scenarios {
  input = day_json(
    ["09:00-10:00", "13:00-14:00"],
    [li],
    [buyer("Bo", ["lamps"]), buyer("Ana", ["lamps"], available: ["09:00-10:00"])],
  )
  stdout = """
    Buyer: Bo
      13:00-13:20  Li  lamps

    Buyer: Ana
      09:40-10:00  Li  lamps

    Specialist: Li
      09:40-10:00  Ana  lamps
      13:00-13:20  Bo   lamps

    Buyer  Old finish  New finish  Old wait  New wait
    Bo          10:00       13:20     0 min     0 min
    Ana    1 unbooked       10:00     0 min     0 min

    Whole day           Old     New
    Meetings booked  1 of 2  2 of 2
    Slots                 3       4
    Finish            10:00   13:20
    Buyers' waiting   0 min   0 min

    The busiest person has 2 meetings.

    """
  with_tool(() => {
    expect run_command("--now 9:40", input: input) == CommandResult { stdout }
    expect run_command("--now 9:41", input: input)
      == refusal(1, "from 09:41 on, Ana and Li have no slot in common")
    expect run_command("--now 24:00", input: input)
      == refusal(1, "from 24:00 on, Bo and Li have no slot in common")
  })
}

test "--now may fall in a break, and slots still count from opening" with scenarios {
  specialists = [li, specialist("Wu", ["fans"], available: ["09:00-13:20"])]
  input = day_json(["09:00-12:00", "13:00-15:00"], specialists, [buyer("Ana", ["lamps", "fans"])])
  stdout = """
    Buyer: Ana
      13:00-13:20  Wu  fans
      13:20-13:40  Li  lamps

    Specialist: Li
      13:20-13:40  Ana  lamps

    Specialist: Wu
      13:00-13:20  Ana  fans

    Buyer  Old finish  New finish  Old wait  New wait
    Ana    1 unbooked       13:40     0 min     0 min

    Whole day           Old     New
    Meetings booked  1 of 2  2 of 2
    Slots                10      11
    Finish            13:20   13:40
    Buyers' waiting   0 min   0 min

    The busiest person has 2 meetings.

    Cancelled: Dee with Li, 13:20-13:40
    Moved: Ana with Wu, 14:00-14:20 to 13:00-13:20
    New: Ana with Li, 13:20-13:40
    Reprint: Ana, Li, Wu

    """
  with_tool(() => {
    write_file("plan.json", plan_json(["Ana Wu 14:00-14:20", "Dee Li 13:20-13:40"]))
    expect run_command("--keep plan.json --now 12:10", input: input) == CommandResult { stdout }
  })
}

const cy_leaves_early = day_json(
  ["09:00-11:00"],
  [li],
  [buyer("Bo", ["lamps"]), buyer("Cy", ["lamps"], available: ["09:00-10:20"])],
)

test "--may-move sends nobody back to a slot that has begun" with scenarios {
  stdout = """
    Buyer: Bo
      10:20-10:40  Li  lamps

    Buyer: Cy
      10:00-10:20  Li  lamps

    Specialist: Li
      10:00-10:20  Cy  lamps
      10:20-10:40  Bo  lamps

    Buyer  Old finish  New finish  Old wait  New wait
    Bo          10:20       10:40     0 min     0 min
    Cy     1 unbooked       10:20     0 min     0 min

    Whole day           Old     New
    Meetings booked  1 of 2  2 of 2
    Slots                 4       5
    Finish            10:20   10:40
    Buyers' waiting   0 min   0 min

    The busiest person has 2 meetings.

    Moved: Bo with Li, 10:00-10:20 to 10:20-10:40
    New: Cy with Li, 10:00-10:20
    Reprint: Bo, Cy, Li

    """
  reason = "found no way to fit every meeting around the appointments that stand; try --may-move"
  with_tool(() => {
    write_file("day.json", cy_leaves_early)
    write_file("plan.json", plan_json(["Bo Li 10:00-10:20"]))
    expect run_command("--keep plan.json --save plan.json --now 09:50 day.json")
      == refusal(1, "from 09:50 on, {reason}")
    expect run_command("--keep plan.json --may-move --now 09:50 day.json")
      == CommandResult { stdout }
  })
}

test "--may-move isn't suggested if the slots that are left could never be enough" with scenarios {
  option = each("", "--may-move")
  crowded = day_json(
    ["09:00-11:00"],
    [li],
    [buyer("Bo", ["lamps"]), buyer("Cy", ["lamps"]), buyer("Di", ["Li"])],
  )
  with_tool(() => {
    write_file("plan.json", plan_json(["Bo Li 09:00-09:20"]))
    expect run_command("--keep plan.json --now 10:01 {option}", input: cy_leaves_early)
      == refusal(1, "from 10:01 on, Cy and Li have no slot in common")
    expect run_command("--keep plan.json --now 10:40 {option}", input: crowded)
      == refusal(1, "from 10:40 on, Li has 2 meetings, but only 1 slot for them")
  })
}

test "an appointment that has begun stands, unless its buyer wasn't there for it" with scenarios {
  came_late = day_json(
    ["09:00-12:00"],
    [li, wu],
    [buyer("Bo", ["lamps"], available: ["11:00-12:00"]), buyer("Cy", ["lamps", "fans"])],
  )
  with_tool(() => {
    write_file("plan.json", plan_json(["Bo Li 09:00-09:20", "Cy Wu 09:00-09:20"]))
    output = run_command("--keep plan.json --now 10:05", input: bo_and_late_cy).stdout
    expect output.starts_with("Buyer: Bo\n  09:00-09:20  Li")
    expect output.contains("Buyers' waiting  60 min  60 min\n")
    expect output.ends_with("\n\nNew: Cy with Li, 10:20-10:40\nReprint: Cy, Li\n")
    moved = run_command("--keep plan.json --now 10:05", input: came_late).stdout
    expect moved.contains("\n\nMoved: Bo with Li, 09:00-09:20 to 11:00-11:20\n")
  })
}

test "a buyer can't be listed twice with two kinds of apostrophe" with scenarios {
  buyers = [buyer("O'Neil", ["lamps"]), buyer("O’Neil", ["fans"])]
  with_tool(() => {
    expect run_command("", input: day_json(["09:00-11:00"], [li, wu], buyers))
      == refusal(2, "O’Neil is listed twice")
  })
}

test "apostrophes and hyphens match plain ones, and are printed and saved as typed" with scenarios {
  name = "Jean\u{2011}Luc O’Neil"
  input = day_json(
    ["09:00-17:00"],
    [specialist("Li", ["men's T-shirts"])],
    [buyer(name, ["men\u{2019}s T\u{2013}shirts"])],
  )
  kept = `{"meetings": [{"buyer": "Jean-Luc O'Neil", "specialist": "Li", "time": "09:00-09:20"}]}`
  stdout = """
    Buyer: {name}
      09:00-09:20  Li  men’s T–shirts

    Specialist: Li
      09:00-09:20  {name}  men’s T–shirts

    Buyer            Old finish  New finish  Old wait  New wait
    {name}       09:20       09:20     0 min     0 min

    Whole day           Old     New
    Meetings booked  1 of 1  1 of 1
    Slots                 1       1
    Finish            09:20   09:20
    Buyers' waiting   0 min   0 min

    The busiest person has 1 meeting.

    No changes.

    """
  with_tool(() => {
    write_file("plan.json", kept)
    expect run_command("--keep plan.json --save plan.json --now 14:00", input: input)
      == CommandResult { stdout }
    expect read_file("plan.json") is some(saved) and saved.contains(name)
  })
}

const apostrophes = "'\u{2018}\u{2019}\u{2bc}"
const hyphens = "-\u{2010}\u{2011}\u{2013}"

// Puts one of the marks, at random, in place of each ~.
fn with_marks(text: Str, marks: [Char], edit rng: random.Rng) -> Text {
  var typed = ""
  for char in text.chars {
    typed.push_char(if char == '~' { marks[rng.below(marks.size)] } else { char })
  }

  typed
}

test "no kind of apostrophe or hyphen changes who meets whom, or when" (seed: u64) with scenarios {
  var rng = random.new(seed)
  marks = each(apostrophes, hyphens).char_list()
  specialists = [specialist("Li", ["lamp~s"]), specialist("W~u", ["fans"])]
  input = day_json(["09:00-11:00"], specialists, [buyer("B~o", ["lamp~s", "lamp~s", "W~u"])])
  kept = plan_json(["B~o W~u 10:00-10:20"])
  with_tool(() => {
    write_file("plan.json", with_marks(kept, marks[..1], edit rng))
    plain = run_command("--keep plan.json", input: with_marks(input, marks[..1], edit rng))
    write_file("plan.json", with_marks(kept, marks, edit rng))
    var output = run_command("--keep plan.json", input: with_marks(input, marks, edit rng)).stdout
    for mark in marks { output = output.replace("{mark}", "{marks[0]}") }
    expect plain == CommandResult { stdout: output }
  })
}

const cy_walks_up =
  day_json(["09:00-17:00"], [li, wu], [buyer("Bo", ["lamps", "fans"]), buyer("Cy", ["lamps"])])

test "a buyer who walks up gets the first free slot, though another buyer waits" with scenarios {
  stdout = """
    Buyer: Bo
      09:00-09:20  Li  lamps
      16:40-17:00  Wu  fans

    Buyer: Cy
      10:00-10:20  Li  lamps

    Specialist: Li
      09:00-09:20  Bo  lamps
      10:00-10:20  Cy  lamps

    Specialist: Wu
      16:40-17:00  Bo  fans

    Buyer  Old finish  New finish  Old wait  New wait
    Bo          17:00       17:00   440 min   440 min
    Cy          10:20       10:20     0 min     0 min

    Whole day            Old      New
    Meetings booked   3 of 3   3 of 3
    Slots                 24       24
    Finish             17:00    17:00
    Buyers' waiting  440 min  440 min

    The busiest person has 2 meetings.

    New: Cy with Li, 10:00-10:20
    Reprint: Cy, Li

    """
  with_tool(() => {
    write_file("plan.json", plan_json(["Bo Li 09:00-09:20", "Bo Wu 16:40-17:00"]))
    expect run_command("--keep plan.json --now 10:00", input: cy_walks_up)
      == CommandResult { stdout }
  })
}

test "without a plan, no meeting is needlessly late either" with scenarios {
  specialists = [
    li,
    specialist("Wu", ["fans"], available: ["09:00-09:20"]),
    specialist("Xu", ["cables"], available: ["16:40-17:00"]),
  ]
  input = day_json(["09:00-17:00"], specialists, [
    buyer("Bo", ["fans", "cables"]),
    buyer("Cy", ["lamps"], available: ["10:00-17:00"]),
  ])
  stdout = """
    Buyer: Bo
      09:00-09:20  Wu  fans
      16:40-17:00  Xu  cables

    Buyer: Cy
      10:00-10:20  Li  lamps

    Specialist: Li
      10:00-10:20  Cy  lamps

    Specialist: Wu
      09:00-09:20  Bo  fans

    Specialist: Xu
      16:40-17:00  Bo  cables

    Buyer  Old finish  New finish  Old wait  New wait
    Bo          17:00       17:00   440 min   440 min
    Cy          10:20       10:20     0 min     0 min

    Whole day            Old      New
    Meetings booked   3 of 3   3 of 3
    Slots                 24       24
    Finish             17:00    17:00
    Buyers' waiting  440 min  440 min

    The busiest person has 2 meetings.

    """
  with_tool(() => {
    expect run_command("", input: input) == CommandResult { stdout }
  })
}

test "a new meeting is still late if that saves waiting" with scenarios {
  stdout = """
    Buyer: Bo
      16:20-16:40  Li  lamps
      16:40-17:00  Wu  fans

    Buyer: Cy
      10:20-10:40  Li  lamps

    Specialist: Li
      10:20-10:40  Cy  lamps
      16:20-16:40  Bo  lamps

    Specialist: Wu
      16:40-17:00  Bo  fans

    Buyer  Old finish  New finish  Old wait  New wait
    Bo          17:00       17:00   360 min     0 min
    Cy          11:00       10:40     0 min     0 min

    Whole day            Old     New
    Meetings booked   3 of 3  3 of 3
    Slots                 24      24
    Finish             17:00   17:00
    Buyers' waiting  360 min   0 min

    The busiest person has 2 meetings.

    New: Bo with Li, 16:20-16:40
    New: Cy with Li, 10:20-10:40
    Reprint: Bo, Cy, Li

    """
  with_tool(() => {
    write_file("plan.json", plan_json(["Bo Wu 16:40-17:00"]))
    expect run_command("--keep plan.json --now 10:05", input: cy_walks_up)
      == CommandResult { stdout }
  })
}

test "an appointment that makes way goes to the nearest slot that doesn't lengthen the day"
    with scenarios {
  input = day_json(
    ["09:00-17:00"],
    [li, wu],
    [buyer("Bo", ["lamps"]), buyer("Cy", ["lamps"], available: ["16:00-16:20"])],
  )
  stdout = """
    Buyer: Bo
      15:40-16:00  Li  lamps

    Buyer: Cy
      16:00-16:20  Li  lamps

    Specialist: Li
      15:40-16:00  Bo  lamps
      16:00-16:20  Cy  lamps

    Specialist: Wu
      No meetings

    Buyer  Old finish  New finish  Old wait  New wait
    Bo          16:20       16:00     0 min     0 min
    Cy     1 unbooked       16:20     0 min     0 min

    Whole day           Old     New
    Meetings booked  1 of 2  2 of 2
    Slots                22      22
    Finish            16:20   16:20
    Buyers' waiting   0 min   0 min

    The busiest person has 2 meetings.

    Moved: Bo with Li, 16:00-16:20 to 15:40-16:00
    New: Cy with Li, 16:00-16:20
    Reprint: Bo, Cy, Li

    """
  with_tool(() => {
    write_file("plan.json", plan_json(["Bo Li 16:00-16:20"]))
    expect run_command("--keep plan.json --may-move --now 10:00", input: input)
      == CommandResult { stdout }
  })
}

test "an appointment that no longer stands takes the later of the two nearest slots"
    with scenarios {
  specialists = [specialist("Li", ["lamps"], available: ["09:00-16:00", "16:20-17:00"]), wu]
  input = day_json(["09:00-17:00"], specialists, [buyer("Bo", ["lamps"]), buyer("Cy", ["fans"])])
  stdout = """
    Buyer: Bo
      16:20-16:40  Li  lamps

    Buyer: Cy
      16:40-17:00  Wu  fans

    Specialist: Li
      16:20-16:40  Bo  lamps

    Specialist: Wu
      16:40-17:00  Cy  fans

    Buyer  Old finish  New finish  Old wait  New wait
    Bo          10:20       16:40     0 min     0 min
    Cy          17:00       17:00     0 min     0 min

    Whole day           Old     New
    Meetings booked  2 of 2  2 of 2
    Slots                24      24
    Finish            17:00   17:00
    Buyers' waiting   0 min   0 min

    The busiest person has 1 meeting.

    Moved: Bo with Li, 16:00-16:20 to 16:20-16:40
    Reprint: Bo, Li

    """
  with_tool(() => {
    write_file("plan.json", plan_json(["Bo Li 16:00-16:20", "Cy Wu 16:40-17:00"]))
    expect run_command("--keep plan.json --now 10:00", input: input) == CommandResult { stdout }
  })
}

// The lines that list the changes to a plan.
fn changes_to(appointments: [Str], input: Str, options: Str = "") -> List<Text> {
  write_file("plan.json", plan_json(appointments))
  output = run_command("--keep plan.json {options}", input: input).stdout
  output.lines()
    .filter(line => line.starts_with("Moved") or line.starts_with("New"))
    .map(line => "{line}")
}

// Zed's appointment keeps the day from finishing any earlier.
const zed = buyer("Zed", ["fans"])
const zed_is_last = "Zed Wu 16:40-17:00"

test "nearness is by the clock, across a break or from a time that isn't a slot" with scenarios {
  (from, to) = each(
    ("14:00-14:20", "14:40-15:00"),
    ("12:50-13:10", "11:40-12:00"),
    ("13:10-13:30", "14:40-15:00"),
    ("10:09-11:00", "10:00-10:20"),
    ("10:10-10:30", "10:20-10:40"),
    ("23:00-23:20", "16:40-17:00"),
  )
  input = day_json(
    ["09:00-12:00", "14:00-17:00"],
    [li, wu],
    [buyer("Bo", ["lamps"], available: ["9:00-14:00", "14:40-17:00"]), zed],
  )
  with_tool(() => {
    expect changes_to(["Bo Li {from}", zed_is_last], input) == ["Moved: Bo with Li, {from} to {to}"]
  })
}

test "a buyer's new meeting goes late to keep their moved one near its time" with scenarios {
  input = day_json(
    ["09:00-17:00"],
    [li, wu],
    [buyer("Bo", ["fans", "lamps"], available: ["9:00-15:00"]), zed],
  )
  with_tool(() => {
    expect changes_to(["Bo Li 15:00-15:20", zed_is_last], input)
      == ["Moved: Bo with Li, 15:00-15:20 to 14:40-15:00", "New: Bo with Wu, 14:20-14:40"]
  })
}

test "a new meeting makes way for a moved appointment" with scenarios {
  specialists = [specialist("Li", ["lamps"], available: ["10:00-17:00"]), wu]
  input = day_json(["09:00-17:00"], specialists, [buyer("Cy", ["lamps"]), buyer("Bo", ["lamps"])])
  with_tool(() => {
    expect changes_to(["Bo Li 09:40-10:00"], input)
      == ["Moved: Bo with Li, 09:40-10:00 to 10:00-10:20", "New: Cy with Li, 10:20-10:40"]
  })
}

test "of two appointments that could make way, the one that goes less far moves" with scenarios {
  bo_moves = ("Bo with Li, 14:00-14:20 to 13:40-14:00", "14:00-14:20")
  di_moves = ("Di with Li, 14:20-14:40 to 14:40-15:00", "14:20-14:40")
  (available, (moved, added)): (List<Text>, (Str, Str)) = each(
    (["9:00-14:40", "15:40-17:00"], bo_moves),
    (["9:00-13:00", "14:00-17:00"], di_moves),
    (["9:00-17:00"], di_moves),
  )
  input = day_json(
    ["09:00-17:00"],
    [specialist("Li", ["lamps"], available), wu],
    [
      buyer("Bo", ["lamps"]),
      buyer("Di", ["lamps"]),
      buyer("Cy", ["lamps"], available: ["14:00-14:40"]),
      zed,
    ],
  )
  with_tool(() => {
    expect changes_to(["Bo Li 14:00-14:20", "Di Li 14:20-14:40", zed_is_last], input, "--may-move")
      == ["Moved: {moved}", "New: Cy with Li, {added}"]
  })
}
