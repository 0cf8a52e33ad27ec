// Booking a day, with no options.
import random
import server/scenarios { CommandResult, run_command }
import /src/files { buyer, day_json, li, specialist, tangled_day, wu }
import /src/main { refusal, with_tool }
import /src/printed { CardLine, read_card }

test "one buyer finishes later than under the old rule, so that the day is shorter" with scenarios {
  input = day_json(
    ["09:00-12:00"],
    [li, wu],
    [
      buyer("Ana", ["lamps"], available: ["09:00-09:20"]),
      buyer("Bo", ["fans"]),
      buyer("Cy", ["lamps", "fans"]),
    ],
  )
  stdout = """
    Buyer: Ana
      09:00-09:20  Li  lamps

    Buyer: Bo
      09:20-09:40  Wu  fans

    Buyer: Cy
      09:00-09:20  Wu  fans
      09:20-09:40  Li  lamps

    Specialist: Li
      09:00-09:20  Ana  lamps
      09:20-09:40  Cy   lamps

    Specialist: Wu
      09:00-09:20  Cy  fans
      09:20-09:40  Bo  fans

    Buyer  Old finish  New finish  Old wait  New wait
    Ana         09:20       09:20     0 min     0 min
    Bo          09:20       09:40     0 min     0 min
    Cy          10:00       09:40     0 min     0 min

    Whole day           Old     New
    Meetings booked  4 of 4  4 of 4
    Slots                 3       2
    Finish            10:00   09:40
    Buyers' waiting   0 min   0 min

    The busiest person has 2 meetings.

    """
  with_tool(() => {
    expect run_command("", input: input) == CommandResult { stdout }
  })
}

test "a day with nobody in it takes no slots" with scenarios {
  with_tool(() => {
    ran = run_command("", input: day_json([], [], [], slot_minutes: 5))
    expect ran.exit_code == 0 and ran.stdout.contains("Slots                 0       0\n")
  })
}

test "a day that only just fits around an absence isn't refused" with scenarios {
  input = day_json(
    ["09:00-12:00"],
    [li, wu],
    [
      buyer("Amara", ["lamps"]),
      buyer("Bo", ["fans"]),
      buyer("Cy", ["Li", "Wu"], available: ["11:20-12:00"]),
    ],
  )
  with_tool(() => {
    ran = run_command("", input: input)
    expect ran.exit_code == 0 and ran.stdout.contains("Finish            12:00   12:00\n")
  })
}

test "the minutes after the last whole slot hold no meeting" with scenarios {
  buyers = [buyer("Ana", ["lamps"]), buyer("Bo", ["lamps"]), buyer("Cy", ["lamps"])]
  with_tool(() => {
    expect run_command("", input: day_json(["09:00-09:50"], [li, wu], buyers))
      == refusal(1, "Li has 3 meetings, but only 2 slots for them")
  })
}

test "meetings that don't fit print no cards" with scenarios {
  (amara, cy) = (buyer("Amara", ["lamps"]), buyer("Cy", ["Li", "Wu"]))
  one_slot = day_json(["09:00-09:20"], [li, wu], [amara, buyer("Bo", ["fans"]), cy])
  late_bo = buyer("Bo", ["fans"], available: ["14:00-15:00"])
  with_tool(() => {
    expect run_command("", input: one_slot)
      == refusal(1, "Cy has 2 meetings, but only 1 slot for them")
    expect run_command("", input: day_json(["09:00-12:00"], [li, wu], [amara, late_bo, cy]))
      == refusal(1, "Bo and Wu have no slot in common")
    expect run_command("", input: tangled_day)
      == refusal(1, "found no way to fit every meeting into the hours when people are there")
  })
}

// From one minute of the day up to another. These helpers share no code with the program's.
data Span { from: Int, to: Int }

fn Span.overlaps(self, other: Span) -> Bool { @from < other.to and other.from < @to }

fn hh_mm(minute: Int) -> Text { "{(minute / 60).zero_pad(2)}:{(minute % 60).zero_pad(2)}" }

fn Span.written(self) -> Text { "{hh_mm(@from)}-{hh_mm(@to)}" }

fn minute_of(time: Str) -> Int {
  digits = time.replace(":", "").to_int() else panic("not a time")
  digits / 100 * 60 + digits % 100
}

fn Span.read(time: Str) -> Span {
  Span { from: minute_of(time[..5]), to: minute_of(time[6..]) }
}

// The rest of the 24 hours, with the later part first.
fn all_but(away: Span) -> List<Text> {
  [Span { from: away.to, to: 1440 }.written(), Span { from: 0, to: away.from }.written()]
}

test "the printed times keep to odd hours and to everyone's breaks" (seed: u64) with scenarios {
  var rng = random.new(seed)
  minutes = rng.between(7, 25)
  morning = Span { from: rng.between(530, 550), to: rng.between(560, 620) }
  afternoon = Span { from: morning.to + rng.below(30), to: 900 }

  // Everyone takes one break, which needn't begin or end with a slot.
  var breaks = Map<Text, Span>()
  for name in ["Amara", "Bo", "Cy", "Li", "Wu"] {
    leaves = rng.between(530, 620)
    breaks[name] = Span { from: leaves, to: leaves + rng.between(1, 45) }
  }

  specialists = [
    specialist("Li", ["lamps"], available: all_but(breaks["Li"])),
    specialist("Wu", ["fans"], available: all_but(breaks["Wu"])),
  ]
  buyers = [
    buyer("Amara", ["lamps"], available: all_but(breaks["Amara"])),
    buyer("Bo", ["fans"], available: all_but(breaks["Bo"])),
    buyer("Cy", ["Li", "Wu"], available: all_but(breaks["Cy"])),
  ]
  input = day_json([morning.written(), afternoon.written()], specialists, buyers, minutes)
  with_tool(() => {
    output = run_command("", input: input).stdout
    for (name, others) in [
      ("Amara", "Li"),
      ("Bo", "Wu"),
      ("Cy", "Li Wu"),
      ("Li", "Amara Cy"),
      ("Wu", "Bo Cy"),
    ] {
      card = read_card(output, name)
      expect card.map(line => line.other).sorted().join(" ") == others
      for line in card {
        time = Span.read(line.time)
        expect time.to - time.from == minutes and not time.overlaps(breaks[name])
        expect [morning, afternoon].any(open => open.from <= time.from and time.to <= open.to)
        expect card.count(another => Span.read(another.time).overlaps(time)) == 1
        expect read_card(output, line.other).has(CardLine { ..line, other: name })
      }
    }
  })
}
