// Which names, products and requests count as the same, and how they're printed.
import random
import server/scenarios { CommandResult, read_file, run_command, write_file }
import /src/files { buyer, day_json, li, plan_json, specialist, wu }
import /src/main { refusal, with_tool }

test "a name doesn't win over another specialist's product" with scenarios {
  specialists = [specialist("Jade", ["lamps"]), specialist("Wu", ["jade"])]
  with_tool(() => {
    expect run_command("", input: day_json(["09:00-10:00"], specialists, [buyer("Bo", ["Jade"])]))
      == refusal(2, `Bo asks for "Jade", which could mean Jade or Wu`)
  })
}

// Runs a day that has only these two people.
fn bo_visits_li(products: [Text], wants: [Text]) -> CommandResult {
  input = day_json(["09:00-10:00"], [specialist("Li", products)], [buyer("Bo", wants)])
  run_command("", input: input)
}

// All that's printed if Bo and Li have the day's only meeting.
fn bo_meets_li(topics: Str) -> CommandResult {
  stdout = """
    Buyer: Bo
      09:00-09:20  Li  {topics}

    Specialist: Li
      09:00-09:20  Bo  {topics}

    Buyer  Old finish  New finish  Old wait  New wait
    Bo          09:20       09:20     0 min     0 min

    Whole day           Old     New
    Meetings booked  1 of 1  1 of 1
    Slots                 1       1
    Finish            09:20   09:20
    Buyers' waiting   0 min   0 min

    The busiest person has 1 meeting.

    """
  CommandResult { stdout }
}

test "a topic that's asked for in two spellings is shown once" with scenarios {
  with_tool(() => {
    products: List<Text> = ["lamps", "bulbs"]
    expect bo_visits_li(products, wants: ["lamps", "Lamps"]) == bo_meets_li("lamps")
    expect bo_visits_li(products, wants: ["Lamps", "bulbs", "lamps", "ＢＵＬＢＳ", "lam\u{ad}ps"])
      == bo_meets_li("Lamps, bulbs")
  })
}

test "a letter that's newer than Python's tables is matched in either case" with scenarios {
  with_tool(() => {
    expect bo_visits_li(products: ["\u{a7cc}"], wants: ["\u{a7cd}"]) == bo_meets_li("\u{a7cd}")
  })
}

test "a request that reads like a product is matched, and a tab is still a space" with scenarios {
  with_tool(() => {
    expect bo_visits_li(products: ["lamps\u{200b}", "solar\tpanels"], wants: [
      "lamps", "solar panels",
    ]) == bo_meets_li("lamps, solar panels")
    expect bo_visits_li(products: ["LED lamps"], wants: ["\u{202a}LED lamps\u{202c}"])
      == bo_meets_li("LED lamps")
  })
}

test "a name is matched, and adds no topic, whatever invisible characters it has" with scenarios {
  with_tool(() => {
    input = day_json(
      ["09:00-10:00"],
      [specialist("عمر\u{200f}", ["dates"]), li],
      [
        buyer("Bo", ["عمر"], available: ["09:00-09:20"]),
        buyer("Ana", ["L\u{200b}i\u{feff}"], available: ["09:20-09:40"]),
      ],
    )
    stdout = """
      Buyer: Bo
        09:00-09:20  عمر

      Buyer: Ana
        09:20-09:40  Li

      Specialist: عمر
        09:00-09:20  Bo

      Specialist: Li
        09:20-09:40  Ana

      Buyer  Old finish  New finish  Old wait  New wait
      Bo          09:20       09:20     0 min     0 min
      Ana         09:40       09:40     0 min     0 min

      Whole day           Old     New
      Meetings booked  2 of 2  2 of 2
      Slots                 2       2
      Finish            09:40   09:40
      Buyers' waiting   0 min   0 min

      The busiest person has 1 meeting.

      """
    expect run_command("", input: input) == CommandResult { stdout }
  })
}

test "an invisible character doesn't choose between two specialists" with scenarios {
  specialists = [specialist("Li", ["lamps\u{200b}"]), specialist("Wu", ["lamps"])]
  with_tool(() => {
    expect run_command("", input: day_json(["09:00-10:00"], specialists, [buyer("Bo", ["lamps"])]))
      == refusal(2, `Bo asks for "lamps", which could mean Li or Wu`)
  })
}

test "a zero-width space isn't a space, and a refusal quotes the request as written"
    with scenarios {
  with_tool(() => {
    expect bo_visits_li(products: ["solar panels"], wants: ["solar\u{200b}panels"])
      == refusal(2, "Bo asks for \"solar\u{200b}panels\", which isn't a specialist or a product")
  })
}

test "a buyer can't be listed twice with two kinds of apostrophe" with scenarios {
  buyers = [buyer("O'Neil", ["lamps"]), buyer("O’Neil", ["fans"])]
  with_tool(() => {
    expect run_command("", input: day_json(["09:00-11:00"], [li, wu], buyers))
      == refusal(2, "O’Neil is listed twice")
  })
}

test "a plan can't list a pair twice with two kinds of apostrophe" with scenarios {
  input = day_json(["09:00-12:00"], [li, wu], [buyer("O'Neil", ["lamps"])])
  with_tool(() => {
    write_file("plan.json", plan_json(["O'Neil Li 09:00-09:20", `O\u2019Neil Li 10:00-10:20`]))
    expect run_command("--keep plan.json", input: input)
      == refusal(2, "plan.json: O’Neil with Li is listed twice")
  })
}

test "apostrophes and hyphens match plain ones, and are printed and saved as typed" with scenarios {
  name = "Jean\u{2011}Luc O’Neil"
  input = day_json(
    ["09:00-17:00"],
    [specialist("Li", ["men's T-shirts"])],
    [buyer(name, ["men\u{2019}s T\u{2013}shirts"])],
  )
  kept = `{"meetings": [{"buyer": "Jean-Luc O'Neil", "specialist": "Li", "time": "09:00-09:20"}]}`
  stdout = """
    Buyer: {name}
      09:00-09:20  Li  men’s T–shirts

    Specialist: Li
      09:00-09:20  {name}  men’s T–shirts

    Buyer            Old finish  New finish  Old wait  New wait
    {name}       09:20       09:20     0 min     0 min

    Whole day           Old     New
    Meetings booked  1 of 1  1 of 1
    Slots                 1       1
    Finish            09:20   09:20
    Buyers' waiting   0 min   0 min

    The busiest person has 1 meeting.

    No changes.

    """
  with_tool(() => {
    write_file("plan.json", kept)
    expect run_command("--keep plan.json --save plan.json --now 14:00", input: input)
      == CommandResult { stdout }
    expect read_file("plan.json") is some(saved) and saved.contains(name)
  })
}

const apostrophes = "'\u{2018}\u{2019}\u{2bc}"
const hyphens = "-\u{2010}\u{2011}\u{2013}"

// Puts one of the marks, at random, in place of each ~.
fn with_marks(text: Str, marks: [Char], edit rng: random.Rng) -> Text {
  var typed = ""
  for char in text.chars {
    typed.push_char(if char == '~' { marks[rng.below(marks.size)] } else { char })
  }

  typed
}

test "no kind of apostrophe or hyphen changes who meets whom, or when" (seed: u64) with scenarios {
  var rng = random.new(seed)
  marks = each(apostrophes, hyphens).char_list()
  specialists = [specialist("Li", ["lamp~s"]), specialist("W~u", ["fans"])]
  input = day_json(["09:00-11:00"], specialists, [buyer("B~o", ["lamp~s", "lamp~s", "W~u"])])
  kept = plan_json(["B~o W~u 10:00-10:20"])
  with_tool(() => {
    write_file("plan.json", with_marks(kept, marks[..1], edit rng))
    plain = run_command("--keep plan.json", input: with_marks(input, marks[..1], edit rng))
    write_file("plan.json", with_marks(kept, marks, edit rng))
    var output = run_command("--keep plan.json", input: with_marks(input, marks, edit rng)).stdout
    for mark in marks { output = output.replace("{mark}", "{marks[0]}") }
    expect plain == CommandResult { stdout: output }
  })
}
