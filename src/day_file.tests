import ./files { buyer, day_json, specialist }
import ./samples { shapeless_chars }

const sample = `
  {
    "hours": ["09:00-10:00", "13:00-13:30"],
    "slot_minutes": 30,
    "specialists": [{"name": "李伟", "products": ["lamps"]}],
    "buyers": [
      {"name": "Amara", "wants": ["lamps"], "available": ["09:15-18:00"]},
      {"name": "Bo", "wants": [], "available": []}
    ]
  }
  `

fn refusal(from: Str, to: Str) -> Text {
  _ = DayFile.read(sample.replace(from, to)) catch e { return "{e}" }
  "accepted"
}

test "a file says who is there in each slot" {
  day_file = DayFile.read(sample)
  expect day_file.names() == ["Amara", "Bo", "李伟"]
  expect day_file.availability() == [[false, true, true], [false, false, false], [true, true, true]]
}

test "a mistake in the file is named" {
  expect refusal("Bo", "amara") == "amara is listed twice"
  expect refusal("Bo", "李伟") == "李伟 is listed twice"
  expect refusal("Bo", " ") == `"buyers[1].name": can't be blank`
  expect refusal(": 30", ": 0") == `"slot_minutes": must be 1 to 1440`
  expect refusal("13:00", "09:30") == `"hours": must be in order, and not overlap`
  expect refusal("18:00", "08:00")
    == `"buyers[0].available[0]": must be a period within one day, such as 09:00-12:00`
  expect refusal("available", "availible")
    == `"buyers[0]": line 6: availible isn't allowed here. Did you mean available?`
}

test "one name can't be listed in two spellings" {
  (one, other) = each(
    ("A B", "A  B"),
    ("AB", "ＡＢ"),
    ("王 芳", "王\u{3000}芳"),
    ("Strauß", "STRAUSS"),
    ("Zo\u{eb}", "Zoe\u{308}"),
    ("Πα\u{390}σιος", "ΠΑ\u{3aa}\u{301}ΣΙΟΣ"),
  )
  source = each(
    day_json(["09:00-10:00"], [], [buyer(one, []), buyer(other, [])]),
    day_json(["09:00-10:00"], [specialist(other, [])], [buyer(one, [])]),
  )
  expect DayFile.read(source) fails ListedTwice { .. }
}

test "a name that was pasted with a zero-width space is still the same name" {
  expect DayFile.read(sample.replace("Bo", "Amara\u{200b}")) fails ListedTwice { .. }
}

test "no character without a shape tells two names apart, wherever it is" {
  (start, end) =
    each(("", "Zoë Li"), ("Z", "oë Li"), ("Zoe", "\u{308} Li"), ("Zoë ", " Li"), ("Zoë Li ", ""))
  for char in shapeless_chars() {
    expect refuse_repeats(["Zoë Li", "{start}{char}{end}"]) fails ListedTwice { .. }
    expect refuse_repeats(["Zoe Li", "{start}{char}{end}"]) succeeds
  }
}

test "an invisible name and an empty request are refused" {
  expect refusal("Bo", "\u{200b}") == `"buyers[1].name": can't be blank`
  expect refusal("lamps", "") == `"buyers[0].wants[0]": can't be blank`
}

test "every name and request needs something to read" {
  (field, place) = each(
    (`"name": "Bo`, "buyers[1].name"),
    (`"name": "李伟`, "specialists[0].name"),
    (`"wants": ["lamps`, "buyers[0].wants[0]"),
  )
  for char in shapeless_chars() + " \t\n\u{a0}\u{3000}".char_list() {
    blank = field.cut_last('"').0 + json.encode(" {char} ").trim_suffix(`"`)
    expect refusal(field, blank) == "\"{place}\": can't be blank"
    expect refusal(field, "{blank}x") == "accepted"
  }
}

test "a slot has begun only once its start has passed" {
  day_file = DayFile.read(sample)
  (now, begun) =
    each((0, 0), (540, 0), (541, 1), (570, 1), (571, 2), (720, 2), (780, 2), (781, 3), (1440, 3))
  expect day_file.slots_begun(now) == begun and day_file.opens_before(now) == (now > 540)
}
