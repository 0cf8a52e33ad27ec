import json
import random
import ./baseline { Baseline }
import ./day_file { Buyer, Name, Specialist }
import ./files { plan_json }
import ./fitting
import ./plan_file { Plan }
import ./printed { read_card }

const sample = `
  {
    "hours": ["09:00-10:00", "13:00-14:00"],
    "slot_minutes": 30,
    "specialists": [
      {"name": "李伟", "products": ["lamps", "bulbs"]},
      {"name": "Wang Fang", "available": ["13:00-14:00"]}
    ],
    "buyers": [
      {"name": "Amara", "wants": ["lamps", "bulbs", "wang fang"]},
      {"name": "Bo", "wants": ["lamps"], "available": ["09:00-09:30"]},
      {"name": "C\ny", "wants": []}
    ]
  }
  `

test "cards line up Chinese names, and a name can't add a line" {
  day_file = DayFile.read(sample)
  Baseline { timetable, topics } = Baseline.of(day_file, now: 0)
  expect cards(day_file, try fitting.tighten(timetable), topics) == """
    Buyer: Amara
      09:30-10:00  李伟       lamps, bulbs
      13:00-13:30  Wang Fang

    Buyer: Bo
      09:00-09:30  李伟  lamps

    Buyer: C�y
      No meetings

    Specialist: 李伟
      09:00-09:30  Bo     lamps
      09:30-10:00  Amara  lamps, bulbs

    Specialist: Wang Fang
      13:00-13:30  Amara

    """
}

test "the comparison shows what the old rule left out, and lunch isn't waiting" {
  day_file = DayFile.read(sample)
  before = Baseline.of(day_file, now: 0).timetable
  expect comparison(day_file, before, try fitting.tighten(before)) == """
    Buyer  Old finish  New finish  Old wait  New wait
    Amara       13:30       13:30    30 min     0 min
    Bo     1 unbooked       09:30     0 min     0 min
    C�y             -           -     0 min     0 min

    Whole day           Old     New
    Meetings booked  2 of 3  3 of 3
    Slots                 3       3
    Finish            13:30   13:30
    Buyers' waiting  30 min   0 min

    The busiest person has 2 meetings.

    """
}

test "a specialist's name isn't shown as a product, however it's spelled" {
  expect products(["lamps", each("wang fang", "Wang  Fang", "Ｗang Fang")], "Wang Fang") == "lamps"
}

fn output_for(source: Str) -> Text {
  day_file = DayFile.read(source)
  Baseline { timetable, topics } = Baseline.of(day_file, now: 0)
  cards(day_file, timetable, topics) + comparison(day_file, timetable, timetable)
}

test "an Arabic name that ends with a direction mark is printed as it reads" {
  expect output_for(sample.replace("Amara", "عمر\u{200f}")).lines()[0] == "Buyer: عمر"
}

test "no direction mark changes what's printed, in a name or a product" {
  marks = unicode.property_ranges("Bidi_Control") else panic("no such property")
  word = each("Amara", "李伟", "bulbs", "ang")
  for range in marks.chunks(2) {
    for code in range[0]..=range[1] {
      mark = try Char.of(u32(code))
      expect output_for(sample.replace(word, "{mark}{word}{mark}")) == output_for(sample)
    }
  }
}

// One of a specialist's products or their name, in spellings that all count as the same.
data Subject { specialist: Text, is_product: Bool = true, spellings: List<Text> }

const subjects: List<Subject> = [
  Subject { specialist: "Li", is_product: false, spellings: ["Li", "LI", "Ｌｉ", "L\u{200b}i"] },
  Subject { specialist: "Li", spellings: ["LED lamps", "led  Lamps", "ＬＥＤ\u{3000}lamps"] },
  Subject { specialist: "Li", spellings: ["LEDlamps", "ledlamps"] },
  Subject { specialist: "Li", spellings: ["caf\u{e9}", "cafe\u{301}", "CAF\u{c9}"] },
  Subject { specialist: "Li", spellings: ["cafe", "Cafe", "ca\u{ad}fe"] },
  Subject { specialist: "Wu", is_product: false, spellings: ["Wu", "wu", "\u{feff}Wu\u{200f}"] },
  Subject { specialist: "Wu", spellings: ["Füße", "FÜSSE", "füsse"] },
  Subject { specialist: "Wu", spellings: ["ﬁlters", "filters", "Filters"] },
]

test "cards show each buyer's products once, as and when they first asked for them" (seed: u64) {
  var rng = random.new(seed)
  var day_file =
    DayFile.read(`{"hours": ["09:00-12:00"], "slot_minutes": 20, "specialists": [], "buyers": []}`)
  for name in ["Li", "Wu"] {
    sold = subjects.filter(subject => subject.specialist == name and subject.is_product)
    day_file.specialists.push(Specialist {
      name,
      products: sold.map(subject => subject.spellings[0]),
    })
  }

  var expected = Map<(Text, Text), List<Text>>()
  for name in ["Bo", "Cy"] {
    var wants = List<Name>(), asked = Set<Int>()
    for _ in 0..rng.between(1, 12) {
      at = rng.below(subjects.size)
      request = try rng.choice(subjects[at].spellings)
      wants.push(request)
      edit topics = expected.get_or_insert((name, subjects[at].specialist), [])
      if asked.add(at) and subjects[at].is_product { topics.push(request) }
    }

    day_file.buyers.push(Buyer { name, wants })
  }

  output = output_for(json.encode(day_file))
  for (buyer, specialist), topics in expected {
    for (owner, other) in [(buyer, specialist), (specialist, buyer)] {
      lines = read_card(output, owner).filter(line => line.other == other)
      expect lines.map(line => line.topics) == [topics.join(", ")]
    }
  }
}

fn changes_from(earlier: [Str], later: [Str], names: [Text]) -> Text {
  change_list(Changes.between(Plan.read(plan_json(earlier)), Plan.read(plan_json(later))), names)
}

test "changes are listed by kind, each in the order and spelling of its own source" {
  earlier: List<Str> = [
    "dee LI 9:00-9:20", "bo wu 09:00-09:20", "ANA Wu 09:20-09:40", "cy Wu 11:00-11:20",
    "Eve Xu 09:00-09:20",
  ]
  later: List<Str> = [
    "Cy Li 09:40-10:00", "Ana Wu 09:00-09:20", "Ana Li 09:20-09:40", "Bo Wu 09:20-09:40",
    "Eve Xu 09:00-09:20",
  ]
  expect changes_from(earlier, later, ["Cy", "Ana", "Eve", "Bo", "Xu", "Wu", "Li"]) == """
    Cancelled: dee with LI, 09:00-09:20
    Cancelled: cy with Wu, 11:00-11:20
    Moved: Ana with Wu, 09:20-09:40 to 09:00-09:20
    Moved: Bo with Wu, 09:00-09:20 to 09:20-09:40
    New: Cy with Li, 09:40-10:00
    New: Ana with Li, 09:20-09:40
    Reprint: Cy, Ana, Bo, Wu, Li

    """
}

test "another spelling or order is no change" {
  expect changes_from([], [], ["Bo"]) == "No changes.\n"
  expect changes_from(
    ["bo WU 9:20-9:40", "Ｂo Li 09:00-09:20"],
    ["Bo Li 09:00-09:20", "Bo Wu 09:20-09:40"],
    ["Bo", "Li", "Wu"],
  ) == "No changes.\n"
}

test "only those who still have a card are reprinted, whatever their role is now" {
  cancelled = "Cancelled: Dee with Xu, 09:00-09:20\n"
  expect changes_from(["Dee Xu 09:00-09:20"], [], ["Bo", "Li"]) == cancelled
  expect changes_from(["Dee Xu 09:00-09:20"], [], ["xu", "Li"]) == cancelled + "Reprint: xu\n"
}

test "a name in a plan can't add a line to the changes" {
  expect changes_from([`C\ny L\u202ei 09:00-09:20`], [], ["C\ny"])
    == "Cancelled: C�y with Li, 09:00-09:20\nReprint: C�y\n"
}
