import random { Rng }
import unicode
import ./day_file { Buyer, Name, Specialist }
import ./files
import ./samples {
  day_of, earliest_around, random_day, random_standing, shapeless_chars, standing_at,
}
import ./spelling

fn file_where_bo_wants(request: Str) -> DayFile {
  specialists = [
    files.specialist("李伟", ["lamps", "bulbs", "cables"]),
    files.specialist("王芳", ["pumps", "cables"]),
  ]
  buyers = [
    files.buyer("Amara", ["Lamps", "王芳", "bulbs", "bulbs"]),
    files.buyer("Bo", [request], available: ["09:00-09:20"]),
  ]
  DayFile.read(files.day_json(["09:00-10:00"], specialists, buyers))
}

test "the old module pairs people up, and gives each pair the earliest free slot" {
  baseline = Baseline.of(file_where_bo_wants("pumps"), now: 0)
  expect baseline.timetable.diaries
    == [[2, 3, none], [3, none, none], [0, none, none], [1, 0, none]]
  expect baseline.topics.values() == [["Lamps", "bulbs"], ["王芳"], ["pumps"]]
}

test "a meeting that the old rule can't place is kept, unbooked" {
  expect Baseline.of(file_where_bo_wants("lamps"), now: 0).timetable.unbooked()
    == [Meeting { buyer: 1, specialist: 2 }]
}

test "a request has to mean exactly one specialist" {
  expect Baseline.of(file_where_bo_wants("tea"), now: 0) fails BadRequest {
    buyer: "Bo",
    request: "tea",
    specialists: [],
  }

  expect Baseline.of(file_where_bo_wants("cables"), now: 0) fails BadRequest {
    specialists: ["李伟", "王芳"],
    ..,
  }
}

fn have_python_answer(pairs: [Pair]) {
  coded = pairs.map(pair => Pair { ..pair, topics: pair.topics.map(spelling.code) })
  OldBooking.pair_up.answer_next(coded)
}

// This shows that the tests below are refused for what they change.
test "right pairs are accepted from a stand-in for Python" {
  day_file = file_where_bo_wants("pumps")
  have_python_answer(pair_up(day_file))
  expect Baseline.of(day_file, now: 0) succeeds
}

test "pairs that lose, repeat or invent a meeting are refused" {
  day_file = file_where_bo_wants("pumps")
  var pairs = pair_up(day_file)
  match each(0..7) {
    0 => _ = pairs.pop()
    1 => pairs.push(pairs[0])
    2 => pairs.push(Pair { buyer: 1, specialist: 0, topics: [] })
    3 => pairs.push(Pair { buyer: 1, specialist: 0, topics: ["lamps"] })
    4 => pairs[1].specialist = 0
    5 => pairs[1].specialist = 2
    else => pairs[1].buyer = 2
  }

  have_python_answer(pairs)
  expect Baseline.of(day_file, now: 0) fails WrongAnswer.pairs
}

test "a pair that names the wrong specialist is refused" {
  day_file = file_where_bo_wants("pumps")
  var pairs = pair_up(day_file)
  match each(0..3) {
    0 => pairs[2].specialist = 0
    1 => for edit pair in pairs { pair.specialist = 1 - pair.specialist }
    else => {
      pairs[0].topics = ["Lamps"]
      pairs[1].topics.push("bulbs")
    }
  }

  have_python_answer(pairs)
  expect Baseline.of(day_file, now: 0) fails WrongAnswer.pairs
}

test "a guess at an unclear request is refused" {
  request = each("cables", "tea")
  var pairs = pair_up(file_where_bo_wants("pumps"))
  pairs[2] = Pair { buyer: 1, specialist: each(0, 1), topics: [request] }
  have_python_answer(pairs)
  expect Baseline.of(file_where_bo_wants(request), now: 0) fails WrongAnswer.pairs
}

type Complainer { complaint: UnclearRequest }

Complainer is OldBooking {
  fn pair_up(self, _requests: [List<Text>], _subjects: [List<Text>]) -> List<Pair> {
    fail UnclearRequest { ..@complaint, request: spelling.code(@complaint.request) }
  }

  forward earliest_free_slots
}

test "a false complaint about a request isn't blamed on the input" {
  complaint = each(
    UnclearRequest { buyer: 0, request: "", specialists: [] },
    UnclearRequest { buyer: 0, request: "Lamps", specialists: [] },
    UnclearRequest { buyer: 0, request: "Lamps", specialists: [0] },
    UnclearRequest { buyer: 0, request: "cables", specialists: [0, 1] },
    UnclearRequest { buyer: 1, request: "cables", specialists: [0, 2] },
    UnclearRequest { buyer: 2, request: "cables", specialists: [0, 1] },
  )
  with OldBooking = Complainer { complaint } {
    expect Baseline.of(file_where_bo_wants("cables"), now: 0) fails WrongAnswer.pairs
  }
}

test "slots that clash, are missing, or fall in an absence or after closing are refused" {
  answers: List<List<Slot?>> = [[0, 0, none], [1, 0, 0], [0, 1], [0, 1, 2], [3, 1, 0]]
  OldBooking.earliest_free_slots.answer_next(each(answers))
  expect Baseline.of(file_where_bo_wants("pumps"), now: 0) fails WrongAnswer.slots
}

test "of all the slots that Python could give, only the earliest free ones are accepted" {
  choices: List<Slot?> = [none, 0, 1, 2, 3]
  cases: List<(Text, List<Slot?>)> = [("pumps", [0, 1, 0]), ("lamps", [0, 1, none])]
  (request, earliest) = each(cases)
  answer: List<Slot?> = [each(choices), each(choices), each(choices)]
  OldBooking.earliest_free_slots.answer_next(answer)
  if answer == earliest {
    expect Baseline.of(file_where_bo_wants(request), now: 0) succeeds
  } else {
    expect Baseline.of(file_where_bo_wants(request), now: 0) fails WrongAnswer.slots
  }
}

test "the old module gives the other pairs the slots that standing appointments leave" (seed: u64) {
  standing = random_standing(seed, random_day(seed, 5, 4, 5, meets: 0.6, away: 0.2), 0.5)
  expect book_around(standing) == earliest_around(standing)
}

test "around a standing appointment too, only the earliest free slot is accepted" {
  standing = standing_at(day_of(2, 1, 3, [(0, 2), (1, 2)]), [(1, 2, 0)])
  wrong: List<List<Slot?>> = [[0], [2], [none], [], [1, 0]]
  OldBooking.earliest_free_slots.answer_next(each(wrong))
  expect book_around(standing) fails WrongAnswer.slots
  expect book_around(standing).diaries[2] == [1, 0, none]
}

test "the old module starts at the first slot that hasn't begun, and no earlier one is accepted" {
  empty = Timetable.empty(day_of(2, 1, 3, [(0, 2), (1, 2)])).starting_at(1)
  expect book_around(empty).diaries[2] == [none, 0, 1]
  OldBooking.earliest_free_slots.answer_next([0, 1])
  expect book_around(empty) fails WrongAnswer.slots
}

// Each product has a specialist of its own, and Bo is the only buyer.
fn file_selling(products: [Text], wants: [Text]) -> DayFile {
  DayFile {
    hours: [],
    slot_minutes: 20,
    specialists: List.filled_by(products.size, at => Specialist {
      name: "S{at}",
      products: [products[at]],
    }),
    buyers: [Buyer { name: "Bo", wants: wants.map(request => Name(request)) }],
  }
}

fn char_at(code: Int) -> Char { Char.of(u32(code)) else panic("not a character") }

test "every character is matched by its other case and its plain form, however new it is" {
  var alike =
    unicode.case_pairs().chunks(2).map(pair => ("{char_at(pair[0])}", "{char_at(pair[1])}"))
  for code in 0..=0x10ffff {
    char = Char.of(u32(code)) else continue
    plain = unicode.nfkd("{char}")
    if plain != "{char}" { alike.push(("{char}", plain)) }
  }

  for (one, other) in alike {
    for (product, request) in [("x{one}", "x{other}"), ("x{other}", "x{one}")] {
      expect pair_up(file_selling(["tea", product], [request]))
        == [Pair { buyer: 0, specialist: 1, topics: [request] }]
    }
  }
}

// Each of these has characters that fold, combine or reorder when they meet.
const awkward_alphabets: List<Text> = [
  "\u{a7cc}\u{a7cd}\u{a7cb}\u{264}\u{1ccd6}a",  // new cases and forms
  "a\u{e1}\u{301}\u{897}\u{10efd}\u{323}",  // new accents
  "\u{105c9}\u{105d2}\u{307}\u{16d63}\u{16d67}\u{16d69}",  // new letters with two parts
  "\u{390}\u{3aa}\u{3b9}\u{308}\u{301}\u{345}",  // Greek, whose key can change if it's keyed again
  "s\u{df}\u{1e9e}\u{15b}\u{301}\u{34f}",
  "a \t\u{0}\u{1f}\u{200b}",
]

test "however requests are spelled, the old module pairs just those whose keys match" (seed: u64) {
  var rng = random.new(seed)
  for alphabet in awkward_alphabets {
    chars = alphabet.char_list()
    wants = List.filled_by(40, _ => {
      var request = "x"
      for _ in 0..rng.between(1, 3) { request.push_char(chars[rng.below(chars.size)]) }
      request
    })

    products = wants.group_by(request => spelling.key(request)).values().map(same => same[0])
    expect pair_up(file_selling(products, wants.reversed())).size == products.size
    expect pair_up(file_selling(products[1..], wants)) fails BadRequest { specialists: [], .. }
    expect pair_up(file_selling(wants + products, wants)) fails BadRequest {
      specialists: ["S0", _, ..],
      ..,
    }
  }
}

// Puts some of `strays` anywhere in the text.
fn litter(text: Str, strays: [Char], edit rng: Rng) -> Text {
  var chars = text.char_list()
  for _ in 0..rng.below(3) {
    chars.insert(rng.below(chars.size + 1), strays[rng.below(strays.size)])
  }

  chars.map(char => "{char}").join("")
}

// The new rule starts from this timetable, and never sees a text.
test "invisible characters never change who meets whom, or when" (seed: u64) {
  var rng = random.new(seed)

  // Thousands more are reserved above U+FFFF, and would crowd out the ones that people paste.
  strays = shapeless_chars().filter(char => Int(char) <= 0xffff)
  request = each("pumps", "lamps", "李伟", "cables", "tea")
  clean = file_where_bo_wants(request)
  var pasted = copy clean
  for edit specialist in pasted.specialists {
    specialist.name = litter(specialist.name, strays, edit rng)
    for edit product in specialist.products { product = litter(product, strays, edit rng) }
  }

  for edit buyer in pasted.buyers {
    buyer.name = litter(buyer.name, strays, edit rng)
    for edit wanted in buyer.wants { wanted = litter(wanted, strays, edit rng) }
  }

  match request {
    "tea" => expect Baseline.of(pasted, now: 0) fails BadRequest { specialists: [], .. }
    "cables" => expect Baseline.of(pasted, now: 0) fails BadRequest { specialists: [_, _], .. }
    else => expect Baseline.of(pasted, now: 0).timetable == Baseline.of(clean, now: 0).timetable
  }
}
