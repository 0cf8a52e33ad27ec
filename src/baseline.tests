fn stand_where_bo_wants(request: Str) -> Stand {
  Stand.read(
    `
      {
        "hours": ["09:00-10:00"],
        "slot_minutes": 20,
        "specialists": [
          {"name": "李伟", "products": ["lamps", "bulbs", "cables"]},
          {"name": "王芳", "products": ["pumps", "cables"]}
        ],
        "buyers": [
          {"name": "Amara", "wants": ["Lamps", "王芳", "bulbs", "bulbs"]},
          {"name": "Bo", "wants": ["REQUEST"], "available": ["09:00-09:20"]}
        ]
      }
      `.replace("REQUEST", request)
  )
}

test "the old module pairs people up, and gives each pair the earliest free slot" {
  baseline = Baseline.of(stand_where_bo_wants("pumps"))
  expect baseline.timetable.diaries
    == [[2, 3, none], [3, none, none], [0, none, none], [1, 0, none]]
  expect baseline.topics.values() == [["Lamps", "bulbs"], ["王芳"], ["pumps"]]
}

test "a meeting that the old rule can't place is kept, unbooked" {
  expect Baseline.of(stand_where_bo_wants("lamps")).timetable.unbooked()
    == [Meeting { buyer: 1, specialist: 2 }]
}

test "a request has to mean exactly one specialist" {
  expect Baseline.of(stand_where_bo_wants("tea")) fails BadRequest {
    buyer: "Bo",
    request: "tea",
    specialists: [],
  }

  expect Baseline.of(stand_where_bo_wants("cables")) fails BadRequest {
    specialists: ["李伟", "王芳"],
    ..,
  }
}

test "pairs that lose, repeat or invent a meeting are refused" {
  stand = stand_where_bo_wants("pumps")
  var pairs = pair_up(stand)
  match each(0..7) {
    0 => _ = pairs.pop()
    1 => pairs.push(pairs[0])
    2 => pairs.push(Pair { buyer: 1, specialist: 0, topics: [] })
    3 => pairs.push(Pair { buyer: 1, specialist: 0, topics: ["lamps"] })
    4 => pairs[1].specialist = 0
    5 => pairs[1].specialist = 2
    else => pairs[1].buyer = 2
  }

  OldBooking.pair_up.answer_next(pairs)
  expect Baseline.of(stand) fails WrongAnswer.pairs
}

test "a pair that names the wrong specialist is refused" {
  stand = stand_where_bo_wants("pumps")
  var pairs = pair_up(stand)
  match each(0..3) {
    0 => pairs[2].specialist = 0
    1 => for edit pair in pairs { pair.specialist = 1 - pair.specialist }
    else => {
      pairs[0].topics = ["Lamps"]
      pairs[1].topics.push("bulbs")
    }
  }

  OldBooking.pair_up.answer_next(pairs)
  expect Baseline.of(stand) fails WrongAnswer.pairs
}

test "a guess at an unclear request is refused" {
  request = each("cables", "tea")
  var pairs = pair_up(stand_where_bo_wants("pumps"))
  pairs[2] = Pair { buyer: 1, specialist: each(0, 1), topics: [request] }
  OldBooking.pair_up.answer_next(pairs)
  expect Baseline.of(stand_where_bo_wants(request)) fails WrongAnswer.pairs
}

type Complainer { complaint: UnclearRequest }

Complainer is OldBooking {
  fn pair_up(self, _requests: [List<Text>], _subjects: [List<Text>]) -> List<Pair> {
    fail @complaint
  }

  forward earliest_free_slots
}

test "a false complaint about a request isn't blamed on the input" {
  complaint = each(
    UnclearRequest { buyer: 0, request: "", specialists: [] },
    UnclearRequest { buyer: 0, request: "Lamps", specialists: [] },
    UnclearRequest { buyer: 0, request: "Lamps", specialists: [0] },
    UnclearRequest { buyer: 0, request: "cables", specialists: [0, 1] },
    UnclearRequest { buyer: 1, request: "cables", specialists: [0, 2] },
    UnclearRequest { buyer: 2, request: "cables", specialists: [0, 1] },
  )
  with OldBooking = Complainer { complaint } {
    expect Baseline.of(stand_where_bo_wants("cables")) fails WrongAnswer.pairs
  }
}

test "slots that clash, are missing, or fall in an absence or after closing are refused" {
  answers: List<List<Slot?>> = [[0, 0, none], [1, 0, 0], [0, 1], [0, 1, 2], [3, 1, 0]]
  OldBooking.earliest_free_slots.answer_next(each(answers))
  expect Baseline.of(stand_where_bo_wants("pumps")) fails WrongAnswer.slots
}

test "of all the slots that Python could give, only the earliest free ones are accepted" {
  choices: List<Slot?> = [none, 0, 1, 2, 3]
  cases: List<(Text, List<Slot?>)> = [("pumps", [0, 1, 0]), ("lamps", [0, 1, none])]
  (request, earliest) = each(cases)
  answer: List<Slot?> = [each(choices), each(choices), each(choices)]
  OldBooking.earliest_free_slots.answer_next(answer)
  if answer == earliest {
    expect Baseline.of(stand_where_bo_wants(request)) succeeds
  } else {
    expect Baseline.of(stand_where_bo_wants(request)) fails WrongAnswer.slots
  }
}
