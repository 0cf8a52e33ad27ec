import ./samples { day_of }

test "the busiest person may be a buyer or a specialist" {
  expect day_of(2, 2, 1, [(0, 2), (0, 3)]).heaviest_load() == 2
  expect day_of(3, 1, 1, [(0, 3), (1, 3), (2, 3)]).heaviest_load() == 3
  expect day_of(0, 0, 0, []).heaviest_load() == 0
}

test "a meeting is listed once, and is between a buyer and a specialist" {
  (buyer, specialist) = each((0, 2), (0, 1), (2, 3), (2, 0), (0, 4))
  meetings = [Meeting { buyer: 0, specialist: 2 }, Meeting { buyer, specialist }]
  expect Day.of(2, 0, List.filled(4, List<Bool>()), meetings) is none
}
