const even = Score { unbooked: 1, moved: 1, length: 1, waiting: 1, penalty: 1 }

test "a gain in one aim outweighs losses in all of the later ones" {
  better = each(
    Score { unbooked: 0, moved: 9, length: 9, waiting: 9, penalty: 9 },
    Score { ..even, moved: 0, length: 9, waiting: 9, penalty: 9 },
    Score { ..even, length: 0, waiting: 9, penalty: 9 },
    Score { ..even, waiting: 0, penalty: 9 },
    Score { ..even, penalty: 0 },
  )
  expect better.beats(even, up_to: :better_times) and not even.beats(better, up_to: :better_times)
}

test "neither a tie nor a gain in an aim that's ignored is a win" {
  expect not even.beats(even, up_to: :better_times)
  expect not Score { ..even, waiting: 0 }.beats(even, up_to: :early_finish)
  expect Score { ..even, waiting: 0 }.beats(even, up_to: :less_waiting)
}
