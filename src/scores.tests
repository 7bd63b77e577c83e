fn tile(opened: Size, visits: Size, others_opened: Size, others_visits: Size) -> Comparison {
  Comparison {
    own: Counts { visits, opened },
    others: Counts { visits: others_visits, opened: others_opened },
  }
}

test "a few openings in a poor position beat many in a prominent one" {
  expect pull_percent([tile(40, 100, 100, 200)]) == 80
  expect pull_percent([tile(10, 100, 10, 200)]) == 200
}

test "each position counts by the visits that it had" {
  expect pull_percent([tile(5, 10, 50, 100), tile(45, 900, 5, 100)]) == 100
  expect pull_percent([tile(10, 10, 50, 100), tile(45, 900, 5, 100)]) == 110
}

test "a position that nobody else is opened in is expected to get one opening, or none" {
  expect pull_percent([tile(3, 100, 0, 100)]) == 300
  expect pull_percent([tile(0, 100, 0, 100)]) == 100
  expect pull_percent([tile(0, 99, 1, 100)]) == 100
  expect pull_percent([tile(0, 100, 1, 100)]) == 0
}

expect pull_percent([tile(1_000_000_000, 3_000_000_000, 1_000_000_000, 6_000_000_000)]) == 200
expect hold_percent(100, 5) == 52 and attention(150, 52) == 78

test "the verdicts' edges" {
  expect verdict(80, 60) == :overlooked and verdict(120, 40) == :loses_readers
  for (pull, hold) in [(81, 60), (80, 59), (119, 40), (120, 41), (200, 100), (10, 0)] {
    expect verdict(pull, Percent(hold)) == :unremarkable
  }
}
