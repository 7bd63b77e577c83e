import ./samples { at }

fn exclusion(from: Int, until: Int, table_id: Int? = none, seat: Int? = none) -> Exclusion {
  Exclusion { from: at(from), until: at(until), table_id, seat }
}

// The visit is to seat 2 of table 1.
fn is_excluded(exclusions: [Exclusion], first: Int, last: Int) -> Bool {
  ExcludedTimes(exclusions).covers(Seat { table_id: 1, number: 2 }, at(first), at(last))
}

expect not is_excluded([], 0, 9)

test "an exclusion covers a visit that ends at `from` or spans it, but not one that begins at `until`" {
  found = [(0, 9), (0, 10), (0, 30), (19, 30), (20, 30)].map(((first, last)) => {
    is_excluded([exclusion(10, 20)], first, last)
  })

  expect found == [false, true, true, true, false]
}

test "an exclusion covers just its own table or seat" {
  expect is_excluded([exclusion(0, 9, 1)], 5, 5) and is_excluded([exclusion(0, 9, 1, 2)], 5, 5)
  expect not is_excluded([exclusion(0, 9, 2), exclusion(0, 9, 2, 2), exclusion(0, 9, 1, 1)], 5, 5)
}

test "a long exclusion isn't hidden by short ones inside it, or by their order" {
  nested = [
    exclusion(10, 11),
    exclusion(0, 5),
    exclusion(70, 80),
    exclusion(0, 60),
    exclusion(0, 2),
  ]
  expect is_excluded(nested, 50, 55) and not is_excluded(nested, 60, 69)
}
