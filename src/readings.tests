import ./samples { visit }
import ./visits { Action }

// Returns each reading's story, seconds and percent.
fn measured(actions: [(Int, Action)]) -> List<(Int, Int, Int)> {
  of(visit(actions))
    .map(each => (each.story_id, (each.to - each.from).seconds(), Int(each.percent)))
}

test "a story that's left open is read until the last tap" {
  expect measured([(0, :open(7))]) == [(7, 0, 0)]
  expect measured([(0, :open(7)), (20, :progress(7, 40)), (30, :touch)]) == [(7, 30, 40)]
}

test "time on the menu isn't reading" {
  expect measured([(0, :touch), (5, :open(7)), (15, :close), (40, :touch)]) == [(7, 10, 0)]
}

test "opening another story ends the first" {
  expect measured([(0, :open(7)), (10, :open(8)), (35, :close)]) == [(7, 10, 0), (8, 25, 0)]
}

test "turning back keeps the furthest point" {
  expect measured([(0, :open(7)), (9, :progress(7, 100)), (12, :progress(7, 20))]) == [(7, 12, 100)]
}

test "progress in a story that this visit didn't open counts for nothing" {
  expect measured([(0, :progress(7, 50)), (20, :progress(7, 100))]) == []
  expect measured([(0, :open(7)), (5, :progress(8, 100)), (50, :touch)]) == [(7, 5, 0)]
  expect measured([(0, :open(7)), (5, :close), (9, :progress(7, 100))]) == [(7, 5, 0)]
}
