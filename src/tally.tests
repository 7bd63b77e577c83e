import ./exposures { Exposure }

const known = Map.of([1, 2], id => (id, Story { id, title: "story {id}", length_seconds: 60 }))

fn seen(story_id: Int, reader: Reader? = none) -> Exposures {
  Exposures {
    by_story: Map.of_pairs([(story_id, Exposure { position: "top", reader })]),
    off_display: 1,
  }
}

fn top(day_kind: DayKind) -> Slot { Slot { position: "top", day_kind } }

test "one who lingers stays for no more than the story's length" {
  var tally = Tally {}
  tally.add(seen(1, Reader { time: 10m, percent: 100 }), :weekday, true, known)
  tally.add(seen(1, Reader { time: 5s, percent: 99 }), :weekday, true, known)
  tally.add(seen(1), :weekday, true, known)
  expect tally.by_story.get(1)?.readers
    == Readers { count: 2, finished: 1, time: 605s, progress: 199, stay: 65s }
  expect tally.visits == 3 and tally.off_display_openings == 3
}

test "a visit outside the report only adds to its position's baseline" {
  var tally = Tally {}
  tally.add(seen(1, Reader { time: 5s, percent: 100 }), :weekday, false, known)
  tally.add(seen(2), :weekday, true, known)
  tally.add(seen(2), :holiday, true, known)
  expect tally.visits == 2 and tally.by_story.get(1)?.readers == Readers {}
  expect tally.baselines() == Map.of_pairs([
    (top(:weekday), Counts { visits: 2, opened: 1 }),
    (top(:holiday), Counts { visits: 1 }),
  ])
}
