import ./samples { at, visit }

fn showing(story_id: Int, position: Str, from: Int, until: Int? = none) -> Display {
  Display {
    table_id: 1,
    from: at(from),
    until: until.map(second => at(second)),
    tiles: [Tile { position, story_id }],
  }
}

test "a tile counts from the moment that it appears, until the moment that it goes" {
  displays = [showing(1, "top", 0, 10), showing(2, "top", 10, 20), showing(3, "top", 20)]
  expect of(visit([(9, :touch)]), displays).by_story.keys() == [1]
  expect of(visit([(10, :touch), (19, :touch)]), displays).by_story.keys() == [2]
  expect of(visit([(9, :touch), (20, :touch)]), displays).by_story.keys() == [1, 2, 3]
  expect of(visit([(-1, :touch)]), displays).by_story.is_empty()
}

test "another table's tiles don't count" {
  expect of(visit([(5, :open(1))]), [Display { ..showing(1, "top", 0), table_id: 2 }])
    == Exposures { by_story: Map(), off_display: 1 }
}

test "a story that's opened twice has one reader" {
  twice = visit([(0, :open(1)), (8, :progress(1, 60)), (10, :close), (20, :open(1)), (25, :close)])
  expect of(twice, [showing(1, "top", 0)]).by_story.get(1)?.reader
    == Reader { time: 15s, percent: 60 }
}

test "a tile that moves counts once, where it was first opened" {
  displays = [showing(1, "top", 0, 10), showing(1, "side", 10, 20), showing(1, "corner", 20)]
  opened = of(visit([(0, :touch), (15, :open(1)), (25, :open(1))]), displays)
  expect opened.by_story.values().map(each => copy each.position) == ["side"]
  expect of(visit([(0, :touch), (25, :touch)]), displays).by_story.values()
    == [Exposure { position: "top" }]
}

test "an opening after the tile has gone isn't a reading of it" {
  found = of(visit([(5, :touch), (15, :open(1)), (30, :close)]), [showing(1, "top", 0, 10)])
  expect found.by_story.values() == [Exposure { position: "top" }] and found.off_display == 1
}
