import ./exposures { Exposure, Exposures, Reader }

const known = Map.of([1, 2, 3], id => (id, Story { id, title: "story {id}", length_seconds: 60 }))
const keen = Reader { time: 60s, percent: 100 }
const bored = Reader { time: 6s, percent: 10 }

fn Tally.show(
  edit self,
  story_id: Int,
  position: Str,
  opened: Int,
  reader: Reader = keen,
  visits: Int = 100,
  day_kind: DayKind = :weekday,
) {
  for i in 0..visits {
    exposure = Exposure { position, reader: if i < opened { some(reader) } else { none } }
    seen = Exposures { by_story: Map.of_pairs([(story_id, exposure)]), off_display: 0 }
    @add(seen, day_kind, true, known)
  }
}

fn verdicts(tally: Tally) -> List<(Int, Int?, Verdict)> {
  rank(tally, known).map(story => (story.story_id, story.rank, story.verdict))
}

test "stories that do as their positions usually do are tied, wherever they spent their time" {
  var tally = Tally {}
  tally.show(1, "center", 500, visits: 1000)
  tally.show(1, "corner", 10)
  tally.show(2, "center", 50)
  tally.show(2, "corner", 100, visits: 1000)
  expect rank(tally, known).map(story => (story.rank, story.pull_percent)) == [(1, 100), (1, 100)]
}

test "an overlooked story that holds readers outranks a popular one that loses them" {
  var tally = Tally {}
  tally.show(1, "center", 60, bored)
  tally.show(2, "center", 20, keen)
  expect verdicts(tally) == [(2, 1, :overlooked), (1, 2, :loses_readers)]
  expect json.encode(rank(tally, known)[1])
    == `{"rank":2,"story_id":1,"title":"story 1","verdict":"loses_readers","attention":15,`
      + `"pull_percent":300,"visits":100,"openings":60,"reading":{"mean_seconds":6.00,`
      + `"mean_progress_percent":10,"completion_percent":0,"stay_percent":10,"hold_percent":5},`
      + `"tiles":[{"position":"center","day_kind":"weekday","visits":100,"openings":60,`
      + `"expected_openings":20.00}]}`
}

test "a story isn't compared with itself, or with another kind of day" {
  var tally = Tally {}
  tally.show(1, "center", 60)
  tally.show(2, "center", 60, day_kind: :weekend)
  expect verdicts(tally) == [(1, none, :no_baseline), (2, none, :no_baseline)]
}

test "openings where there's no baseline don't add to a story's pull" {
  var tally = Tally {}
  tally.show(1, "corner", 10)
  tally.show(2, "corner", 10)
  tally.show(1, "center", 90)
  expect rank(tally, known).map(story => (story.openings, story.pull_percent))
    == [(100, 100), (10, 100)]
}

test "a story isn't called overlooked for going unopened in a corner where nothing is opened" {
  var tally = Tally {}
  tally.show(1, "center", 90)
  tally.show(1, "corner", 0, visits: 30)
  tally.show(2, "corner", each(0, 1))
  story = rank(tally, known)[0]
  expect (story.verdict, story.pull_percent, story.attention) == (:no_baseline, none, none)
}

test "a story with too little to go on is listed last, with no rank" {
  var tally = Tally {}
  tally.show(1, "center", 20, visits: 29)
  tally.show(2, "center", 9, visits: 30)
  tally.show(3, "center", 10, visits: 30)
  expect verdicts(tally)
    == [(3, 1, :overlooked), (1, none, :too_few_visits), (2, none, :too_few_readers)]
}

// Every visit opens story 1 in the center, where no other has been. It and story 2 also have 30
// visits each in the corner, with these openings. Returns their figures.
fn in_the_corner(first_opened: Int, second_opened: Int) -> (StoryFigures, StoryFigures) {
  one_tap = Reader { time: 0s, percent: 0 }
  var tally = Tally {}
  tally.show(1, "center", 100, one_tap)
  tally.show(1, "corner", first_opened, one_tap, visits: 30)
  tally.show(2, "corner", second_opened, one_tap, visits: 30)
  by_id = rank(tally, known).sorted_by(story => story.story_id)
  (by_id[0], by_id[1])
}

fn StoryFigures.standing(self) -> (Verdict, Int?, Int?) { (@verdict, @pull_percent, @rank) }

test "a story isn't singled out on two openings, however many it had with no baseline" {
  (whales, squid) = in_the_corner(2, 1)
  expect whales.standing() == (:no_baseline, none, none) and whales.attention is none
  expect whales.visits == 130 and whales.openings == 102 and whales.reading?.hold_percent == 0
  expect whales.tiles.map(tile => tile.expected_openings) == [none, hundredths(1, 1)]
  expect squid.standing() == (:too_few_readers, 50, none)
}

test "a rank needs ten openings behind its pull, or else ten expected" {
  expect in_the_corner(9, 1).0.standing() == (:no_baseline, none, none)
  expect in_the_corner(10, 1).0.standing() == (:loses_readers, 1000, 1)
  expect in_the_corner(2, 9).0.standing() == (:no_baseline, none, none)
  expect in_the_corner(2, 10).0.standing() == (:unremarkable, 20, 1)
  expect in_the_corner(9, 9).0.standing() == (:no_baseline, none, none)
}

test "a story isn't ranked on a corner where nothing is opened" {
  (whales, squid) = in_the_corner(0, 0)
  expect whales.standing() == (:no_baseline, none, none)
  expect squid.standing() == (:too_few_readers, 100, none)
}

test "expected openings are added up over the tiles, and not as they're rounded for show" {
  (others_visits, verdict) = each((3000, Verdict.overlooked), (3001, Verdict.no_baseline))
  var tally = Tally {}
  tally.show(1, "center", 90)
  for position in ["left", "right"] {
    tally.show(1, position, 0, visits: 15)
    tally.show(2, position, 1000, visits: others_visits)
  }

  story = rank(tally, known)[0]
  expect story.tiles[1..].all(tile => tile.expected_openings == hundredths(5, 1))
  expect story.story_id == 1 and story.verdict == verdict
}

expect rank(Tally {}, known) == []
