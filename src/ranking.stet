// Turns a tally into each story's figures and verdict, in order of attention.
part proofs/ranking

import json { Json }
import ./calendar { DayKind }
import ./scores { Comparison, Counts, Verdict }
import ./stories { Story }
import ./tally { Readers, Slot, SlotTally, StoryTally, Tally, are_baselines, in_slot, total_in }
import ./visits { Percent }

const micros_per_second = 1_000_000

pub type Hundredths = Decimal(2)

// `expected_openings` is none if other stories have had too few visits in the position.
pub data TileFigures {
  position: Text,
  day_kind: DayKind,
  visits: Int,
  openings: Int,
  expected_openings: Hundredths?,
}

pub TileFigures is Json { writes_null = true }

pub data ReadingFigures is Json {
  mean_seconds: Hundredths,
  mean_progress_percent: Percent,
  completion_percent: Percent,
  stay_percent: Percent,
  hold_percent: Percent,
}

pub data StoryFigures {
  rank: Int?,
  story_id: Int,
  title: Text,
  verdict: Verdict,
  attention: Int?,
  pull_percent: Int?,
  visits: Int,
  openings: Int,
  reading: ReadingFigures?,
  tiles: List<TileFigures>,
}

pub StoryFigures is Json { writes_null = true }

// Lists the stories that were on display during a reported visit. Those that can be judged come
// first, from the most attention to the least. A tie shares its rank.
pub fn rank(tally: Tally, stories: Map<Int, Story>) -> List<StoryFigures> {
  claim is_ranked(result)
  claim every story in result {
    is_measured(story, tally) and is_judged(story) and story.visits > 0
  }

  // No story is ranked or singled out on a pull that a handful of openings decided.
  claim every story in result {
    if story.rank is not none or story.verdict is :overlooked | :loses_readers {
      tally.by_story.get(story.story_id) is some(counted)
        and not rests_on_a_handful(tally, story.story_id, counted)
    }
  }

  // A story's completion and stay come from its own readers and its own length.
  claim if every id, story in stories { story.id == id } {
    every story in result {
      stories.get(story.story_id) is some(known) and is_read(story.reading, known, tally)
    }
  }

  // No story that was on display is left out, and none is listed twice.
  claim if every id, story in stories { story.id == id } {
    is_permutation(result.map(story => story.story_id), displayed_ids(tally))
  }

  baselines = tally.baselines()
  var ranked = tally.by_story.map((id, _) => {
    figures_of(stories.get(id) else panic("a tile's story exists"), tally, baselines)
  })

  spec all = ranked
  spec entries = tally.by_story.entry_list()
  ranked.retain(story => story.visits > 0)
  prove if every id, story in stories { story.id == id } {
    ranked.map(story => story.story_id) == displayed_ids(tally)
  } by {
    prove all.size == entries.size
    prove every i in 0..all.size {
      all[i].story_id == entries[i].key and all[i].visits == reported_visits(entries[i].value)
    }

    same_ids(all, entries)
  }

  spec listed = ranked
  put_in_order(edit ranked)
  prove ranked.map(story => story.story_id)
    == ranked.map(story => unranked(story)).map(story => story.story_id)
  prove is_permutation(ranked.map(story => story.story_id), listed.map(story => story.story_id))
  ranked
}

spec fn displayed_ids(tally: Tally) -> [Int] {
  tally.by_story.entry_list().filter(each => reported_visits(each.value) > 0).map(each => each.key)
}

// More attention comes first, then the stories that have none. Ties go by the stories' ids.
spec fn may_precede(a: StoryFigures, b: StoryFigures) -> Bool {
  if a.attention == b.attention { return a.story_id <= b.story_id }
  beats(a, b)
}

spec fn beats(a: StoryFigures, b: StoryFigures) -> Bool {
  a.attention is some(ours) and if b.attention is some(theirs) { ours > theirs }
}

// A story's rank is one more than the number that beat it. One with no attention has no rank.
spec fn is_ranked(stories: [StoryFigures]) -> Bool {
  (every i in 0..stories.size, j in i + 1..stories.size { may_precede(stories[i], stories[j]) })
    and every story in stories {
      if story.attention is none {
        story.rank is none
      } else {
        story.rank is some(rank) and rank == 1 + stories.count(other => beats(other, story))
      }
    }
}

spec fn unranked(story: StoryFigures) -> StoryFigures { StoryFigures { ..story, rank: none } }

fn put_in_order(edit ranked: List<StoryFigures>) {
  proved require every story in ranked { story.rank is none }
  claim is_ranked(ranked)
  claim is_permutation(ranked.map(story => unranked(story)), old ranked)

  ranked.sort_by(story => (story.attention is none, -(story.attention else 0), story.story_id))
  spec sorted = ranked
  prove every i in 0..sorted.size, j in i + 1..sorted.size { may_precede(sorted[i], sorted[j]) }
  proof judged_come_first(sorted)
  for i in 0..ranked.count(story => story.attention is not none) {
    invariant ranked.size == sorted.size
    invariant every k in 0..ranked.size { unranked(ranked[k]) == sorted[k] }
    invariant every k in i..ranked.size { ranked[k].rank is none }
    invariant every k in 0..i {
      ranked[k].rank is some(rank) and rank == 1 + sorted.count(other => beats(other, sorted[k]))
    }

    is_tied = i > 0 and ranked[i].attention == ranked[i - 1].attention
    prove if is_tied {
      sorted.count(other => beats(other, sorted[i]))
        == sorted.count(other => beats(other, sorted[i - 1]))
    }

    prove if not is_tied { sorted.count(other => beats(other, sorted[i])) == i } by {
      prove every k in 0..sorted.size { beats(sorted[k], sorted[i]) == (k < i) }
      prove sorted[..i].count(other => beats(other, sorted[i])) == i
      prove sorted[i..].count(other => beats(other, sorted[i])) == 0
    }

    ranked[i].rank = if is_tied { ranked[i - 1].rank } else { i + 1 }
  }

  prove ranked.map(story => unranked(story)) == sorted
  prove every k in 0..ranked.size {
    ranked.count(other => beats(other, ranked[k])) == sorted.count(other => beats(other, sorted[k]))
  }
}

// What every story but this one got in a slot, over the baseline's days.
spec fn others_visits(tally: Tally, id: Int, slot: Slot) -> Int {
  tally.by_story.entry_list()
    .sum(each => if each.key == id { 0 } else { in_slot(each.value, slot).baseline.visits })
}

spec fn others_opened(tally: Tally, id: Int, slot: Slot) -> Int {
  tally.by_story.entry_list()
    .sum(each => if each.key == id { 0 } else { in_slot(each.value, slot).baseline.opened })
}

spec fn reported_visits(counted: StoryTally) -> Int {
  counted.slots.entry_list().sum(slot => slot.value.reported.visits)
}

type SlotEntry = MapEntry<Slot, SlotTally>

// A story is compared only with other stories, in the slots where they had 30 visits.
spec fn comparable(tally: Tally, id: Int, slots: [SlotEntry]) -> [SlotEntry] {
  slots.filter(slot => others_visits(tally, id, slot.key) >= 30)
}

spec fn expected_in(tally: Tally, id: Int, slots: [SlotEntry]) -> Int {
  slots.sum(slot => {
    (opened, visits) = (others_opened(tally, id, slot.key), others_visits(tally, id, slot.key))
    scores.expected_millionths(slot.value.reported.visits, opened, visits)
  })
}

// Both the openings and the expected openings behind the story's pull are under 10.
spec fn rests_on_a_handful(tally: Tally, id: Int, counted: StoryTally) -> Bool {
  slots = comparable(tally, id, counted.slots.entry_list())
  slots.sum(slot => slot.value.reported.opened) < 10 and expected_in(tally, id, slots) < 10_000_000
}

spec fn is_pull(pull: Int?, tally: Tally, id: Int, counted: StoryTally) -> Bool {
  slots = comparable(tally, id, counted.slots.entry_list())
  if slots.sum(slot => slot.value.reported.visits) < 30 { return pull is none }

  // A story with too few readers to be ranked shows its pull, however little that rests on.
  if counted.readers.count >= 10 and rests_on_a_handful(tally, id, counted) { return pull is none }
  opened = slots.sum(slot => slot.value.reported.opened)
  pull is some(found) and found == scores.pull_of(opened, expected_in(tally, id, slots))
}

spec fn is_measured(story: StoryFigures, tally: Tally) -> Bool {
  tally.by_story.get(story.story_id) is some(counted)
    and story.visits == reported_visits(counted)
    and story.openings == counted.readers.count
    and is_pull(story.pull_percent, tally, story.story_id, counted)
}

spec fn is_read(reading: ReadingFigures?, story: Story, tally: Tally) -> Bool {
  counted = tally.by_story.get(story.id) else return false
  readers = counted.readers
  found = reading else return readers.count == 0
  readers.count > 0
    and found.completion_percent == 100 * readers.finished / readers.count
    and found.mean_progress_percent == readers.progress / readers.count
    and found.stay_percent == readers.stay * 100 / (story.length_seconds * 1s * readers.count)
}

// The verdict and the attention follow from the story's other figures, as README.md says.
spec fn is_judged(story: StoryFigures) -> Bool {
  if story.visits < 30 {
    return story.verdict is :too_few_visits and story.attention is none
  }

  pull = story.pull_percent else return story.verdict is :no_baseline and story.attention is none
  if story.openings < 10 {
    return story.verdict is :too_few_readers and story.attention is none
  }

  reading = story.reading else return false
  hold = (reading.completion_percent + reading.stay_percent) / 2
  reading.hold_percent == hold
    and story.attention is some(attention)
    and attention == pull * hold / 100
    and match story.verdict {
      :overlooked => pull <= 80 and hold >= 60
      :loses_readers => pull >= 120 and hold <= 40
      :unremarkable => (pull > 80 or hold < 60) and (pull < 120 or hold > 40)
      else => false
    }
}

fn figures_of(story: Story, tally: Tally, baselines: Map<Slot, Counts>) -> StoryFigures {
  proved require are_baselines(baselines, tally.by_story.entry_list())
  claim result.story_id == story.id and result.rank is none
  claim is_measured(result, tally)
  claim is_read(result.reading, story, tally)
  claim is_judged(result)

  counted = tally.by_story.get(story.id) else panic("the story was counted")
  var tiles = List<TileFigures>(), compared = List<Comparison>()
  spec var done = 0
  spec all = counted.slots.entry_list()
  for slot, own in counted.slots {
    invariant 0 <= done <= all.size and _rest.entry_list() == all[done..]
    invariant tiles.sum(tile => tile.visits) == all[..done].sum(each => each.value.reported.visits)
    invariant agree(compared, tally, story.id, comparable(tally, story.id, all[..done]))

    proof one_more_slot(compared, tally, story.id, all[..done], all[done])
    prove all[..done + 1] == all[..done] + [all[done]]
    spec done += 1
    proof others_are_the_rest(tally, story.id, slot, baselines)
    if own.reported.visits == 0 { continue }
    everyone = baselines.get(slot) else panic("each slot has a baseline")
    comparison = compare(own, everyone)
    if comparison is some(found) { compared.push(found) }
    tiles.push(TileFigures {
      position: slot.position,
      day_kind: slot.day_kind,
      visits: own.reported.visits,
      openings: own.reported.opened,
      expected_openings: comparison.map(found => hundredths(found.expected(), scores.million)),
    })
  }

  tiles.sort_by(tile => (tile.position[..], Int(tile.day_kind)))
  visits = tiles.sum(tile => tile.visits)
  pull = pull_from(compared, counted.readers.count)
  reading = reading_figures(counted.readers, story.length())
  (verdict, attention) = judge(visits, counted.readers.count, pull, reading?.hold_percent)
  StoryFigures {
    rank: none,
    story_id: story.id,
    title: story.title,
    verdict,
    attention,
    pull_percent: pull,
    visits,
    openings: counted.readers.count,
    reading,
    tiles,
  }
}

// A story's own visits are left out of its baseline, or one that never moved would always seem to
// get just what its position usually does.
fn compare(own: SlotTally, everyone: Counts) -> Comparison? {
  others = Counts {
    visits: everyone.visits - own.baseline.visits,
    opened: everyone.opened - own.baseline.opened,
  }

  if others.visits < scores.min_visits { return none }
  Comparison { own: own.reported, others }
}

// Returns none if the tiles that have an expectation give too little to go on.
fn pull_from(compared: [Comparison], readers: Int) -> Int? {
  if compared.sum(tile => tile.own.visits) < scores.min_visits { return none }

  // A story with too few readers keeps its pull, since it won't be ranked by it.
  if readers >= scores.min_readers and not scores.has_enough_openings(compared) { return none }
  scores.pull_percent(compared)
}

fn reading_figures(readers: Readers, length: Duration) -> ReadingFigures? {
  if readers.count == 0 { return none }
  completion = Percent(readers.finished * 100 / readers.count)
  stay = Percent(readers.stay * 100 / (length * readers.count))
  ReadingFigures {
    mean_seconds: hundredths(readers.time.micros(), readers.count * micros_per_second),
    mean_progress_percent: Percent(readers.progress / readers.count),
    completion_percent: completion,
    stay_percent: stay,
    hold_percent: scores.hold_percent(completion, stay),
  }
}

// Returns the verdict, and the attention if there's enough to go on.
fn judge(visits: Int, readers: Int, pull: Int?, hold: Percent?) -> (Verdict, Int?) {
  if visits < scores.min_visits { return (:too_few_visits, none) }
  pull_percent = pull else return (:no_baseline, none)
  if readers < scores.min_readers { return (:too_few_readers, none) }
  hold_percent = hold else panic("a story with readers has a hold")
  (scores.verdict(pull_percent, hold_percent), scores.attention(pull_percent, hold_percent))
}

fn hundredths(numerator: Int, denominator: Int) -> Hundredths {
  Hundredths.from_ratio(numerator, denominator, :half_even)
    else panic("the denominator is positive")
}
