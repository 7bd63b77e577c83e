// Adds up a gallery's visits for each story and position.
import ./calendar { DayKind }
import ./exposures { Exposure, Exposures, Reader }
import ./scores { Counts }
import ./stories { Story }

// Crowds differ by kind of day, so a position is only compared with itself on the same kind.
pub data Slot { position: Text, day_kind: DayKind }

// `baseline` counts every visit, and `reported` only those of the days that the report is about.
pub data SlotTally { baseline: Counts = Counts {}, reported: Counts = Counts {} }

pub data Readers {
  count: Size = 0,
  finished: Size = 0,
  time: Duration = 0s,
  progress: Int = 0,  // The sum of their furthest percentages.

  // The same as `time`, but no reader counts for more than the story's length. Otherwise one who
  // lingers would make up for many who leave.
  stay: Duration = 0s,
}

pub data StoryTally { slots: Map<Slot, SlotTally> = Map(), readers: Readers = Readers {} }

pub data Tally {
  visits: Int = 0,
  off_display_openings: Int = 0,
  by_story: Map<Int, StoryTally> = Map(),
}

pub spec fn in_slot(story: StoryTally, slot: Slot) -> SlotTally {
  story.slots.get(slot) else SlotTally {}
}

spec fn of_story(by_story: Map<Int, StoryTally>, id: Int) -> StoryTally {
  by_story.get(id) else StoryTally {}
}

spec fn one_if(condition: Bool) -> Int {
  if condition { 1 } else { 0 }
}

spec fn has_grown(before: Counts, after: Counts, is_visited: Bool, is_opened: Bool) -> Bool {
  after.visits == before.visits + one_if(is_visited)
    and after.opened == before.opened + one_if(is_visited and is_opened)
}

// The visit counts once, in the slot where it saw the story, and in no other.
spec fn is_counted_once(
  before: StoryTally,
  after: StoryTally,
  exposure: Exposure,
  day_kind: DayKind,
  is_reported: Bool,
) -> Bool {
  every slot: Slot {
    is_here = slot.position == exposure.position and slot.day_kind == day_kind
    is_opened = exposure.reader is not none
    (was, now) = (in_slot(before, slot), in_slot(after, slot))
    has_grown(was.baseline, now.baseline, is_here, is_opened)
      and has_grown(was.reported, now.reported, is_here and is_reported, is_opened)
  }
}

spec fn has_reader_added(
  before: StoryTally,
  after: StoryTally,
  exposure: Exposure,
  is_reported: Bool,
  story: Story?,
) -> Bool {
  if is_reported and exposure.reader is some(reader) {
    story is some(known) and has_one_more(before.readers, after.readers, reader, known)
  } else {
    after.readers == before.readers
  }
}

spec fn has_one_more(before: Readers, after: Readers, reader: Reader, story: Story) -> Bool {
  after.count == before.count + 1
    and after.finished == before.finished + one_if(reader.percent == 100)
    and after.time == before.time + reader.time
    and after.progress == before.progress + reader.percent
    and after.stay == before.stay + min(reader.time, story.length_seconds * 1s)
}

// Adds one visit. If it isn't `is_reported`, it only helps to show what positions usually get.
pub fn Tally.add(
  edit self,
  seen: Exposures,
  day_kind: DayKind,
  is_reported: Bool,
  stories: Map<Int, Story>,
) {
  // A visit changes nothing for a story that wasn't on display during it.
  claim every id: Int {
    if not seen.by_story.has(id) { identical(@by_story.get(id), (old @by_story).get(id)) }
  }

  // Each of the others gets this visit once, and a reader only if it's reported and opened them.
  claim every id, exposure in seen.by_story {
    (before, after) = (of_story(old @by_story, id), of_story(@by_story, id))
    is_counted_once(before, after, exposure, day_kind, is_reported)
      and has_reader_added(before, after, exposure, is_reported, stories.get(id))
  }

  claim @visits == old @visits + one_if(is_reported)
  claim @off_display_openings == old @off_display_openings + one_if(is_reported) * seen.off_display

  if is_reported {
    @visits += 1
    @off_display_openings += seen.off_display
  }

  for story_id, exposure in seen.by_story {
    invariant every id: Int {
      if _rest.has(id) or not seen.by_story.has(id) {
        identical(@by_story.get(id), (old @by_story).get(id))
      }
    }

    invariant every id, each in seen.by_story {
      (before, after) = (of_story(old @by_story, id), of_story(@by_story, id))
      _rest.has(id)
        or (is_counted_once(before, after, each, day_kind, is_reported)
          and has_reader_added(before, after, each, is_reported, stories.get(id)))
    }

    edit story = @by_story.get_or_insert_by(story_id, () => StoryTally {})
    edit slot =
      story.slots.get_or_insert(Slot { position: exposure.position, day_kind }, SlotTally {})
    slot.baseline = with_visit(slot.baseline, exposure.reader)
    if not is_reported { continue }

    slot.reported = with_visit(slot.reported, exposure.reader)
    if exposure.reader is some(reader) {
      story.readers.add(
        reader,
        (stories.get(story_id) else panic("a tile's story exists")).length(),
      )
    }
  }
}

fn with_visit(counts: Counts, reader: Reader?) -> Counts {
  Counts { visits: counts.visits + 1, opened: counts.opened + if reader is none { 0 } else { 1 } }
}

fn Readers.add(edit self, reader: Reader, length: Duration) {
  @count += 1
  if reader.percent == 100 { @finished += 1 }
  @time += reader.time
  @progress += reader.percent
  @stay += min(reader.time, length)
}

pub spec fn are_baselines(totals: Map<Slot, Counts>, stories: [MapEntry<Int, StoryTally>]) -> Bool {
  every slot: Slot {
    total = total_in(totals, slot)
    total.visits == stories.sum(story => in_slot(story.value, slot).baseline.visits)
      and total.opened == stories.sum(story => in_slot(story.value, slot).baseline.opened)
  }
}

// What all of the stories together got in each position.
pub fn Tally.baselines(self) -> Map<Slot, Counts> {
  claim are_baselines(result, @by_story.entry_list())

  var totals = Map<Slot, Counts>()
  spec all = @by_story.entry_list()
  spec var done = 0
  for _, story in @by_story {
    // Without these, the proof needs a long search.
    invariant 0 <= done <= all.size and _rest.entry_list() == all[done..]
    invariant are_baselines(totals, all[..done])

    add_baselines(edit totals, story)
    spec done += 1
  }

  totals
}

fn add_baselines(edit totals: Map<Slot, Counts>, story: StoryTally) {
  claim every slot: Slot {
    is_sum(total_in(totals, slot), total_in(old totals, slot), in_slot(story, slot).baseline)
  }

  for slot, own in story.slots {
    invariant every each: Slot {
      is_sum(
        total_in(totals, each),
        total_in(old totals, each),
        if _rest.has(each) { Counts {} } else { in_slot(story, each).baseline },
      )
    }

    edit total = totals.get_or_insert(slot, Counts {})
    total = Counts {
      visits: total.visits + own.baseline.visits,
      opened: total.opened + own.baseline.opened,
    }
  }
}

pub spec fn total_in(totals: Map<Slot, Counts>, slot: Slot) -> Counts {
  totals.get(slot) else Counts {}
}

spec fn is_sum(total: Counts, a: Counts, b: Counts) -> Bool {
  total.visits == a.visits + b.visits and total.opened == a.opened + b.opened
}
