// Adds up a gallery's visits for each story and position.
import ./calendar { DayKind }
import ./exposures { Exposures, Reader }
import ./scores { Counts }
import ./stories { Story }

// Crowds differ by kind of day, so a position is only compared with itself on the same kind.
pub data Slot { position: Text, day_kind: DayKind }

// `baseline` counts every visit, and `reported` only those of the days that the report is about.
pub data SlotTally { baseline: Counts = Counts {}, reported: Counts = Counts {} }

pub data Readers {
  count: Size = 0,
  finished: Size = 0,
  time: Duration = 0s,
  progress: Int = 0,  // The sum of their furthest percentages.

  // The same as `time`, but no reader counts for more than the story's length. Otherwise one who
  // lingers would make up for many who leave.
  stay: Duration = 0s,
}

pub data StoryTally { slots: Map<Slot, SlotTally> = Map(), readers: Readers = Readers {} }

pub data Tally {
  visits: Int = 0,
  off_display_openings: Int = 0,
  by_story: Map<Int, StoryTally> = Map(),
}

// Adds one visit. If it isn't `is_reported`, it only helps to show what positions usually get.
pub fn Tally.add(
  edit self,
  seen: Exposures,
  day_kind: DayKind,
  is_reported: Bool,
  stories: Map<Int, Story>,
) {
  // A visit changes nothing for a story that wasn't on display during it.
  claim every id: Int {
    if not seen.by_story.has(id) { identical(@by_story.get(id), (old @by_story).get(id)) }
  }

  if is_reported {
    @visits += 1
    @off_display_openings += seen.off_display
  }

  for story_id, exposure in seen.by_story {
    edit story = @by_story.get_or_insert_by(story_id, () => StoryTally {})
    edit slot =
      story.slots.get_or_insert(Slot { position: exposure.position, day_kind }, SlotTally {})
    slot.baseline = with_visit(slot.baseline, exposure.reader)
    if not is_reported { continue }

    slot.reported = with_visit(slot.reported, exposure.reader)
    if exposure.reader is some(reader) {
      story.readers.add(
        reader,
        (stories.get(story_id) else panic("a tile's story exists")).length(),
      )
    }
  }
}

fn with_visit(counts: Counts, reader: Reader?) -> Counts {
  Counts { visits: counts.visits + 1, opened: counts.opened + if reader is none { 0 } else { 1 } }
}

fn Readers.add(edit self, reader: Reader, length: Duration) {
  @count += 1
  if reader.percent == 100 { @finished += 1 }
  @time += reader.time
  @progress += reader.percent
  @stay += min(reader.time, length)
}

// What all of the stories together got in each position.
pub fn Tally.baselines(self) -> Map<Slot, Counts> {
  var totals = Map<Slot, Counts>()
  for _, story in @by_story {
    for slot, own in story.slots {
      edit total = totals.get_or_insert(slot, Counts {})
      total = Counts {
        visits: total.visits + own.baseline.visits,
        opened: total.opened + own.baseline.opened,
      }
    }
  }

  totals
}
