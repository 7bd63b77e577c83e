// Lemmas for the claims in ranking.stet.
part of ranking

proof fn same_ids(all: [StoryFigures], entries: [MapEntry<Int, StoryTally>]) {
  require all.size == entries.size
  require every i in 0..all.size {
    all[i].story_id == entries[i].key and all[i].visits == reported_visits(entries[i].value)
  }

  claim all.filter(story => story.visits > 0).map(story => story.story_id)
    == entries.filter(each => reported_visits(each.value) > 0).map(each => each.key)

  if all.size > 0 { same_ids(all[..all.size - 1], entries[..all.size - 1]) }
}

proof fn judged_come_first(stories: [StoryFigures]) {
  require every i in 0..stories.size, j in i + 1..stories.size {
    may_precede(stories[i], stories[j])
  }

  claim every i in 0..stories.size {
    (stories[i].attention is not none) == (i < stories.count(story => story.attention is not none))
  }
}

proof fn others_are_the_rest(tally: Tally, id: Int, slot: Slot, baselines: Map<Slot, Counts>) {
  require are_baselines(baselines, tally.by_story.entry_list())
  claim if tally.by_story.get(id) is some(counted) {
    (everyone, own) = (total_in(baselines, slot), in_slot(counted, slot).baseline)
    others_visits(tally, id, slot) == everyone.visits - own.visits
      and others_opened(tally, id, slot) == everyone.opened - own.opened
  }
}

// The comparisons have the same totals as the slots that they were made from.
spec fn agree(compared: [Comparison], tally: Tally, id: Int, slots: [SlotEntry]) -> Bool {
  compared.sum(tile => tile.own.visits) == slots.sum(slot => slot.value.reported.visits)
    and compared.sum(tile => tile.own.opened) == slots.sum(slot => slot.value.reported.opened)
    and scores.total_expected(compared) == expected_in(tally, id, slots)
}

proof fn one_more_slot(
  compared: [Comparison],
  tally: Tally,
  id: Int,
  slots: [SlotEntry],
  slot: SlotEntry,
) {
  require agree(compared, tally, id, comparable(tally, id, slots))
  claim if slot.value.reported.visits == 0 or others_visits(tally, id, slot.key) < 30 {
    agree(compared, tally, id, comparable(tally, id, slots + [slot]))
  }

  claim every next: Comparison {
    if next.own == slot.value.reported
        and next.others.visits == others_visits(tally, id, slot.key)
        and next.others.opened == others_opened(tally, id, slot.key) {
      agree(compared + [next], tally, id, comparable(tally, id, slots + [slot]))
    }
  }
}
