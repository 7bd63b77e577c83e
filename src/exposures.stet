// Works out which stories a visit could have opened, and what it did with each of them.
part proofs/exposures

import json { Json }
import sql { Row }
import ./readings { Reading }
import ./visits { Percent, Visit }

pub data Tile is Json, Row { position: Text, story_id: Int }

// A table's tiles from one moment, until but not including the next change.
pub data Display { table_id: Int, from: Moment, until: Moment?, tiles: List<Tile> }

// All of one visit's readings of a story, taken together.
pub data Reader { time: Duration, percent: Percent }

// A story's tile was on display during a visit. If it moved, `position` is where it was first
// opened, or else where it first was.
pub data Exposure { position: Text, reader: Reader? = none }

pub data Exposures {
  by_story: Map<Int, Exposure>,

  // Openings of a story whose tile wasn't on display, which suggest that a layout is missing.
  off_display: Int,
}

// The table showed this display at some moment from the visit's first tap to its last.
pub spec fn could_see(visit: Visit, display: Display) -> Bool {
  display.table_id == visit.taps[0].seat.table_id
    and (any tap in visit.taps { tap.at >= display.from })
    and any tap in visit.taps {
      if display.until is some(until) { tap.at < until }
    }
}

pub spec fn was_on_display(
  visit: Visit,
  displays: [Display],
  story_id: Int,
  position: Str,
) -> Bool {
  any display in displays {
    could_see(visit, display)
      and any tile in display.tiles { tile.story_id == story_id and tile.position == position }
  }
}

// Each display has begun and ended before the next begins.
pub spec fn is_in_order(displays: [Display]) -> Bool {
  every i in 0..displays.size, j in i + 1..displays.size {
    displays[i].until is some(until) and displays[i].from <= until <= displays[j].from
  }
}

spec fn was_shown_at(display: Display, visit: Visit, at: Moment) -> Bool {
  display.table_id == visit.taps[0].seat.table_id
    and display.from <= at
    and if display.until is some(until) { at < until }
}

// The story's tile was in this position at the moment when it was opened.
spec fn was_opened_in(visit: Visit, displays: [Display], reading: Reading, position: Str) -> Bool {
  any display in displays {
    was_shown_at(display, visit, reading.from) and any tile in display.tiles {
      tile.story_id == reading.story_id and tile.position == position
    }
  }
}

// The story's tile was on display at the moment when it was opened.
spec fn began_on_display(visit: Visit, displays: [Display], reading: Reading) -> Bool {
  any display in displays {
    was_shown_at(display, visit, reading.from)
      and any tile in display.tiles { tile.story_id == reading.story_id }
  }
}

spec fn readings_that_count(
  visit: Visit,
  displays: [Display],
  all: [Reading],
  story_id: Int,
) -> [Reading] {
  all.filter(reading => reading.story_id == story_id and began_on_display(visit, displays, reading))
}

// There's a reader if there's a reading, and they have the total time and the furthest point.
spec fn sums_up(reader: Reader?, own: [Reading]) -> Bool {
  found = reader else return own.is_empty()
  found.time.micros() == readings.total_micros(own)
    and (every reading in own { reading.percent <= found.percent })
    and any reading in own { reading.percent == found.percent }
}

// The story had this position in the first display that had it during the visit.
spec fn was_first_in(visit: Visit, displays: [Display], story_id: Int, position: Str) -> Bool {
  displays.first_where(
    display => could_see(visit, display) and display.tiles.any(tile => tile.story_id == story_id)
  ) is some(first)
    and any tile in first.tiles { tile.story_id == story_id and tile.position == position }
}

spec fn describes(
  exposure: Exposure,
  visit: Visit,
  displays: [Display],
  all: [Reading],
  story_id: Int,
) -> Bool {
  own = readings_that_count(visit, displays, all, story_id)
  sums_up(exposure.reader, own)
    and if own.first() is some(first) {
      was_opened_in(visit, displays, first, exposure.position)
    } else {
      was_first_in(visit, displays, story_id, exposure.position)
    }
}

// `displays` are in order of time.
pub fn of(visit: Visit, displays: [Display]) -> Exposures {
  // A story is judged only on visits during which its tile was on display, and on all of those.
  claim every story_id, exposure in result.by_story {
    was_on_display(visit, displays, story_id, exposure.position)
  }

  claim every display in displays {
    if could_see(visit, display) {
      every tile in display.tiles { result.by_story.has(tile.story_id) }
    }
  }

  // A story's reader is made of just those readings that began while its tile was on display.
  claim if is_in_order(displays) {
    every story_id, exposure in result.by_story {
      describes(exposure, visit, displays, readings.of(visit), story_id)
    }
  }

  // Every other opening is pointed out.
  claim if is_in_order(displays) {
    result.off_display
      == readings.of(visit).count(reading => not began_on_display(visit, displays, reading))
  }

  // The stories together are never credited with more time than the visit took.
  claim credited_micros(result.by_story)
    <= visit.last_tap_at().micros() - visit.started_at().micros()

  all = readings.of(visit)
  var by_story = tiles_seen(visit, displays), off_display = 0
  for done, reading in all {
    invariant every story_id, exposure in by_story {
      was_on_display(visit, displays, story_id, exposure.position)
    }

    invariant every display in displays {
      if could_see(visit, display) {
        every tile in display.tiles { by_story.has(tile.story_id) }
      }
    }

    invariant if is_in_order(displays) {
      every story_id, exposure in by_story {
        describes(exposure, visit, displays, all[..done], story_id)
      }
    }

    invariant if is_in_order(displays) {
      off_display == all[..done].count(each => not began_on_display(visit, displays, each))
    }

    invariant credited_micros(by_story) <= readings.total_micros(all[..done])
    invariant every _, exposure in by_story {
      0 <= micros_of(exposure) <= readings.total_micros(all[..done])
    }

    prove readings.total_micros(all[..done + 1]) <= readings.total_micros(all)
    proof one_more_reading(visit, displays, all, done)
    if opened_tile(visit, displays, reading) is some(tile) {
      edit exposure = by_story.get(tile.story_id) else panic("an opened tile was seen")
      spec earlier = readings_that_count(visit, displays, all[..done], tile.story_id)
      prove readings.total_micros(earlier + [reading])
        == readings.total_micros(earlier) + reading.to.micros() - reading.from.micros()
      spec before = micros_of(exposure)
      exposure.add(reading, tile.position)
      prove micros_of(exposure) == before + reading.to.micros() - reading.from.micros()
      prove if is_in_order(displays) { sums_up(exposure.reader, earlier + [reading]) }
      prove if is_in_order(displays) {
        describes(exposure, visit, displays, all[..done + 1], tile.story_id)
      }
    } else {
      off_display += 1
    }
  }

  Exposures { by_story, off_display }
}

spec fn micros_of(exposure: Exposure) -> Int {
  if exposure.reader is some(reader) { reader.time.micros() } else { 0 }
}

spec fn credited_micros(by_story: Map<Int, Exposure>) -> Int {
  by_story.values().sum(exposure => micros_of(exposure))
}

fn Display.is_shown_between(self, table_id: Int, first: Moment, last: Moment) -> Bool {
  @table_id == table_id and @from <= last and not (@until is some(until) and until <= first)
}

fn tiles_seen(visit: Visit, displays: [Display]) -> Map<Int, Exposure> {
  claim every story_id, exposure in result {
    was_on_display(visit, displays, story_id, exposure.position)
  }

  claim every display in displays {
    if could_see(visit, display) {
      every tile in display.tiles { result.has(tile.story_id) }
    }
  }

  claim every story_id, exposure in result {
    exposure.reader is none and was_first_in(visit, displays, story_id, exposure.position)
  }

  var seen = Map<Int, Exposure>()
  for display in displays {
    if not display.is_shown_between(
      visit.seat().table_id,
      visit.started_at(),
      visit.last_tap_at(),
    ) {
      continue
    }

    for tile in display.tiles {
      if not seen.has(tile.story_id) { seen[tile.story_id] = Exposure { position: tile.position } }
    }
  }

  seen
}

fn opened_tile(visit: Visit, displays: [Display], reading: Reading) -> read Tile? {
  claim if result is some(tile) {
    tile.story_id == reading.story_id and was_opened_in(visit, displays, reading, tile.position)
  }

  claim if is_in_order(displays) {
    (result is not none) == began_on_display(visit, displays, reading)
  }

  begun = displays.partition_point(each => each.from <= reading.from)
  display = try displays.get(begun - 1)
  if not display.is_shown_between(visit.seat().table_id, reading.from, reading.from) { return none }
  display.tiles.first_where(tile => tile.story_id == reading.story_id)
}

fn Exposure.add(edit self, reading: Reading, position: Str) {
  time = reading.to - reading.from
  if @reader is some(earlier) {
    @reader = Reader { time: earlier.time + time, percent: max(earlier.percent, reading.percent) }
  } else {
    @position = position
    @reader = Reader { time, percent: reading.percent }
  }
}
