// Works out which stories a visit could have opened, and what it did with each of them.
import json { Json }
import sql { Row }
import ./readings { Reading }
import ./visits { Percent, Visit }

pub data Tile is Json, Row { position: Text, story_id: Int }

// A table's tiles from one moment, until but not including the next change.
pub data Display { table_id: Int, from: Moment, until: Moment?, tiles: List<Tile> }

// All of one visit's readings of a story, taken together.
pub data Reader { time: Duration, percent: Percent }

// A story's tile was on display during a visit. If it moved, `position` is where it was first
// opened, or else where it first was.
pub data Exposure { position: Text, reader: Reader? = none }

pub data Exposures {
  by_story: Map<Int, Exposure>,

  // Openings of a story whose tile wasn't on display, which suggest that a layout is missing.
  off_display: Int,
}

// The table showed this display at some moment from the visit's first tap to its last.
pub spec fn could_see(visit: Visit, display: Display) -> Bool {
  display.table_id == visit.taps[0].seat.table_id
    and (any tap in visit.taps { tap.at >= display.from })
    and any tap in visit.taps {
      if display.until is some(until) { tap.at < until }
    }
}

pub spec fn was_on_display(
  visit: Visit,
  displays: [Display],
  story_id: Int,
  position: Str,
) -> Bool {
  any display in displays {
    could_see(visit, display)
      and any tile in display.tiles { tile.story_id == story_id and tile.position == position }
  }
}

// `displays` are in order of time.
pub fn of(visit: Visit, displays: [Display]) -> Exposures {
  // A story is judged only on visits during which its tile was on display, and on all of those.
  claim every story_id, exposure in result.by_story {
    was_on_display(visit, displays, story_id, exposure.position)
  }

  claim every display in displays {
    if could_see(visit, display) {
      every tile in display.tiles { result.by_story.has(tile.story_id) }
    }
  }

  var by_story = tiles_seen(visit, displays), off_display = 0
  for reading in readings.of(visit) {
    invariant every story_id, exposure in by_story {
      was_on_display(visit, displays, story_id, exposure.position)
    }

    invariant every display in displays {
      if could_see(visit, display) {
        every tile in display.tiles { by_story.has(tile.story_id) }
      }
    }

    if opened_tile(visit, displays, reading) is some(tile) {
      edit exposure = by_story.get(tile.story_id) else panic("an opened tile was seen")
      exposure.add(reading, tile.position)
    } else {
      off_display += 1
    }
  }

  Exposures { by_story, off_display }
}

fn Display.is_shown_between(self, table_id: Int, first: Moment, last: Moment) -> Bool {
  @table_id == table_id and @from <= last and not (@until is some(until) and until <= first)
}

fn tiles_seen(visit: Visit, displays: [Display]) -> Map<Int, Exposure> {
  claim every story_id, exposure in result {
    was_on_display(visit, displays, story_id, exposure.position)
  }

  claim every display in displays {
    if could_see(visit, display) {
      every tile in display.tiles { result.has(tile.story_id) }
    }
  }

  var seen = Map<Int, Exposure>()
  for display in displays {
    if not display.is_shown_between(visit.seat().table_id, visit.started_at(), visit.ended_at()) {
      continue
    }

    for tile in display.tiles {
      if not seen.has(tile.story_id) { seen[tile.story_id] = Exposure { position: tile.position } }
    }
  }

  seen
}

fn opened_tile(visit: Visit, displays: [Display], reading: Reading) -> read Tile? {
  display = try displays.first_where(
    each => each.is_shown_between(visit.seat().table_id, reading.from, reading.from)
  )
  display.tiles.first_where(tile => tile.story_id == reading.story_id)
}

fn Exposure.add(edit self, reading: Reading, position: Str) {
  time = reading.to - reading.from
  if @reader is some(earlier) {
    @reader = Reader { time: earlier.time + time, percent: max(earlier.percent, reading.percent) }
  } else {
    @position = position
    @reader = Reader { time, percent: reading.percent }
  }
}
