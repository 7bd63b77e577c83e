// Measures how long a visit spent on each story that it opened, and how far it got.
import ./visits { Percent, Tap, Visit }

pub data Reading { story_id: Int, from: Moment, to: Moment, percent: Percent }

// A reading of this story ends at a close, at any opening, and at progress in another story.
spec fn ends(tap: Tap, story_id: Int) -> Bool {
  match tap.action {
    :close | :open(_) => true
    :progress(other, _) => other != story_id
    :touch => false
  }
}

// The tap at `first` opened the story, and nothing ended the reading before the tap at `last`. Its
// percent is the furthest that it got between them.
spec fn spans(reading: Reading, taps: [Tap], first: Int, last: Int) -> Bool {
  0 <= first <= last < taps.size
    and taps[first].action == :open(reading.story_id)
    and reading.from == taps[first].at
    and reading.to == taps[last].at
    and (every i in first + 1..last { not ends(taps[i], reading.story_id) })
    and (every i in first..last + 1 { progress_in(taps[i], reading.story_id) <= reading.percent })
    and any i in first..last + 1 { progress_in(taps[i], reading.story_id) == reading.percent }
}

spec fn was_ended(reading: Reading, taps: [Tap], first: Int, last: Int) -> Bool {
  0 <= first < last < taps.size and ends(taps[last], reading.story_id)
}

spec fn progress_in(tap: Tap, story_id: Int) -> Int {
  if tap.action is :progress(id, percent) and id == story_id { percent } else { 0 }
}

spec fn openings_in(taps: [Tap]) -> Int { taps.count(tap => tap.action is :open(_)) }

// Returns a reading for each opening. It lasts until the story is closed or another is tapped, or
// else until the visit's last tap. A story that the last visitor left open isn't a reading.
pub fn of(visit: Visit) -> List<Reading> {
  claim result.size == visit.taps.count(tap => tap.action is :open(_))

  // Each opening has its own reading, in order, which is as long and gets as far as its taps say.
  claim every first, tap in visit.taps {
    if tap.action is :open(_) {
      result.get(openings_in(visit.taps[..first])) is some(reading)
        and any last in first..visit.taps.size {
          spans(reading, visit.taps, first, last)
            and (was_ended(reading, visit.taps, first, last) or last == visit.taps.size - 1)
        }
    }
  }

  // Idle time after the last tap never counts as reading.
  claim every reading in result {
    visit.started_at() <= reading.from <= reading.to <= visit.last_tap_at()
  }

  // No moment counts for two stories.
  claim every i in 0..result.size, j in i + 1..result.size { result[i].to <= result[j].from }
  claim total_micros(result) <= visit.last_tap_at().micros() - visit.started_at().micros()

  var readings = List<Reading>(), is_reading = false
  spec var firsts: [Int] = []
  spec var lasts: [Int] = []
  for done, tap in visit.taps {
    invariant firsts.size == readings.size and lasts.size == readings.size
    invariant readings.size == openings_in(visit.taps[..done])
    invariant every k in 0..readings.size { spans(readings[k], visit.taps, firsts[k], lasts[k]) }
    invariant every k in 0..readings.size {
      was_ended(readings[k], visit.taps, firsts[k], lasts[k])
        == not (is_reading and k == readings.size - 1)
    }

    invariant if is_reading { lasts[readings.size - 1] == done - 1 }
    invariant every first in 0..done {
      if visit.taps[first].action is :open(_) {
        firsts.get(openings_in(visit.taps[..first])) == first
      }
    }

    invariant every reading in readings {
      done > 0 and visit.started_at() <= reading.from <= reading.to <= visit.taps[done - 1].at
    }

    invariant if readings.last() is some(latest) {
      total_micros(readings) <= latest.to.micros() - visit.started_at().micros()
    }

    if is_reading {
      is_reading = readings[readings.size - 1].go_on(tap)
      spec lasts = lasts.with_item_at(lasts.size - 1, done)
    }

    if tap.action is :open(story_id) {
      readings.push(Reading { story_id, from: tap.at, to: tap.at, percent: 0 })
      is_reading = true
      spec firsts = firsts + [done]
      spec lasts = lasts + [done]
    }
  }

  readings
}

pub spec fn total_micros(readings: [Reading]) -> Int {
  readings.sum(reading => reading.to.micros() - reading.from.micros())
}

// Extends the reading to this tap, and returns whether the story is still open after it.
fn Reading.go_on(edit self, tap: Tap) -> Bool {
  @to = tap.at
  match tap.action {
    :touch => true
    :progress(story_id, percent) if story_id == @story_id => {
      @percent = max(@percent, percent)
      true
    }
    :progress(_, _) | :open(_) | :close => false
  }
}
