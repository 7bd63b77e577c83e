// Measures how long a visit spent on each story that it opened, and how far it got.
import ./visits { Percent, Visit }

pub data Reading { story_id: Int, from: Moment, to: Moment, percent: Percent }

// Returns a reading for each opening. It lasts until the story is closed or another is tapped, or
// else until the visit's last tap. A story that the last visitor left open isn't a reading.
pub fn of(visit: Visit) -> List<Reading> {
  claim result.size == visit.taps.count(tap => tap.action is :open(_))
  claim every reading in result {
    any tap in visit.taps {
      tap.action == :open(reading.story_id) and tap.at == reading.from
    }
  }

  // Idle time after the last tap never counts as reading.
  claim every reading in result {
    visit.started_at() <= reading.from <= reading.to <= visit.ended_at()
  }

  // No moment counts for two stories.
  claim every i in 0..result.size, j in i + 1..result.size { result[i].to <= result[j].from }
  claim total_micros(result) <= visit.ended_at().micros() - visit.started_at().micros()

  var readings = List<Reading>(), is_reading = false
  for done, tap in visit.taps {
    invariant every reading in readings {
      done > 0 and visit.started_at() <= reading.from <= reading.to <= visit.taps[done - 1].at
    }

    invariant if readings.last() is some(latest) {
      total_micros(readings) <= latest.to.micros() - visit.started_at().micros()
    }

    if is_reading { is_reading = readings[readings.size - 1].go_on(tap) }
    if tap.action is :open(story_id) {
      readings.push(Reading { story_id, from: tap.at, to: tap.at, percent: 0 })
      is_reading = true
    }
  }

  readings
}

pub spec fn total_micros(readings: [Reading]) -> Int {
  readings.sum(reading => reading.to.micros() - reading.from.micros())
}

// Extends the reading to this tap, and returns whether the story is still open after it.
fn Reading.go_on(edit self, tap: visits.Tap) -> Bool {
  @to = tap.at
  match tap.action {
    :touch => true
    :progress(story_id, percent) if story_id == @story_id => {
      @percent = max(@percent, percent)
      true
    }
    :progress(_, _) | :open(_) | :close => false
  }
}
