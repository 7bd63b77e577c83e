// Decides which visits reports leave out, and why.
import json { Json }
import time { Date }
import zone { Zone }
import ./calendar
import ./excluded_times { ExcludedTimes }
import ./schedules { OpeningHours }
import ./visits { Visit }

// A visit is left out for the first of these that applies.
pub type Reason = stuck | excluded | out_of_hours
pub Reason is Json

// What one gallery's visits are judged by.
pub data Rules { zone: Zone, holidays: Set<Date>, hours: OpeningHours, excluded: ExcludedTimes }

// Returns none if the visit counts. A Visit is never stuck.
pub fn Rules.reason_for(self, visit: Visit) -> Reason? {
  if @excluded.covers(visit.seat(), visit.started_at(), visit.ended_at()) { return :excluded }
  if @is_open_at(visit.started_at()) { none } else { :out_of_hours }
}

fn Rules.is_open_at(self, at: Moment) -> Bool {
  day = calendar.day_of(at, @zone)
  @hours.is_open(day, @holidays.has(day), @zone.to_local(at).time)
}

pub data ReasonCounts is Json { stuck: Int = 0, excluded: Int = 0, out_of_hours: Int = 0 }

pub fn ReasonCounts.add(edit self, reason: Reason) {
  match reason {
    :stuck => @stuck += 1
    :excluded => @excluded += 1
    :out_of_hours => @out_of_hours += 1
  }
}
