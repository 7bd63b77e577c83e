// Decides which visits reports leave out, and why.
import json { Json }
import time { Date }
import zone { Zone }
import ./calendar
import ./excluded_times { ExcludedTimes }
import ./opening_hours { OpeningHours }
import ./visits { AnyVisit, taps_of }

// A visit is left out for the first of these that applies.
pub type Reason = stuck | excluded | out_of_hours
pub Reason is Json

// What one gallery's visits are judged by.
pub data Rules { zone: Zone, holidays: Set<Date>, hours: OpeningHours, excluded: ExcludedTimes }

// Returns none if the visit counts.
pub fn Rules.reason_for(self, visit: AnyVisit) -> Reason? {
  spec taps = taps_of(visit)
  spec first = taps[0]
  spec last = taps[taps.size - 1]
  spec day = calendar.day_of(first.at, @zone)
  claim if taps.size > 100_000 {
    result == :stuck
  } else if any each in @excluded.all {
    excluded_times.applies(each, first.seat, first.at, last.at)
  } {
    result == :excluded
  } else if opening_hours.is_in_hours(
    @hours,
    day,
    @holidays.has(day),
    @zone.to_local(first.at).time,
  ) {
    result is none
  } else {
    result == :out_of_hours
  }

  // No tap that was made while staff had its seat is counted as a visitor's.
  claim every tap in taps, each in @excluded.all {
    if excluded_times.applies(each, tap.seat, tap.at, tap.at) { result is not none }
  }

  // No visitor is lost to another table's or seat's exclusions, or to hours that hadn't begun.
  claim if taps.size <= 100_000
      and (every schedule in @hours.schedules { schedule.starts_on > day })
      and (every each in @excluded.all {
        (each.table_id is some(id) and id != first.seat.table_id)
          or (each.seat is some(number) and number != first.seat.number)
      }) {
    result is none
  }

  if visit is :stuck(_) { return :stuck }
  if @excluded.covers(visit.seat(), visit.started_at(), visit.last_tap_at()) { return :excluded }
  if @is_open_at(visit.started_at()) { none } else { :out_of_hours }
}

fn Rules.is_open_at(self, at: Moment) -> Bool {
  day = calendar.day_of(at, @zone)
  @hours.is_open(day, @holidays.has(day), @zone.to_local(at).time)
}

pub data ReasonCounts is Json { stuck: Int = 0, excluded: Int = 0, out_of_hours: Int = 0 }

pub spec fn count_for(counts: ReasonCounts, reason: Reason) -> Int {
  match reason {
    :stuck => counts.stuck
    :excluded => counts.excluded
    :out_of_hours => counts.out_of_hours
  }
}

pub fn ReasonCounts.add(edit self, reason: Reason) {
  match reason {
    :stuck => @stuck += 1
    :excluded => @excluded += 1
    :out_of_hours => @out_of_hours += 1
  }
}
