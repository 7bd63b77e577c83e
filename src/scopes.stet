// Chooses the days that a report is about, and the days of its baseline.
import error
import time { Date }
import server/db { Tx }
import server/http
import ./access { Employee }
import ./calendar { Day, DayKind }
import ./galleries { Gallery }
import ./taps
import ./touch_tables

const default_days = 30

// A short report looks back this far to learn what positions usually get, since tiles seldom move.
const baseline_days = 90

pub data Wanted is http.Query { from: Day? = none, to: Day? = none, day_kind: DayKind? = none }
pub data Scope { baseline_from: Date, from: Date, to: Date, day_kind: DayKind? }

// What a report does with a day. One that's `reported` is in the baseline too.
pub type DayUse = reported | baseline_only | unused

pub fn Scope.use_of(self, day: Date, holidays: Set<Date>) -> DayUse {
  if not (@baseline_from <= day <= @to) { return :unused }
  if @day_kind is some(wanted) and wanted != calendar.kind_of(day, holidays) { return :unused }
  if day < @from { :baseline_only } else { :reported }
}

// Fails with 400 if the days are out of order.
pub fn choose(edit tx: Tx, employee: Employee, gallery: Gallery, wanted: Wanted) -> Scope {
  today = calendar.day_of(Clock.now(), gallery.zone())
  scope_of(wanted, today, first_reset_days(edit tx, employee, gallery))
}

// Returns a local day for each of the gallery's tables that has sent a reset.
fn first_reset_days(edit tx: Tx, employee: Employee, gallery: Gallery) -> List<Date> {
  zone = gallery.zone()
  touch_tables.in_gallery(edit tx, gallery.id)
    .filter_map(touch_table => taps.first_reset(edit tx, employee, touch_table.id))
    .map(at => calendar.day_of(at, zone))
}

// Before a table sent resets, one visit could be several people's, and so opened more stories.
fn scope_of(wanted: Wanted, today: Date, first_resets: [Date]) -> Scope {
  claim if succeeds { result.baseline_from <= result.from <= result.to }

  // Only the report's own days take its baseline back before a table's first reset.
  claim if succeeds {
    every day in first_resets {
      if day <= result.to {
        day <= result.baseline_from or result.baseline_from == result.from
      }
    }
  }

  to: Date = wanted.to else today
  from: Date = wanted.from else first_of_days(default_days, to)
  if from > to {
    fail error.bad_request("`from` is after `to`.", code: "bad_dates")
  }

  var earliest = first_of_days(baseline_days, to)
  for day in first_resets {
    if earliest < day <= to { earliest = day }
  }

  Scope { baseline_from: min(from, earliest), from, to, day_kind: wanted.day_kind }
}

fn first_of_days(count: Int, last: Date) -> Date {
  last.plus_days(1 - count) else panic("a Day has years before it")
}
