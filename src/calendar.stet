// Kinds of day. Curators list the museum's holidays, and the date decides the rest.
import json { Json }
import sql { Row }
import time { Date }
import zone { Zone }
import server/db { Page, Tx }
import server/http
import server/verbs { Verbs }
import ./access { Bearer, Curator, Employee }
import ./api { Paging }

pub fn add_routes(edit router: http.Router<Bearer>) {
  router.read("GET /holidays", list_holidays)
  router.change("PUT /holidays/:day", put_holiday)
  router.change("DELETE /holidays/:day", delete_holiday)
}

// Postgres has no year 0, and a report looks at the days on each side of its own.
pub type Day = Date where 1900 <= it.year <= 9998, "must be in the years 1900 to 9998"

// From this moment on, it's a Day in every time zone.
pub const earliest = time.parse("1900-01-02T00:00:00Z") else panic("it's a time")

// A day lasts from its first midnight to the next day's, even if the clocks then go back over that.
pub fn day_of(at: Moment, zone: Zone) -> Date {
  date = zone.to_local(at).date
  next = date.plus_days(1) else panic("a Day has a next day")
  if at < zone.start_of_day(next) { date } else { next }
}

pub fn end_of_day(day: Date, zone: Zone) -> Moment {
  zone.start_of_day(day.plus_days(1) else panic("a Day has a next day"))
}

pub type DayKind = weekday | weekend | holiday
pub DayKind is Json

pub fn kind_of(day: Date, holidays: Set<Date>) -> DayKind {
  if holidays.has(day) { :holiday } else if day.weekday() >= 6 { :weekend } else { :weekday }
}

pub fn holidays(edit tx: Tx, employee: Employee) -> Set<Date> {
  Set.of(tx.all<Date>("select day from {access.holidays(employee)}"))
}

data Holiday is Json, Row { day: Date }

fn list_holidays(employee: Employee, paging: Paging) -> Page<Holiday> {
  db.page<Holiday>(access.holidays(employee), "day", paging.page())
}

fn put_holiday(curator: Curator, edit tx: Tx, day: Day) {
  tx.execute(
    "insert into {access.holidays_to_edit(curator)} (day) values ({day}) on conflict (day) do nothing"
  )
}

fn delete_holiday(curator: Curator, edit tx: Tx, day: Day) {
  tx.must_change("delete from {access.holidays_to_edit(curator)} where day = {day}")
}
