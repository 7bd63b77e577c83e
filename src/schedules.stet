// Curators record a gallery's schedules of opening hours, beforehand or after the event.
import json { Json }
import sql { Row }
import time { Date }
import server/db { Page, Tx }
import server/http
import server/verbs { Verbs }
import ./access { Bearer, Curator, Employee }
import ./api { Paging }
import ./calendar { Day }
import ./galleries
import ./opening_hours { OpeningHours, Period, Schedule }

pub fn add_routes(edit router: http.Router<Bearer>) {
  router.query("GET /galleries/:id/hours", list_schedules)
  router.change("PUT /galleries/:id/hours/:starts_on", put_schedule)
  router.change("DELETE /galleries/:id/hours/:starts_on", delete_schedule)
}

data ScheduleRow is Row { starts_on: Date, periods: json.AsText<List<Period>> }

fn to_schedule(row: ScheduleRow) -> Schedule {
  Schedule { starts_on: row.starts_on, periods: row.periods.value }
}

type NewPeriods = List<Period> where it.size <= 50, "can't have more than 50 periods"
data NewSchedule is Json { periods: NewPeriods }

fn list_schedules(employee: Employee, edit tx: Tx, id: Int, paging: Paging) -> Page<Schedule> {
  _ = galleries.find(edit tx, id)
  page = tx.page<ScheduleRow>(access.schedules(employee, id), "starts_on", paging.page())
  Page { items: page.items.map(to_schedule), next: page.next }
}

// Returns the schedules that apply from the day `first` to the day `last`.
pub fn between(
  edit tx: Tx,
  employee: Employee,
  gallery_id: Int,
  first: Date,
  last: Date,
) -> OpeningHours {
  rows = access.schedules(employee, gallery_id)
  found = tx.all<ScheduleRow>("""
    (select * from {rows} where starts_on <= {first} order by starts_on desc limit 1)
    union all
    (select * from {rows} where starts_on > {first} and starts_on <= {last})
    order by starts_on
    """)

  OpeningHours { schedules: found.map(to_schedule) }
}

// Replaces any schedule that starts on the same day.
fn put_schedule(curator: Curator, edit tx: Tx, id: Int, starts_on: Day, new: NewSchedule) {
  _ = galleries.find(edit tx, id)
  periods = json.AsText<List<Period>>(new.periods)
  tx.execute("""
    insert into {access.schedules_to_edit(curator, id)} (gallery_id, starts_on, periods)
    values ({id}, {starts_on}, {periods})
    on conflict (gallery_id, starts_on) do update set periods = excluded.periods
    """)
}

// The schedule before it then lasts until the one after it.
fn delete_schedule(curator: Curator, edit tx: Tx, id: Int, starts_on: Day) {
  tx.must_change(
    "delete from {access.schedules_to_edit(curator, id)} where starts_on = {starts_on}"
  )
}
