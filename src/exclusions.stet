// Curators record the times when a gallery, a table or a seat wasn't in visitors' hands.
import error
import json { Json }
import sql { Row }
import server/db { Page, Tx }
import server/http { Created }
import server/verbs { Verbs }
import ./access { Bearer, Curator, Employee }
import ./api { Name, Paging }
import ./excluded_times { ExcludedTimes, Exclusion }
import ./galleries
import ./touch_tables

pub fn add_routes(edit router: http.Router<Bearer>) {
  router.query("GET /galleries/:id/exclusions", list_exclusions)
  router.change("POST /galleries/:id/exclusions", create_exclusion)
  router.change("DELETE /galleries/:id/exclusions/:exclusion_id", delete_exclusion)
}

data SavedExclusion {
  id: Int,
  from: Moment,
  until: Moment,
  reason: Text,
  table_id: Int?,
  seat: Int?,
}

SavedExclusion is Json { writes_null = true }

SavedExclusion is Row {
  from as "starts_at"
  until as "ends_at"
}

data NewExclusion is Json { from: Moment, until: Moment, reason: Name, table_id: Int?, seat: Int? }

fn list_exclusions(
  employee: Employee,
  edit tx: Tx,
  id: Int,
  paging: Paging,
) -> Page<SavedExclusion> {
  _ = galleries.find(edit tx, id)
  tx.page<SavedExclusion>(access.exclusions(employee, id), "id", paging.page())
}

// Returns what's needed for visits that began at `first` or later. That includes exclusions after
// the last of them began, since a visit may run on into one.
pub fn since(edit tx: Tx, employee: Employee, gallery_id: Int, first: Moment) -> ExcludedTimes {
  ExcludedTimes(tx.all<Exclusion>("""
    select starts_at, ends_at, table_id, seat from {access.exclusions(employee, gallery_id)}
    where ends_at > {first}
    """))
}

fn create_exclusion(
  curator: Curator,
  edit tx: Tx,
  id: Int,
  new: NewExclusion,
) -> Created<SavedExclusion> {
  _ = galleries.find(edit tx, id)
  if new.until <= new.from {
    fail error.bad_request("`until` must be after `from`.", code: "bad_times")
  }

  check_place(edit tx, id, new)

  saved = tx.execute_one<SavedExclusion>("""
    insert into {access.exclusions_to_edit(curator, id)}
      (gallery_id, starts_at, ends_at, reason, table_id, seat)
    values ({id}, {new.from}, {new.until}, {new.reason}, {new.table_id}, {new.seat})
    on conflict do nothing returning *
    """)
    else fail error.conflict("That's already excluded.", code: "exclusion_repeated")

  Created(saved)
}

fn check_place(edit tx: Tx, gallery_id: Int, new: NewExclusion) {
  if new.table_id is some(id) {
    found = touch_tables.in_gallery(edit tx, gallery_id).first_where(each => each.id == id)
      else fail error.bad_request("The gallery has no table {id}.", code: "unknown_table")

    if new.seat is some(seat) and not (1 <= seat <= found.seats) {
      fail error.bad_request("The seat must be from 1 to {found.seats}.", code: "bad_seat")
    }
  } else if new.seat is not none {
    fail error.bad_request("A `seat` needs a `table_id`.", code: "bad_seat")
  }
}

fn delete_exclusion(curator: Curator, edit tx: Tx, id: Int, exclusion_id: Int) {
  tx.must_change("delete from {access.exclusions_to_edit(curator, id)} where id = {exclusion_id}")
}
