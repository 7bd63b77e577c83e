// A gallery has the settings that its tables' taps are read by.
import error
import json { Json }
import sql { Row }
import tzdata
import zone { Zone }
import server/db { Page, Tx }
import server/http { Created }
import server/row
import server/verbs { Verbs }
import ./access { Admin, Bearer, Employee }
import ./api { Name, Paging }

pub fn add_routes(edit router: http.Router<Bearer>) {
  router.read("GET /galleries", list_galleries)
  router.change("POST /galleries", create_gallery)
  router.change("PUT /galleries/:id", replace_gallery)
}

type ZoneName = Text where tzdata.load(it) is not none, "must be a zone such as Europe/London"

pub const max_idle_seconds = 3600
pub type IdleSeconds = Int where 1 <= it <= max_idle_seconds

pub data Gallery is Json, Row { id: Int, name: Text, time_zone: Text, idle_seconds: IdleSeconds }
data NewGallery is Json { name: Name, time_zone: ZoneName, idle_seconds: IdleSeconds = 90 }

// With no `idle_seconds`, the gallery keeps the gap that it has.
data ChangedGallery { name: Name, time_zone: ZoneName, idle_seconds: IdleSeconds? = none }
ChangedGallery is Json { null_is_none = false }

pub fn Gallery.zone(self) -> Zone {
  tzdata.load(@time_zone) else panic("a gallery's zone is checked before it's saved")
}

// Fails with 404 if there's no such gallery.
pub fn find(edit tx: Tx, id: Int) -> Gallery {
  error.found(tx.find<Gallery>(access.galleries(), id))
}

fn list_galleries(_: Employee, paging: Paging) -> Page<Gallery> {
  db.page<Gallery>(access.galleries(), "id", paging.page())
}

fn create_gallery(admin: Admin, edit tx: Tx, new: NewGallery) -> Created<Gallery> {
  Created(row.required(tx.execute_one<Gallery>("""
    insert into {access.galleries_to_edit(admin)} (name, time_zone, idle_seconds)
    values ({new.name}, {new.time_zone}, {new.idle_seconds}) returning *
    """)))
}

fn replace_gallery(admin: Admin, edit tx: Tx, id: Int, new: ChangedGallery) -> Gallery {
  error.found(tx.execute_one<Gallery>("""
    update {access.galleries_to_edit(admin)}
    set name = {new.name}, time_zone = {new.time_zone},
      idle_seconds = coalesce({new.idle_seconds}, idle_seconds)
    where id = {id} returning *
    """))
}
