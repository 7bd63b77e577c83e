// An admin registers each touch table in its gallery, and gives it a token to upload with.
import error
import json { Json }
import sql { Row }
import server/auth
import server/db { Page, Tx }
import server/http { Created }
import server/row
import server/verbs { Verbs }
import ./access { Bearer, Employee, Keyholder }
import ./api { Name, Paging }
import ./galleries

pub fn add_routes(edit router: http.Router<Bearer>) {
  router.query("GET /galleries/:id/tables", list_tables)
  router.change("POST /galleries/:id/tables", create_table)
  router.change("POST /tables/:id/token", replace_token)
}

type Seats = Int where 1 <= it <= 64

pub data TouchTable is Json, Row { id: Int, gallery_id: Int, name: Text, seats: Seats }
data NewTable is Json { name: Name, seats: Seats }

// Fails with 404 if there's no such table.
pub fn find(edit tx: Tx, id: Int) -> TouchTable {
  error.found(tx.find<TouchTable>(access.touch_tables(), id))
}

pub fn in_gallery(edit tx: Tx, gallery_id: Int) -> List<TouchTable> {
  tx.all<TouchTable>(
    "select * from {access.touch_tables()} where gallery_id = {gallery_id} order by id"
  )
}

fn list_tables(_: Employee, edit tx: Tx, id: Int, paging: Paging) -> Page<TouchTable> {
  gallery = galleries.find(edit tx, id)
  tx.page<TouchTable>(access.touch_tables().where("gallery_id = {gallery.id}"), "id", paging.page())
}

fn create_table(admin: Keyholder, edit tx: Tx, id: Int, new: NewTable) -> Created<TouchTable> {
  gallery = galleries.find(edit tx, id)
  Created(row.required(tx.execute_one<TouchTable>("""
    insert into {access.touch_tables_to_edit(admin)} (gallery_id, name, seats)
    values ({gallery.id}, {new.name}, {new.seats}) returning *
    """)))
}

// The table's last token stops working.
fn replace_token(admin: Keyholder, edit tx: Tx, id: Int) -> http.Response {
  token = auth.new_token()
  tx.must_change(
    "update {access.touch_tables_to_edit(admin)} set token_hash = {token.hash} where id = {id}"
  )
  http.json_with_token(201, "token", token)
}
