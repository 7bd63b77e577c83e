// Who is calling, and which rows they may reach. A statement takes each table from one of these
// functions, so a handler can't write what its caller may not.

import error
import json { Json }
import keys
import sql { Row }
import server/auth
import server/db { Tx }
import server/http { SignedIn, Staff }
import server/tables
import server/verbs

// ## Callers

// The library knows a role by its position here, and takes the last as its staff.
pub type Role = touch_table | curator | designer | admin
pub Role is Json
pub Role is Row

pub type Admin = Staff<Text>

// Any of the museum's people, which is every caller but a table.
pub type Employee = verbs.HasRole<Text, 1>

// Fails with 403 unless the caller has this role or is an admin.
fn require_role(by: SignedIn<Text>, role: Role) {
  if by.role != Int(role) and by.role != Int(Role.admin) { fail error.forbidden() }
}

pub check Curator {}

pub Curator is verbs.Caller<Text> {
  checks = ["curator"]
  fn admit(take by: SignedIn<Text>, _given: (), edit _tx: verbs.NoDatabase) -> Curator {
    require_role(by, :curator)
    Curator {}
  }
}

pub check Designer {}

pub Designer is verbs.Caller<Text> {
  checks = ["designer"]
  fn admit(take by: SignedIn<Text>, _given: (), edit _tx: verbs.NoDatabase) -> Designer {
    require_role(by, :designer)
    Designer {}
  }
}

// A touch table, which is known by its token and can't name another.
pub check Uploader { pub readonly table_id: Int }

pub Uploader is verbs.Caller<Text> {
  checks = ["touch_table"]
  fn admit(take by: SignedIn<Text>, _given: (), edit _tx: verbs.NoDatabase) -> Uploader {
    id = by.id.strip_prefix("table:") else fail error.forbidden()
    Uploader { table_id: id.to_int() else panic("sign_in writes a table's id as a number") }
  }
}

data Account is Row { id: Int, role: Role }
data TableId is Row { id: Int }

// The first admin's token is a setting. Every other is stored, as its hash.
pub fn sign_in(request: http.SignInRequest, admin_token: keys.Key) -> auth.SignIn<Text> {
  proof = auth.verify_key("ADMIN_TOKEN", request.bearer(), admin_token) catch e {
    return auth.key_unavailable(e)
  }

  if proof is not none {
    return auth.by_proof_lookup(proof, _ => :found("admin", Int(Role.admin)))
  }

  auth.by_hash(request.bearer(), hash => {
    if TouchTables.whole().find_by_token<TableId>("token_hash", hash) is some(found) {
      return :found("table:{found.id}", Int(Role.touch_table))
    }

    account = Accounts.whole().find_by_token<Account>("token_hash", hash) else return :unknown
    :found("account:{account.id}", Int(account.role))
  })
}

// ## Tables
// The service has one museum, so its people share every row, and their roles say what they may do.

pub type Accounts {}
Accounts is tables.Shared { name = "account" }

pub fn accounts(_: Admin) -> sql.Writable<Accounts, sql.Everyone> { Accounts.rows() }

pub type Galleries {}
Galleries is tables.Shared { name = "gallery" }

pub fn galleries() -> sql.Rows<Galleries> { Galleries.rows().read_only() }
pub fn galleries_to_edit(_: Admin) -> sql.Writable<Galleries, sql.Everyone> { Galleries.rows() }

pub type Stories {}
Stories is tables.Shared { name = "story" }

pub fn stories() -> sql.Rows<Stories> { Stories.rows().read_only() }
pub fn stories_to_edit(_: Designer) -> sql.Writable<Stories, sql.Everyone> { Stories.rows() }

pub type TouchTables {}

TouchTables is tables.Shared {
  name = "touch_table"
  fixed = ["gallery_id", "seats"]
}

pub fn touch_tables() -> sql.Rows<TouchTables> { TouchTables.rows().read_only() }

pub fn touch_tables_to_edit(_: Admin) -> sql.Writable<TouchTables, sql.Everyone> {
  TouchTables.rows()
}

pub type Taps {}
Taps is tables.Shared { name = "tap" }

pub fn taps(_: Employee) -> sql.Rows<Taps> { Taps.rows().read_only() }

pub fn own_taps(uploader: Uploader) -> sql.Rows<Taps> { writable_taps(uploader).read_only() }

// Adds the taps whose numbers are new, and returns how many those were.
pub fn add_own_taps<R: Row>(edit tx: Tx, uploader: Uploader, taps: [R]) -> Int {
  tx.insert_all_new_and_count(writable_taps(uploader), "table_id, number", taps)
}

// This stays private, so that no handler can change or delete a tap.
fn writable_taps(uploader: Uploader) -> sql.Writable<Taps, sql.Everyone> {
  Taps.rows().restrict_to("table_id = {uploader.table_id}")
}

pub type Layouts {}
Layouts is tables.Shared { name = "layout" }

pub fn layouts(_: Employee) -> sql.Rows<Layouts> { Layouts.rows().read_only() }
pub fn layouts_to_edit(_: Designer) -> sql.Writable<Layouts, sql.Everyone> { Layouts.rows() }

pub type Tiles {}
Tiles is tables.Shared { name = "tile" }

pub fn tiles(_: Employee) -> sql.Rows<Tiles> { Tiles.rows().read_only() }
pub fn tiles_to_edit(_: Designer) -> sql.Writable<Tiles, sql.Everyone> { Tiles.rows() }

pub type Holidays {}
Holidays is tables.Shared { name = "holiday" }

pub fn holidays(_: Employee) -> sql.Rows<Holidays> { Holidays.rows().read_only() }
pub fn holidays_to_edit(_: Curator) -> sql.Writable<Holidays, sql.Everyone> { Holidays.rows() }
