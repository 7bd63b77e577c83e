// Who is calling, and which rows they may reach. A statement takes each table from one of these
// functions, so a handler can't write what its caller may not.

import error
import json { Json }
import keys
import sql { Row }
import server/auth
import server/db { Tx }
import server/http { SignedIn, Staff }
import server/tables
import server/verbs

// ## Callers

// The library knows a role by its position here, and takes the last as its staff.
pub type Role = touch_table | curator | designer | admin
pub Role is Json
pub Role is Row

// Whose token a request came with.
pub type Bearer =
  | first_admin
  | account(id: Int, token_hash: [u8; 32])
  | touch_table(id: Int, token_hash: [u8; 32])

fn Bearer.unique_name(self) -> Text {
  match self {
    :first_admin => "admin"
    :account(id, _) => "account:{id}"
    :touch_table(id, _) => "table:{id}"
  }
}

// Every write takes this lock before any other, and all but a Keyholder share it. Postgres grants
// it in order of arrival, whereas new sharers of a row's lock go ahead of whoever waits to change
// it. One lock for each token would let Keyholders deadlock, since they hold one token and end
// another.
const tokens_lock: Sql = "hashtextextended(current_schema() || '.tokens', 0)"

// Fails with 401 if the token has ended since `sign_in` found it. Otherwise it can't be ended until
// this transaction is over.
fn Bearer.hold_token(self, edit tx: Tx) {
  _ = tx.one<Text>("select pg_advisory_xact_lock_shared({tokens_lock})::text")

  // The snapshot is from before that wait, so only locking the row shows whether it has changed.
  holder = match self {
    :first_admin => return
    :account(_, hash) =>
      tx.one<Int>("select id from {Accounts.rows()} where token_hash = {hash} for share")
    :touch_table(_, hash) =>
      tx.one<Int>("select id from {TouchTables.rows()} where token_hash = {hash} for share")
  }

  if holder is none { fail error.new(401, code: "token_ended") }
}

// Any of the museum's people, which is every caller but a table. It's only for reading.
pub type Employee = verbs.HasRole<Bearer, 1>

// Fails with 403 unless the caller has this role or is an admin.
fn require_role(by: SignedIn<Bearer>, role: Role) {
  if by.role != Int(role) and by.role != Int(Role.admin) { fail error.forbidden() }
}

pub check Admin {}

pub Admin is verbs.Caller<Bearer> {
  checks = ["admin"]
  fn admit(take by: Staff<Bearer>, _given: (), edit tx: Tx) -> Admin {
    by.id.hold_token(edit tx)
    Admin {}
  }
}

// An admin who has `tokens_lock` alone: earlier writes have finished, and later ones wait. Only a
// Keyholder can write to the SQL tables that hold tokens, so that no handler can end one without
// the lock. That's why adding a touch table or an account needs one too, though it ends no token.
pub check Keyholder {}

pub Keyholder is verbs.Caller<Bearer> {
  checks = ["admin"]
  fn admit(take by: Staff<Bearer>, _given: (), edit tx: Tx) -> Keyholder {
    _ = tx.one<Text>("select pg_advisory_xact_lock({tokens_lock})::text")
    by.id.hold_token(edit tx)
    Keyholder {}
  }
}

pub check Curator {}

pub Curator is verbs.Caller<Bearer> {
  checks = ["curator"]
  fn admit(take by: SignedIn<Bearer>, _given: (), edit tx: Tx) -> Curator {
    require_role(by, :curator)
    by.id.hold_token(edit tx)
    Curator {}
  }
}

pub check Designer {}

pub Designer is verbs.Caller<Bearer> {
  checks = ["designer"]
  fn admit(take by: SignedIn<Bearer>, _given: (), edit tx: Tx) -> Designer {
    require_role(by, :designer)
    by.id.hold_token(edit tx)
    Designer {}
  }
}

// A touch table, which is known by its token and can't name another.
pub check Uploader { pub readonly table_id: Int }

pub Uploader is verbs.Caller<Bearer> {
  checks = ["touch_table"]
  fn admit(take by: SignedIn<Bearer>, _given: (), edit tx: Tx) -> Uploader {
    :touch_table(table_id, _) = by.id else fail error.forbidden()
    by.id.hold_token(edit tx)
    Uploader { table_id }
  }
}

data Account is Row { id: Int, role: Role }
data TableId is Row { id: Int }

// The first admin's token is a setting. Every other is stored, as its hash.
pub fn sign_in(request: http.SignInRequest, admin_token: keys.Key) -> auth.SignIn<Bearer> {
  proof = auth.verify_key("ADMIN_TOKEN", request.bearer(), admin_token) catch e {
    return auth.key_unavailable(e)
  }

  if proof is not none {
    return auth.by_proof_lookup_with_id(
      proof,
      _ => :found(Bearer.first_admin, Int(Role.admin)),
      bearer => bearer.unique_name(),
    )
  }

  auth.by_hash_with_id(request.bearer(), find_bearer, bearer => bearer.unique_name())
}

fn find_bearer(hash: [u8; 32]) -> auth.LookupResult<Bearer> {
  if TouchTables.whole().find_by_token<TableId>("token_hash", hash) is some(found) {
    return :found(:touch_table(found.id, hash), Int(Role.touch_table))
  }

  account = Accounts.whole().find_by_token<Account>("token_hash", hash) else return :unknown
  :found(:account(account.id, hash), Int(account.role))
}

// ## Tables
// The service has one museum, so its people share every row, and their roles say what they may do.

pub type Accounts {}
Accounts is tables.Shared { name = "account" }

pub fn accounts(_: Staff<Bearer>) -> sql.Rows<Accounts> { Accounts.rows().read_only() }
pub fn accounts_to_edit(_: Keyholder) -> sql.Writable<Accounts, sql.Everyone> { Accounts.rows() }

pub type Galleries {}
Galleries is tables.Shared { name = "gallery" }

pub fn galleries() -> sql.Rows<Galleries> { Galleries.rows().read_only() }
pub fn galleries_to_edit(_: Admin) -> sql.Writable<Galleries, sql.Everyone> { Galleries.rows() }

pub type Stories {}
Stories is tables.Shared { name = "story" }

pub fn stories() -> sql.Rows<Stories> { Stories.rows().read_only() }
pub fn stories_to_edit(_: Designer) -> sql.Writable<Stories, sql.Everyone> { Stories.rows() }

pub type TouchTables {}

TouchTables is tables.Shared {
  name = "touch_table"
  fixed = ["gallery_id", "seats"]
}

pub fn touch_tables() -> sql.Rows<TouchTables> { TouchTables.rows().read_only() }

pub fn touch_tables_to_edit(_: Keyholder) -> sql.Writable<TouchTables, sql.Everyone> {
  TouchTables.rows()
}

pub type Taps {}
Taps is tables.Shared { name = "tap" }

pub fn taps(_: Employee) -> sql.Rows<Taps> { Taps.rows().read_only() }

pub fn own_taps(uploader: Uploader) -> sql.Rows<Taps> { writable_taps(uploader).read_only() }

// Adds the taps whose numbers are new, and returns how many those were.
pub fn add_own_taps<R: Row>(edit tx: Tx, uploader: Uploader, taps: [R]) -> Int {
  tx.insert_all_new_and_count(writable_taps(uploader), "table_id, number", taps)
}

// This stays private, so that no handler can change or delete a tap.
fn writable_taps(uploader: Uploader) -> sql.Writable<Taps, sql.Everyone> {
  Taps.rows().restrict_to("table_id = {uploader.table_id}")
}

pub type Layouts {}
Layouts is tables.Shared { name = "layout" }

pub fn layouts(_: Employee) -> sql.Rows<Layouts> { Layouts.rows().read_only() }
pub fn layouts_to_edit(_: Designer) -> sql.Writable<Layouts, sql.Everyone> { Layouts.rows() }

pub type Tiles {}
Tiles is tables.Shared { name = "tile" }

pub fn tiles(_: Employee) -> sql.Rows<Tiles> { Tiles.rows().read_only() }
pub fn tiles_to_edit(_: Designer) -> sql.Writable<Tiles, sql.Everyone> { Tiles.rows() }

pub type Holidays {}
Holidays is tables.Shared { name = "holiday" }

pub fn holidays(_: Employee) -> sql.Rows<Holidays> { Holidays.rows().read_only() }
pub fn holidays_to_edit(_: Curator) -> sql.Writable<Holidays, sql.Everyone> { Holidays.rows() }

// A statement can reach only one gallery's schedules or exclusions.
pub type Schedules {}
Schedules is tables.Shared { name = "schedule" }

pub fn schedules(_: Employee, gallery_id: Int) -> sql.Rows<Schedules> {
  Schedules.rows().where("gallery_id = {gallery_id}").read_only()
}

pub fn schedules_to_edit(_: Curator, gallery_id: Int) -> sql.Writable<Schedules, sql.Everyone> {
  Schedules.rows().restrict_to("gallery_id = {gallery_id}")
}

pub type Exclusions {}
Exclusions is tables.Shared { name = "exclusion" }

pub fn exclusions(_: Employee, gallery_id: Int) -> sql.Rows<Exclusions> {
  Exclusions.rows().where("gallery_id = {gallery_id}").read_only()
}

pub fn exclusions_to_edit(_: Curator, gallery_id: Int) -> sql.Writable<Exclusions, sql.Everyone> {
  Exclusions.rows().restrict_to("gallery_id = {gallery_id}")
}
