// Who is calling, and which rows they may reach. A statement takes each table from one of these
// functions, so a handler can't write what its caller may not.

import keys
import sql
import server/auth
import server/http { Staff }
import server/tables

// ## Callers

// The library knows a role by its position here, and takes the last as its staff.
pub type Role = touch_table | curator | designer | admin

pub type Admin = Staff<Text>

// The first admin's token is a setting.
pub fn sign_in(request: http.SignInRequest, admin_token: keys.Key) -> auth.SignIn<Text> {
  proof = auth.verify_key("ADMIN_TOKEN", request.bearer(), admin_token) catch e {
    return auth.key_unavailable(e)
  }

  auth.by_proof_lookup(proof, _ => :found("admin", Int(Role.admin)))
}

// ## Tables
// The service has one museum, so no row has an owner. The caller's role says what may be done.

pub type Galleries {}
Galleries is tables.Shared { name = "gallery" }

pub fn galleries(_: Admin) -> sql.Rows<Galleries> { Galleries.rows().read_only() }
pub fn galleries_to_edit(_: Admin) -> sql.Writable<Galleries, sql.Everyone> { Galleries.rows() }
