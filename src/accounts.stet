// An admin adds the museum's people, and hands out their tokens.
import json { Json }
import sql { Row }
import server/auth
import server/db { Page, Tx }
import server/http { Created, Staff }
import server/row
import server/verbs { Verbs }
import ./access { Bearer, Keyholder, Role }
import ./api { Name, Paging }

pub fn add_routes(edit router: http.Router<Bearer>) {
  router.read("GET /accounts", list_accounts)
  router.change("POST /accounts", create_account)
  router.change("POST /accounts/:id/token", replace_token)
  router.change("DELETE /accounts/:id", delete_account)
}

type PersonRole = Role where it != :touch_table, "must be curator, designer or admin"

data Account is Json, Row { id: Int, name: Text, role: Role }
data NewAccount is Json { name: Name, role: PersonRole }

fn list_accounts(admin: Staff<Bearer>, paging: Paging) -> Page<Account> {
  db.page<Account>(access.accounts(admin), "id", paging.page())
}

fn create_account(admin: Keyholder, edit tx: Tx, new: NewAccount) -> Created<Account> {
  Created(row.required(tx.execute_one<Account>("""
    insert into {access.accounts_to_edit(admin)} (name, role) values ({new.name}, {new.role}) returning *
    """)))
}

// The account's last token stops working.
fn replace_token(admin: Keyholder, edit tx: Tx, id: Int) -> http.Response {
  token = auth.new_token()
  tx.must_change(
    "update {access.accounts_to_edit(admin)} set token_hash = {token.hash} where id = {id}"
  )
  http.json_with_token(201, "token", token)
}

fn delete_account(admin: Keyholder, edit tx: Tx, id: Int) {
  tx.must_change("delete from {access.accounts_to_edit(admin)} where id = {id}")
}
