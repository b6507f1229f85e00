// Staff add accounts, hand out their tokens, and state customers' priorities.
import error
import json { Json }
import sql { Row }
import server/auth
import server/db { Page, Tx }
import server/http { Created, Staff }
import server/row
import server/verbs { Verbs }
import ./access { Role }
import ./fields { Name, Paging }

pub fn add_routes(edit router: http.Router<Text>) {
  router.read("GET /accounts", list_accounts)
  router.change("POST /accounts", add_account)
  router.change("PUT /accounts/:id/priority", set_priority)

  // A token is never stored, so a retry can't be sent the same one. It gets a new one.
  router.change("POST /accounts/:id/token", replace_token, key: :ignored)
}

data Account is Json, Row { id: Int, name: Text, role: Role, priority: Int }

fn list_accounts(staff: Staff<Text>, paging: Paging) -> Page<Account> {
  db.page<Account>(access.accounts_for_staff(staff), "id", paging.page())
}

// Fails with 404 if there's no such account.
pub fn role_of(edit tx: Tx, staff: Staff<Text>, id: Int) -> Role {
  error.found(tx.find<Account>(access.accounts_for_staff(staff), id)).role
}

data NewAccount is Json { name: Name, role: Role }
data Added is Json, Row { id: Int }

fn add_account(staff: Staff<Text>, edit tx: Tx, new: NewAccount) -> Created<Added> {
  Created(row.required(tx.execute_one<Added>("""
    insert into {access.accounts_for_staff(staff)} (name, role) values ({new.name}, {new.role})
    returning *
    """)))
}

// In a shortage, a customer with a lower number is served first.
type Priority = Int where 1 <= it <= 1000
data NewPriority is Json { priority: Priority }

fn set_priority(staff: Staff<Text>, edit tx: Tx, id: Int, new: NewPriority) {
  tx.must_change(
    "update {access.accounts_for_staff(staff)} set priority = {new.priority} where id = {id}"
  )
}

// The account's last token stops working. `must_change` fails with 404 if no row matches.
fn replace_token(staff: Staff<Text>, edit tx: Tx, id: Int) -> http.Response {
  if id == access.admin_id {
    fail error.conflict("Change ADMIN_TOKEN and restart the servers.", code: "admin_token")
  }

  token = auth.new_token()
  tx.must_change(
    "update {access.accounts_for_staff(staff)} set token_hash = {token.hash} where id = {id}"
  )
  http.json_with_token(201, "token", token)
}
