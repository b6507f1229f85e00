// Who is calling, and which rows they may reach. A statement takes each table that has customers'
// rows from one of these functions, so a handler can't forget whose they are.

import error
import json { Json }
import keys
import sql { Row }
import server/auth
import server/db { Tx }
import server/http { MaybeStaff, SignedIn, Staff }
import server/row
import server/row_ids { Id }
import server/tables
import server/verbs

// ## Callers

// In order of rank, since the library knows a role by its number.
pub type Role = customer | staff
pub Role is Json
pub Role is Row

// The first migration adds this account, which is staff.
pub const admin_id = 1

data TokenOwner is Row { id: Int, role: Role }

// The admin's token is a setting. Every other is stored, as its hash.
pub fn sign_in(request: http.SignInRequest, admin_token: keys.Key) -> auth.SignIn<Text> {
  proof = auth.verify_key("ADMIN_TOKEN", request.bearer(), admin_token) catch e {
    return auth.key_unavailable(e)
  }

  if proof is not none {
    return auth.by_proof_lookup(proof, _ => :found("{admin_id}", Int(Role.staff)))
  }

  auth.by_hash(request.bearer(), hash => {
    owner = Accounts.whole().find_by_token<TokenOwner>("token_hash", hash) else return :unknown
    :found("{owner.id}", Int(owner.role))
  })
}

fn account_id(caller: SignedIn<Text>) -> Int {
  caller.id.to_int() else panic("sign_in gives an account's number as its id")
}

// The caller of a route that staff can't use on a customer's behalf.
pub check Customer { pub readonly id: Int }

pub Customer is verbs.Caller<Text> {
  checks = ["customer"]

  fn admit(take by: SignedIn<Text>, _given: (), edit _tx: verbs.NoDatabase) -> Customer {
    if by.role != Int(Role.customer) { fail error.forbidden("Only a customer can do that.") }
    Customer { id: account_id(by) }
  }
}

// ## Customers' rows

// Whose rows a caller reaches: a customer their own, and staff everyone's.
pub type Reach { only_customer: Int? }

pub fn Reach.of(user: MaybeStaff<Text>) -> Reach {
  Reach { only_customer: if user.staff is none { account_id(user.caller) } else { none } }
}

pub fn Reach.everyone(_: Staff<Text>) -> Reach { Reach { only_customer: none } }

pub fn Customer.reach(self) -> Reach { Reach { only_customer: @id } }

pub type Orders {}
Orders is tables.Shared { name = "customer_order" }

pub fn Reach.orders(self) -> sql.Writable<Orders, sql.Everyone> {
  id = @only_customer else return Orders.rows()
  Orders.rows().restrict_to("customer_id = {id}")
}

pub type Lines {}
Lines is tables.Shared { name = "line" }

pub fn Reach.lines(self) -> sql.Writable<Lines, sql.Everyone> {
  id = @only_customer else return Lines.rows()
  Lines.rows().restrict_to("customer_id = {id}")
}

pub type Assignments {}
Assignments is tables.Shared { name = "assignment" }

pub fn Reach.assignments(self) -> sql.Writable<Assignments, sql.Everyone> {
  id = @only_customer else return Assignments.rows()
  Assignments.rows().restrict_to("customer_id = {id}")
}

pub type Refunds {}
Refunds is tables.Shared { name = "refund" }

pub fn Reach.refunds(self) -> sql.Writable<Refunds, sql.Everyone> {
  id = @only_customer else return Refunds.rows()
  Refunds.rows().restrict_to("customer_id = {id}")
}

// How much of a wine all customers have ordered, less what was refunded. Any sale needs this,
// whoever is calling.
pub fn sold_ml(edit tx: Tx, wine_id: Int) -> Int {
  row.required(tx.one<Int>("""
    select (
      (select coalesce(sum(volume_ml), 0) from {Lines.rows()} where wine_id = {wine_id})
      - (select coalesce(sum(short_ml), 0) from {Refunds.rows()} where wine_id = {wine_id})
    )::bigint
    """))
}

// ## Accounts

pub type Accounts {}

Accounts is tables.OfMember {
  name = "account"
  member_column = "id"
}

pub fn accounts_for_staff(staff: Staff<Text>) -> sql.Writable<Accounts, sql.Everyone> {
  Accounts.whole().for_staff(staff)
}

// ## The merchant's own tables
// No customer owns these rows, so statements name the tables directly (see `plain` in
// database.stet), and a route's caller says who may use it.
//
// Four of them have typed ids, though routes take plain numbers. A change's reply is stored for
// retries, and the server library only compiles one with text in it, such as a name or a reference,
// if it has its row's `Id`. That's how it knows to refuse a retry once the row has been deleted
// (`stet doc IDEMPOTENCY.deleted`). Other code needs only the number, which is the id's `value`.

pub type Estates {}
Estates is tables.Shared { name = "estate" }

pub Estates is row_ids.Table {
  Key = Int
  fn column() -> row_ids.Column { Estates.whole().ids_in("id") }
}

pub type Wines {}
Wines is tables.Shared { name = "wine" }

pub Wines is row_ids.Table {
  Key = Int
  fn column() -> row_ids.Column { Wines.whole().ids_in("id") }
}

pub type Purchases {}
Purchases is tables.Shared { name = "purchase" }

pub Purchases is row_ids.Table {
  Key = Int
  fn column() -> row_ids.Column { Purchases.whole().ids_in("id") }
}

pub type Deliveries {}
Deliveries is tables.Shared { name = "delivery" }

pub Deliveries is row_ids.Table {
  Key = Int
  fn column() -> row_ids.Column { Deliveries.whole().ids_in("id") }
}
