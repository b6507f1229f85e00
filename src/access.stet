// Who is calling, and which rows they may reach. A statement takes each table that has customers'
// rows from one of these functions, so a handler can't forget whose they are.

import json { Json }
import keys
import sql { Row }
import server/auth
import server/http { MaybeStaff, SignedIn, Staff }
import server/row_ids { Id }
import server/tables

// ## Callers

// In order of rank, since the library knows a role by its number.
pub type Role = customer | staff
pub Role is Json
pub Role is Row

// The first migration adds this account, which is staff.
const admin_id: Str = "1"

data TokenOwner is Row { id: Int, role: Role }

// The admin's token is a setting. Every other is stored, as its hash.
pub fn sign_in(request: http.SignInRequest, admin_token: keys.Key) -> auth.SignIn<Text> {
  proof = auth.verify_key("ADMIN_TOKEN", request.bearer(), admin_token) catch e {
    return auth.key_unavailable(e)
  }

  if proof is not none {
    return auth.by_proof_lookup(proof, _ => :found(copy admin_id, Int(Role.staff)))
  }

  auth.by_hash(request.bearer(), hash => {
    owner = Accounts.whole().find_by_token<TokenOwner>("token_hash", hash) else return :unknown
    :found("{owner.id}", Int(owner.role))
  })
}

// ## Accounts

pub type Accounts {}

Accounts is tables.OfMember {
  name = "account"
  member_column = "id"
}

pub fn accounts_for_staff(staff: Staff<Text>) -> sql.Writable<Accounts, sql.Everyone> {
  Accounts.whole().for_staff(staff)
}

// ## The merchant's own tables
// No customer owns these rows, so statements name the tables directly (see `plain` in
// database.stet), and a route's caller says who may use it. The lines here give them typed ids.

pub type Estates {}
Estates is tables.Shared { name = "estate" }

pub Estates is row_ids.Table {
  Key = Int
  fn column() -> row_ids.Column { Estates.whole().ids_in("id") }
}

pub type Wines {}
Wines is tables.Shared { name = "wine" }

pub Wines is row_ids.Table {
  Key = Int
  fn column() -> row_ids.Column { Wines.whole().ids_in("id") }
}

pub type Purchases {}
Purchases is tables.Shared { name = "purchase" }

pub Purchases is row_ids.Table {
  Key = Int
  fn column() -> row_ids.Column { Purchases.whole().ids_in("id") }
}
