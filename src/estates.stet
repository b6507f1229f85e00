// The estates that the merchant buys from, and their bottling deadlines.
import error
import json { Json }
import sql { Row }
import time { Date }
import server/db { Page, Tx }
import server/http { Created, SignedIn, Staff }
import server/row_ids { Id }
import server/verbs { Verbs }
import ./access { Estates }
import ./fields { Name, Paging, Vintage }

pub fn add_routes(edit router: http.Router<Text>) {
  router.read("GET /estates", list_estates)
  router.change("POST /estates", add_estate)
  router.change("PUT /estates/:id/deadlines/:vintage", set_deadline)
}

data Estate is Json, Row { id: Id<Estates>, name: Text }

// Fails with 404 if there's no such estate.
pub fn check_exists(edit tx: Tx, id: Int) {
  _ = error.found(tx.one<Int>("select id from estate where id = {id}"))
}

fn list_estates(_: SignedIn<Text>, paging: Paging) -> Page<Estate> {
  estates: sql.Rows<Estate> = "select id, name from estate"
  db.page<Estate>(estates, "id", paging.page())
}

data NewEstate is Json { name: Name }

fn add_estate(_: Staff<Text>, edit tx: Tx, new: NewEstate) -> Created<Estate> {
  Created(
    tx.execute_one<Estate>("""
      insert into estate (name) values ({new.name}) on conflict (name) do nothing returning *
      """)
      else fail error.conflict("There's already an estate with that name.", code: "name_taken")
  )
}

data Deadline is Json { last_day: Date }

// An estate has one deadline for all its wines of a vintage.
fn set_deadline(_: Staff<Text>, edit tx: Tx, id: Int, vintage: Vintage, deadline: Deadline) {
  check_exists(edit tx, id)
  tx.execute("""
    insert into deadline (estate_id, vintage, last_day)
    values ({id}, {vintage}, {deadline.last_day})
    on conflict (estate_id, vintage) do update set last_day = excluded.last_day
    """)
}
