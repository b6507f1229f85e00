// The estates that the merchant buys from.
import error
import json { Json }
import sql { Row }
import server/db { Tx }
import server/http { Created, Staff }
import server/row_ids { Id }
import server/verbs { Verbs }
import ./access { Estates }
import ./fields { Name }

pub fn add_routes(edit router: http.Router<Text>) { router.change("POST /estates", add_estate) }

data NewEstate is Json { name: Name }
data Estate is Json, Row { id: Id<Estates>, name: Text }

fn add_estate(_: Staff<Text>, edit tx: Tx, new: NewEstate) -> Created<Estate> {
  Created(
    tx.execute_one<Estate>("""
      insert into estate (name) values ({new.name}) on conflict (name) do nothing returning *
      """)
      else fail error.conflict("There's already an estate with that name.", code: "name_taken")
  )
}
