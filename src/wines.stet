// The wines on offer. Each is one vintage of one of an estate's wines.
import error
import json { Json }
import sql { Row }
import time { Date }
import server/db { Page, Tx }
import server/http { Created, SignedIn, Staff }
import server/row_ids { Id }
import server/verbs { Verbs }
import ./access { Wines }
import ./estates
import ./fields { Name, Paging, Price, Vintage }
import ./sizes { CaseSizes }

pub fn add_routes(edit router: http.Router<Text>) {
  router.read("GET /wines", list_wines)
  router.query("GET /wines/:id", show_wine)
  router.change("POST /wines", add_wine)
  router.change("PUT /wines/:id/price", set_price)
}

pub data Wine is Row {
  id: Id<Wines>,
  estate_id: Int,
  name: Text,
  vintage: Int,
  bottle_price_cents: Price,
  per_case: CaseSizes,
  bottling_deadline: Date?,
  is_in_barrel: Bool,
  awaits_delivery: Bool,  // Some of a lot is still to come, even if that lot is unconfirmed.
}

pub Wine is Json { writes_null = true }

// A wine is in barrel until the end of its deadline's day in France, unless some arrives sooner.
pub fn all() -> sql.Rows<Wine> {
  """
    select wine.*, deadline.last_day as bottling_deadline,
      coalesce((now() at time zone 'Europe/Paris')::date <= deadline.last_day, true)
        and not exists (select 1 from delivery where wine_id = wine.id) as is_in_barrel,
      (select coalesce(sum(released_ml), 0) from purchase where wine_id = wine.id)
        > (select coalesce(sum(shipped_ml), 0) from delivery where wine_id = wine.id)
        as awaits_delivery
    from wine left join deadline using (estate_id, vintage)
    """
}

// Fails with 404 if there's no such wine.
pub fn find(edit tx: Tx, id: Int) -> Wine { error.found(tx.find<Wine>(all(), id)) }

// A wine can only be ordered, or its sizes changed, while it's in barrel.
pub fn Wine.check_in_barrel(self) {
  if not @is_in_barrel {
    fail error.conflict("Wine {@id.value} is closed for bottling.", code: "bottling_closed")
  }
}

fn list_wines(_: SignedIn<Text>, paging: Paging) -> Page<Wine> {
  db.page<Wine>(all(), "id", paging.page())
}

fn show_wine(_: SignedIn<Text>, edit tx: Tx, id: Int) -> Wine { find(edit tx, id) }

data NewWine is Json {
  estate_id: Int,
  name: Name,
  vintage: Vintage,
  bottle_price_cents: Price,
  per_case: CaseSizes = CaseSizes {},
}

fn add_wine(_: Staff<Text>, edit tx: Tx, new: NewWine) -> Created<Wine> {
  estates.check_exists(edit tx, new.estate_id)
  id = tx.execute_one<Int>("""
    insert into wine (
      estate_id, name, vintage, bottle_price_cents,
      halves_per_case, bottles_per_case, magnums_per_case)
    values (
      {new.estate_id}, {new.name}, {new.vintage}, {new.bottle_price_cents},
      {new.per_case.half}, {new.per_case.bottle}, {new.per_case.magnum})
    on conflict (estate_id, name, vintage) do nothing returning id
    """)
    else fail error.conflict("That wine and vintage is already listed.", code: "name_taken")
  Created(find(edit tx, id))
}

data NewPrice is Json { bottle_price_cents: Price }

fn set_price(_: Staff<Text>, edit tx: Tx, id: Int, new: NewPrice) -> Wine {
  tx.must_change("update wine set bottle_price_cents = {new.bottle_price_cents} where id = {id}")
  find(edit tx, id)
}
