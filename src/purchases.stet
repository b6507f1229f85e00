// The lots that the merchant buys from the estates. Only a confirmed lot covers sales.
import error
import json { Json }
import sql { Row }
import server/db { Page, Tx }
import server/http { Created, Staff }
import server/row_ids { Id }
import server/verbs { Verbs }
import ./access { Purchases }
import ./fields { Name, Paging, Quantity }
import ./sizes { BottleSize, standard_ml }
import ./wines

pub fn add_routes(edit router: http.Router<Text>) {
  router.query("GET /wines/:id/purchases", list_purchases)
  router.change("POST /wines/:id/purchases", add_purchase)
  router.change("POST /purchases/:id/confirmation", confirm)
  router.change("PUT /purchases/:id/release", set_release)
  router.change("DELETE /purchases/:id", drop_purchase)
}

pub data Purchase is Row {
  id: Id<Purchases>,
  wine_id: Int,
  reference: Text,
  bought_ml: Int,
  released_ml: Int,   // what the estate will ship, which is less after a short release
  delivered_ml: Int,  // with any bottles that broke on the way
  confirmed_at: Moment?,
}

pub Purchase is Json { writes_null = true }

pub fn Purchase.to_come_ml(self) -> Int { @released_ml - @delivered_ml }

fn all_purchases() -> sql.Rows<Purchase> {
  """
    select purchase.*, coalesce((
      select sum(volume_ml) from draw where purchase_id = purchase.id
    ), 0)::bigint as delivered_ml
    from purchase
    """
}

// Fails with 404 if there's no such lot.
pub fn find(edit tx: Tx, id: Int) -> Purchase {
  error.found(tx.find<Purchase>(all_purchases(), id))
}

fn list_purchases(_: Staff<Text>, edit tx: Tx, id: Int, paging: Paging) -> Page<Purchase> {
  _ = wines.find(edit tx, id)
  tx.page<Purchase>(all_purchases().where("wine_id = {id}"), "id", paging.page())
}

// A lot is counted in bottles of 75 cl, whatever sizes it's later bottled in.
data NewPurchase is Json { reference: Name, bottles: Quantity }

fn add_purchase(_: Staff<Text>, edit tx: Tx, id: Int, new: NewPurchase) -> Created<Purchase> {
  _ = wines.find(edit tx, id)
  volume_ml = new.bottles * standard_ml
  added = tx.execute_one<Int>("""
    insert into purchase (wine_id, reference, bought_ml, released_ml)
    values ({id}, {new.reference}, {volume_ml}, {volume_ml})
    on conflict (wine_id, reference) do nothing returning id
    """)
    else fail error.conflict("This wine already has that lot.", code: "reference_taken")
  Created(find(edit tx, added))
}

fn confirm(_: Staff<Text>, edit tx: Tx, id: Int) -> Purchase {
  tx.execute("update purchase set confirmed_at = now() where id = {id} and confirmed_at is null")
  find(edit tx, id)
}

type Volume = Int
  where it >= 0 and it % BottleSize.half.ml == 0,
    "must be a whole number of half bottles, which are 375 ml"

data Release is Json { released_ml: Volume }

// The estate decides this, so it's recorded even if more than that has been sold.
fn set_release(_: Staff<Text>, edit tx: Tx, id: Int, release: Release) -> Purchase {
  purchase = find(edit tx, id)
  if release.released_ml > purchase.bought_ml {
    fail error.conflict("That's more than was bought.", code: "more_than_bought")
  }

  if release.released_ml < purchase.delivered_ml {
    fail error.conflict("More than that has been delivered.", code: "less_than_delivered")
  }

  tx.must_change("update purchase set released_ml = {release.released_ml} where id = {id}")
  find(edit tx, id)
}

fn drop_purchase(_: Staff<Text>, edit tx: Tx, id: Int) {
  if find(edit tx, id).confirmed_at is not none {
    fail error.conflict("Sales may rely on a confirmed lot.", code: "already_confirmed")
  }

  tx.must_change("delete from purchase where id = {id}")
}
