// What arrives from the estates. A delivery is of one bottle size, and draws on one lot or several.
import error
import json { Json }
import sql { Row }
import server/db { Page, Tx }
import server/http { Created, Staff }
import server/row
import server/row_ids { Id }
import server/verbs { Verbs }
import ./access { Deliveries }
import ./fields { Count, Name, Paging }
import ./purchases { Purchase }
import ./sizes { BottleSize, Bottles }
import ./stock
import ./wines

pub fn add_routes(edit router: http.Router<Text>) {
  router.query("GET /wines/:id/deliveries", list_deliveries)
  router.change("POST /purchases/:id/deliveries", receive)
  router.change("DELETE /deliveries/:id", take_back)
}

data Delivery is Json, Row {
  id: Id<Deliveries>,
  purchase_id: Int,
  wine_id: Int,
  reference: Text,
  size: BottleSize,
  sealed_cases: Int,
  broken_cases: Int,
  loose_bottles: Int,
  broken_bottles: Int,
  sound_loose_bottles: Int,  // those that came loose or in broken cases, and are whole
  shipped_ml: Int,
  broken_ml: Int,
  received_at: Moment,
}

fn list_deliveries(_: Staff<Text>, edit tx: Tx, id: Int, paging: Paging) -> Page<Delivery> {
  _ = wines.find(edit tx, id)
  deliveries: sql.Rows<Delivery> = "select * from delivery where wine_id = {id}"
  tx.page<Delivery>(deliveries, "id", paging.page())
}

// All the bottles of a wine that estates have sent, including those that broke.
pub fn shipped(edit tx: Tx, wine_id: Int) -> Bottles {
  row.required(tx.one<Bottles>("""
    select (coalesce(sum(shipped_ml) filter (where size = 'half'), 0) / 375)::bigint as halves,
      (coalesce(sum(shipped_ml) filter (where size = 'bottle'), 0) / 750)::bigint as bottles,
      (coalesce(sum(shipped_ml) filter (where size = 'magnum'), 0) / 1500)::bigint as magnums
    from delivery where wine_id = {wine_id}
    """))
}

type LotIds = List<Int> where it.size <= 100

data NewDelivery is Json {
  reference: Name,
  size: BottleSize,
  sealed_cases: Count = 0,
  broken_cases: Count = 0,
  loose_bottles: Count = 0,
  broken_bottles: Count = 0,  // among the loose ones and those in broken cases
  rest_from: LotIds = [],     // the lots to draw on next, in order, if the first runs out
}

fn receive(_: Staff<Text>, edit tx: Tx, id: Int, new: NewDelivery) -> Created<Delivery> {
  lots = find_lots(edit tx, [id] + new.rest_from)
  wine_id = lots[0].wine_id
  per_case = wines.find(edit tx, wine_id).per_case.at(new.size)
  unsealed = new.broken_cases * per_case + new.loose_bottles
  shipped_ml = (new.sealed_cases * per_case + unsealed) * new.size.ml
  error.check(shipped_ml > 0, "The delivery is empty.")
  error.check(new.broken_bottles <= unsealed, "A broken bottle is loose, or in a broken case.")
  if shipped_ml > lots.sum(lot => lot.to_come_ml()) {
    fail error.conflict(
      "That's more than is left of the lot. Name any others that it's from in rest_from.",
      code: "more_than_released",
    )
  }

  draws = split_among(lots, shipped_ml)
  if is_recorded(edit tx, wine_id, new, [id] + draws.map(draw => draw.purchase_id)) {
    fail error.conflict("That delivery is already recorded.", code: "reference_taken")
  }

  delivery = row.required(tx.execute_one<Delivery>("""
    insert into delivery (
      purchase_id, wine_id, reference, size,
      sealed_cases, broken_cases, loose_bottles, broken_bottles,
      sound_loose_bottles, shipped_ml, broken_ml)
    values (
      {id}, {wine_id}, {new.reference}, {new.size},
      {new.sealed_cases}, {new.broken_cases}, {new.loose_bottles}, {new.broken_bottles},
      {unsealed - new.broken_bottles}, {shipped_ml}, {new.broken_bottles * new.size.ml})
    returning *
    """))
  for draw in draws {
    tx.execute("""
      insert into draw (delivery_id, purchase_id, wine_id, volume_ml)
      values ({delivery.id}, {draw.purchase_id}, {wine_id}, {draw.volume_ml})
      """)
  }

  Created(delivery)
}

// Fails unless these are confirmed lots of one wine. One that's named twice counts once.
fn find_lots(edit tx: Tx, ids: [Int]) -> List<Purchase> {
  var lots = List<Purchase>()
  for id in Set.of(ids) { lots.push(purchases.find(edit tx, id)) }

  if lots.any(lot => lot.wine_id != lots[0].wine_id) {
    fail error.conflict("Those lots are of different wines.", code: "different_wines")
  }

  if lots.any(lot => lot.confirmed_at is none) {
    fail error.conflict("Confirm the lot first.", code: "unconfirmed")
  }

  lots
}

// The part of a delivery that comes from one lot.
data Draw { purchase_id: Int, volume_ml: Int }

// Each lot is used up before the next is drawn on.
fn split_among(lots: [Purchase], shipped_ml: Int) -> List<Draw> {
  var draws = List<Draw>(), left_ml = shipped_ml
  for lot in lots {
    volume_ml = min(left_ml, lot.to_come_ml())
    if volume_ml == 0 { continue }

    draws.push(Draw { purchase_id: lot.id.value, volume_ml })
    left_ml -= volume_ml
  }

  draws
}

// Whether an entry of the same reference and size was entered on any of these lots, or drew on one.
fn is_recorded(edit tx: Tx, wine_id: Int, new: NewDelivery, lot_ids: List<Int>) -> Bool {
  tx.one<Int>("""
    select delivery.id from delivery join draw on draw.delivery_id = delivery.id
    where delivery.wine_id = {wine_id} and reference = {new.reference} and size = {new.size}
      and array[delivery.purchase_id, draw.purchase_id] && {lot_ids}::bigint[]
    limit 1
    """)
    is not none
}

// For a delivery that was entered wrongly.
fn take_back(staff: Staff<Text>, edit tx: Tx, id: Int) {
  removed =
    error.found(tx.execute_one<Delivery>("delete from delivery where id = {id} returning *"))
  stock.check_not_needed(edit tx, staff, removed.wine_id, removed.size)
}
