// What a refund comes to, and whether it has been paid. Only a settlement makes one.
import error
import format
import json { Json }
import sql { Row }
import server/db { Page, Tx }
import server/http { MaybeStaff, Staff }
import server/verbs { Verbs }
import ./access { Reach }
import ./fields { Paging, Price, Quantity }
import ./lines { Line }
import ./sizes { standard_ml }

pub fn add_routes(edit router: http.Router<Text>) {
  router.read("GET /refunds", list_refunds)
  router.change("POST /refunds/:id/payment", record_payment)
}

// No more than the largest line that can be ordered.
pub type LineVolume = Int where 0 <= it <= 750_000_000

// A half bottle can be worth a part of a cent, and the customer gets the benefit of that.
fn refund_cents(short_ml: LineVolume, bottle_price_cents: Price) -> Int {
  claim result * 750 >= short_ml * bottle_price_cents
  claim (result - 1) * 750 < short_ml * bottle_price_cents

  (short_ml * bottle_price_cents).ceil_div(standard_ml)
}

// Rounding never has the merchant give back more than a line cost, or keep the price of one that
// got nothing.
pub proof fn refund_is_within_payment(bottles: Quantity, price: Price, short_ml: LineVolume) {
  claim if short_ml <= bottles * 750 { 0 <= refund_cents(short_ml, price) <= bottles * price }
  claim if short_ml == bottles * 750 { refund_cents(short_ml, price) == bottles * price }
}

pub data Due is Json, Row {
  line_id: Int,
  customer_id: Int,
  wine_id: Int,
  short_ml: Int,
  cents: Int,
}

// Returns none if the line is short of nothing.
pub fn Due.of(line: Line, short_ml: LineVolume) -> Due? {
  if short_ml == 0 { return none }

  Due {
    line_id: line.id,
    customer_id: line.customer_id,
    wine_id: line.wine_id,
    short_ml,
    cents: refund_cents(short_ml, line.bottle_price_cents),
  }
}

data Refund is Row { id: Int, due: format.Flat<Due>, due_at: Moment, paid_at: Moment? }
Refund is Json { writes_null = true }

type Status = due | paid
data Filter is http.Query { wine_id: Int? = none, status: Status? = none }

fn list_refunds(user: MaybeStaff<Text>, filter: Filter, paging: Paging) -> Page<Refund> {
  var rows = Reach.of(user).refunds()
  if filter.wine_id is some(wine_id) { rows = rows.where("wine_id = {wine_id}") }
  if filter.status is some(status) { rows = rows.where("(paid_at is null) = {status == :due}") }
  db.page<Refund>(rows, "id", paging.page())
}

// The money itself is sent elsewhere. A second try is refused, so that two people can't both
// believe that it's theirs to send.
fn record_payment(staff: Staff<Text>, edit tx: Tx, id: Int) -> Refund {
  refunds = Reach.everyone(staff).refunds()
  if error.found(tx.find<Refund>(refunds, id)).paid_at is not none {
    fail error.conflict("That refund has been paid.", code: "already_paid")
  }

  error.found(
    tx.execute_one<Refund>("update {refunds} set paid_at = now() where id = {id} returning *")
  )
}
