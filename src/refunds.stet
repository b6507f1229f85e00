// Once all of a wine has arrived, staff settle it, and whatever is still owed becomes a
// substitute or a refund.
import error
import format
import json { Json }
import sql { Row }
import server/db { Page, Tx }
import server/http { MaybeStaff, Staff }
import server/verbs { Verbs }
import ./access { Reach }
import ./assignments { Assignment }
import ./fields { Paging, Price, Quantity }
import ./lines { Line }
import ./settling
import ./sharing { Share }
import ./sizes { BottleSize, PerCase, standard_ml }
import ./stock { BySize }
import ./wines

pub fn add_routes(edit router: http.Router<Text>) {
  router.query("GET /wines/:id/settlement-plan", make_plan)
  router.change("POST /wines/:id/settlement", settle)
  router.read("GET /refunds", list_refunds)
  router.change("POST /refunds/:id/payment", record_payment)
}

// No more than the largest line that can be ordered.
type LineVolume = Int where 0 <= it <= 750_000_000

// A half bottle can be worth a part of a cent, and the customer gets the benefit of that.
fn refund_cents(short_ml: LineVolume, bottle_price_cents: Price) -> Int {
  claim result * 750 >= short_ml * bottle_price_cents
  claim (result - 1) * 750 < short_ml * bottle_price_cents

  (short_ml * bottle_price_cents).ceil_div(standard_ml)
}

// Rounding never has the merchant give back more than a line cost, or keep the price of one that
// got nothing.
pub proof fn refund_is_within_payment(bottles: Quantity, price: Price, short_ml: LineVolume) {
  claim if short_ml <= bottles * 750 { 0 <= refund_cents(short_ml, price) <= bottles * price }
  claim if short_ml == bottles * 750 { refund_cents(short_ml, price) == bottles * price }
}

data Due is Json, Row { line_id: Int, customer_id: Int, wine_id: Int, short_ml: Int, cents: Int }

data Plan is Json { assignments: List<Assignment>, refunds: List<Due>, stock_left: BySize }

// Saves nothing, so that staff can first ask those who'd be refunded what else they'll take.
fn make_plan(staff: Staff<Text>, edit tx: Tx, id: Int) -> Plan {
  wine = wines.find(edit tx, id)
  if wine.awaits_delivery {
    fail error.conflict("Some of this wine is still to come.", code: "awaiting_delivery")
  }

  ranked = lines.in_rank_order(edit tx, staff, id)
  wanted = ranked.map(line => line.wanted())
  var plan = Plan { assignments: [], refunds: [], stock_left: stock.of_wine(edit tx, staff, id) }
  outcomes = settling.settle(edit plan.stock_left, wanted, wine.per_case)
  for size in BottleSize.all {
    for at, line in ranked {
      plan.give(
        line,
        size,
        wine.per_case.at(size),
        outcomes[at].as_ordered.at(size),
        substitute: false,
      )
    }
  }

  for at, line in ranked {
    for size in line.accepted_sizes {
      plan.give(
        line,
        size,
        wine.per_case.at(size),
        outcomes[at].substitutes.at(size),
        substitute: true,
      )
    }

    plan.refund(line, outcomes[at].refund_ml)
  }

  plan
}

fn Plan.give(
  edit self,
  line: Line,
  size: BottleSize,
  per_case: PerCase,
  share: Share,
  substitute: Bool,
) {
  given = Assignment.of(line, size, per_case, share) else return
  @assignments.push(Assignment { ..given, substitute })
}

fn Plan.refund(edit self, line: Line, short_ml: LineVolume) {
  if short_ml == 0 { return }

  @refunds.push(Due {
    line_id: line.id,
    customer_id: line.customer_id,
    wine_id: line.wine_id,
    short_ml,
    cents: refund_cents(short_ml, line.bottle_price_cents),
  })
}

data Settlement is Json { assignments: List<Assignment>, refunds: List<Due> }

fn settle(staff: Staff<Text>, edit tx: Tx, id: Int) -> Settlement {
  plan = make_plan(staff, edit tx, id)
  _ = tx.insert_all(Reach.everyone(staff).assignments(), plan.assignments)
  _ = tx.insert_all(Reach.everyone(staff).refunds(), plan.refunds)
  Settlement { assignments: plan.assignments, refunds: plan.refunds }
}

data Refund is Row { id: Int, due: format.Flat<Due>, due_at: Moment, paid_at: Moment? }
Refund is Json { writes_null = true }

type Status = due | paid
data Filter is http.Query { wine_id: Int? = none, status: Status? = none }

fn list_refunds(user: MaybeStaff<Text>, filter: Filter, paging: Paging) -> Page<Refund> {
  var rows = Reach.of(user).refunds()
  if filter.wine_id is some(wine_id) { rows = rows.where("wine_id = {wine_id}") }
  if filter.status is some(status) { rows = rows.where("(paid_at is null) = {status == :due}") }
  db.page<Refund>(rows, "id", paging.page())
}

// The money itself is sent elsewhere. A second try is refused, so that two people can't both
// believe that it's theirs to send.
fn record_payment(staff: Staff<Text>, edit tx: Tx, id: Int) -> Refund {
  refunds = Reach.everyone(staff).refunds()
  if error.found(tx.find<Refund>(refunds, id)).paid_at is not none {
    fail error.conflict("That refund has been paid.", code: "already_paid")
  }

  error.found(
    tx.execute_one<Refund>("update {refunds} set paid_at = now() where id = {id} returning *")
  )
}
