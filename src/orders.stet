// Customers' advance orders. An order holds its wine from the moment that it's placed.
import error
import format
import json { Json }
import sql { Row }
import server/db { Page, Tx }
import server/http { Created, MaybeStaff, Staff }
import server/row
import server/verbs { Verbs }
import ./access { Customer, Reach }
import ./accounts
import ./cover
import ./fields { Paging, Price, Quantity }
import ./lines { Line }
import ./sizes { Bottles, Packing, standard_ml }
import ./wines

pub fn add_routes(edit router: http.Router<Text>) {
  router.read("GET /orders", list_orders)
  router.query("GET /orders/:id", show_order)
  router.change("POST /orders", place_order)
  router.change("POST /orders/:id/payment", record_payment)
  router.change("PUT /orders/:id/customer", pass_order)
  router.change("DELETE /orders/:id", cancel_order)
  router.change("DELETE /lines/:id", drop_line)
}

data Summary is Row {
  id: Int,
  customer_id: Int,
  placed_at: Moment,
  paid_at: Moment?,
  total_cents: Int,
}

Summary is Json { writes_null = true }

data Order is Json { summary: format.Flat<Summary>, lines: List<Line> }

fn summaries(reach: Reach) -> sql.Rows<Summary> {
  """
    select customer_order.*, coalesce((
      select sum(line.total_cents) from {reach.lines()} where line.order_id = customer_order.id
    ), 0)::bigint as total_cents
    from {reach.orders()}
    """
}

// Someone else's order gets 404, as if it didn't exist.
fn find(edit tx: Tx, reach: Reach, id: Int) -> Order {
  Order {
    summary: format.Flat(error.found(tx.find<Summary>(summaries(reach), id))),
    lines: tx.all<Line>("select * from {lines.within(reach)} where order_id = {id} order by id"),
  }
}

fn list_orders(user: MaybeStaff<Text>, paging: Paging) -> Page<Summary> {
  db.page<Summary>(summaries(Reach.of(user)), "id", paging.page())
}

fn show_order(user: MaybeStaff<Text>, edit tx: Tx, id: Int) -> Order {
  find(edit tx, Reach.of(user), id)
}

// Wine is ordered in standard bottles. Other sizes are chosen once it's paid for.
data NewLine is Json { wine_id: Int, bottles: Quantity, packing: Packing }
type NewLines = List<NewLine> where 1 <= it.size <= 100
data NewOrder is Json { lines: NewLines }

fn place_order(customer: Customer, edit tx: Tx, new: NewOrder) -> Created<Order> {
  id = row.required(
    tx.execute_one<Int>(
      "insert into {customer.reach().orders()} (customer_id) values ({customer.id}) returning id"
    )
  )

  for line in new.lines { add_line(edit tx, customer, id, line) }

  Created(find(edit tx, customer.reach(), id))
}

fn add_line(edit tx: Tx, customer: Customer, order_id: Int, new: NewLine) {
  claim save_line.calls.size <= 1

  wine = wines.find(edit tx, new.wine_id)
  wine.check_in_barrel()
  if new.packing == :cases and new.bottles % wine.per_case.bottle != 0 {
    fail error.conflict(
      "Wine {new.wine_id} comes in cases of {wine.per_case.bottle}.",
      code: "not_whole_cases",
    )
  }

  cover.check_can_sell(edit tx, new.wine_id, new.bottles * standard_ml)
  save_line(edit tx, customer, order_id, new, wine.bottle_price_cents)
}

// A claim in main.stet has every caller check the line's cover first.
fn save_line(edit tx: Tx, customer: Customer, order_id: Int, new: NewLine, price: Price) {
  volume_ml = new.bottles * standard_ml
  tx.execute("""
    insert into {customer.reach().lines()} (
      order_id, customer_id, wine_id, packing, volume_ml, bottles, bottle_price_cents)
    values (
      {order_id}, {customer.id}, {new.wine_id}, {new.packing}, {volume_ml}, {new.bottles},
      {price})
    """)
}

// The money itself is taken elsewhere. Recording it again changes nothing.
fn record_payment(staff: Staff<Text>, edit tx: Tx, id: Int) -> Order {
  claim never uses db.Db.write except [pay]

  reach = Reach.everyone(staff)
  order = find(edit tx, reach, id)
  if order.summary.value.paid_at is not none { return order }

  pay(edit tx, staff, order)
  find(edit tx, reach, id)
}

fn pay(edit tx: Tx, staff: Staff<Text>, order: Order) {
  // Each of the order's wines is checked, with this payment counted.
  claim if succeeds {
    every line in order.lines { cover.check_payments(_, _, line.wine_id) returned _ }
  }

  claim before cover.check_payments(_, _, _) { Tx.must_change called }

  id = order.summary.value.id
  tx.must_change("update {Reach.everyone(staff).orders()} set paid_at = now() where id = {id}")
  for wine_id in Set.of(order.lines.map(line => line.wine_id)) {
    cover.check_payments(edit tx, staff, wine_id)
  }
}

data NewOwner is Json { customer_id: Int }

// This isn't a sale, so neither the deadline nor the cover matters.
fn pass_order(staff: Staff<Text>, edit tx: Tx, id: Int, new: NewOwner) -> Order {
  claim never uses db.Db.write except [hand_over]
  claim before hand_over(_, _, passed, owner) {
    last find(_, _, id) returned found
      and found == passed
      and owner == new.customer_id
      and owner != passed.summary.value.customer_id
      and accounts.role_of(_, _, owner) returned :customer
      and passed.summary.value.paid_at is not none
  }

  // Nothing that I've been given or refunded is passed to someone else.
  claim before hand_over(_, _, passed, _) {
    every line in passed.lines { line.assigned.value == Bottles {} and line.refunded_ml <= 0 }
  }

  reach = Reach.everyone(staff)
  order = find(edit tx, reach, id)
  if accounts.role_of(edit tx, staff, new.customer_id) != :customer {
    fail error.conflict("An order can only pass to a customer.", code: "not_a_customer")
  }

  if order.summary.value.paid_at is none {
    fail error.conflict("An order can only pass once it's paid.", code: "unpaid")
  }

  if order.summary.value.customer_id == new.customer_id { return order }
  if order.lines.any(line => line.assigned.value != Bottles {} or line.refunded_ml > 0) {
    fail error.conflict("This order has an assignment or a refund.", code: "already_assigned")
  }

  hand_over(edit tx, reach, order, new.customer_id)
  find(edit tx, reach, id)
}

fn hand_over(edit tx: Tx, reach: Reach, order: Order, customer_id: Int) {
  id = order.summary.value.id

  // Only the new owner can agree to loose bottles, or accept other sizes.
  tx.must_change("""
    update {reach.lines()} set agreed_to_loose_at = null, accepted_sizes = array[]::text[]
    where order_id = {id}
    """)

  // The lines follow, by their foreign key.
  tx.must_change("update {reach.orders()} set customer_id = {customer_id} where id = {id}")

  // Or the old owner could still see the order, by retrying an earlier write.
  tx.withhold_stored_responses("{order.summary.value.customer_id}")
}

fn cancel_order(user: MaybeStaff<Text>, edit tx: Tx, id: Int) {
  reach = Reach.of(user)
  if find(edit tx, reach, id).summary.value.paid_at is not none {
    fail error.conflict("A paid order can't be canceled.", code: "already_paid")
  }

  tx.must_change("delete from {reach.orders()} where id = {id}")
}

// This works at any date, so that a line that has lost its cover needn't block the others' payment.
fn drop_line(user: MaybeStaff<Text>, edit tx: Tx, id: Int) {
  reach = Reach.of(user)
  line = lines.find(edit tx, reach, id)
  if line.paid_at is not none {
    fail error.conflict("A paid order keeps its lines.", code: "already_paid")
  }

  if find(edit tx, reach, line.order_id).lines.size == 1 {
    cancel_order(user, edit tx, line.order_id)
  } else {
    tx.must_change("delete from {reach.lines()} where id = {id}")
  }
}
