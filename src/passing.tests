// Staff pass a paid order to another customer.
import sql
import server/scenarios
import ./scenes {
  accept, add_customer, admin, agree_to_loose, buy, deliver, new_wine, order, paid_line, refusal_of,
  release, with_server,
}

with scenarios

// Each test adds its customers in this order, after the admin.
const ann_id = 2
const bo_id = 3

fn settle(wine: Int) -> scenarios.Reply { admin().post("/wines/{wine}/settlement", "") }

test "the database only lets a paid order pass, whole, to a customer, and without its consents" {
  with_server(() => {
    (ann, bo, wine) = (add_customer("ann"), add_customer("bo"), new_wine())
    lot = buy(wine, 12)
    line = order(ann, wine, 12, :cases).int_at("lines.0.id")
    to_bo: Sql = "update customer_order set customer_id = 3"
    expect refusal_of(to_bo).contains("order_passes_paid_to_a_customer")

    _ = (admin().post("/orders/1/payment", ""), release(lot, 6))
    expect refusal_of("update customer_order set customer_id = 1")
      .contains("order_passes_paid_to_a_customer")
    expect refusal_of("update line set customer_id = 3").contains("line_customer_id_order_id_fkey")
    expect refusal_of("update customer_order set customer_id = 3, paid_at = paid_at + '1 s'")
      .contains("paid_order_is_fixed")
    expect refusal_of(
      "update customer_order set customer_id = 3, placed_at = placed_at - '1 s'::interval"
    ).contains("paid_order_is_fixed")

    _ = agree_to_loose(ann, line)
    expect refusal_of(to_bo).contains("consent_is_not_passed_on")
    _ = (agree_to_loose(ann, line, false), accept(ann, line, [:half]))
    expect refusal_of(to_bo).contains("consent_is_not_passed_on")
    _ = accept(ann, line, [])
    expect refusal_of(to_bo) == ""
    expect bo.get("/lines/{line}").int_at("customer_id") == bo_id
  })
}

test "the database doesn't let an order pass once it has an assignment or a refund" {
  arrives = each(true, false)
  with_server(() => {
    (ann, _, wine) = (add_customer("ann"), add_customer("bo"), new_wine())
    lot = buy(wine, 12)
    line = paid_line(ann, wine, 12, :cases)
    _ = if arrives { deliver(lot, :bottle, sealed_cases: 1) } else { release(lot, 0) }
    _ = settle(wine)
    expect refusal_of("update customer_order set customer_id = 3")
      .contains(if arrives { "assignment_line_id" } else { "refund_line_id" })
    expect ann.get("/lines/{line}").int_at("customer_id") == ann_id
  })
}
