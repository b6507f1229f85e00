import sql
import server/scenarios
import ./scenes {
  add_customer, add_unconfirmed_lot, buy, conflict, cover_of, deliver, new_wine, order, order_lines,
  paid_line, pay_order, refusal_of, release, release_ml, with_server,
}

with scenarios

test "a short release stops sales and payments until another lot makes it up" {
  with_server(() => {
    (ann, wine) = (add_customer("ann"), new_wine())
    lot = buy(wine, 36)
    _ = paid_line(ann, wine, 12, :cases)
    unpaid = order(ann, wine, 12, :cases).int_at("id")

    expect conflict(release(lot, 37)) == "more_than_bought"
    expect release_ml(lot, 100).status() == 400
    expect release(lot, 18).int_at("released_ml") == 13_500
    expect cover_of(wine).body
      == `{"covered_ml":13500,"sold_ml":18000,"unsold_ml":0,"shortfall_ml":4500}`
    expect conflict(order(ann, wine, 1, :loose)) == "not_covered"
    expect conflict(pay_order(unpaid)) == "not_covered"
    expect ann.get("/orders").json_at("items.1.paid_at") == "null"

    _ = buy(wine, 6)
    expect pay_order(unpaid).status() == 200
    expect conflict(order(ann, wine, 1, :loose)) == "not_covered"
  })
}

test "a payment needs the cover of every wine in its order, less what broke" {
  with_server(() => {
    (ann, first, second) = (add_customer("ann"), new_wine(), new_wine("Soleil"))
    (_, lot) = (buy(first, 6), buy(second, 6))
    unpaid = order_lines(ann, [(first, 6), (second, 6)], :loose).int_at("id")
    _ = deliver(lot, :bottle, loose_bottles: 6, broken_bottles: 1)
    expect conflict(pay_order(unpaid)) == "not_covered"
    expect refusal_of("update customer_order set paid_at = now()").contains("payment_is_covered_3")

    _ = buy(second, 1)
    expect pay_order(unpaid).status() == 200
  })
}

test "the database refuses a payment that a short release has uncovered" {
  with_server(() => {
    (ann, wine) = (add_customer("ann"), new_wine())
    lot = buy(wine, 36)
    _ = paid_line(ann, wine, 12, :cases)
    _ = (order(ann, wine, 12, :cases), order(ann, wine, 12, :cases))
    _ = add_unconfirmed_lot(wine, 100)
    pay_second: Sql = "update customer_order set paid_at = now() where id = 2"

    _ = release(lot, 23)
    expect refusal_of(pay_second).contains("payment_is_covered_3")
    _ = release(lot, 24)
    expect refusal_of(pay_second) == ""
  })
}

test "the database keeps a confirmed lot for the wine that it covers" {
  with_server(() => {
    _ = (buy(new_wine(), 12), new_wine("Soleil"))
    expect refusal_of("delete from purchase").contains("confirmed_lot_is_kept")
    expect refusal_of("update purchase set confirmed_at = null").contains("confirmed_lot_is_fixed")
    expect refusal_of("update purchase set wine_id = 2").contains("confirmed_lot_is_fixed")
    expect refusal_of("update purchase set bought_ml = 18000").contains("confirmed_lot_is_fixed")
  })
}
