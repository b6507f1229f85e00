import tasks
import server/scenarios
import ./scenes {
  add_customer, admin, buy, change_price, conflict, deliver, new_wine, order, paid_line, pay_order,
  pay_refund, refusal_of, release, resize, settle, with_server,
}

with scenarios

test "a shortage is refunded once, at the price that was paid" {
  with_server(() => {
    (ann, bo, wine) = (add_customer("ann"), add_customer("bo"), new_wine())
    lot = buy(wine, 48)
    _ = (paid_line(ann, wine, 12, :cases), paid_line(bo, wine, 24, :cases))
    _ = order(ann, wine, 12, :cases)  // This one is never paid, so it's never refunded.
    _ = change_price(wine, 9000)
    _ = deliver(lot, :bottle, sealed_cases: 2)
    expect conflict(settle(wine)) == "awaiting_delivery"

    _ = release(lot, 24)
    settled = settle(wine)
    expect settled.int_at("assignments.size") == 2 and settled.int_at("refunds.size") == 1
    expect settle(wine).body == `{"assignments":[],"refunds":[]}`
    expect ann.list_size("/refunds") == 0
    expect bo.get("/refunds?status=due").int_at("items.0.cents") == 12 * 5001

    // Wine that turns up later doesn't go to a line that has been refunded.
    _ = (release(lot, 36), deliver(lot, :bottle, sealed_cases: 1))
    expect settle(wine).body == `{"assignments":[],"refunds":[]}`

    expect bo.post("/refunds/1/payment", "").status() == 403
    expect tasks.map_index(2, _ => pay_refund(1).status()).sorted() == [200, 409]
    expect admin().list_size("/refunds?status=due") == 0
    expect admin().list_size("/refunds?status=paid") == 1
    expect refusal_of("update refund set paid_at = null").contains("paid_refund_is_fixed")
  })
}

test "refunds can be listed for one wine, with or without a status" {
  with_server(() => {
    (ann, bo) = (add_customer("ann"), add_customer("bo"))
    (first, second) = (new_wine(), new_wine("Soleil"))
    lots = [buy(first, 24), buy(second, 24)]
    _ = (paid_line(ann, first, 12, :cases), paid_line(ann, second, 12, :cases))
    bos = paid_line(bo, first, 12, :cases)
    for lot in lots { _ = release(lot, 0) }
    _ = (settle(first), settle(second))
    for (wine, count) in [(first, 2), (second, 1), (9999, 0)] {
      expect admin().list_size("/refunds?wine_id={wine}") == count
    }

    anns = ann.get("/refunds?wine_id={first}")
    expect anns.int_at("items.size") == 1 and anns.int_at("items.0.customer_id") == ann.id
    _ = pay_refund(anns.int_at("items.0.id"))
    due = admin().get("/refunds?wine_id={first}&status=due")
    expect due.int_at("items.size") == 1 and due.int_at("items.0.line_id") == bos
    expect admin().get("/refunds?wine_id=x").status() == 400
  })
}

test "a broken half is refunded at half a bottle's price, rounded up" {
  with_server(() => {
    (ann, wine) = (add_customer("ann"), new_wine())
    lot = buy(wine, 1)
    line = paid_line(ann, wine, 1, :loose)
    _ = resize(ann, line, 1, :bottle, :half)
    _ = deliver(lot, :half, loose_bottles: 2, broken_bottles: 1)
    expect settle(wine).int_at("refunds.0.cents") == 2501
    shown = ann.get("/lines/{line}")
    expect shown.int_at("assigned.half") == 1 and shown.int_at("owed_ml") == 0
    expect shown.int_at("refunded_ml") == 375
    expect refusal_of("update refund set cents = 2500").contains("refund_is_exact_2")
    expect refusal_of("update refund set short_ml = 750, cents = 5001")
      .contains("refund_is_exact_2")
  })
}

test "if an estate releases nothing, all is refunded, and a later lot can be sold afresh" {
  with_server(() => {
    (ann, wine) = (add_customer("ann"), new_wine())
    lot = buy(wine, 12)
    line = paid_line(ann, wine, 12, :cases)
    _ = (resize(ann, line, 12, :bottle, :magnum), release(lot, 0))
    expect settle(wine).int_at("refunds.0.cents") == 12 * 5001
    expect conflict(resize(ann, line, 6, :magnum, :bottle)) == "refunded"

    _ = buy(wine, 12)
    _ = paid_line(ann, wine, 12, :cases)
    expect conflict(order(ann, wine, 1, :loose)) == "not_covered"
    expect admin().list_size("/instructions/unconfirmed") == 0
  })
}

test "the database only takes a refund for a paid order, and never lets it be made again" {
  with_server(() => {
    (ann, wine) = (add_customer("ann"), new_wine())
    _ = buy(wine, 2)
    _ = (order(ann, wine, 1, :loose), paid_line(ann, wine, 1, :loose))
    refund: Sql = "insert into refund (line_id, customer_id, wine_id, short_ml, cents) values (1, 2, 1, 750, 5001)"
    expect refusal_of(refund).contains("refund_is_paid_for")
    _ = pay_order(1)
    expect refusal_of(refund) == ""
    expect refusal_of(refund).contains("refund_line_id_key")
    expect refusal_of("update refund set line_id = 2").contains("refund_keeps_its_line")
    expect refusal_of("delete from refund").contains("refund_is_kept")

    id = ann.get("/refunds").int_at("items.0.id")
    expect pay_refund(id).status() == 200
    expect refusal_of("delete from refund").contains("refund_is_kept")
  })
}
