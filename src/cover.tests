import server/scenarios
import ./scenes {
  add_customer, admin, buy, conflict, new_wine, order, paid_line, release, with_server,
}

with scenarios

test "a short release stops sales and payments until another lot makes it up" {
  with_server(() => {
    (ann, wine) = (add_customer("ann"), new_wine())
    lot = buy(wine, 36)
    _ = paid_line(ann, wine, 12, :cases)
    payment = "/orders/{order(ann, wine, 12, :cases).int_at("id")}/payment"

    expect conflict(release(lot, 37)) == "more_than_bought"
    expect admin().put("/purchases/{lot}/release", `{"released_ml":100}`).status() == 400
    expect release(lot, 18).int_at("released_ml") == 13_500
    expect admin().get("/wines/{wine}/cover").body
      == `{"covered_ml":13500,"sold_ml":18000,"unsold_ml":0,"shortfall_ml":4500}`
    expect conflict(order(ann, wine, 1, :loose)) == "not_covered"
    expect conflict(admin().post(payment, "")) == "not_covered"
    expect ann.get("/orders").json_at("items.1.paid_at") == "null"

    _ = buy(wine, 6)
    expect admin().post(payment, "").status() == 200
    expect conflict(order(ann, wine, 1, :loose)) == "not_covered"
  })
}
