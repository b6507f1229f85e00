import server/scenarios
import ./scenes {
  add_customer, admin, assign, buy, deliver, new_wine, order, paid_line, release, resize, settle,
  with_server,
}

with scenarios

test "wine is owed from its payment until it's assigned or refunded" {
  with_server(() => {
    (ann, bo, wine, other) =
      (add_customer("ann"), add_customer("bo"), new_wine(), new_wine("Soleil"))
    (lot, _) = (buy(wine, 48), buy(other, 1))
    _ = order(ann, wine, 12, :cases)
    expect admin().list_size("/owed/wines") == 0

    _ = resize(ann, paid_line(ann, wine, 24, :cases), 12, :bottle, :magnum)
    _ = resize(bo, paid_line(bo, wine, 3, :loose), 1, :bottle, :half)
    _ = paid_line(bo, other, 1, :loose)
    expect admin().get("/owed/wines").json_at("items.0.owed") == `{"half":2,"bottle":14,"magnum":6}`
    expect admin().list_size("/owed/lines?wine_id={wine}") == 2
    expect bo.get("/owed/wines").int_at("items.0.owed_ml") == 2250
    expect ann.list_size("/owed/lines") == 1

    _ = deliver(lot, :magnum, sealed_cases: 1)
    _ = assign(wine)
    expect ann.get("/owed/lines").json_at("items.0.owed") == `{"half":0,"bottle":12,"magnum":0}`

    _ = (release(lot, 12), settle(wine))
    left = admin().get("/owed/wines")
    expect left.int_at("items.size") == 1 and left.text_at("items.0.name") == "Soleil"
  })
}
