// Rule 7 could also break through a count, an order or a refusal. Each scene is played twice, and
// Bo has to get the same replies whatever Ann did.
import server/scenarios { anonymous }
import server/two_worlds
import ./scenes {
  accept, add_customer, agree_to_loose, buy, conflict, deliver, new_wine, order, paid_line,
  pass_order, resize, settle, with_server,
}

with scenarios

test "another customer can't tell that I've ordered, been assigned wine or been refunded" {
  set_time_limit(5m)

  // Bo's next order tells him how many there have been, by its id, and whether enough is unsold.
  two_worlds.run(with_server, except: ["POST /orders"], worlds => {
    (ann, bo) = (add_customer("ann"), add_customer("bo"))
    (in_barrel, bottled) = (new_wine(), new_wine("Soleil"))
    (_, lot) = (buy(in_barrel, 120), buy(bottled, 25))
    _ = (paid_line(bo, in_barrel, 12, :cases), paid_line(bo, bottled, 12, :cases))
    unpaid = worlds.secretly(owner: ann.client, outsiders: [bo.client, anonymous()], () => {
      line = paid_line(ann, in_barrel, 24, :cases)
      _ = (resize(ann, line, 12, :bottle, :magnum), agree_to_loose(ann, line))
      _ = accept(ann, paid_line(ann, bottled, 12, :loose), [:half])
      order(ann, in_barrel, 1, :loose)
    })

    expect bo.delete("/orders/{unpaid.int_at("id")}").status() == 404
    expect bo.delete("/lines/{unpaid.int_at("lines.0.id")}").status() == 404
    _ = deliver(lot, :bottle, sealed_cases: 1, broken_cases: 1, broken_bottles: 2)
    _ = deliver(lot, :half, loose_bottles: 2)
    expect settle(bottled).status() == 200
    worlds.also_get(["/orders?limit=1", "/owed/lines?limit=2", "/assignments?limit=1"])
  })
}

// Rule 2 has an order refused once a wine is sold out, so the total sold is the same in both
// worlds.
test "placing an order doesn't tell another customer who else has ordered, or how" {
  set_time_limit(5m)
  two_worlds.run(with_server, worlds => {
    (ann, bo, cy, wine) = (add_customer("ann"), add_customer("bo"), add_customer("cy"), new_wine())
    _ = (buy(wine, 120), order(bo, wine, 12, :cases))
    _ = worlds.secretly_either(
      owner: ann.client,
      outsiders: [bo.client],
      () => resize(ann, paid_line(ann, wine, 24, :cases), 12, :bottle, :half),
      () => order(cy, wine, 24, :loose),
    )

    expect conflict(order(bo, wine, 85, :loose)) == "not_covered"
    expect bo.delete("/orders/2").status() == 404
  })
}

test "an order's old owner can't tell what becomes of it" {
  set_time_limit(5m)
  two_worlds.run(with_server, worlds => {
    (bo, ann, wine) = (add_customer("bo"), add_customer("ann"), new_wine())
    lot = buy(wine, 24)
    (line, _) = (paid_line(bo, wine, 12, :cases), paid_line(bo, wine, 12, :cases))
    expect pass_order(1, ann.id).status() == 200
    _ = worlds.secretly(owner: ann.client, outsiders: [bo.client], () => agree_to_loose(ann, line))
    tries = [
      accept(bo, line, [:half]),
      agree_to_loose(bo, line),
      resize(bo, line, 12, :bottle, :half),
      bo.delete("/lines/{line}"),
      bo.delete("/orders/1"),
    ]
    expect tries.all(reply => reply.status() == 404)

    // Ann is assigned these only if she has agreed, and is refunded in both worlds.
    _ = deliver(lot, :bottle, broken_cases: 2, broken_bottles: 20)
    expect settle(wine).int_at("refunds.size") == 2
  })
}
