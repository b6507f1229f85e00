// Staff pass a paid order to another customer.
import sql
import tasks
import server/scenarios { move_clock }
import ./scenes {
  Person, accept, add_customer, admin, agree_to_loose, assign, buy, change_price, conflict,
  cover_of, deliver, new_wine, order, order_a_case_of_each, paid_line, pass_order, pay_order,
  refusal_of, release, resize, set_deadline, set_priority, settle, with_server,
}

with scenarios

fn owner_field(customer: Person) -> Text { "\"customer_id\":{customer.id}" }

test "an order passes with its ids, sizes, prices and times, and only its new owner reaches it" {
  with_server(() => {
    (ann, bo, wine) = (add_customer("ann"), add_customer("bo"), new_wine(price: 5000))
    _ = buy(wine, 24)
    line = paid_line(ann, wine, 12, :cases)
    _ = resize(ann, line, 12, :bottle, :magnum)
    _ = change_price(wine, 7000)
    was = ann.get("/orders/1")
    move_clock(1h)

    passed = pass_order(1, bo.id)
    expect passed.status() == 200
    expect passed.int_at("customer_id") == bo.id and passed.int_at("lines.0.customer_id") == bo.id
    expect passed.int_at("lines.0.ordered.magnum") == 6 and passed.int_at("total_cents") == 60_000
    expect passed.body == was.body.replace(owner_field(ann), owner_field(bo))

    for path in ["/orders/1", "/lines/{line}"] {
      expect ann.get(path).status() == 404 and ann.delete(path).status() == 404
      expect bo.get(path).int_at("customer_id") == bo.id
    }

    for path in ["/orders", "/owed/lines", "/owed/wines"] {
      expect ann.list_size(path) == 0 and bo.list_size(path) == 1
    }

    expect cover_of(wine).int_at("sold_ml") == 9000
    expect resize(bo, line, 6, :magnum, :half).int_at("ordered.half") == 24
    expect resize(ann, line, 6, :magnum, :half).status() == 404
    expect agree_to_loose(ann, line).status() == 404 and accept(ann, line, [:half]).status() == 404
  })
}

test "a passed order ranks by its new owner's priority, and then by when it was paid" {
  bo_ranks_last = each(false, true)
  with_server(() => {
    (ann, bo, cy) = (add_customer("ann"), add_customer("bo"), add_customer("cy"))
    if bo_ranks_last { _ = (set_priority(ann.id, 1), set_priority(bo.id, 200)) }
    wine = new_wine(price: 5000)
    lot = buy(wine, 24)
    _ = (paid_line(ann, wine, 12, :cases), paid_line(cy, wine, 12, :cases))
    expect release(lot, 12).int_at("released_ml") == 9000
    expect pass_order(1, bo.id).status() == 200
    _ = (deliver(lot, :bottle, sealed_cases: 1), settle(wine))

    (served, refunded) = if bo_ranks_last { (cy, bo) } else { (bo, cy) }
    expect served.get("/assignments").int_at("items.0.cases") == 1
    expect refunded.get("/refunds").int_at("items.0.cents") == 60_000
    expect served.list_size("/refunds") == 0 and refunded.list_size("/assignments") == 0
    expect ann.list_size("/assignments") == 0 and ann.list_size("/refunds") == 0
  })
}

test "a whole order passes on, even after its deadlines, until any of its lines is assigned" {
  with_server(() => {
    (ann, bo, cy) = (add_customer("ann"), add_customer("bo"), add_customer("cy"))
    wines = ["Lune", "Soleil"].map(name => new_wine(name, price: 5000))
    lots = wines.map(wine => buy(wine, 24))
    _ = (order_a_case_of_each(ann, wines), pay_order(1))
    _ = paid_line(ann, wines[0], 12, :cases)
    for wine in wines { _ = set_deadline(wine, "2027-03-01") }

    move_clock(24h)
    _ = deliver(lots[0], :bottle, sealed_cases: 2)
    expect pass_order(1, bo.id).status() == 200 and pass_order(1, cy.id).status() == 200
    expect cy.get("/orders/1").int_at("lines.size") == 2 and bo.list_size("/orders") == 0
    expect ann.list_size("/orders") == 1 and ann.get("/orders/2").status() == 200

    _ = assign(wines[0])
    for customer in [cy, ann] {
      expect customer.get("/assignments").int_at("items.0.cases") == 1
    }

    expect conflict(pass_order(1, ann.id)) == "already_assigned"
    for line in [1, 2] {
      expect cy.get("/lines/{line}").int_at("customer_id") == cy.id
    }

    named = pass_order(1, cy.id)
    expect named.status() == 200 and named.body == cy.get("/orders/1").body
  })
}

test "a refunded order doesn't pass" {
  with_server(() => {
    (ann, bo, wine) = (add_customer("ann"), add_customer("bo"), new_wine(price: 5000))
    lot = buy(wine, 12)
    _ = (paid_line(ann, wine, 12, :cases), release(lot, 0), settle(wine))
    expect conflict(pass_order(1, bo.id)) == "already_assigned"
    expect conflict(pass_order(1, admin().id)) == "not_a_customer"
    expect ann.get("/refunds").int_at("items.0.cents") == 60_000
  })
}

test "only staff pass an order, once it's paid, and only to a customer" {
  with_server(() => {
    (ann, bo, wine) = (add_customer("ann"), add_customer("bo"), new_wine(price: 5000))
    _ = (buy(wine, 12), order(ann, wine, 12, :cases))
    expect conflict(pass_order(1, bo.id)) == "unpaid"
    expect conflict(pass_order(1, ann.id)) == "unpaid"
    expect pass_order(1, 9999).status() == 404
      and conflict(pass_order(1, admin().id)) == "not_a_customer"

    paid = pay_order(1)
    for customer in [ann, bo] {
      expect customer.put("/orders/1/customer", "\{{owner_field(bo)}}").status() == 403
    }

    expect pass_order(1, 9999).status() == 404
    expect pass_order(9999, bo.id).status() == 404 and pass_order(9999, admin().id).status() == 404
    clerk = admin().post("/accounts", `{"name":"clerk","role":"staff"}`).int_at("id")
    for staff in [admin().id, clerk] { expect conflict(pass_order(1, staff)) == "not_a_customer" }
    expect admin().put("/orders/1/customer", `{}`).status() == 400
    expect ann.get("/orders/1").body == paid.body
  })
}

test "a new owner gets loose bottles or another size only on their own word" {
  bo_agrees = each(false, true)
  with_server(() => {
    (ann, bo, wine) = (add_customer("ann"), add_customer("bo"), new_wine(price: 5000))
    lot = buy(wine, 24)
    line = paid_line(ann, wine, 24, :cases)
    _ = (agree_to_loose(ann, line), accept(ann, line, [:magnum]), pass_order(1, bo.id))
    if bo_agrees { _ = (agree_to_loose(bo, line), accept(bo, line, [:magnum])) }
    _ = (deliver(lot, :bottle, loose_bottles: 12), deliver(lot, :magnum, sealed_cases: 1))

    _ = settle(wine)
    shown = bo.get("/lines/{line}")
    expect shown.int_at("assigned.bottle") == if bo_agrees { 12 } else { 0 }
    expect shown.int_at("assigned.magnum") == if bo_agrees { 6 } else { 0 }
    expect shown.int_at("refunded_ml") == if bo_agrees { 0 } else { 18_000 }
  })
}

test "only a change of owner clears consents, on each line of that order, and for good" {
  with_server(() => {
    (ann, bo, wine) = (add_customer("ann"), add_customer("bo"), new_wine())
    _ = (buy(wine, 36), order_a_case_of_each(ann, [wine, wine]))
    paid = pay_order(1)
    _ = paid_line(ann, wine, 12, :cases)
    for line in 1..=3 { _ = (agree_to_loose(ann, line), accept(ann, line, [:half])) }
    (agreed, other) = (ann.get("/orders/1"), ann.get("/orders/2"))

    expect pass_order(1, ann.id).body == agreed.body and ann.get("/orders/1").body == agreed.body
    expect pass_order(1, bo.id).status() == 200 and pass_order(1, ann.id).body == paid.body
    expect ann.get("/orders/2").body == other.body
  })
}

test "the old owner can't see a passed order by retrying a write, and it isn't done again" {
  with_server(() => {
    (ann, bo, wine) = (add_customer("ann"), add_customer("bo"), new_wine())
    _ = buy(wine, 36)
    (placing, agreeing) = (ann.with_idempotency_key("order"), ann.with_idempotency_key("agreement"))
    _ = (order(placing, wine, 12, :cases), pay_order(1))
    agreed = agree_to_loose(agreeing, 1)
    bos = order(bo.with_idempotency_key("order"), wine, 12, :cases)
    expect pass_order(1, ann.id).status() == 200 and agree_to_loose(agreeing, 1).body == agreed.body

    passed = pass_order(1, bo.id)
    expect conflict(order(placing, wine, 12, :cases)) == "already_done"
    expect conflict(agree_to_loose(agreeing, 1)) == "already_done"
    expect bo.get("/orders/1").body == passed.body and ann.list_size("/orders") == 0

    // Her later writes, and everyone else's, still get their first reply.
    later = order(ann.with_idempotency_key("later"), wine, 12, :cases)
    expect later.status() == 201
    expect order(ann.with_idempotency_key("later"), wine, 12, :cases).body == later.body
    expect order(bo.with_idempotency_key("order"), wine, 12, :cases).body == bos.body
  })
}

test "an order that's passed to two customers at once ends up whole with one of them" {
  with_server(() => {
    (ann, wine) = (add_customer("ann"), new_wine())
    heirs = ["bo", "cy"].map(name => add_customer(name))
    _ = (buy(wine, 24), order_a_case_of_each(ann, [wine, wine]))
    _ = pay_order(1)
    owners = simulate(only: [], () => {
      tasks.map_index(2, i => pass_order(1, heirs[i].id).int_at("customer_id"))
    })

    expect owners == heirs.map(heir => heir.id) and ann.list_size("/owed/lines") == 0
    expect heirs.map(heir => heir.list_size("/owed/lines")).sorted() == [0, 2]
  })
}

test "a crash while an order passes leaves it as it was, or wholly passed" {
  with_server(() => {
    (ann, bo, wine) = (add_customer("ann"), add_customer("bo"), new_wine())
    _ = buy(wine, 12)
    line = paid_line(ann, wine, 12, :cases)
    passed = ann.get("/orders/1").body.replace(owner_field(ann), owner_field(bo))
    _ = agree_to_loose(ann, line)
    was = ann.get("/orders/1").body

    reply = simulate(() => pass_order(1, bo.id))
    now = admin().get("/orders/1").body
    expect now == passed or (now == was and reply.end is not :status(200))
    expect pass_order(1, bo.id).body == passed
  })
}

test "the database only lets a paid order pass, whole, to a customer, and without its consents" {
  with_server(() => {
    (ann, bo, wine) = (add_customer("ann"), add_customer("bo"), new_wine())
    lot = buy(wine, 12)
    line = order(ann, wine, 12, :cases).int_at("lines.0.id")
    to_bo: Sql = "update customer_order set customer_id = {bo.id}"
    expect refusal_of(to_bo).contains("order_passes_paid_to_a_customer")

    _ = (pay_order(1), release(lot, 6))
    expect refusal_of("update customer_order set customer_id = {admin().id}")
      .contains("order_passes_paid_to_a_customer")
    expect refusal_of("update line set customer_id = {bo.id}")
      .contains("line_customer_id_order_id_fkey")
    expect refusal_of("update customer_order set customer_id = {bo.id}, paid_at = paid_at + '1 s'")
      .contains("paid_order_is_fixed_2")
    expect refusal_of(
      "update customer_order set customer_id = {bo.id}, placed_at = placed_at - '1 s'::interval"
    ).contains("paid_order_is_fixed_2")

    _ = agree_to_loose(ann, line)
    expect refusal_of(to_bo).contains("consent_is_not_passed_on")
    _ = (agree_to_loose(ann, line, false), accept(ann, line, [:half]))
    expect refusal_of(to_bo).contains("consent_is_not_passed_on")
    _ = accept(ann, line, [])
    expect refusal_of(to_bo) == ""
    expect bo.get("/lines/{line}").int_at("customer_id") == bo.id
  })
}

test "the database doesn't let an order pass once it has an assignment or a refund" {
  arrives = each(true, false)
  with_server(() => {
    (ann, bo, wine) = (add_customer("ann"), add_customer("bo"), new_wine())
    lot = buy(wine, 12)
    line = paid_line(ann, wine, 12, :cases)
    _ = if arrives { deliver(lot, :bottle, sealed_cases: 1) } else { release(lot, 0) }
    _ = settle(wine)
    expect refusal_of("update customer_order set customer_id = {bo.id}")
      .contains(if arrives { "assignment_line_id" } else { "refund_line_id" })
    expect ann.get("/lines/{line}").int_at("customer_id") == ann.id
  })
}
