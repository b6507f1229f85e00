import json
import server/scenarios { Reply }
import ./scenes {
  Person, accept, add_customer, admin, agree_to_loose, assign, assignment_plan, buy, conflict,
  cover_of, deliver, new_wine, order, paid_line, pay_order, release, release_ml, resize, settle,
  settlement_plan, stock_of, with_server,
}

with scenarios

// Settles the wine, and expects that to do just what its plan showed.
fn settle_as_planned(wine: Int) -> Reply {
  plan = settlement_plan(wine)
  settled = settle(wine)
  for part in ["assignments", "refunds"] { expect settled.json_at(part) == plan.json_at(part) }
  expect admin().get("/wines/{wine}/stock").body == plan.json_at("stock_left")
  settled
}

// Returns each assignment's line, size, cases, loose bottles, and whether it's a substitute.
fn given(reply: Reply) -> List<(Int, BottleSize, Int, Int, Bool)> {
  json.parse(reply.body)
    .at("assignments")
    .items()
    .map(
      each => (
        each.at("line_id").int(),
        each.at("size").decode<BottleSize>(),
        each.at("cases").int(),
        each.at("loose").int(),
        each.at("substitute").bool(),
      )
    )
}

// Returns each refund's line and cents.
fn refunded(reply: Reply) -> List<(Int, Int)> {
  json.parse(reply.body)
    .at("refunds")
    .items()
    .map(each => (each.at("line_id").int(), each.at("cents").int()))
}

fn case_of_magnums(customer: Person, wine: Int) -> Int {
  line = paid_line(customer, wine, 12, :cases)
  expect resize(customer, line, 12, :bottle, :magnum).status() == 200
  line
}

test "staff can see what settling would do, and the stock that it would leave" {
  with_server(() => {
    (ann, wine) = (add_customer("ann"), new_wine())
    lot = buy(wine, 36)
    _ = resize(ann, paid_line(ann, wine, 12, :cases), 12, :bottle, :magnum)
    _ = paid_line(ann, wine, 5, :loose)
    expect conflict(settlement_plan(wine)) == "awaiting_delivery"
    expect ann.get("/wines/{wine}/settlement-plan").status() == 403
    expect settlement_plan(9).status() == 404

    _ = deliver(lot, :bottle, sealed_cases: 3)
    plan = settlement_plan(wine)
    expect plan.int_at("assignments.0.loose") == 5 and plan.int_at("refunds.0.cents") == 12 * 5001
    expect plan.json_at("stock_left.bottle") == `{"cases":2,"loose":7}`
    for list in ["/assignments", "/refunds"] { expect ann.list_size(list) == 0 }

    settled = settle(wine)
    for part in ["assignments", "refunds"] { expect settled.json_at(part) == plan.json_at(part) }
    expect admin().get("/wines/{wine}/stock").body == plan.json_at("stock_left")
  })
}

test "a case of bottles stands in for magnums once it's accepted, and only at settlement" {
  with_server(() => {
    (ann, wine) = (add_customer("ann"), new_wine(price: 5000))
    lot = buy(wine, 12)
    line = case_of_magnums(ann, wine)
    arrived = deliver(lot, :bottle, sealed_cases: 1)
    before = settlement_plan(wine)
    expect given(before).is_empty() and refunded(before) == [(line, 60_000)]
    expect before.json_at("stock_left.bottle") == `{"cases":1,"loose":0}`

    _ = accept(ann, line, [:bottle])
    expect given(assignment_plan(wine)).is_empty()
    expect given(assign(wine)).is_empty()
    expect ann.get("/lines/{line}").int_at("substituted_ml") == 0

    settled = settle_as_planned(wine)
    expect given(settled) == [(line, :bottle, 1, 0, true)] and refunded(settled).is_empty()
    for size in BottleSize.all { expect stock_of(wine, size) == `{"cases":0,"loose":0}` }

    shown = ann.get("/lines/{line}")
    expect shown.json_at("ordered") == `{"half":0,"bottle":0,"magnum":6}`
    expect shown.json_at("assigned") == `{"half":0,"bottle":12,"magnum":0}`
    expect shown.json_at("owed") == `{"half":0,"bottle":0,"magnum":0}`
    expect shown.int_at("owed_ml") == 0 and shown.int_at("substituted_ml") == 9000
    expect shown.int_at("total_cents") == 60_000
    expect conflict(accept(ann, line, [])) == "settled"
    expect conflict(admin().delete("/deliveries/{arrived.int_at("id")}")) == "already_assigned"
    expect conflict(resize(ann, line, 6, :magnum, :bottle)) == "bottling_closed"
  })
}

test "whoever ordered a size comes before someone ahead who only accepts it" {
  with_server(() => {
    (ann, bo, wine) = (add_customer("ann"), add_customer("bo"), new_wine(price: 5000))
    lot = buy(wine, 24)
    (anns, bos) = (paid_line(ann, wine, 12, :cases), case_of_magnums(bo, wine))
    _ = (accept(ann, anns, [:magnum]), release(lot, 12), deliver(lot, :magnum, sealed_cases: 1))

    settled = settle_as_planned(wine)
    expect given(settled) == [(bos, :magnum, 1, 0, false)]
    expect refunded(settled) == [(anns, 60_000)]
  })
}

test "a broken case is replaced by a sealed one, or topped up if loose bottles were agreed to" {
  agrees = each(false, true)
  with_server(() => {
    (ann, wine) = (add_customer("ann"), new_wine(price: 5000))
    lot = buy(wine, 24)
    line = case_of_magnums(ann, wine)
    _ = (accept(ann, line, [:bottle]), agree_to_loose(ann, line, agrees))
    _ = deliver(lot, :bottle, sealed_cases: 1)
    _ = deliver(lot, :magnum, broken_cases: 1, broken_bottles: 1)

    settled = settle_as_planned(wine)
    expect refunded(settled).is_empty()
    if agrees {
      expect given(settled) == [(line, :magnum, 0, 5, false), (line, :bottle, 0, 2, true)]
      expect stock_of(wine, :bottle) == `{"cases":0,"loose":10}`
    } else {
      expect given(settled) == [(line, :bottle, 1, 0, true)]
      expect stock_of(wine, :magnum) == `{"cases":0,"loose":5}`
    }
  })
}

test "substitutes go in rank order, to those who accept them and can use them" {
  with_server(() => {
    (customers, wine) =
      (["ann", "bo", "cy", "di"].map(name => add_customer(name)), new_wine(price: 5000))
    lot = buy(wine, 48)
    lines = customers[..3].map(customer => case_of_magnums(customer, wine))
      + [paid_line(customers[3], wine, 2, :loose)]
    _ = resize(customers[3], lines[3], 2, :bottle, :magnum)
    for at in 1..4 { _ = accept(customers[at], lines[at], [:bottle]) }
    _ = (release(lot, 17), deliver(lot, :bottle, sealed_cases: 1, loose_bottles: 5))

    settled = settle_as_planned(wine)
    expect given(settled) == [(lines[1], :bottle, 1, 0, true), (lines[3], :bottle, 0, 2, true)]
    expect refunded(settled) == [(lines[0], 60_000), (lines[2], 60_000)]
    expect stock_of(wine, :bottle) == `{"cases":0,"loose":3}`
  })
}

test "sizes are taken in the order listed, even if another order would fill more" {
  halves_first = each(true, false)
  with_server(() => {
    (ann, wine) = (add_customer("ann"), new_wine(price: 4999))
    lot = buy(wine, 12)
    line = paid_line(ann, wine, 6, :loose)
    _ = accept(ann, line, if halves_first { [:half, :magnum] } else { [:magnum, :half] })
    _ = release_ml(lot, 5625)
    _ = (deliver(lot, :half, loose_bottles: 3), deliver(lot, :magnum, loose_bottles: 3))

    settled = settle_as_planned(wine)
    shown = ann.get("/lines/{line}")
    if halves_first {
      expect given(settled) == [(line, :half, 0, 3, true), (line, :magnum, 0, 2, true)]
      expect refunded(settled) == [(line, 2500)]
      expect shown.int_at("substituted_ml") == 4125 and shown.int_at("refunded_ml") == 375
    } else {
      expect given(settled) == [(line, :magnum, 0, 3, true)] and refunded(settled).is_empty()
      expect shown.int_at("substituted_ml") == 4500 and shown.int_at("refunded_ml") == 0
    }
  })
}

test "a line may get more of a size that it has, and nothing is then bottled or kept for it" {
  with_server(() => {
    (ann, wine) = (add_customer("ann"), new_wine(price: 5000))
    lot = buy(wine, 24)
    line = paid_line(ann, wine, 24, :cases)
    _ = (resize(ann, line, 12, :bottle, :magnum), accept(ann, line, [:bottle]))
    _ = deliver(lot, :bottle, sealed_cases: 2)
    expect given(settle_as_planned(wine))
      == [(line, :bottle, 1, 0, false), (line, :bottle, 1, 0, true)]
    expect ann.get("/lines/{line}").int_at("assigned.bottle") == 24
    listed = ann.get("/assignments")
    expect [0, 1].map(at => listed.json_at("items.{at}.substitute")) == ["false", "true"]

    later = buy(wine, 12)
    for list in ["/instructions/unconfirmed", "/owed/lines", "/owed/wines"] {
      expect admin().list_size(list) == 0
    }

    _ = deliver(later, :magnum, sealed_cases: 1)
    expect settle_as_planned(wine).body == `{"assignments":[],"refunds":[]}`
  })
}

test "an unpaid order keeps nothing back from a substitute, whose wine stays sold" {
  with_server(() => {
    (ann, bo, wine) = (add_customer("ann"), add_customer("bo"), new_wine(price: 5000))
    lot = buy(wine, 24)
    line = case_of_magnums(ann, wine)
    unpaid = order(bo, wine, 12, :cases).int_at("id")
    _ = (accept(ann, line, [:bottle]), release(lot, 12), deliver(lot, :bottle, sealed_cases: 1))

    expect given(settle_as_planned(wine)) == [(line, :bottle, 1, 0, true)]
    expect cover_of(wine).int_at("sold_ml") == 18_000
    expect conflict(pay_order(unpaid)) == "not_covered"
  })
}

test "shortages in two sizes add up to a bottle that neither would hold" {
  with_server(() => {
    (ann, wine) = (add_customer("ann"), new_wine())
    lot = buy(wine, 2)
    line = paid_line(ann, wine, 2, :loose)
    _ = (resize(ann, line, 1, :bottle, :half), accept(ann, line, [:magnum]))
    _ = deliver(lot, :magnum, loose_bottles: 1)

    settled = settle_as_planned(wine)
    expect given(settled) == [(line, :magnum, 0, 1, true)] and refunded(settled).is_empty()
  })
}

test "a crash while settling neither loses a refund or a substitute, nor makes a second" {
  with_server(() => {
    (ann, wine) = (add_customer("ann"), new_wine())
    lot = buy(wine, 36)
    _ = accept(ann, paid_line(ann, wine, 36, :cases), [:magnum])
    _ = deliver(lot, :bottle, sealed_cases: 1, broken_cases: 1, broken_bottles: 3)
    _ = deliver(lot, :magnum, sealed_cases: 1)
    _ = simulate(() => settle(wine))
    expect settle(wine).status() == 200
    given = ann.get("/assignments")
    expect given.int_at("items.size") == 2 and given.json_at("items.1.substitute") == "true"
    refunds = ann.get("/refunds")
    expect refunds.int_at("items.size") == 1 and refunds.int_at("items.0.cents") == 12 * 5001
  })
}
