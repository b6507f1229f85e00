// Requests of different kinds that overlap. Either may win, but the replies and what's saved have
// to be those of one coming wholly before the other.
import tasks
import server/db
import server/scenarios { Reply }
import server/test_db
import ./scenes {
  Person, accept, add_customer, admin, agree_to_loose, assign, buy, conflict, deliver, find_broken,
  new_wine, order, order_a_case_of_each, paid_line, pass_order, pay_order, release, resize, settle,
  with_server,
}

with scenarios

// Runs a race on a new wine for each head start, so that one request lands at each step of the
// other. `race` returns whether its first request won, and each has to win at some point.
fn with_each_lead(race: fn(Person, Int, Duration) -> Bool) {
  with_server(() => {
    ann = add_customer("ann")
    var wins = List<Bool>()
    for step in -40..=40 { wins.push(race(ann, new_wine("Lune {step}"), 3ms * step)) }
    expect wins.has(true) and wins.has(false)
  })
}

// Starts `first` ahead by `lead`, or behind if that's negative.
fn overlap<T>(lead: Duration, first: fn() -> Reply, second: concurrent fn() -> T) -> (Reply, T) {
  tasks.all(() => after(0ms - lead, first), () => after(lead, second))
}

fn after<T>(delay: Duration, request: fn() -> T) -> T {
  if delay > 0ms { scenarios.wait(delay) }
  request()
}

test "an agreement is withdrawn before loose bottles are assigned, or not at all" {
  with_each_lead((ann, wine, lead) => {
    lot = buy(wine, 12)
    line = paid_line(ann, wine, 12, :cases)
    _ = (agree_to_loose(ann, line), deliver(lot, :bottle, broken_cases: 1, broken_bottles: 1))
    (withdrawal, plan) = overlap(lead, () => agree_to_loose(ann, line, false), () => assign(wine))

    (is_withdrawn, shown) = (withdrawal.status() == 200, ann.get("/lines/{line}"))
    expect is_withdrawn or conflict(withdrawal) == "already_assigned"
    expect plan.int_at("assignments.size") == if is_withdrawn { 0 } else { 1 }
    expect shown.int_at("assigned.bottle") == if is_withdrawn { 0 } else { 11 }
    expect (shown.json_at("agreed_to_loose_at") == "null") == is_withdrawn
    is_withdrawn
  })
}

test "accepted sizes change before the wine is settled, or not at all" {
  is_withdrawal = each(true, false)
  with_each_lead((ann, wine, lead) => {
    lot = buy(wine, 12)
    line = paid_line(ann, wine, 12, :cases)
    _ = deliver(lot, :magnum, sealed_cases: 1)
    if is_withdrawal { _ = accept(ann, line, [:magnum]) }
    (change, settled) = overlap(
      lead,
      () => accept(ann, line, if is_withdrawal { [] } else { [:magnum] }),
      () => settle(wine),
    )

    (is_changed, shown) = (change.status() == 200, ann.get("/lines/{line}"))
    accepts = is_changed != is_withdrawal
    expect is_changed or conflict(change) == "settled"
    expect settled.int_at("assignments.size") == if accepts { 1 } else { 0 }
    expect shown.json_at("accepted_sizes") == if accepts { `["magnum"]` } else { "[]" }
    expect shown.int_at("substituted_ml") == if accepts { 9000 } else { 0 }
    expect shown.int_at("refunded_ml") == if accepts { 0 } else { 9000 }
    is_changed
  })
}

test "a payment that staff don't see after a short release is refused" {
  with_each_lead((ann, wine, lead) => {
    lot = buy(wine, 12)
    id = order(ann, wine, 12, :cases).int_at("id")
    path = "/orders/{id}"
    (payment, seen) = overlap(
      lead,
      () => pay_order(id),
      () => {
        expect release(lot, 11).status() == 200
        admin().get(path)
      },
    )

    is_paid = payment.status() == 200
    expect is_paid or conflict(payment) == "not_covered"
    expect (seen.json_at("paid_at") != "null") == is_paid
    expect ann.get(path).body == seen.body
    is_paid
  })
}

test "a line is dropped before its order is paid, or not at all" {
  with_each_lead((ann, wine, lead) => {
    _ = buy(wine, 24)
    placed = order_a_case_of_each(ann, [wine, wine])
    path = "/orders/{placed.int_at("id")}"
    (drop, payment) = overlap(
      lead,
      () => ann.delete("/lines/{placed.int_at("lines.1.id")}"),
      () => pay_order(placed.int_at("id")),
    )

    is_dropped = drop.status() == 204
    expect is_dropped or conflict(drop) == "already_paid"
    expect payment.int_at("total_cents") == if is_dropped { 60_012 } else { 120_024 }
    expect ann.get(path).body == payment.body
    is_dropped
  })
}

test "sizes change before the first delivery is assigned, or not at all" {
  with_each_lead((ann, wine, lead) => {
    lot = buy(wine, 12)
    line = paid_line(ann, wine, 12, :cases)
    (change, plan) = overlap(
      lead,
      () => resize(ann, line, 12, :bottle, :magnum),
      () => {
        expect deliver(lot, :bottle, sealed_cases: 1).status() == 201
        assign(wine)
      },
    )

    (is_changed, shown) = (change.status() == 200, ann.get("/lines/{line}"))
    expect is_changed or conflict(change) == "bottling_closed"
    expect plan.int_at("assignments.size") == if is_changed { 0 } else { 1 }
    expect shown.int_at("assigned.bottle") == if is_changed { 0 } else { 12 }
    expect shown.int_at("owed.magnum") == if is_changed { 6 } else { 0 }
    is_changed
  })
}

test "a case is found broken before it's assigned, or not at all" {
  with_each_lead((ann, wine, lead) => {
    lot = buy(wine, 12)
    _ = (paid_line(ann, wine, 12, :cases), deliver(lot, :bottle, sealed_cases: 1))
    (found, plan) = overlap(lead, () => find_broken(wine, :bottle, 1, 3), () => assign(wine))

    is_broken = found.status() == 201
    expect is_broken or conflict(found) == "not_in_stock"
    expect plan.int_at("assignments.size") == if is_broken { 0 } else { 1 }
    expect admin().get("/wines/{wine}/stock").int_at("bottle.loose")
      == if is_broken { 9 } else { 0 }
    is_broken
  })
}

// Returns the id of a new customer.
fn add_heir() -> Int {
  admin().post("/accounts", `{"name":"heir","role":"customer"}`).int_at("id")
}

test "an order passes before its wine is settled, or not at all" {
  arrives = each(true, false)
  with_each_lead((ann, wine, lead) => {
    (lot, heir) = (buy(wine, 12), add_heir())
    placed = order(ann, wine, 12, :cases)
    id = placed.int_at("id")
    _ = pay_order(id)
    _ = if arrives { deliver(lot, :bottle, sealed_cases: 1) } else { release(lot, 0) }
    (passing, settled) = overlap(lead, () => pass_order(id, heir), () => settle(wine))

    is_passed = passing.status() == 200
    owner = if is_passed { heir } else { placed.int_at("customer_id") }
    expect is_passed or conflict(passing) == "already_assigned"
    expect settled.int_at("{if arrives { "assignments" } else { "refunds" }}.0.customer_id")
      == owner
    expect admin().get("/orders/{id}").int_at("customer_id") == owner
    is_passed
  })
}

test "what its old owner does as an order passes never binds the new one" {
  change = each(0..3)
  with_each_lead((ann, wine, lead) => {
    (_, heir) = (buy(wine, 12), add_heir())
    id = order(ann, wine, 12, :cases).int_at("id")
    line = pay_order(id).int_at("lines.0.id")
    (changed, passed) = overlap(
      lead,
      () => match change {
        0 => agree_to_loose(ann, line)
        1 => accept(ann, line, [:half])
        else => resize(ann, line, 12, :bottle, :magnum)
      },
      () => pass_order(id, heir),
    )

    (is_changed, shown) = (changed.status() == 200, admin().get("/lines/{line}"))
    expect is_changed or changed.status() == 404
    expect shown.body == passed.json_at("lines.0") and shown.int_at("customer_id") == heir
    expect shown.json_at("agreed_to_loose_at") == "null" and shown.json_at("accepted_sizes") == "[]"
    expect shown.int_at("ordered.magnum") == if is_changed and change == 2 { 6 } else { 0 }
    is_changed
  })
}

// Stalls any update of a line for a second, but not the rows that refer to it.
fn lock_lines() {
  with db.Pool = db.new_pool(), db.Db = test_db.of_scene() {
    db.transaction(tx => {
      // A transaction can't sleep, but each statement takes a while on the simulated network.
      until = Clock.now() + 1s
      while Clock.now() < until {
        _ = tx.execute_one<Int>(db.unchecked("select id from line for no key update"))
      }
    })
  }
}

// A head start can't fit a delivery and an assignment between a change's check and its write.
test "a size change that stalls after its check is refused once the wine has been assigned" {
  with_server(() => {
    (ann, wine) = (add_customer("ann"), new_wine())
    lot = buy(wine, 12)
    line = paid_line(ann, wine, 12, :cases)
    (_, change, plan) = tasks.all(
      () => lock_lines(),
      () => after(200ms, () => resize(ann, line, 12, :bottle, :magnum)),
      () => after(400ms, () => {
        _ = deliver(lot, :bottle, sealed_cases: 1)
        assign(wine)
      }),
    )

    expect conflict(change) == "bottling_closed" and plan.int_at("assignments.0.cases") == 1
    expect ann.get("/lines/{line}").json_at("ordered") == `{"half":0,"bottle":12,"magnum":0}`
  })
}
