// These tests find each route by themselves, including any that's added later.
import server/access_test
import server/request_search
import server/scenarios
import server/test_db
import ./scenes {
  accept, add_customer, add_unconfirmed_lot, admin, agree_to_loose, buy, deliver, find_broken,
  instruct, new_wine, order, paid_line, resize, settle, with_server,
}

with scenarios

// Leaves a customer with an unpaid order, a line that can still change, an assignment and a refund.
// It also leaves a lot and a delivery that can be deleted, or the search runs twice as long.
fn set_up(name: Str) -> access_test.Customer {
  (customer, in_barrel, bottled) = (add_customer(name), new_wine(name), new_wine("Petit {name}"))
  _ = buy(in_barrel, 120)
  _ = add_unconfirmed_lot(in_barrel, 12)
  open_line = paid_line(customer, in_barrel, 48, :cases)
  _ = resize(customer, open_line, 24, :bottle, :magnum)
  _ = (agree_to_loose(customer, open_line), accept(customer, open_line, [:half, :bottle]))
  _ = instruct(in_barrel)
  _ = resize(customer, open_line, 6, :magnum, :bottle)
  _ = order(customer, in_barrel, 2, :loose)

  lot = buy(bottled, 17)
  _ = paid_line(customer, bottled, 12, :loose)
  _ = deliver(lot, :bottle, broken_cases: 1, broken_bottles: 2)
  _ = (deliver(lot, :magnum, loose_bottles: 2), deliver(lot, :half, loose_bottles: 2))
  _ = (find_broken(bottled, :bottle, bottles: 1), find_broken(bottled, :magnum, bottles: 1))
  _ = settle(bottled)

  access_test.Customer {
    people: [customer.client],
    staff: [admin().client],

    // Only a line's own customer chooses its sizes.
    never_changes: [
      ([admin().client], "select id, halves, bottles, magnums from line where id = {open_line}"),
    ],
    staff_only: [
      "/accounts/*",
      "POST /estates",
      "/estates/:id/*",
      "POST /wines",
      "/wines/:id/price",
      "/wines/:id/cover",
      "/wines/:id/purchases",
      "/wines/:id/instructions",
      "/wines/:id/deliveries",
      "/wines/:id/breakages",
      "/wines/:id/stock",
      "/wines/:id/assignment-plan",
      "/wines/:id/assignments",
      "/wines/:id/settlement-plan",
      "/wines/:id/settlement",
      "/purchases/*",
      "/deliveries/*",
      "/breakages/*",
      "/instructions/*",
      "/orders/:id/payment",
      "/orders/:id/customer",
      "/refunds/:id/payment",
    ],
  }
}

test "each route keeps customers apart, and away from what's for staff" {
  set_time_limit(10m)
  access_test.run(
    with_server,
    set_up,
    [
      :shared("GET /estates"),
      :shared("GET /wines"),
      :shared("GET /wines/:id"),
      :shared_input("POST /orders", "wine_id"),
    ],
    read_rows: test_db.rows,
  )
}

test "no request breaks a rule of the database's, or gets a 500" (seed: request_search.Seed) {
  set_time_limit(10m)
  request_search.run(with_server, seed, set_up)
}
