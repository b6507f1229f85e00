import tasks
import server/scenarios { move_clock }
import ./scenes {
  add_customer, add_unconfirmed_lot, admin, buy, change_price, conflict, cover_of, new_wine, order,
  order_a_case_of_each, order_lines, pay_order, refusal_of, release, set_deadline, with_server,
}

with scenarios

test "only confirmed lots of the same wine cover a sale" {
  with_server(() => {
    (ann, wine, other) = (add_customer("ann"), new_wine(), new_wine("Soleil"))
    _ = buy(other, 100)
    _ = add_unconfirmed_lot(wine, 100)
    expect conflict(order(ann, wine, 1, :loose)) == "not_covered"

    _ = (buy(wine, 6), buy(wine, 7))
    expect order(ann, wine, 12, :cases).int_at("total_cents") == 60_012
    expect conflict(order(ann, wine, 2, :loose)) == "not_covered"
    expect cover_of(wine).int_at("unsold_ml") == 750
    expect order(ann, wine, 1, :loose).status() == 201
  })
}

test "an order is taken whole or not at all" {
  with_server(() => {
    ann = add_customer("ann")
    _ = buy(new_wine(), 12)
    line = `{"wine_id":1,"bottles":6,"packing":"loose"}`
    expect conflict(ann.post("/orders", "\{\"lines\":[{line},{line},{line}]}")) == "not_covered"
    expect ann.list_size("/orders") == 0
    expect ann.post("/orders", `{"lines":[]}`).status() == 400
    expect ann.post("/orders", "\{\"lines\":[{line},{line}]}").int_at("lines.size") == 2
    expect ann.get("/orders").int_at("items.0.total_cents") == 60_012
  })
}

test "an order has up to 100 lines, and a line or a lot up to a million bottles" {
  with_server(() => {
    (ann, wine) = (add_customer("ann"), new_wine(price: 5000))
    _ = buy(wine, 200)
    expect order_lines(ann, List.filled(100, (wine, 1)), :loose).status() == 201
    expect order_lines(ann, List.filled(101, (wine, 1)), :loose).status() == 400
    expect order(ann, wine, 1_000_001, :loose).status() == 400
    expect add_unconfirmed_lot(wine, 1_000_001).status() == 400
  })
}

test "a customer orders whole cases, until the deadline, and nobody else sees it" {
  with_server(() => {
    (ann, bo, wine) = (add_customer("ann"), add_customer("bo"), new_wine())
    _ = buy(wine, 48)
    expect conflict(order(ann, wine, 18, :cases)) == "not_whole_cases"
    expect order(admin(), wine, 12, :cases).status() == 403

    path = "/orders/{order(ann, wine, 12, :cases).int_at("id")}"
    expect bo.get(path).status() == 404 and bo.list_size("/orders") == 0
    expect admin().get(path).body == ann.get(path).body

    _ = set_deadline(wine, "2027-03-01")
    move_clock(24h)
    expect conflict(order(ann, wine, 12, :cases)) == "bottling_closed"
  })
}

test "canceling frees an order's wine, until staff have recorded its payment" {
  with_server(() => {
    (ann, bo, wine) = (add_customer("ann"), add_customer("bo"), new_wine())
    _ = buy(wine, 12)
    anns = order(ann, wine, 12, :cases).int_at("id")
    expect bo.delete("/orders/{anns}").status() == 404
    expect ann.delete("/orders/{anns}").status() == 204
    expect pay_order(anns).status() == 404

    bos = order(bo, wine, 12, :cases).int_at("id")
    expect bo.post("/orders/{bos}/payment", "").status() == 403
    paid_at = pay_order(bos).text_at("paid_at")
    move_clock(1h)
    expect pay_order(bos).text_at("paid_at") == paid_at
    expect conflict(bo.delete("/orders/{bos}")) == "already_paid"
    expect refusal_of("delete from customer_order").contains("paid_order_is_kept")
    expect refusal_of("update customer_order set paid_at = null").contains("paid_order_is_fixed_2")
  })
}

test "an unpaid order doesn't expire, but staff may cancel it" {
  with_server(() => {
    (ann, bo, wine) = (add_customer("ann"), add_customer("bo"), new_wine())
    _ = buy(wine, 12)
    anns = "/orders/{order(ann, wine, 12, :cases).int_at("id")}"
    move_clock(24h * 1000)
    expect conflict(order(bo, wine, 12, :cases)) == "not_covered"
    expect admin().delete(anns).status() == 204
    expect order(bo, wine, 12, :cases).status() == 201
  })
}

test "when three customers want the last two cases at once, two get one" {
  with_server(() => {
    (customers, wine) = (["ann", "bo", "cy"].map(name => add_customer(name)), new_wine())
    _ = buy(wine, 24)
    statuses = simulate(only: [], () => {
      tasks.map_index(3, i => order(customers[i], wine, 12, :cases).status())
    })

    expect statuses.sorted() == [201, 201, 409]
  })
}

test "a retry doesn't order twice, even if a reply is lost" {
  with_server(() => {
    (ann, wine) = (add_customer("ann").with_idempotency_key("k"), new_wine())
    _ = buy(wine, 24)
    _ = simulate(only: [:lost_reply], () => order(ann, wine, 12, :cases))
    expect order(ann, wine, 12, :cases).status() == 201
    expect ann.list_size("/orders") == 1
  })
}

test "the database refuses an uncovered sale, and a change to what was sold" {
  with_server(() => {
    wine = new_wine()
    _ = buy(wine, 2)
    _ = order(add_customer("ann"), wine, 1, :loose)
    repeat_line: Sql = """
      insert into line (
        order_id, customer_id, wine_id, packing, volume_ml, bottles, bottle_price_cents)
      select order_id, customer_id, wine_id, packing, volume_ml, bottles, bottle_price_cents
      from line where id = 1
      """
    expect refusal_of(repeat_line) == ""
    expect refusal_of(repeat_line).contains("sale_is_covered_2")
    expect refusal_of("update line set volume_ml = 1500, bottles = 2").contains("sale_is_fixed")
    expect refusal_of("update line set bottle_price_cents = 1").contains("sale_is_fixed")
    expect refusal_of("update line set packing = 'cases'").contains("sale_is_fixed")

    // A paid order has just the lines that were paid for.
    _ = (buy(wine, 1), pay_order(1))
    expect refusal_of(repeat_line).contains("paid_order_gains_no_line")
    expect refusal_of("delete from line").contains("paid_line_is_kept")
  })
}

test "dropping a short line lets the rest be paid for, even past its deadline" {
  with_server(() => {
    (ann, bo) = (add_customer("ann"), add_customer("bo"))
    wines = ["Lune", "Soleil"].map(name => new_wine(name, price: 5000))
    lots = wines.map(wine => buy(wine, 12))
    placed = order_a_case_of_each(bo, wines)
    path = "/orders/{placed.int_at("id")}"
    (first, second) = (placed.int_at("lines.0.id"), placed.int_at("lines.1.id"))
    expect release(lots[1], 6).int_at("released_ml") == 4500
    _ = set_deadline(wines[0], "2027-03-01")
    move_clock(24h)
    expect conflict(pay_order(placed.int_at("id"))) == "not_covered"

    expect ann.delete("/lines/{second}").status() == 404
    expect bo.delete("/lines/{second}").status() == 204
    expect bo.get(path).int_at("total_cents") == 60_000
    expect pay_order(placed.int_at("id")).status() == 200
    expect conflict(bo.delete("/lines/{first}")) == "already_paid"
    expect ann.delete("/lines/{first}").status() == 404
  })
}

test "dropping an order's last line cancels it" {
  with_server(() => {
    (ann, bo, wine) = (add_customer("ann"), add_customer("bo"), new_wine(price: 5000))
    _ = buy(wine, 12)
    placed = order(ann, wine, 12, :cases)
    expect refusal_of("delete from line").contains("order_has_a_line")

    line = "/lines/{placed.int_at("lines.0.id")}"
    expect admin().delete(line).status() == 204 and admin().delete(line).status() == 404
    expect ann.get("/orders/{placed.int_at("id")}").status() == 404
    expect order(bo, wine, 12, :cases).status() == 201
  })
}

test "dropping both of an order's lines at once cancels it" {
  with_server(() => {
    (ann, wine) = (add_customer("ann"), new_wine())
    _ = buy(wine, 24)
    _ = order_a_case_of_each(ann, [wine, wine])
    statuses = simulate(only: [], () => {
      tasks.map_index(2, i => ann.delete("/lines/{i + 1}").status())
    })

    expect statuses == [204, 204] and ann.list_size("/orders") == 0
  })
}

type Few = Int where 0 <= it <= 2
data Wanted { wine: Few, extra_bottles: Few, staff_drop_it: Bool }
type Basket = List<Wanted> where 1 <= it.size <= 5

test "whatever is still covered of an order can be paid for, at the prices it was ordered at" (
  basket: Basket,
  released: [Few; 3],
) {
  with_server(() => {
    (ann, prices) = (add_customer("ann"), [5001, 1, 19_999])
    wines = prices.map(price => new_wine("Lune {price}", price: price))
    lots = wines.map(wine => buy(wine, 15))
    body = basket.map(wanted => {
      line = json.object().put("wine_id", wines[wanted.wine]).put("packing", "loose")
      line.put("bottles", wanted.extra_bottles + 1).finish()
    })

    placed = ann.post("/orders", "\{\"lines\":[{body.join(",")}]}")
    path = "/orders/{placed.int_at("id")}"

    // Every wine is cut short, changes its price and closes.
    for at, wine in wines {
      _ = release(lots[at], 2 * released[at])
      _ = change_price(wine, 7)
      _ = set_deadline(wine, "2027-02-01")
    }

    var kept = List<Text>(), bottles_kept = [0, 0, 0], total_cents = 0
    for at, wanted in basket {
      bottles = wanted.extra_bottles + 1
      if bottles_kept[wanted.wine] + bottles <= 2 * released[wanted.wine] {
        kept.push(placed.json_at("lines.{at}"))
        bottles_kept[wanted.wine] += bottles
        total_cents += bottles * prices[wanted.wine]
      } else {
        caller = if wanted.staff_drop_it { admin() } else { ann }
        expect caller.delete("/lines/{placed.int_at("lines.{at}.id")}").status() == 204
      }
    }

    for at, wine in wines {
      expect cover_of(wine).int_at("sold_ml") == bottles_kept[at] * 750
    }

    if kept.is_empty() {
      expect ann.get(path).status() == 404
      return
    }

    expect ann.get(path).json_at("lines") == "[{kept.join(",")}]"
    paid = pay_order(placed.int_at("id"))
    expect paid.int_at("total_cents") == total_cents
    for at in 0..kept.size {
      expect conflict(admin().delete("/lines/{paid.int_at("lines.{at}.id")}")) == "already_paid"
    }

    expect ann.get(path).body == paid.body
  })
}
