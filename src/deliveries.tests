import tasks
import server/scenarios
import ./scenes {
  add_customer, add_unconfirmed_lot, admin, buy, conflict, cover_of, deliver, instruct, new_wine,
  order, paid_line, refusal_of, release, resize, set_deadline, settle, stock_of, with_old_database,
  with_server,
}
import ./sizes { CaseSizes }

with scenarios

test "a broken case becomes loose bottles, and what broke is no longer covered" {
  with_server(() => {
    wine = new_wine()
    lot = buy(wine, 36)
    arrived = deliver(lot, :magnum, sealed_cases: 1, broken_cases: 1, broken_bottles: 2)
    expect arrived.int_at("sound_loose_bottles") == 4 and arrived.int_at("shipped_ml") == 18_000
    expect cover_of(wine).int_at("covered_ml") == 27_000 - 3000
    expect admin().get("/wines/{wine}/deliveries").json_at("items.0") == arrived.body

    expect admin().delete("/deliveries/{arrived.int_at("id")}").status() == 204
    expect cover_of(wine).int_at("covered_ml") == 27_000
  })
}

test "deliveries have to fit a confirmed lot" {
  with_server(() => {
    wine = new_wine()
    lot = buy(wine, 24)
    hoped_for = add_unconfirmed_lot(wine, 12)
    expect conflict(deliver(hoped_for.int_at("id"), :bottle, sealed_cases: 1)) == "unconfirmed"
    expect deliver(lot, :bottle).status() == 400
    expect deliver(lot, :bottle, sealed_cases: 1, broken_bottles: 1).status() == 400

    note = `{"reference":"note 7","size":"half","sealed_cases":1}`
    expect admin().post("/purchases/{lot}/deliveries", note).status() == 201
    expect conflict(admin().post("/purchases/{lot}/deliveries", note)) == "reference_taken"
    expect conflict(deliver(lot, :bottle, loose_bottles: 13)) == "more_than_released"
    expect conflict(release(lot, 11)) == "less_than_delivered"
    expect refusal_of("update purchase set released_ml = 0").contains("lot_holds_draws")
    expect release(lot, 12).int_at("delivered_ml") == 9000
  })
}

test "the database works out a delivery's bottles and volumes for itself" {
  size = each(BottleSize.all)
  with_server(() => {
    per_case = CaseSizes { half: 10, bottle: 4, magnum: 3 }
    lot = buy(new_wine("Lune", per_case), 100)
    arrived =
      deliver(lot, size, sealed_cases: 1, broken_cases: 2, loose_bottles: 1, broken_bottles: 2)
    expect arrived.int_at("sound_loose_bottles") == 2 * per_case.at(size) - 1

    wrong: [Sql; 5] = [
      "update delivery set sound_loose_bottles = sound_loose_bottles + 2",
      "update delivery set loose_bottles = 0",
      "update delivery set sealed_cases = 2",
      "update delivery set shipped_ml = shipped_ml - 375",
      "update delivery set broken_ml = 0",
    ]
    for statement in wrong { expect refusal_of(statement).contains("delivery_adds_up") }
  })
}

test "the first delivery ends sales and size changes, and the last ends instructions" {
  with_server(() => {
    (ann, wine) = (add_customer("ann"), new_wine())
    lot = buy(wine, 24)
    line = paid_line(ann, wine, 12, :cases)
    _ = resize(ann, line, 12, :bottle, :magnum)

    _ = deliver(lot, :bottle, sealed_cases: 1)
    expect conflict(order(ann, wine, 12, :cases)) == "bottling_closed"
    expect conflict(resize(ann, line, 6, :magnum, :bottle)) == "bottling_closed"
    expect admin().list_size("/instructions/unconfirmed") == 1

    _ = deliver(lot, :magnum, sealed_cases: 1)
    expect admin().list_size("/instructions/unconfirmed") == 0
    expect conflict(instruct(wine)) == "nothing_to_send"
  })
}

test "deleting a wine's only delivery reopens it, unless its deadline has passed" {
  is_past_deadline = each(false, true)
  with_server(() => {
    (ann, wine) = (add_customer("ann"), new_wine(price: 5000))
    lot = buy(wine, 24)
    if is_past_deadline { _ = set_deadline(wine, "2020-01-01") }

    arrived = deliver(lot, :bottle, sealed_cases: 1).int_at("id")
    expect conflict(order(ann, wine, 12, :cases)) == "bottling_closed"

    expect admin().delete("/deliveries/{arrived}").status() == 204
    again = order(ann, wine, 12, :cases)
    expect if is_past_deadline {
      conflict(again) == "bottling_closed"
    } else {
      again.status() == 201
    }
  })
}

test "a case that holds the wine of two lots is received unopened" {
  with_server(() => {
    (ann, wine) = (add_customer("ann"), new_wine("Lune", CaseSizes { bottle: 6, magnum: 6 }))
    (first, second) = (buy(wine, 6), buy(wine, 6))
    line = paid_line(ann, wine, 12, :cases)
    _ = resize(ann, line, 12, :bottle, :magnum)
    expect instruct(wine).int_at("bottling.magnums") == 6

    for lot in [first, second] {
      expect conflict(deliver(lot, :magnum, sealed_cases: 1)) == "more_than_released"
    }

    expect deliver(first, :magnum, sealed_cases: 1, rest_from: [second]).status() == 201
    expect settle(wine).int_at("refunds.size") == 0
    expect ann.get("/assignments").int_at("items.0.cases") == 1
  })
}

test "a delivery uses up confirmed lots of its wine in the order given, until it's deleted" {
  with_server(() => {
    (wine, other) = (new_wine(), buy(new_wine("Soleil"), 12))
    (a, b, c) = (buy(wine, 6), buy(wine, 6), buy(wine, 4))
    hoped_for = add_unconfirmed_lot(wine, 12).int_at("id")
    expect conflict(deliver(a, :bottle, 1, rest_from: [other])) == "different_wines"
    expect conflict(deliver(a, :bottle, 1, rest_from: [hoped_for])) == "unconfirmed"
    expect conflict(deliver(a, :bottle, 1, rest_from: [a, c, c])) == "more_than_released"
    expect deliver(a, :bottle, 1, rest_from: [99]).status() == 404

    arrived = deliver(a, :bottle, 1, rest_from: [c, b]).int_at("id")
    expect delivered_ml(wine) == [4500, 1500, 3000, 0]
    expect conflict(release(b, 1)) == "less_than_delivered"
    expect refusal_of("delete from draw").contains("delivery_is_drawn")
    onto_unconfirmed: Sql = "update draw set purchase_id = 5 where purchase_id = 2"
    expect hoped_for == 5 and refusal_of(onto_unconfirmed).contains("lot_holds_draws")

    expect admin().delete("/deliveries/{arrived}").status() == 204
    expect delivered_ml(wine) == [0, 0, 0, 0]
  })
}

fn delivered_ml(wine: Int) -> List<Int> {
  lots = json.parse(admin().get("/wines/{wine}/purchases").body)
  lots.at("items").items().map(lot => lot.at("delivered_ml").int())
}

test "a note isn't counted again on a lot that it took wine from" {
  with_server(() => {
    wine = new_wine()
    (first, second) = (buy(wine, 12), buy(wine, 72))
    entry = deliver(first, :bottle, 2, rest_from: [second], reference: "BL 1").int_at("id")
    expect conflict(deliver(second, :bottle, 2, reference: "BL 1")) == "reference_taken"
    expect conflict(deliver(second, :bottle, 6, reference: "BL 1")) == "more_than_released"
    expect admin().get("/wines/{wine}/stock").int_at("bottle.cases") == 2
    expect deliver(second, :magnum, 1, reference: "BL 1").status() == 201

    expect admin().delete("/deliveries/{entry}").status() == 204
    expect deliver(second, :bottle, 2, reference: "BL 1").status() == 201
    expect conflict(deliver(first, :bottle, 2, rest_from: [second], reference: "BL 1"))
      == "reference_taken"
  })
}

test "references that differ only in their capitals are two notes" {
  with_server(() => {
    wine = new_wine(price: 5000)
    lot = buy(wine, 36)
    for reference in ["BL 1", "bl 1"] {
      expect deliver(lot, :bottle, 1, reference: reference).status() == 201
    }

    expect conflict(deliver(lot, :bottle, 1, reference: "BL 1")) == "reference_taken"
    expect stock_of(wine, :bottle) == `{"cases":2,"loose":0}`
  })
}

test "a note may have an entry on a lot that it named, but took no wine from" {
  with_server(() => {
    wine = new_wine()
    (first, second) = (buy(wine, 12), buy(wine, 36))
    expect deliver(first, :bottle, 1, rest_from: [second], reference: "BL 1").status() == 201
    expect deliver(second, :bottle, 1, reference: "BL 1").status() == 201
    expect admin().get("/wines/{wine}/stock").int_at("bottle.cases") == 2
  })
}

test "a note stays on the lot that it was entered on, even if that had no wine left for it" {
  with_server(() => {
    wine = new_wine()
    (empty, second, third) = (buy(wine, 12), buy(wine, 12), buy(wine, 12))
    _ = release(empty, 0)
    expect deliver(empty, :bottle, 1, rest_from: [second], reference: "BL 1").status() == 201
    expect conflict(deliver(empty, :bottle, 1, rest_from: [third], reference: "BL 1"))
      == "reference_taken"

    _ = (release(empty, 12), release(third, 0))
    expect conflict(deliver(third, :bottle, 1, rest_from: [empty], reference: "BL 1"))
      == "reference_taken"
    repeat: Sql = """
      with entry as (
        insert into delivery values (9, 3, 1, 'BL 1', 'bottle', 1, 0, 0, 0, 0, 9000, 0))
      insert into draw values (9, 1, 1, 9000)
      """
    expect refusal_of(repeat).contains("note_counts_once")
  })
}

test "a note that's entered twice at once counts once" {
  is_on_one_lot = each(true, false)
  with_server(() => {
    wine = new_wine()
    lots = [buy(wine, 12), buy(wine, 72)]
    statuses = simulate(only: [], () => {
      tasks.map_index(2, i => {
        lot = if is_on_one_lot { lots[1] } else { lots[i] }
        deliver(lot, :bottle, 2, rest_from: [lots[1]], reference: "BL 1").status()
      })
    })

    expect statuses.sorted() == [201, 409] and delivered_ml(wine).sum() == 18_000
  })
}

test "a note that an older build counted twice keeps both entries" {
  old_rows: Sql = """
    insert into estate (name) values ('Lune');
    insert into wine values (1, 1, 'Lune', 2026, 5001, 24, 12, 6);
    insert into purchase values (1, 1, 'a', 9000, 9000, now()), (2, 1, 'b', 36000, 36000, now());
    with entries as (
      insert into delivery values
        (8, 1, 1, 'BL 1', 'bottle', 2, 0, 0, 0, 0, 18000, 0),
        (9, 2, 1, 'BL 1', 'bottle', 2, 0, 0, 0, 0, 18000, 0))
    insert into draw values (8, 1, 1, 9000), (8, 2, 1, 9000), (9, 2, 1, 18000)
    """
  with_old_database(:before_note_counts_once, old_rows, () => {
    expect admin().get("/wines/1/stock").int_at("bottle.cases") == 4
    expect deliver(2, :bottle, 1, reference: "BL 2").status() == 201
    expect admin().delete("/deliveries/9").status() == 204
    expect conflict(deliver(2, :bottle, 2, reference: "BL 1")) == "reference_taken"
  })
}

test "two deliveries at once can't both use the rest of a lot" {
  with_server(() => {
    wine = new_wine()
    (lots, shared) = ([buy(wine, 6), buy(wine, 6)], buy(wine, 6))
    statuses = simulate(only: [], () => {
      tasks.map_index(2, i => deliver(lots[i], :bottle, 1, rest_from: [shared]).status())
    })

    expect statuses.sorted() == [201, 409] and delivered_ml(wine).sum() == 9000
  })
}

test "a delivery from before draws were recorded still counts against its lot" {
  old_rows: Sql = """
    insert into estate (name) values ('Lune');
    insert into wine values (1, 1, 'Lune', 2026, 5001, 24, 12, 6);
    insert into purchase values (1, 1, 'lot', 18000, 18000, now());
    insert into delivery values (1, 1, 1, 'note', 'bottle', 1, 0, 0, 0, 0, 9000, 0)
    """
  with_old_database(:before_create_draw, old_rows, () => expect delivered_ml(1) == [9000])
}

type LotSize = Int where 1 <= it <= 15
type LotSizes = List<LotSize> where 2 <= it.size <= 4

test "whatever is sold can be received and assigned, however its wine was split into lots" (
  lot_sizes: LotSizes,
  size: BottleSize,
  comes_at_once: Bool,
) {
  with_server(() => {
    // A case of any size holds four standard bottles' worth.
    (ann, wine) =
      (add_customer("ann"), new_wine("Lune", CaseSizes { half: 8, bottle: 4, magnum: 2 }))
    lots = lot_sizes.map(bottles => buy(wine, bottles)) + [buy(wine, 4 - lot_sizes.sum() % 4)]
    cases = lot_sizes.sum() / 4 + 1
    line = paid_line(ann, wine, 4 * cases, :cases)
    if size != :bottle {
      expect resize(ann, line, 4 * cases, :bottle, size).status() == 200
    }

    for sealed_cases in if comes_at_once { List.filled(1, cases) } else { List.filled(cases, 1) } {
      expect deliver(lots[0], size, sealed_cases, rest_from: lots[1..]).status() == 201
    }

    expect conflict(deliver(lots[0], :half, loose_bottles: 1, rest_from: lots))
      == "more_than_released"
    for lot in json.parse(admin().get("/wines/{wine}/purchases").body).at("items").items() {
      expect lot.at("delivered_ml").int() == lot.at("bought_ml").int()
    }

    settled = settle(wine)
    expect settled.int_at("assignments.0.cases") == cases and settled.int_at("refunds.size") == 0
  })
}
