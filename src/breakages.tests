import tasks
import server/scenarios { Reply }
import ./scenes {
  Person, add_customer, admin, agree_to_loose, assign, buy, confirm_instruction, conflict, cover_of,
  deliver, find_broken, instruct, new_wine, order, paid_line, pay_order, refusal_of, release_ml,
  resize, settle, stock_of, with_server,
}
import ./sharing { Wish }
import ./sizes { BottleSize, CaseSizes }

with scenarios

fn covered_ml(wine: Int) -> Int { cover_of(wine).int_at("covered_ml") }
fn take_back(breakage: Reply) -> Reply { admin().delete("/breakages/{breakage.int_at("id")}") }

test "a case that's found broken after another was assigned isn't given out as unopened" {
  with_server(() => {
    (ann, bo, wine) = (add_customer("ann"), add_customer("bo"), new_wine(price: 5000))
    lot = buy(wine, 24)
    (anns, bos) = (paid_line(ann, wine, 12, :cases), order(bo, wine, 12, :cases))
    _ = deliver(lot, :bottle, sealed_cases: 2)
    expect assign(wine).int_at("assignments.0.line_id") == anns
    expect pay_order(bos.int_at("id")).status() == 200

    found = find_broken(wine, :bottle, cases: 1, bottles: 3)
    expect assign(wine).json_at("assignments") == "[]"
    expect found.status() == 201
    expect stock_of(wine, :bottle) == `{"cases":0,"loose":9}` and covered_ml(wine) == 15_750

    _ = agree_to_loose(bo, bos.int_at("lines.0.id"))
    settled = settle(wine)
    expect settled.int_at("assignments.0.loose") == 9 and settled.int_at("assignments.0.cases") == 0
    expect settled.int_at("refunds.size") == 1 and settled.int_at("refunds.0.cents") == 15_000
    expect conflict(take_back(found)) == "already_assigned"
    expect ann.get("/lines/{anns}").int_at("assigned.bottle") == 12
  })
}

test "a breakage stops a payment until it's taken back" {
  with_server(() => {
    (ann, bo, wine) = (add_customer("ann"), add_customer("bo"), new_wine(price: 5000))
    lot = buy(wine, 24)
    (_, bos) = (paid_line(ann, wine, 12, :cases), order(bo, wine, 12, :cases))
    _ = (deliver(lot, :bottle, sealed_cases: 2), assign(wine))
    unpaid = bos.int_at("id")

    found = find_broken(wine, :bottle, cases: 1, bottles: 3)
    expect conflict(pay_order(unpaid)) == "not_covered"
    pay: Sql = "update customer_order set paid_at = now() where id = 2"
    expect refusal_of(pay).contains("payment_is_covered_3")

    expect take_back(found).status() == 204 and take_back(found).status() == 404
    expect stock_of(wine, :bottle) == `{"cases":1,"loose":0}`
    expect pay_order(unpaid).status() == 200
    expect assign(wine).int_at("assignments.0.cases") == 1
    expect bo.get("/lines/{bos.int_at("lines.0.id")}").int_at("assigned.bottle") == 12
  })
}

test "only what's in the unassigned stock can break" {
  with_server(() => {
    (ann, wine) = (add_customer("ann"), new_wine(price: 5000))
    lot = buy(wine, 12)
    _ = (paid_line(ann, wine, 6, :loose), deliver(lot, :bottle, sealed_cases: 1))
    expect conflict(find_broken(wine, :bottle, bottles: 1)) == "not_in_stock"  // It's sealed.
    expect assign(wine).int_at("assignments.0.opened_cases") == 1

    path = "/wines/{wine}/breakages"
    expect conflict(find_broken(wine, :bottle, bottles: 7)) == "not_in_stock"
    expect conflict(find_broken(wine, :bottle, cases: 1)) == "not_in_stock"
    expect conflict(find_broken(wine, :magnum, bottles: 1)) == "not_in_stock"
    expect admin().list_size(path) == 0 and covered_ml(wine) == 9000

    one_bottle = `{"size":"bottle","broken_bottles":1}`
    expect admin().post(path, one_bottle).status() == 201
    expect stock_of(wine, :bottle) == `{"cases":0,"loose":5}`
    expect ann.post(path, one_bottle).status() == 403
  })
}

test "magnums that are found broken are asked for again" {
  with_server(() => {
    (ann, wine) = (add_customer("ann"), new_wine(price: 5000))
    lot = buy(wine, 12)
    _ = resize(ann, paid_line(ann, wine, 12, :cases), 12, :bottle, :magnum)
    expect instruct(wine).int_at("bottling.magnums") == 6
    expect confirm_instruction(1).status() == 200
    arrived = deliver(lot, :magnum, sealed_cases: 1).int_at("id")
    expect find_broken(wine, :magnum, cases: 1, bottles: 6).status() == 201
    expect conflict(admin().delete("/deliveries/{arrived}")) == "already_assigned"

    _ = buy(wine, 12)
    unconfirmed = admin().get("/instructions/unconfirmed")
    expect unconfirmed.text_at("items.0.status") == "to_send"
    expect unconfirmed.json_at("items.0.needed") == `{"halves":0,"magnums":12}`
  })
}

test "a wine's breakages are listed, and one is kept while another needs its bottles" {
  with_server(() => {
    (wine, other) = (new_wine(), new_wine("Soleil"))
    _ = deliver(buy(wine, 12), :half, sealed_cases: 1)
    path = "/wines/{wine}/breakages"
    expect admin().post(path, `{"size":"half"}`).status() == 400
    expect find_broken(wine, :half, cases: 1, bottles: -1).status() == 400
    expect find_broken(99, :half, cases: 1).status() == 404

    box = admin().post(path, `{"size":"half","broken_cases":1}`)
    expect box.text_at("size") == "half"
    expect box.int_at("broken_cases") == 1 and box.int_at("broken_bottles") == 0
    bottle = find_broken(wine, :half, bottles: 1)
    expect admin().get(path).json_at("items") == "[{box.body},{bottle.body}]"
    expect admin().list_size("/wines/{other}/breakages") == 0
    expect admin().get("/wines/99/breakages").status() == 404

    expect conflict(take_back(box)) == "already_assigned"
    expect take_back(bottle).status() == 204 and take_back(box).status() == 204
    expect admin().list_size(path) == 0
  })
}

test "the database refuses to assign or sell what was found broken" {
  with_server(() => {
    (ann, wine) = (add_customer("ann"), new_wine())
    lot = buy(wine, 25)
    _ = (paid_line(ann, wine, 12, :loose), order(ann, wine, 12, :loose))
    _ = (deliver(lot, :bottle, sealed_cases: 1), find_broken(wine, :bottle, cases: 1, bottles: 3))

    wrong: [Sql; 5] = [
      "insert into assignment values (1, 1, 2, 1, 'bottle', 12, 1, 0, 0)",   // the case
      "insert into assignment values (1, 1, 2, 1, 'bottle', 12, 0, 10, 0)",  // ten loose bottles
      "insert into breakage values (2, 1, 'half', 0, 1)",
      "update breakage set broken_cases = 2",
      "delete from delivery",
    ]
    for statement in wrong { expect refusal_of(statement).contains("stock_is_real_2") }
    expect assign(wine).int_at("assignments.0.loose") == 9
    expect refusal_of("delete from breakage").contains("stock_is_real_2")

    one_more: Sql = """
      insert into line (
        order_id, customer_id, wine_id, packing, volume_ml, bottles, bottle_price_cents)
      values (2, 2, 1, 'loose', 750, 1, 5001)
      """
    expect refusal_of(one_more).contains("sale_is_covered_2")
  })
}

test "two reports at once can't both break the last case" {
  with_server(() => {
    wine = new_wine()
    _ = deliver(buy(wine, 12), :bottle, sealed_cases: 1)
    statuses = simulate(only: [], () => {
      tasks.map_index(2, _ => find_broken(wine, :bottle, cases: 1, bottles: 1).status())
    })

    expect statuses.sorted() == [201, 409] and stock_of(wine, :bottle) == `{"cases":0,"loose":11}`
  })
}

// ## Any breakage, against the same one on arrival

type Few = Int where 0 <= it <= 3
type Wishes = List<Wish> where 1 <= it.size <= 3

// There's one more loose bottle than this says, and one more that breaks, so neither is empty.
data Story {
  size: BottleSize,
  wishes: Wishes,
  sealed: Few,
  loose: Few,
  broken_cases: Few,
  broken_bottles: Few,
}

// Sells a case's worth for each wish, and leaves one more order unpaid. Returns what staff then see
// of the stock, the cover, that payment, the instruction and the settlement.
fn outcome(story: Story, ann: Person, is_found_late: Bool) -> List<Text> {
  Story { size, sealed, broken_cases, .. } = story
  per_case = CaseSizes { half: 8, bottle: 4, magnum: 2 }
  wine = new_wine("Lune {is_found_late}", per_case)
  lot = buy(wine, 40)
  var lines = List<Int>()
  for wish in story.wishes {
    line = paid_line(ann, wine, 4, if wish == :loose { :loose } else { :cases })
    if size != :bottle { _ = resize(ann, line, 4, :bottle, size) }
    if wish == :cases_first { _ = agree_to_loose(ann, line) }
    lines.push(line)
  }

  unpaid = order(ann, wine, 4, :cases).int_at("id")
  loose = story.loose + 1
  bottles = min(story.broken_bottles + 1, loose + broken_cases * per_case.at(size))
  arrived = if is_found_late {
    deliver(lot, size, sealed + broken_cases, loose_bottles: loose)
  } else {
    deliver(lot, size, sealed, broken_cases, loose, bottles)
  }

  if is_found_late {
    expect find_broken(wine, size, broken_cases, bottles).status() == 201
  }

  var seen = ["stock", "cover"].map(page => admin().get("/wines/{wine}/{page}").body)
  if instruct(wine).status() == 201 {
    seen.push(admin().get("/instructions/unconfirmed").json_at("items.0.needed"))
  }

  expect release_ml(lot, arrived.int_at("shipped_ml")).status() == 200
  seen.push("{pay_order(unpaid).status()}")
  expect settle(wine).status() == 200
  for line in lines {
    shown = ann.get("/lines/{line}")
    seen.push("{shown.json_at("assigned")} {shown.int_at("refunded_ml")}")
  }

  seen + [admin().get("/wines/{wine}/stock").body]
}

test "a breakage that's found later counts just as it would have on arrival" (story: Story) {
  with_server(() => {
    ann = add_customer("ann")
    expect outcome(story, ann, is_found_late: true) == outcome(story, ann, is_found_late: false)
  })
}
