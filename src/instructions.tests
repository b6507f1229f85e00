import server/scenarios { Reply, move_clock }
import ./scenes {
  Person, add_customer, admin, agree_to_loose, assign, buy, confirm_instruction, conflict, deliver,
  instruct, new_wine, order_lines, paid_line, pay_order, release, resize, set_deadline,
  set_priority, settle, with_server,
}
import ./sizes { BottleSize, CaseSizes }

with scenarios

fn unconfirmed() -> Reply { admin().get("/instructions/unconfirmed?limit=1") }
fn unconfirmed_count() -> Int { unconfirmed().int_at("items.size") }

fn expect_listed(status: Str, halves: Int, magnums: Int) {
  listed = unconfirmed()
  expect listed.text_at("items.0.status") == status
  expect listed.json_at("items.0.needed") == json.encode(Bottling { halves, magnums })
}

fn send_and_confirm(wine: Int) -> Reply {
  sent = instruct(wine)
  confirm_instruction(sent.int_at("id"))
}

test "an instruction is unconfirmed until the estate confirms what's needed now" {
  with_server(() => {
    (ann, _, wine) = (add_customer("ann"), new_wine("Soleil"), new_wine())
    _ = buy(wine, 24)
    line = paid_line(ann, wine, 24, :cases)
    path = "/wines/{wine}/instructions"
    expect unconfirmed_count() == 0
    expect conflict(admin().post(path, "")) == "nothing_to_send"

    _ = resize(ann, line, 12, :bottle, :magnum)
    expect unconfirmed().text_at("items.0.status") == "to_send"
    first = admin().post(path, "")
    expect first.json_at("bottling") == `{"halves":0,"magnums":6}`
    expect unconfirmed().text_at("items.0.status") == "awaiting_estate"

    // The estate's answer to the first one doesn't cover a later change, even back to bottles.
    _ = resize(ann, line, 6, :magnum, :bottle)
    expect confirm_instruction(first.int_at("id")).status() == 200
    expect unconfirmed().text_at("items.0.status") == "to_send"
    second = admin().post(path, "")
    expect second.json_at("bottling") == `{"halves":0,"magnums":0}`
    _ = confirm_instruction(second.int_at("id"))
    expect unconfirmed_count() == 0
  })
}

test "after a short release, nobody's magnums use the wine of those ranked ahead" {
  with_server(() => {
    (ann, bo, wine) = (add_customer("ann"), add_customer("bo"), new_wine())
    lot = buy(wine, 24)
    (anns, bos) = (paid_line(ann, wine, 12, :cases), paid_line(bo, wine, 12, :cases))
    _ = (resize(ann, anns, 12, :bottle, :half), resize(bo, bos, 12, :bottle, :magnum))
    expect unconfirmed().json_at("items.0.needed") == `{"halves":24,"magnums":6}`

    _ = release(lot, 17)
    expect unconfirmed().json_at("items.0.needed") == `{"halves":24,"magnums":0}`
    _ = agree_to_loose(bo, bos)
    expect unconfirmed().json_at("items.0.needed") == `{"halves":24,"magnums":2}`
    set_priority(bo.id, 1)
    expect unconfirmed().json_at("items.0.needed") == `{"halves":0,"magnums":6}`
  })
}

test "a short release that would fill my halves exactly isn't bottled for someone behind me" {
  with_server(() => {
    (ann, bo) = (add_customer("ann"), add_customer("bo"))
    wine = new_wine("Lune", CaseSizes { half: 24, bottle: 6, magnum: 3 }, price: 5000)
    lot = buy(wine, 24)
    set_priority(ann.id, 1)
    set_priority(bo.id, 200)
    _ = resize(ann, paid_line(ann, wine, 18, :cases), 12, :bottle, :half)
    _ = resize(bo, paid_line(bo, wine, 6, :cases), 6, :bottle, :magnum)
    expect send_and_confirm(wine).json_at("bottling") == `{"halves":24,"magnums":3}`

    for (bottles, halves) in [(18, 24), (6, 0), (12, 24)] {
      _ = release(lot, bottles)
      expect_listed("to_send", halves, magnums: 0)
    }

    _ = (deliver(lot, :half, sealed_cases: 1), settle(wine))
    expect ann.get("/assignments").int_at("items.0.cases") == 1
    for customer in [ann, bo] {
      expect customer.get("/refunds").int_at("items.0.cents") == 30_000
    }
  })
}

test "two lines of one order are planned one after the other" {
  with_server(() => {
    (ann, bo) = (add_customer("ann"), add_customer("bo"))
    wine = new_wine("Lune", CaseSizes { half: 24, bottle: 6, magnum: 3 }, price: 5000)
    lot = buy(wine, 24)
    anns = order_lines(ann, [(wine, 6), (wine, 12)], :cases)
    (first, second) = (anns.int_at("lines.0.id"), anns.int_at("lines.1.id"))
    _ = pay_order(anns.int_at("id"))
    _ = resize(ann, second, 12, :bottle, :half)
    bos = paid_line(bo, wine, 6, :cases)
    _ = resize(bo, bos, 6, :bottle, :magnum)

    // This would fill Ann's second line exactly, but her first has taken half of it.
    expect release(lot, 12).int_at("released_ml") == 9000
    expect_listed("to_send", halves: 0, magnums: 3)

    _ = (deliver(lot, :bottle, sealed_cases: 1), deliver(lot, :magnum, sealed_cases: 1))
    settled = settle(wine)
    expect settled.int_at("assignments.size") == 2 and settled.int_at("refunds.size") == 1
    expect ann.get("/lines/{first}").int_at("assigned.bottle") == 6
    expect bo.get("/lines/{bos}").int_at("assigned.magnum") == 3
    expect settled.int_at("refunds.0.line_id") == second
    expect settled.int_at("refunds.0.cents") == 60_000
  })
}

test "a line is planned its greatest volume, and only then the most magnums" {
  with_server(() => {
    (ann, wine) = (add_customer("ann"), new_wine("Lune", CaseSizes { magnum: 4 }))
    lot = buy(wine, 48)
    line = paid_line(ann, wine, 48, :cases)
    _ = (resize(ann, line, 12, :bottle, :half), resize(ann, line, 24, :bottle, :magnum))
    _ = release(lot, 24)
    expect_listed("to_send", halves: 0, magnums: 12)
    _ = release(lot, 20)
    expect_listed("to_send", halves: 0, magnums: 4)
  })
}

test "the estate is asked again for magnums that broke, once it has the wine to replace them" {
  with_server(() => {
    (ann, wine) = (add_customer("ann"), new_wine())
    lot = buy(wine, 12)
    _ = resize(ann, paid_line(ann, wine, 12, :cases), 12, :bottle, :magnum)
    _ = instruct(wine)
    _ = confirm_instruction(1)
    _ = (deliver(lot, :magnum, broken_cases: 1, broken_bottles: 6), buy(wine, 12))

    // The total counts the six that were shipped.
    expect unconfirmed_count() == 1
    expect instruct(wine).json_at("bottling") == `{"halves":0,"magnums":12}`
  })
}

test "the replacement for my broken case isn't bottled for someone ranked behind me" {
  with_server(() => {
    (ann, bo, wine) = (add_customer("ann"), add_customer("bo"), new_wine())
    lot = buy(wine, 24)
    _ = paid_line(ann, wine, 12, :cases)
    _ = (resize(bo, paid_line(bo, wine, 12, :cases), 12, :bottle, :half), release(lot, 12))
    _ = (deliver(lot, :bottle, broken_cases: 1, broken_bottles: 12), buy(wine, 12))
    expect unconfirmed_count() == 0

    _ = buy(wine, 12)
    expect unconfirmed().json_at("items.0.needed") == `{"halves":24,"magnums":0}`
  })
}

test "an instruction after the deadline stays unconfirmed until the estate answers" {
  with_server(() => {
    (ann, wine) = (add_customer("ann"), new_wine())
    _ = (buy(wine, 12), set_deadline(wine, "2027-03-01"))
    _ = resize(ann, paid_line(ann, wine, 12, :cases), 12, :bottle, :magnum)
    move_clock(24h)
    expect instruct(wine).status() == 201

    move_clock(24h * 365)
    expect unconfirmed().text_at("items.0.status") == "awaiting_estate"
    _ = confirm_instruction(1)
    expect unconfirmed_count() == 0
  })
}

test "confirming an instruction again changes nothing" {
  with_server(() => {
    (ann, wine) = (add_customer("ann"), new_wine(price: 5000))
    _ = buy(wine, 12)
    _ = resize(ann, paid_line(ann, wine, 12, :cases), 12, :bottle, :magnum)
    confirmed = send_and_confirm(wine)
    expect confirmed.text_at("confirmed_at").starts_with("2027-03-01")

    move_clock(24h)
    again = confirm_instruction(confirmed.int_at("id"))
    expect again.status() == 200 and again.body == confirmed.body
    expect confirm_instruction(9999).status() == 404
  })
}

test "each page of the unconfirmed list skips the wines that need nothing" {
  with_server(() => {
    ann = add_customer("ann")
    wines = ["Lune", "Soleil", "Étoile", "Comète"].map(name => new_wine(name, price: 5000))
    for at, wine in wines {
      _ = buy(wine, 12)
      line = paid_line(ann, wine, 12, :cases)
      if at % 2 == 0 { _ = resize(ann, line, 12, :bottle, :magnum) }
    }

    var page = unconfirmed()
    for wine in [wines[0], wines[2]] {
      expect page.int_at("items.size") == 1 and page.int_at("items.0.wine.id") == wine
      page = admin().get("/instructions/unconfirmed?limit=1&after={page.text_at("next")}")
    }

    expect page.int_at("items.size") == 0 and json.parse(page.body).at("next").opt_text() is none
  })
}

// ## Assigning first

data TwoCases { wine: Int, lot: Int, ann: Person, anns: Int, bo: Person, bos: Int }

// Ann and then Bo pay for a case of this size, and the estate confirms any instruction.
fn sell_two_cases(lot_size: Int, size: BottleSize) -> TwoCases {
  (ann, bo, wine) = (add_customer("ann"), add_customer("bo"), new_wine())
  lot = buy(wine, lot_size)
  (anns, bos) = (paid_line(ann, wine, 12, :cases), paid_line(bo, wine, 12, :cases))
  if size != :bottle {
    _ = (resize(ann, anns, 12, :bottle, size), resize(bo, bos, 12, :bottle, size))
    expect send_and_confirm(wine).status() == 200
  }

  TwoCases { wine, lot, ann, anns, bo, bos }
}

test "my agreement to loose bottles doesn't withdraw another customer's magnums" {
  with_server(() => {
    TwoCases { wine, lot, ann, anns, bo, bos } = sell_two_cases(24, :magnum)
    _ = deliver(lot, :magnum, broken_cases: 1)
    expect unconfirmed_count() == 0

    _ = agree_to_loose(ann, anns)
    expect_listed("assign_first", halves: 0, magnums: 12)
    expect conflict(instruct(wine)) == "assign_first"
    expect assign(wine).int_at("assignments.size") == 0
    expect_listed("assign_first", halves: 0, magnums: 12)

    given = assign(wine, hold_back: false)
    expect given.int_at("assignments.size") == 1 and given.int_at("assignments.0.line_id") == anns
    expect given.int_at("assignments.0.loose") == 6
    expect unconfirmed_count() == 0

    _ = deliver(lot, :magnum, sealed_cases: 1)
    expect settle(wine).int_at("refunds.size") == 0
    expect bo.get("/lines/{bos}").int_at("assigned.magnum") == 6
  })
}

test "my agreement to loose bottles doesn't turn a third customer's wine into magnums" {
  with_server(() => {
    TwoCases { wine, lot, ann, anns, .. } = sell_two_cases(36, :magnum)
    _ = paid_line(add_customer("cy"), wine, 12, :cases)
    _ = deliver(lot, :magnum, broken_cases: 1)
    expect_listed("to_send", halves: 0, magnums: 18)

    _ = agree_to_loose(ann, anns)
    expect_listed("assign_first", halves: 0, magnums: 12)
    _ = assign(wine, hold_back: false)
    expect unconfirmed_count() == 0

    _ = (deliver(lot, :magnum, sealed_cases: 1), deliver(lot, :bottle, sealed_cases: 1))
    settled = settle(wine)
    expect settled.int_at("assignments.size") == 2 and settled.int_at("refunds.size") == 0
  })
}

test "there's no need to assign first if the customer ranked behind is the one who agrees" {
  with_server(() => {
    sold = sell_two_cases(24, :magnum)
    _ = (deliver(sold.lot, :magnum, broken_cases: 1), agree_to_loose(sold.bo, sold.bos))
    expect unconfirmed_count() == 0
  })
}

test "there's no need to assign first if both customers can still have a case" {
  with_server(() => {
    sold = sell_two_cases(36, :magnum)
    _ = (deliver(sold.lot, :magnum, broken_cases: 1), agree_to_loose(sold.ann, sold.anns))
    expect_listed("to_send", halves: 0, magnums: 18)
  })
}

test "staff are told to assign first even if the wine needs no instruction" {
  with_server(() => {
    TwoCases { wine, lot, ann, anns, .. } = sell_two_cases(24, :bottle)
    _ = (deliver(lot, :bottle, broken_cases: 1), agree_to_loose(ann, anns))
    expect_listed("assign_first", halves: 0, magnums: 0)
    expect conflict(instruct(wine)) == "assign_first"
  })
}

test "if staff wait for the sealed case instead, it goes to the first in rank" {
  with_server(() => {
    TwoCases { wine, lot, ann, anns, bo, .. } = sell_two_cases(24, :magnum)
    _ = (deliver(lot, :magnum, broken_cases: 1), agree_to_loose(ann, anns))
    _ = deliver(lot, :magnum, sealed_cases: 1)
    expect unconfirmed_count() == 0
    expect conflict(instruct(wine)) == "nothing_to_send"

    _ = settle(wine)
    expect ann.get("/assignments").int_at("items.0.cases") == 1
    expect bo.get("/refunds").int_at("items.0.short_ml") == 9000
  })
}

type Few = Int where 0 <= it <= 2

// An order for one to three cases, whose customer agrees to loose bottles if theirs come broken.
data Sale { extra: Few, size: BottleSize, agrees: Bool }
type Sales = List<Sale> where 1 <= it.size <= 3

// A case of each size comes broken. Staff do as the list says, and the estate then ships what it's
// asked for. Returns the volume that each line is refunded, in rank order.
fn play_campaign(name: Str, sales: [Sale], cases_to_come: Int, assigns_at_once: Bool) -> List<Int> {
  (customer, wine) = (add_customer(name), new_wine(name))
  lot = buy(wine, 240)
  ids = sales.map(sale => paid_line(customer, wine, 12 * (sale.extra + 1), :cases))
  for at, sale in sales {
    _ = resize(customer, ids[at], 12 * (sale.extra + 1), :bottle, sale.size)
    _ = agree_to_loose(customer, ids[at], sale.agrees)
  }

  for size in BottleSize.all { _ = deliver(lot, size, broken_cases: 1) }
  _ = release(lot, 12 * (3 + cases_to_come))
  if assigns_at_once or unconfirmed().contains("assign_first") {
    _ = assign(wine, hold_back: false)
  }

  sent = instruct(wine)
  asked = if sent.status() == 201 {
    json.decode<Bottling>(sent.json_at("bottling"))
  } else {
    Bottling {}
  }

  (halves, magnums) = (max(asked.halves / 24 - 1, 0), max(asked.magnums / 6 - 1, 0))
  _ = (deliver(lot, :half, halves), deliver(lot, :magnum, magnums))
  _ = deliver(lot, :bottle, cases_to_come - halves - magnums)
  expect settle(wine).status() == 200
  ids.map(id => customer.get("/lines/{id}").int_at("refunded_ml"))
}

test "staff who follow the list serve customers at least as well as by assigning at once" (
  first: Sale,
  others: Sales,
  last: Sale,
) {
  set_time_limit(2m)

  // Someone who takes loose bottles always ranks ahead of someone who wants a case of their size.
  sales =
    [Sale { ..first, agrees: true }] + others + [Sale { ..last, size: first.size, agrees: false }]
  with_server(() => {
    for to_come in 1..sales.sum(sale => sale.extra + 1) {
      expect play_campaign("Lune {to_come}", sales, to_come, assigns_at_once: false)
        <= play_campaign("Soleil {to_come}", sales, to_come, assigns_at_once: true)
    }
  })
}
