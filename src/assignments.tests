import tasks
import server/scenarios
import ./scenes {
  Person, accept, add_customer, admin, agree_to_loose, assign, assignment_plan, buy, conflict,
  deliver, new_wine, order, paid_line, pay_order, refusal_of, release, resize, set_priority, settle,
  stock_of, with_old_database, with_server,
}
import ./sharing { Wish }
import ./sizes { CaseSizes }

with scenarios

fn assigned(line: Int, size: BottleSize = :bottle) -> Int {
  admin().get("/lines/{line}").int_at("assigned.{size.name}")
}

test "cases go out by priority, then by who paid first, and never to an unpaid order" {
  with_server(() => {
    (ann, bo, cy, wine) = (add_customer("ann"), add_customer("bo"), add_customer("cy"), new_wine())
    lot = buy(wine, 48)
    (anns, unpaid) = (order(ann, wine, 12, :cases), order(cy, wine, 12, :cases))
    (bos, cys) = (paid_line(bo, wine, 12, :cases), paid_line(cy, wine, 12, :cases))
    _ = pay_order(anns.int_at("id"))
    set_priority(cy.id, 1)

    ranked = [cys, bos, anns.int_at("lines.0.id"), unpaid.int_at("lines.0.id")]
    for expected in [[12, 0, 0, 0], [12, 12, 0, 0], [12, 12, 12, 0], [12, 12, 12, 0]] {
      _ = deliver(lot, :bottle, sealed_cases: 1)
      _ = assign(wine)
      expect ranked.map(line => assigned(line)) == expected
    }

    expect stock_of(wine, :bottle) == `{"cases":1,"loose":0}`
    expect admin().list_size("/assignments?wine_id={wine}") == 3
    expect admin().list_size("/assignments?wine_id=9") == 0
    expect bo.list_size("/assignments") == 1
  })
}

test "a broken case only fills an order for a case once its customer agrees" {
  with_server(() => {
    (ann, wine) = (add_customer("ann"), new_wine())
    lot = buy(wine, 12)
    line = paid_line(ann, wine, 12, :cases)
    _ = resize(ann, line, 12, :bottle, :magnum)
    _ = deliver(lot, :magnum, broken_cases: 1, broken_bottles: 1)
    expect assign(wine).int_at("assignments.size") == 0

    _ = agree_to_loose(ann, line)
    plan = assignment_plan(wine)
    expect plan.int_at("assignments.0.loose") == 5 and plan.int_at("unfilled.0.bottles") == 1
    expect assigned(line, :magnum) == 0
    expect assign(wine).body == plan.body
    expect ann.get("/lines/{line}").json_at("owed") == `{"half":0,"bottle":0,"magnum":1}`

    expect conflict(agree_to_loose(ann, line, false)) == "already_assigned"
    expect refusal_of("update line set agreed_to_loose_at = null").contains("loose_is_agreed")
  })
}

test "a plan lists who'd go short in rank order, and whether they take loose bottles" {
  with_server(() => {
    (ann, bo, cy) = (add_customer("ann"), add_customer("bo"), add_customer("cy"))
    wine = new_wine(price: 5000)
    lot = buy(wine, 36)
    (anns, bos) = (paid_line(ann, wine, 12, :cases), paid_line(bo, wine, 12, :cases))
    cys = paid_line(cy, wine, 5, :loose)
    _ = (agree_to_loose(bo, bos), release(lot, 12))
    _ = deliver(lot, :bottle, broken_cases: 1, broken_bottles: 2)

    plan = assignment_plan(wine)
    expect plan.int_at("assignments.size") == 1 and plan.int_at("assignments.0.line_id") == bos
    expect plan.int_at("assignments.0.cases") == 0 and plan.int_at("assignments.0.loose") == 10

    short = [(anns, ann.id, 12, false), (bos, bo.id, 2, true), (cys, cy.id, 5, true)]
    expect plan.int_at("unfilled.size") == short.size
    for at, (line, customer_id, bottles, takes_loose) in short {
      expect plan.json_at("unfilled.{at}")
        == json.object()
          .put("line_id", line)
          .put("customer_id", customer_id)
          .put("size", "bottle")
          .put("bottles", bottles)
          .put("takes_loose", takes_loose)
          .finish()
    }
  })
}

test "a case isn't opened while the loose bottles that would spare it are on their way" {
  with_server(() => {
    (ann, bo, wine) = (add_customer("ann"), add_customer("bo"), new_wine())
    lot = buy(wine, 18)
    (anns, bos) = (paid_line(ann, wine, 6, :loose), paid_line(bo, wine, 12, :cases))
    _ = deliver(lot, :bottle, sealed_cases: 1)
    expect assign(wine).int_at("assignments.size") == 0
    _ = deliver(lot, :bottle, loose_bottles: 6)
    expect assign(wine).int_at("assignments.size") == 2
      and assigned(anns) == 6
      and assigned(bos) == 12
  })
}

test "staff can stop one loose bottle from holding up everyone's cases" {
  with_server(() => {
    (ann, bo, wine) = (add_customer("ann"), add_customer("bo"), new_wine(price: 5000))
    (first, second) = (buy(wine, 600), buy(wine, 120))
    set_priority(ann.id, 1)
    anns = paid_line(ann, wine, 1, :loose)
    bos = List.filled_by(55, _ => paid_line(bo, wine, 12, :cases))
    _ = deliver(first, :bottle, sealed_cases: 50)
    expect assign(wine).int_at("assignments.size") == 0

    plan = assignment_plan(wine, hold_back: false)
    expect plan.int_at("assignments.size") == 50 and assigned(anns) == 0
    expect assign(wine, hold_back: false).body == plan.body
    expect assigned(anns) == 1
    expect bos.map(line => assigned(line)) == List.filled(49, 12) + List.filled(6, 0)
    expect stock_of(wine, :bottle) == `{"cases":0,"loose":11}`
    expect admin().list_size("/owed/lines") == 6
    expect admin().list_size("/refunds") == 0

    _ = deliver(second, :bottle, sealed_cases: 10)
    expect assign(wine).int_at("assignments.size") == 6 and bos.all(line => assigned(line) == 12)
    expect stock_of(wine, :bottle) == `{"cases":4,"loose":11}`
  })
}

test "wine is held back unless hold_back is false, and any third value is refused" {
  with_server(() => {
    (ann, wine) = (add_customer("ann"), new_wine())
    lot = buy(wine, 18)
    _ = (paid_line(ann, wine, 6, :loose), paid_line(ann, wine, 12, :cases))
    _ = deliver(lot, :bottle, sealed_cases: 1)
    (plan, action) = ("/wines/{wine}/assignment-plan", "/wines/{wine}/assignments")
    for value in ["", "0", "1", "no", "off", "False", "maybe", "false&hold_back=true"] {
      expect admin().get("{plan}?hold_back={value}").status() == 400
      expect admin().post("{action}?hold_back={value}", "").status() == 400
    }

    expect admin().get("{plan}?hold_back=true").int_at("assignments.size") == 0
    expect admin().post("{action}?hold_back=true", "").int_at("assignments.size") == 0
    expect ann.list_size("/assignments") == 0
  })
}

type Few = Int where 0 <= it <= 3
type Queue = List<(Few, Wish)> where 2 <= it.size <= 4

// Returns the bottles that each line is assigned and owed, and then the stock.
fn share_once(ann: Person, queue: Queue, stock: (Few, Few), awaits_more: Bool) -> List<Text> {
  wine = new_wine("Lune {awaits_more}", CaseSizes { bottle: 3 })
  lot = buy(wine, 60)
  var lines = List<Int>()
  for (count, wish) in queue {
    lines.push(
      if wish == :loose {
        paid_line(ann, wine, count + 1, :loose)
      } else {
        paid_line(ann, wine, 3 * (count + 1), :cases)
      }
    )
    if wish == :cases_first { _ = agree_to_loose(ann, lines[lines.size - 1]) }
  }

  (cases, loose) = (stock.0 + 1, stock.1)
  _ = deliver(lot, :bottle, sealed_cases: cases, loose_bottles: loose)
  if not awaits_more { _ = release(lot, 3 * cases + loose) }

  expect assign(wine, hold_back: not awaits_more).status() == 200
  lines.map(line => "{assigned(line)} {ann.get("/lines/{line}").int_at("owed.bottle")}")
    + [admin().get("/wines/{wine}/stock").body]
}

test "without holding back, any stock is shared as if no more wine were awaited" (
  queue: Queue,
  stock: (Few, Few),
) {
  with_server(() => {
    ann = add_customer("ann")
    expect share_once(ann, queue, stock, awaits_more: true)
      == share_once(ann, queue, stock, awaits_more: false)
    expect admin().list_size("/refunds") == 0
  })
}

type Surprise = late_payment | new_priority | wrong_entry

// Ann ranks ahead of Bo all along, so Bo mustn't end up with a case while she has nothing.
test "nobody is passed over when the wine that was held back for them is gone" {
  surprise = each(Surprise.all)
  with_server(() => {
    (ann, bo, cy, wine) = (add_customer("ann"), add_customer("bo"), add_customer("cy"), new_wine())
    lot = buy(wine, 42)
    (anns, bos) = (paid_line(ann, wine, 6, :loose), paid_line(bo, wine, 12, :cases))
    _ = paid_line(cy, wine, 12, :cases)
    di = add_customer("di")
    unpaid = order(di, wine, 12, :cases).int_at("id")
    set_priority(di.id, 1)
    _ = deliver(lot, :bottle, sealed_cases: 1)
    second = deliver(lot, :bottle, sealed_cases: 1).int_at("id")
    _ = assign(wine)

    match surprise {
      :late_payment => expect pay_order(unpaid).status() == 200
      :new_priority => set_priority(cy.id, 1)
      :wrong_entry => expect admin().delete("/deliveries/{second}").status() == 204
    }

    _ = release(lot, if surprise == :wrong_entry { 12 } else { 24 })
    expect settle(wine).status() == 200
    expect (assigned(anns), assigned(bos)) == (6, 0)
  })
}

test "staff who assign at the same time give a case out once" {
  with_server(() => {
    (ann, wine) = (add_customer("ann"), new_wine())
    lot = buy(wine, 24)
    line = paid_line(ann, wine, 24, :cases)
    _ = deliver(lot, :bottle, sealed_cases: 1)
    expect simulate(
      only: [],
      () => tasks.map_index(2, _ => assign(wine).int_at("assignments.size")),
    ).sum() == 1
    expect assigned(line) == 12
  })
}

test "the database refuses wine that isn't there, or isn't owed" {
  with_server(() => {
    (ann, wine) = (add_customer("ann"), new_wine())
    lot = buy(wine, 48)
    _ = (paid_line(ann, wine, 6, :loose), paid_line(ann, wine, 36, :loose))
    arrived = deliver(lot, :bottle, sealed_cases: 2)
    expect assign(wine).int_at("assignments.size") == 2
    expect conflict(admin().delete("/deliveries/{arrived.int_at("id")}")) == "already_assigned"

    one_more: Sql = """
      insert into assignment (line_id, customer_id, wine_id, size, per_case, cases, loose, opened_cases)
      select max(id), 2, 1, 'bottle', 12, 0, 1, 0 from line
      """
    one_too_many: Sql = """
      insert into assignment (line_id, customer_id, wine_id, size, per_case, cases, loose, opened_cases)
      values (1, 2, 1, 'bottle', 12, 0, 1, 0)
      """
    expect refusal_of(one_more).contains("stock_is_real_2")
    expect refusal_of("delete from delivery").contains("stock_is_real_2")
    _ = deliver(lot, :bottle, loose_bottles: 1)
    expect refusal_of(one_too_many).contains("only_what_was_ordered_2")
    expect refusal_of(one_more) == ""
  })
}

test "the database only takes an assignment for a paid order, and then keeps it as it is" {
  with_server(() => {
    (ann, wine) = (add_customer("ann"), new_wine())
    lot = buy(wine, 24)
    _ = (order(ann, wine, 12, :cases), paid_line(ann, wine, 12, :cases))
    _ = deliver(lot, :bottle, sealed_cases: 1)
    a_case: Sql = """
      insert into assignment (line_id, customer_id, wine_id, size, per_case, cases, loose, opened_cases)
      values (1, 2, 1, 'bottle', 12, 1, 0, 0)
      """
    expect refusal_of(a_case).contains("assignment_is_paid_for")
    _ = pay_order(1)
    expect refusal_of(a_case) == ""

    // Any of these would let the same case go to the second line too.
    expect refusal_of("delete from assignment").contains("assignment_is_kept")
    expect refusal_of("update assignment set cases = 0").contains("assignment_is_fixed")
    expect refusal_of("update assignment set line_id = 2").contains("assignment_is_fixed")
  })
}

test "the database refuses a case of any size but the wine's own" {
  with_server(() => {
    (ann, wine) = (add_customer("ann"), new_wine())
    lot = buy(wine, 24)
    _ = paid_line(ann, wine, 24, :cases)
    _ = deliver(lot, :bottle, sealed_cases: 1)
    double_case: Sql = """
      insert into assignment (line_id, customer_id, wine_id, size, per_case, cases, loose, opened_cases)
      values (1, 2, 1, 'bottle', 24, 1, 0, 0)
      """
    expect refusal_of(double_case).contains("case_size_is_real")
  })
}

fn give_magnums(count: Int, substitute: Bool = true) -> Text {
  refusal_of("""
    insert into assignment (
      line_id, customer_id, wine_id, size, per_case, cases, loose, opened_cases, substitute)
    values (1, 2, 1, 'magnum', 6, 0, {count}, 0, {substitute})
    """)
}

test "the database only takes a substitute that was accepted, and that closes its line exactly" {
  with_server(() => {
    (ann, wine) = (add_customer("ann"), new_wine())
    lot = buy(wine, 24)
    line = paid_line(ann, wine, 4, :loose)
    _ = (deliver(lot, :magnum, loose_bottles: 6), accept(ann, line, [:half]))
    expect give_magnums(2).contains("only_what_was_ordered_2")

    _ = accept(ann, line, [:half, :magnum])
    expect give_magnums(2, substitute: false).contains("only_what_was_ordered_2")
    for count in [1, 3] { expect give_magnums(count).contains("refund_is_exact_2") }

    expect give_magnums(2) == ""
    expect give_magnums(2).contains("refund_is_exact_2")
    expect refusal_of("update line set accepted_sizes = array['half']")
      .contains("only_what_was_ordered_2")

    shown = ann.get("/lines/{line}")
    expect shown.json_at("assigned") == `{"half":0,"bottle":0,"magnum":2}`
    expect shown.int_at("substituted_ml") == 3000 and shown.int_at("owed_ml") == 0
    expect ann.get("/assignments").json_at("items.0.substitute") == "true"
    expect conflict(accept(ann, line, [:magnum])) == "settled"

    // The size that was ordered comes too late.
    _ = deliver(lot, :bottle, loose_bottles: 4)
    expect assign(wine).int_at("assignments.size") == 0
    a_bottle: Sql = """
      insert into assignment (line_id, customer_id, wine_id, size, per_case, cases, loose, opened_cases)
      values (1, 2, 1, 'bottle', 12, 0, 1, 0)
      """
    expect refusal_of(a_bottle).contains("refund_is_exact_2")
  })
}

test "a line from before substitutes accepts no other size, and is still owed the rest" {
  old_rows: Sql = """
    insert into account (name, role) values ('ann', 'customer');
    insert into estate (name) values ('Lune');
    insert into wine values (1, 1, 'Lune', 2026, 5001, 24, 12, 6);
    insert into purchase values (1, 1, 'lot', 18000, 18000, now());
    with placed as (insert into customer_order (customer_id) values (2))
    insert into line (order_id, customer_id, wine_id, packing, volume_ml, bottles, bottle_price_cents)
    values (1, 2, 1, 'cases', 18000, 24, 5001);
    update customer_order set paid_at = now();
    with came as (insert into delivery values (1, 1, 1, 'note', 'bottle', 1, 0, 0, 0, 0, 9000, 0))
    insert into draw values (1, 1, 1, 9000);
    insert into assignment (line_id, customer_id, wine_id, size, per_case, cases, loose, opened_cases)
    values (1, 2, 1, 'bottle', 12, 1, 0, 0)
    """
  with_old_database(:before_add_accepted_sizes, old_rows, () => {
    shown = admin().get("/lines/1")
    expect shown.json_at("accepted_sizes") == "[]" and shown.int_at("substituted_ml") == 0
    expect shown.int_at("owed_ml") == 9000
    expect admin().get("/assignments").json_at("items.0.substitute") == "false"
  })
}
