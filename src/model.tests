// Takes one wine from its orders to its refunds, on the server and on a model that moves a bottle
// or a case at a time. The model follows README.md, and uses none of the server's code.
import server/scenarios
import ./scenes {
  add_customer, admin, agree_to_loose, buy, deliver, new_wine, order, release, resize, set_priority,
  with_server,
}
import ./sizes { BottleSize }

with scenarios

type Few = Int where 0 <= it <= 2

// An order is for one to three cases, or for 4, 8 or 12 loose bottles.
data Wanted { customer: Few, extra: Few, is_cased: Bool, agrees: Bool, first_part: BottleSize }
data Arrival { size: BottleSize, sealed: Few, broken: Few, smashed: Few, then_assign: Bool }

type Orders = List<Wanted> where 2 <= it.size <= 5
type Arrivals = List<Arrival> where 1 <= it.size <= 5

// Lists in the model are indexed by size: half, bottle and magnum.
const ml = [375, 750, 1500]
const per_case = [24, 12, 6]

data ModelLine { id: Int, priority: Int, wanted: Wanted, owed: [Int; 3], got: [Int; 3] = [0; 3] }
data Cellar { lines: List<ModelLine> = [], cases: [Int; 3] = [0; 3], loose: [Int; 3] = [0; 3] }

fn Cellar.assign_size(edit self, size: Int, awaits_more: Bool) {
  var trial = copy self, cases_alone = copy self, is_case_missing = false, is_waiting = false
  for at in 0..trial.lines.size {
    wanted = trial.lines[at].wanted
    while wanted.is_cased and trial.lines[at].owed[size] >= per_case[size] {
      if trial.cases[size] == 0 {
        is_case_missing = true
        break
      }

      trial.give_case(at, size)
      if not is_waiting { cases_alone.give_case(at, size) }
    }

    while (wanted.agrees or not wanted.is_cased) and trial.lines[at].owed[size] > 0 {
      if not trial.give_bottle(at, size) { break }
      is_waiting = true
    }
  }

  self = if awaits_more and is_case_missing { cases_alone } else { trial }
}

fn Cellar.give_case(edit self, at: Int, size: Int) {
  @cases[size] -= 1
  @lines[at].owed[size] -= per_case[size]
  @lines[at].got[size] += per_case[size]
}

fn Cellar.give_bottle(edit self, at: Int, size: Int) -> Bool {
  if @loose[size] == 0 {
    if @cases[size] == 0 { return false }
    @cases[size] -= 1
    @loose[size] = per_case[size]
  }

  @loose[size] -= 1
  @lines[at].owed[size] -= 1
  @lines[at].got[size] += 1
  true
}

fn Cellar.expect_server_agrees(self, wine: Int) {
  stock = admin().get("/wines/{wine}/stock")
  for at, size in BottleSize.all {
    expect stock.int_at("{size.name}.cases") == @cases[at]
    expect stock.int_at("{size.name}.loose") == @loose[at]
  }

  for line in @lines {
    shown = admin().get("/lines/{line.id}")
    for at, size in BottleSize.all { expect shown.int_at("assigned.{size.name}") == line.got[at] }
  }
}

// Returns the model, with its lines in rank order.
fn sell(wine: Int, orders: Orders, priorities: [Few; 3]) -> Cellar {
  names = ["ann", "bo", "cy"]
  customers = names.map(name => add_customer(name))
  for at, name in names { set_priority(name, priorities[at] + 1) }

  var cellar = Cellar {}
  for wanted in orders {
    (customer, part) = (customers[wanted.customer], if wanted.is_cased { 12 } else { 4 })
    bottles = part * (wanted.extra + 1)
    placed = order(customer, wine, bottles, if wanted.is_cased { :cases } else { :loose })
    id = admin().post("/orders/{placed.int_at("id")}/payment", "").int_at("lines.0.id")
    if wanted.is_cased and wanted.agrees { expect agree_to_loose(customer, id).status() == 200 }
    if wanted.first_part != :bottle {
      expect resize(customer, id, part, :bottle, wanted.first_part).status() == 200
    }

    var owed = [0, bottles - part, 0]
    owed[Int(wanted.first_part)] += part * 750 / ml[Int(wanted.first_part)]
    cellar.lines.push(ModelLine { id, priority: priorities[wanted.customer], wanted, owed })
  }

  cellar.lines.sort_by(line => line.priority)
  cellar
}

test "the server agrees with a model of the cellar" (
  orders: Orders,
  priorities: [Few; 3],
  arrivals: Arrivals,
) {
  set_time_limit(2m)
  with_server(() => {
    wine = new_wine()
    lot = buy(wine, 1000)
    var cellar = sell(wine, orders, priorities), shipped_cases = 0
    for arrival in arrivals.filter(each => each.sealed + each.broken > 0) {
      (size, smashed) = (Int(arrival.size), arrival.smashed * arrival.broken)
      reply = deliver(lot, arrival.size, arrival.sealed, arrival.broken, broken_bottles: smashed)
      expect reply.status() == 201
      shipped_cases += arrival.sealed + arrival.broken
      cellar.cases[size] += arrival.sealed
      cellar.loose[size] += arrival.broken * per_case[size] - smashed
      if arrival.then_assign {
        expect admin().post("/wines/{wine}/assignments", "").status() == 200
        for each_size in 0..3 { cellar.assign_size(each_size, awaits_more: true) }
        cellar.expect_server_agrees(wine)
      }
    }

    _ = release(lot, shipped_cases * 12)
    settled = admin().post("/wines/{wine}/settlement", "")
    for size in 0..3 { cellar.assign_size(size, awaits_more: false) }
    cellar.expect_server_agrees(wine)

    short = cellar.lines.filter(line => line.owed != [0, 0, 0])
    expect settled.int_at("refunds.size") == short.size
    for at, line in short {
      half_cents = (line.owed[0] + 2 * line.owed[1] + 4 * line.owed[2]) * 5001
      expect settled.int_at("refunds.{at}.line_id") == line.id
      expect settled.int_at("refunds.{at}.cents") == (half_cents + 1) / 2
    }

    expect admin().get("/owed/lines").int_at("items.size") == 0
  })
}
