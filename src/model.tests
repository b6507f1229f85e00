// Takes one wine from its orders to its refunds, on the server and on a model that moves a bottle
// or a case at a time. The model follows README.md, and uses none of the server's code.
import json { Json }
import server/scenarios { Reply }
import ./scenes {
  Person, accept, add_customer, admin, agree_to_loose, buy, confirm_instruction, cover_of, deliver,
  find_broken, instruct, new_wine, order, paid_line, pass_order, pay_order, resize, set_priority,
  settle, settlement_plan, with_server,
}
import ./sizes { BottleSize, CaseSizes }

with scenarios

// ## What can happen

type Few = Int where 0 <= it <= 2

// Names a line, a lot, an instruction, a delivery or a breakage, by counting around those that
// there are.
type Pick = Int where 0 <= it <= 5

// A size that's drawn twice is only sent once.
type Choices = List<BottleSize> where it.size <= 4

// An order is for one to three cases, or for 4, 8 or 12 loose bottles.
data Wanted {
  customer: Few,
  extra: Few,
  is_cased: Bool,
  agrees: Bool,
  accepts: Choices,
  first_part: BottleSize,
  pays_later: Few,  // if it's 2
}

// Most deliveries are of standard bottles, since most orders are.
data Arrival {
  is_standard: Bool,
  size: BottleSize,
  sealed: Few,
  broken: Few,
  loose: Few,
  smashed: Few,
}

// What's found broken later, in the size that was last delivered.
data Damage { cases: Few, bottles: Few }

type Event =
  | add_lot(cases: Few, is_confirmed: Bool)
  | cut(lot: Pick, quarters_left: Few)
  | pay(Pick)
  | cancel(line: Pick, by_dropping_it: Bool)
  | change_size(line: Pick, to: BottleSize, extra: Few)
  | agree(Pick, Bool)
  | accept(Pick, Choices)
  | pass_on(line: Pick, to: Few)
  | rank(customer: Few, priority: Few)
  | confirm_instruction(Pick)
  | take_back(Pick)
  | take_back_breakage(Pick)
  | settle

// Each order has a price of its own, and something else happens after each order and each delivery.
data Sale { price: Few, wanted: Wanted, then_instruct: Bool, then: Event }

data Visit {
  lots: Picks,
  arrival: Arrival,
  then_assign: Bool,
  holds_back: Bool,
  damage: Damage?,
  then: Event,
}

type Picks = List<Pick> where 1 <= it.size <= 2
type Sales = List<Sale> where 3 <= it.size <= 6
type Visits = List<Visit> where 3 <= it.size <= 8

// ## The model

// Its lists are indexed by size: half, bottle and magnum.
const ml = [375, 750, 1500]
const case_sizes = [[24, 12, 6], [2, 6, 3], [8, 4, 1]]
const prices = [5001, 1, 19_999]
const names = ["ann", "bo", "cy"]

data Lot { id: Int, bought_ml: Int, released_ml: Int, is_confirmed: Bool, shipped_ml: Int = 0 }

data Delivery {
  id: Int,
  reference: Text,
  entered_on: Int,
  halves_from: List<Int>,  // the lot that each half bottle's worth came from
  size: Int,
  sealed: Int,
  sound: Int,
  shipped_ml: Int,
  broken_ml: Int,
}

data Breakage { id: Int, size: Int, cases: Int, bottles: Int }

data Line {
  id: Int,
  order_id: Int,
  customer: Int,
  price: Int,
  is_cased: Bool,
  ordered: [Int; 3],
  agrees: Bool = false,
  accepted: List<BottleSize> = [],
  paid_turn: Int? = none,
  owed: [Int; 3] = [0; 3],
  cases: [Int; 3] = [0; 3],
  loose: [Int; 3] = [0; 3],
  substitutes: [Int; 3] = [0; 3],  // in bottles, which `cases` and `loose` count too
  refunded_ml: Int = 0,
}

data Bottling is Json { halves: Int, magnums: Int }
data Instruction { id: Int, bottling: Bottling, is_confirmed: Bool = false }

data Cellar {
  wine: Int,
  per_case: [Int; 3],
  customers: List<Person>,
  priorities: [Int; 3] = [100; 3],
  lots: List<Lot> = [],
  deliveries: List<Delivery> = [],
  breakages: List<Breakage> = [],
  lines: List<Line> = [],
  instructions: List<Instruction> = [],
  cases: [Int; 3] = [0; 3],
  loose: [Int; 3] = [0; 3],
}

fn volume(bottles: [Int; 3]) -> Int { 375 * bottles[0] + 750 * bottles[1] + 1500 * bottles[2] }

fn Line.takes_loose(self) -> Bool { @agrees or not @is_cased }
fn Line.sold_ml(self) -> Int { volume(@ordered) - @refunded_ml }

fn Cellar.released_ml(self) -> Int {
  @lots.filter(lot => lot.is_confirmed).sum(lot => lot.released_ml)
}

fn Cellar.covered_ml(self) -> Int {
  @released_ml()
    - @deliveries.sum(each => each.broken_ml)
    - @breakages.sum(each => each.bottles * ml[each.size])
}

fn Cellar.sold_ml(self) -> Int { @lines.sum(line => line.sold_ml()) }
fn Cellar.awaits_more(self) -> Bool { @lots.any(lot => lot.shipped_ml < lot.released_ml) }

// Returns the positions of the paid lines.
fn Cellar.ranked(self) -> List<Int> {
  var paid = List<(Int, Int, Int)>()
  for at, line in @lines {
    if line.paid_turn is some(turn) { paid.push((@priorities[line.customer], turn, at)) }
  }

  paid.sorted().map(each => each.2)
}

// What a line would never get of a size, if the estate sent this many more and that was all.
fn Cellar.shortage(self, at: Int, size: Int, filled: Int) -> Int {
  var trial = copy self
  trial.cases[size] += filled / @per_case[size]
  trial.loose[size] += filled % @per_case[size]
  trial.assign_size(size, holds_back: false)
  trial.lines[at].owed[size]
}

// Each number of bottles that's worth filling for a line, with what it would then be short of.
fn Cellar.options(self, at: Int, size: Int, filled: Int, left_ml: Int) -> List<(Int, Int)> {
  if @lines[at].owed[size] == 0 { return [(0, 0)] }

  least = @shortage(at, size, filled + left_ml / ml[size])
  var options: List<(Int, Int)> = [(0, @shortage(at, size, filled))], more = 0
  while options[options.size - 1].1 > least {
    more += 1
    short = @shortage(at, size, filled + more)
    if short < options[options.size - 1].1 { options.push((more, short)) }
  }

  options
}

// In rank order, a line tries every way to bottle the wine that's left. It takes the one that
// leaves it short of the least volume, then of the fewest magnums, and then of the fewest bottles.
fn Cellar.to_fill(self) -> [Int; 3] {
  var left_ml = @released_ml() - @deliveries.sum(each => each.shipped_ml), filled = [0, 0, 0]
  for at in @ranked() {
    options = [0, 1, 2].map(size => @options(at, size, filled[size], left_ml))
    var ways = List<(Int, Int, Int, [Int; 3])>()
    for half in options[0] {
      for bottle in options[1] {
        for magnum in options[2] {
          (more, short) = ([half.0, bottle.0, magnum.0], [half.1, bottle.1, magnum.1])
          if volume(more) <= left_ml { ways.push((volume(short), short[2], short[1], more)) }
        }
      }
    }

    best = ways.min_by(way => (way.0, way.1, way.2)) else panic("filling nothing always fits")
    for size in 0..3 { filled[size] += best.3[size] }
    left_ml -= volume(best.3)
  }

  filled
}

// An instruction's totals count what has been shipped. The last one stands if it leaves the estate
// the right number to fill.
fn Cellar.bottling(self) -> Bottling {
  last = @instructions.last()
  var totals = [last?.bottling.halves else 0, 0, last?.bottling.magnums else 0]
  for size, count in @to_fill() {
    shipped = @deliveries.filter(each => each.size == size).sum(each => each.shipped_ml) / ml[size]
    if max(totals[size] - shipped, 0) != count { totals[size] = shipped + count }
  }

  Bottling { halves: totals[0], magnums: totals[2] }
}

// The volume that each paid line would end with, in rank order, if the estate did as it's asked.
fn Cellar.final_volumes(self) -> List<Int> {
  var trial = copy self
  for size, filled in @to_fill() {
    trial.cases[size] += filled / @per_case[size]
    trial.loose[size] += filled % @per_case[size]
  }

  served = trial.once_assigned()
  @ranked().map(at => volume(served.lines[at].ordered) - volume(served.lines[at].owed))
}

fn Cellar.once_assigned(self) -> Cellar {
  var trial = copy self
  for size in 0..3 { trial.assign_size(size, holds_back: false) }
  trial
}

fn Cellar.should_assign_first(self) -> Bool {
  (waiting, assigned) = (@final_volumes(), @once_assigned().final_volumes())
  for at in 0..waiting.size {
    if assigned[at] != waiting[at] { return assigned[at] > waiting[at] }
  }

  false
}

// Returns none if the wine needn't be listed as unconfirmed.
fn Cellar.instruction_status(self) -> Str? {
  if not @awaits_more() { return none }
  if @should_assign_first() { return "assign_first" }

  // Until it's told otherwise, an estate fills only standard bottles.
  last = @instructions.last()
  if @bottling() != (last?.bottling else Bottling { halves: 0, magnums: 0 }) { return "to_send" }
  if last?.is_confirmed else true { none } else { "awaiting_estate" }
}

fn Cellar.assign_size(edit self, size: Int, holds_back: Bool = true) {
  var trial = copy self, cases_alone = copy self, is_case_missing = false, is_waiting = false
  for at in @ranked() {
    while @lines[at].is_cased and trial.lines[at].owed[size] >= @per_case[size] {
      if trial.cases[size] == 0 {
        is_case_missing = true
        break
      }

      trial.give_case(at, size)
      if not is_waiting { cases_alone.give_case(at, size) }
    }

    while @lines[at].takes_loose() and trial.lines[at].owed[size] > 0 {
      if not trial.give_bottle(at, size) { break }
      is_waiting = true
    }
  }

  self = if holds_back and @awaits_more() and is_case_missing { cases_alone } else { trial }
}

fn Cellar.give_case(edit self, at: Int, size: Int) {
  @cases[size] -= 1
  @lines[at].owed[size] -= @per_case[size]
  @lines[at].cases[size] += 1
}

fn Cellar.give_bottle(edit self, at: Int, size: Int) -> Bool {
  if @loose[size] == 0 and not @open_case(size) { return false }

  @loose[size] -= 1
  @lines[at].owed[size] -= 1
  @lines[at].loose[size] += 1
  true
}

// Gives a line a case or a bottle at a time, of each size that it accepts. Returns the volume that
// it's still short of.
fn Cellar.substitute(edit self, at: Int) -> Int {
  var short_ml = volume(@lines[at].owed)
  for choice in copy @lines[at].accepted {
    size = Int(choice)
    while @lines[at].is_cased and @cases[size] > 0 and short_ml >= @per_case[size] * ml[size] {
      @give_case(at, size)
      @lines[at].substitutes[size] += @per_case[size]
      short_ml -= @per_case[size] * ml[size]
    }

    while @lines[at].takes_loose() and short_ml >= ml[size] and @give_bottle(at, size) {
      @lines[at].substitutes[size] += 1
      short_ml -= ml[size]
    }
  }

  @lines[at].owed = [0; 3]
  short_ml
}

fn Cellar.open_case(edit self, size: Int) -> Bool {
  if @cases[size] == 0 { return false }
  @cases[size] -= 1
  @loose[size] += @per_case[size]
  true
}

// Returns false if the stock runs out first.
fn Cellar.smash(edit self, size: Int, damage: Damage) -> Bool {
  for _ in 0..damage.cases {
    if not @open_case(size) { return false }
  }

  for _ in 0..damage.bottles {
    if @loose[size] == 0 { return false }
    @loose[size] -= 1
  }

  true
}

// ## Each step, on both

// Expects a 409 for the first reason that applies, or else success. Returns whether it succeeded.
fn goes_through(reply: Reply, refusals: [(Str, Bool)] = []) -> Bool {
  (code, _) = refusals.first_where(((_, applies)) => applies) else {
    expect reply.status() < 300
    return true
  }

  expect scenes.conflict(reply) == code
  false
}

fn Cellar.add_lot(edit self, cases: Int, is_confirmed: Bool) {
  bottles = cases * @per_case[1]
  id = if is_confirmed {
    buy(@wine, bottles)
  } else {
    body = json.object().put("reference", "hope {@lots.size}").put("bottles", bottles).finish()
    admin().post("/wines/{@wine}/purchases", body).int_at("id")
  }

  @lots.push(Lot { id, bought_ml: bottles * 750, released_ml: bottles * 750, is_confirmed })
}

fn Cellar.release(edit self, at: Int, released_ml: Int) {
  body = json.object().put("released_ml", released_ml).finish()
  reply = admin().put("/purchases/{@lots[at].id}/release", body)
  if goes_through(reply, [("less_than_delivered", released_ml < @lots[at].shipped_ml)]) {
    @lots[at].released_ml = released_ml
  }
}

fn Cellar.sell(edit self, wanted: Wanted, price: Int) {
  body = json.object().put("bottle_price_cents", price).finish()
  _ = goes_through(admin().put("/wines/{@wine}/price", body))

  Wanted { customer, is_cased, .. } = wanted
  bottles = (wanted.extra + 1) * if is_cased { @per_case[1] } else { 4 }
  reply = order(@customers[customer], @wine, bottles, if is_cased { :cases } else { :loose })
  if not goes_through(reply, [("not_covered", @sold_ml() + bottles * 750 > @covered_ml())]) {
    return
  }

  expect reply.int_at("total_cents") == bottles * price
  (id, order_id, at) = (reply.int_at("lines.0.id"), reply.int_at("id"), @lines.size)
  @lines.push(Line { id, order_id, customer, price, is_cased, ordered: [0, bottles, 0] })
  if wanted.pays_later < 2 { @pay(at) }
  if wanted.agrees { @agree(at, true) }
  @accept(at, wanted.accepts)
  if wanted.first_part != :bottle { @change_size(at, wanted.first_part, 0) }
}

fn Cellar.pay(edit self, at: Int) {
  line = @lines[at]
  paid = @lines.filter(each => each.paid_turn is not none)
  is_short = paid.sum(each => each.sold_ml()) + line.sold_ml() > @covered_ml()
  is_new = line.paid_turn is none
  reply = pay_order(line.order_id)
  if goes_through(reply, [("not_covered", is_new and is_short)]) and is_new {
    @lines[at] = Line { ..line, paid_turn: paid.size, owed: line.ordered }
  }
}

// Dropping an order's only line cancels it.
fn Cellar.cancel(edit self, at: Int, by_dropping_it: Bool) {
  line = @lines[at]
  path = if by_dropping_it { "/lines/{line.id}" } else { "/orders/{line.order_id}" }
  reply = @customers[line.customer].delete(path)
  if goes_through(reply, [("already_paid", line.paid_turn is not none)]) { _ = @lines.remove(at) }
}

// Standard bottles become halves or magnums, and the commoner of those become standard again.
fn Cellar.change_size(edit self, at: Int, size: BottleSize, extra: Few) {
  (line, to) = (@lines[at], Int(size))
  from = if to != 1 { 1 } else if line.ordered[0] > line.ordered[2] { 0 } else { 2 }
  count = if line.is_cased { @per_case[from] * (extra + 1) } else { 4 - extra }
  gained = count * ml[from] / ml[to]
  reply = resize(@customers[line.customer], line.id, count, BottleSize.all[from], size)
  if goes_through(reply, [
    ("unpaid", line.paid_turn is none),
    ("refunded", line.refunded_ml > 0),
    ("bottling_closed", not @deliveries.is_empty()),
    ("too_few_bottles", count > line.ordered[from]),
    ("not_whole_bottles", gained * ml[to] != count * ml[from]),
    ("not_whole_cases", line.is_cased and gained % @per_case[to] != 0),
  ]) {
    @lines[at].ordered[from] -= count
    @lines[at].ordered[to] += gained
    @lines[at].owed = @lines[at].ordered
  }
}

fn Cellar.agree(edit self, at: Int, agrees: Bool) {
  line = @lines[at]
  if goes_through(agree_to_loose(@customers[line.customer], line.id, agrees), [
    ("already_loose", not line.is_cased),
    ("already_assigned", not agrees and line.loose != [0, 0, 0]),
  ]) {
    @lines[at].agrees = agrees
  }
}

fn Cellar.accept(edit self, at: Int, choices: Choices) {
  (line, sizes) = (@lines[at], Set.of(choices).keys())
  is_settled = line.refunded_ml > 0 or line.substitutes != [0, 0, 0]
  if goes_through(accept(@customers[line.customer], line.id, sizes), [("settled", is_settled)]) {
    @lines[at].accepted = sizes
  }
}

// The order keeps its turn, but what its old owner agreed to or accepted doesn't bind the new one.
fn Cellar.pass_on(edit self, at: Int, to: Few) {
  line = @lines[at]
  is_served = line.cases != [0, 0, 0] or line.loose != [0, 0, 0] or line.refunded_ml > 0
  if goes_through(pass_order(line.order_id, @customers[to].id), [
    ("unpaid", line.paid_turn is none),
    ("already_assigned", to != line.customer and is_served),
  ]) and to != line.customer {
    expect @customers[line.customer].get("/lines/{line.id}").status() == 404
    @lines[at] = Line { ..line, customer: to, agrees: false, accepted: [] }
  }
}

fn Cellar.rank(edit self, customer: Few, priority: Int) {
  set_priority(@customers[customer].id, priority)
  @priorities[customer] = priority
}

fn Cellar.instruct(edit self) {
  reply = instruct(@wine)
  status = @instruction_status()
  if goes_through(reply, [
    ("assign_first", status == "assign_first"),
    ("nothing_to_send", status != "to_send"),
  ]) {
    expect reply.json_at("bottling") == json.encode(@bottling())
    @instructions.push(Instruction { id: reply.int_at("id"), bottling: @bottling() })
  }
}

fn Cellar.confirm_instruction(edit self, at: Int) {
  _ = goes_through(confirm_instruction(@instructions[at].id))
  @instructions[at].is_confirmed = true
}

// `note` is the delivery's reference, which is otherwise a new one.
fn Cellar.receive(edit self, arrival: Arrival, lots: [Int], note: Text? = none) {
  Arrival { sealed, broken, loose, .. } = arrival
  size = if arrival.is_standard { 1 } else { Int(arrival.size) }
  unsealed = broken * @per_case[size] + loose
  smashed = min(arrival.smashed, unsealed)
  shipped_ml = (sealed * @per_case[size] + unsealed) * ml[size]
  if shipped_ml == 0 { return }

  var halves_from = List<Int>()
  for lot in Set.of(lots) {
    halves_from.grow_by((@lots[lot].released_ml - @lots[lot].shipped_ml) / 375, lot)
  }

  halves_from.truncate(shipped_ml / 375)
  (ids, entered_on) = (lots.map(lot => @lots[lot].id), lots[0])
  reply = deliver(ids[0], BottleSize.all[size], sealed, broken, loose, smashed, ids[1..], note)
  counted_on = @deliveries
    .filter(each => some(each.reference) == note and each.size == size)
    .flat_map(each => each.halves_from + [each.entered_on])
  if goes_through(reply, [
    ("unconfirmed", lots.any(lot => not @lots[lot].is_confirmed)),
    ("more_than_released", shipped_ml > 375 * halves_from.size),
    ("reference_taken", counted_on.any(lot => lot == entered_on or halves_from.has(lot))),
  ]) {
    for lot in halves_from { @lots[lot].shipped_ml += 375 }
    (id, sound, broken_ml) = (reply.int_at("id"), unsealed - smashed, smashed * ml[size])
    reference = reply.text_at("reference")
    @deliveries.push(Delivery {
      id,
      reference,
      entered_on,
      halves_from,
      size,
      sealed,
      sound,
      shipped_ml,
      broken_ml,
    })

    @cases[size] += sealed
    @loose[size] += sound
  }
}

fn Cellar.take_back(edit self, at: Int) {
  Delivery { id, size, sealed, sound, .. } = @deliveries[at]
  is_needed = @cases[size] < sealed or @loose[size] < sound
  if goes_through(admin().delete("/deliveries/{id}"), [("already_assigned", is_needed)]) {
    for lot in @deliveries.remove(at).halves_from { @lots[lot].shipped_ml -= 375 }
    @cases[size] -= sealed
    @loose[size] -= sound
  }
}

fn Cellar.find_broken(edit self, damage: Damage) {
  (size, cases, bottles) = (@deliveries.last()?.size else 1, damage.cases, damage.bottles)
  reply = find_broken(@wine, BottleSize.all[size], cases, bottles)
  if cases + bottles == 0 {
    expect reply.status() == 400
    return
  }

  var after = copy self
  if goes_through(reply, [("not_in_stock", not after.smash(size, damage))]) {
    self = after
    @breakages.push(Breakage { id: reply.int_at("id"), size, cases, bottles })
  }
}

// Its bottles are whole again, and its cases have to be filled from the loose stock.
fn Cellar.take_back_breakage(edit self, at: Int) {
  Breakage { id, size, cases, bottles } = @breakages[at]
  loose = @loose[size] + bottles - cases * @per_case[size]
  if goes_through(admin().delete("/breakages/{id}"), [("already_assigned", loose < 0)]) {
    _ = @breakages.remove(at)
    @cases[size] += cases
    @loose[size] = loose
  }
}

fn Cellar.assign(edit self, holds_back: Bool) {
  query = if holds_back { "" } else { "?hold_back=false" }
  plan = admin().get("/wines/{@wine}/assignment-plan{query}")
  reply = admin().post("/wines/{@wine}/assignments{query}", "")
  expect goes_through(reply) and reply.body == plan.body
  for size in 0..3 { @assign_size(size, holds_back) }
}

fn Cellar.settle(edit self) {
  plan = settlement_plan(@wine)
  reply = settle(@wine)
  refusals = [("awaiting_delivery", @awaits_more())]
  _ = goes_through(plan, refusals)
  if not goes_through(reply, refusals) { return }

  for part in ["assignments", "refunds"] { expect reply.json_at(part) == plan.json_at(part) }
  expect admin().get("/wines/{@wine}/stock").body == plan.json_at("stock_left")

  for size in 0..3 { @assign_size(size) }

  var substitutes = List<(Int, Text)>(), refunds = 0
  for at in @ranked().filter(at => @lines[at].owed != [0, 0, 0]) {
    short_ml = @substitute(at)
    edit line = @lines[at]
    for size in line.accepted {
      if line.substitutes[Int(size)] > 0 { substitutes.push((line.id, size.name)) }
    }

    if short_ml == 0 { continue }
    half_cents = short_ml / 375 * line.price
    expect reply.int_at("refunds.{refunds}.line_id") == line.id
    expect reply.int_at("refunds.{refunds}.customer_id") == @customers[line.customer].id
    expect reply.int_at("refunds.{refunds}.cents") == (half_cents + 1) / 2
    line.refunded_ml = short_ml
    refunds += 1
  }

  expect reply.int_at("refunds.size") == refunds
  expect_substitutes_last(reply, substitutes)
}

// Each substitute is named by its line and its size.
fn expect_substitutes_last(settled: Reply, substitutes: [(Int, Text)]) {
  first = settled.int_at("assignments.size") - substitutes.size
  for at in 0..first + substitutes.size {
    expect settled.json_at("assignments.{at}.substitute") == "{at >= first}"
  }

  for at, (line_id, size) in substitutes {
    expect settled.int_at("assignments.{first + at}.line_id") == line_id
    expect settled.text_at("assignments.{first + at}.size") == size
  }
}

// Cuts each lot to what has come. The wine can't be settled while any is still awaited.
fn Cellar.finish(edit self) {
  for at in 0..@lots.size {
    @release(at, @lots[at].shipped_ml)
    @settle()
  }
}

fn Cellar.undergo(edit self, event: Event) {
  match event {
    :add_lot(cases, is_confirmed) => @add_lot(cases + 1, is_confirmed)
    :cut(lot, quarters_left) => {
      at = lot % @lots.size
      @release(at, @lots[at].bought_ml / 375 * (quarters_left + 1) / 4 * 375)
    }
    :pay(line) => {
      // An order that's waiting for its payment goes first.
      waiting = @lines.find_where(each => each.paid_turn is none)
      if not @lines.is_empty() { @pay(waiting else line % @lines.size) }
    }
    :cancel(line, by_dropping_it) => if not @lines.is_empty() {
      @cancel(line % @lines.size, by_dropping_it)
    }
    :change_size(line, to, extra) => if not @lines.is_empty() {
      @change_size(line % @lines.size, to, extra)
    }
    :agree(line, agrees) => if not @lines.is_empty() { @agree(line % @lines.size, agrees) }
    :accept(line, choices) => if not @lines.is_empty() { @accept(line % @lines.size, choices) }
    :pass_on(line, to) => if not @lines.is_empty() { @pass_on(line % @lines.size, to) }
    :rank(customer, priority) => @rank(customer, priority + 1)
    :confirm_instruction(pick) => if not @instructions.is_empty() {
      @confirm_instruction(pick % @instructions.size)
    }
    :take_back(delivery) => if not @deliveries.is_empty() {
      @take_back(delivery % @deliveries.size)
    }
    :take_back_breakage(breakage) => if not @breakages.is_empty() {
      @take_back_breakage(breakage % @breakages.size)
    }
    :settle => @settle()
  }
}

// ## Comparing them

fn Cellar.expect_server_agrees(self) {
  cover = cover_of(@wine)
  expect cover.int_at("covered_ml") == @covered_ml() and cover.int_at("sold_ml") == @sold_ml()

  lots = admin().get("/wines/{@wine}/purchases")
  for at, lot in @lots {
    expect lots.int_at("items.{at}.delivered_ml") == lot.shipped_ml
  }

  @expect_same_instructions()
  expect admin().list_size("/orders") == @lines.size + 2  // with the other wine's

  stock = admin().get("/wines/{@wine}/stock")
  for at, size in BottleSize.all {
    expect stock.int_at("{size.name}.cases") == @cases[at]
    expect stock.int_at("{size.name}.loose") == @loose[at]
  }

  assignments = json.parse(admin().get("/assignments?wine_id={@wine}&limit=100").body)
  for line in @lines {
    shown = admin().get("/lines/{line.id}")
    expect shown.int_at("customer_id") == @customers[line.customer].id
    expect (shown.json_at("agreed_to_loose_at") != "null") == line.agrees
    expect shown.int_at("refunded_ml") == line.refunded_ml
    expect shown.int_at("substituted_ml") == volume(line.substitutes)
    expect shown.json_at("accepted_sizes") == json.encode(line.accepted)
    for at, size in BottleSize.all {
      given = assignments.at("items")
        .items()
        .filter(each => each.at("line_id").int() == line.id and each.at("size").text() == size.name)
      expect given.all(each => each.at("customer_id").int() == @customers[line.customer].id)
      expect given.sum(each => each.at("cases").int()) == line.cases[at]
      expect given.sum(each => each.at("loose").int()) == line.loose[at]
      expect shown.int_at("assigned.{size.name}") == line.cases[at] * @per_case[at] + line.loose[at]
      expect shown.int_at("ordered.{size.name}") == line.ordered[at]
      expect shown.int_at("owed.{size.name}") == line.owed[at]
    }
  }
}

fn Cellar.expect_same_instructions(self) {
  unconfirmed = admin().get("/instructions/unconfirmed")
  if @instruction_status() is some(status) {
    expect unconfirmed.int_at("items.size") == 1 and unconfirmed.text_at("items.0.status") == status
    needed = if status == "assign_first" { @once_assigned().bottling() } else { @bottling() }
    expect unconfirmed.json_at("items.0.needed") == json.encode(needed)
  } else {
    expect unconfirmed.int_at("items.size") == 0
  }
}

// Few runs would have a short release that ends inside an order. So this tries one that ends in
// each fifth of what's sold, and then puts the lot back as it was.
fn Cellar.try_short_releases(edit self) {
  (was_ml, others_ml) = (@lots[0].released_ml, @released_ml() - @lots[0].released_ml)
  for fifths in 1..5 {
    @release(0, (@sold_ml() / 375 * fifths / 5 * 375 - others_ml).clamp(0, was_ml))
    @expect_same_instructions()
  }

  @release(0, was_ml)
}

// None of this other wine's lots, stock, breakages, sales or refunds may count toward the model's.
fn add_another_wine(customer: Person) {
  wine = new_wine("Soleil")
  lot = buy(wine, 36)
  _ = (paid_line(customer, wine, 24, :cases), order(customer, wine, 1, :loose))
  _ = deliver(lot, :bottle, sealed_cases: 1, broken_cases: 2, broken_bottles: 3)
  _ = find_broken(wine, :bottle, bottles: 2)
  expect settle(wine).int_at("refunds.size") == 1
}

fn open_cellar(per_case: [Int; 3], priorities: [Few; 3]) -> Cellar {
  customers = names.map(name => add_customer(name))
  add_another_wine(customers[0])
  wine = new_wine("Lune", CaseSizes { half: per_case[0], bottle: per_case[1], magnum: per_case[2] })
  var cellar = Cellar { wine, per_case, customers }
  for customer, priority in priorities { cellar.rank(customer, priority + 1) }
  for cases in [10, 2] { cellar.add_lot(cases, is_confirmed: true) }
  cellar
}

test "the server agrees with a model of the cellar" (
  cases: Few,
  priorities: [Few; 3],
  sales: Sales,
  visits: Visits,
  afterward: Arrival,
) {
  set_time_limit(2m)
  with_server(() => {
    var cellar = open_cellar(case_sizes[cases], priorities)
    for sale in sales {
      cellar.sell(sale.wanted, prices[sale.price])
      if sale.then_instruct { cellar.instruct() }
      cellar.undergo(sale.then)
      cellar.expect_server_agrees()
    }

    cellar.try_short_releases()
    for visit in visits {
      cellar.receive(visit.arrival, visit.lots.map(pick => pick % cellar.lots.size))
      if visit.then_assign { cellar.assign(visit.holds_back) }
      if visit.damage is some(damage) { cellar.find_broken(damage) }
      cellar.undergo(visit.then)
      cellar.expect_server_agrees()
    }

    cellar.finish()
    for at in 0..cellar.lines.size { cellar.agree(at, false) }
    cellar.expect_server_agrees()

    // Wine that turns up after the settlement only goes to a line that's paid after it too.
    cellar.add_lot(4, is_confirmed: true)
    cellar.instruct()
    cellar.receive(afterward, [cellar.lots.size - 1])
    cellar.undergo(:pay(0))
    cellar.finish()
    cellar.expect_server_agrees()
    expect admin().list_size("/owed/lines") == 0
  })
}

type Orders = List<Wanted> where 4 <= it.size <= 6
type Stocks = [(Few, Few); 3]

// A whole campaign seldom ends with several lines short of one size, and other sizes to spare.
test "the server agrees with the model when the wrong sizes come" (
  cases: Few,
  priorities: [Few; 3],
  orders: Orders,
  stocks: Stocks,
  passed: (Pick, Few)?,
) {
  set_time_limit(2m)
  with_server(() => {
    var cellar = open_cellar(case_sizes[cases], priorities)
    cellar.add_lot(20, is_confirmed: true)
    for at, wanted in orders {
      accepts = wanted.accepts.first_items(3) + [BottleSize.all[at % 3]]
      cellar.sell(Wanted { ..wanted, accepts }, 5001)
    }

    for at, (sealed, loose) in stocks {
      size = BottleSize.all[at]
      cellar.receive(Arrival { is_standard: false, size, sealed, broken: 0, loose, smashed: 0 }, [
        2,
      ])
    }

    if passed is some((line, to)) { cellar.undergo(:pass_on(line, to)) }
    cellar.finish()
    for at in 0..cellar.lines.size { cellar.accept(at, []) }
    cellar.expect_server_agrees()
  })
}

// A whole campaign seldom has broken cases in stock, several lines waiting and just too little to
// come. This adds a case at a time to what's to come, and has each customer change their mind
// about loose bottles at each step.
test "the server agrees with the model when cases come broken and the rest is scarce" (
  cases: Few,
  priorities: [Few; 3],
  orders: Orders,
  stocks: Stocks,
) {
  set_time_limit(2m)
  with_server(() => {
    var cellar = open_cellar(case_sizes[cases], priorities)
    cellar.add_lot(20, is_confirmed: true)
    for at, wanted in orders {
      cellar.sell(Wanted { ..wanted, is_cased: wanted.is_cased or at % 3 != 1 }, 5001)
    }

    for at, (extra, smashed) in stocks {
      (size, broken) = (BottleSize.all[at], 1 + extra / 2)
      cellar.receive(Arrival { is_standard: false, size, sealed: 0, broken, loose: 0, smashed }, [
        0, 2,
      ])
    }

    cellar.release(0, cellar.lots[0].shipped_ml)
    cellar.release(1, 0)
    for to_come_ml in 0..=cellar.sold_ml() by cellar.per_case[1] * 750 {
      cellar.release(2, min(cellar.lots[2].shipped_ml + to_come_ml, cellar.lots[2].bought_ml))
      for at in 0..cellar.lines.size {
        cellar.agree(at, not cellar.lines[at].agrees)
        cellar.expect_same_instructions()
      }

      cellar.instruct()
    }
  })
}

// An order for three cases, of which up to two are changed to halves, and then one to magnums.
data Mixed { customer: Few, to_halves: Few, to_magnums: Bool, agrees: Few }  // agrees if it's 2
type MixedOrders = List<Mixed> where 2 <= it.size <= 3

// A whole campaign seldom has a line of several sizes, in cases that hold different volumes.
test "the server agrees with the model on each short release of mixed sizes" (
  priorities: [Few; 3],
  orders: MixedOrders,
) {
  set_time_limit(2m)
  per_case = each([24, 6, 3], [6, 6, 1], [4, 8, 2])
  with_server(() => {
    var cellar = open_cellar(per_case, priorities)
    for at, Mixed { customer, to_halves, to_magnums, agrees } in orders {
      wanted = Wanted {
        customer,
        extra: 2,
        is_cased: true,
        agrees: agrees == 2,
        accepts: [],
        first_part: :bottle,
        pays_later: 0,
      }

      cellar.sell(wanted, 5001)
      if to_halves > 0 { cellar.change_size(at, :half, to_halves - 1) }
      if to_magnums { cellar.change_size(at, :magnum, 0) }
    }

    cellar.release(1, 0)
    for released_ml in 0..=cellar.sold_ml() by 750 {
      cellar.release(0, released_ml)
      cellar.expect_same_instructions()
    }
  })
}

// Most entries are of standard bottles, from the same note.
data Entry { note: Few, size: Few, extra: Few, lots: [Few; 3], then_take_back: Pick }
type Entries = List<Entry> where 6 <= it.size <= 10

test "the server agrees with the model when a note is entered again" (
  lot_sizes: [Few; 3],
  entries: Entries,
) {
  set_time_limit(2m)
  with_server(() => {
    var cellar = open_cellar([2, 2, 1], [0; 3])
    for cases in lot_sizes { cellar.add_lot(cases + 1, is_confirmed: true) }
    for entry in entries {
      (is_standard, loose) = (entry.size < 2, entry.extra)
      arrival = Arrival { is_standard, size: :half, sealed: 1, broken: 0, loose, smashed: 0 }

      // The first lot is large, so it's the last resort.
      cellar.receive(arrival, entry.lots.map(lot => lot + 2) + [0], "BL {entry.note / 2}")
      if entry.then_take_back < 2 { cellar.undergo(:take_back(entry.then_take_back)) }
    }

    cellar.expect_server_agrees()
  })
}
