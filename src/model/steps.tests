// Takes each step of a campaign on both the server and the model, and expects the same answer.
import json
import server/scenarios { Reply }
import ../scenes { Person }
import ../sizes { BottleSize, CaseSizes }
import ./cellar { Bottling, Breakage, Cellar, Counts, Refusal, Settlement, Shipment }
import ./inputs { Arrival, Choices, Damage, Event, Few, NewOrder }

pub data LineIds { id: Int, order_id: Int }

// The model, and the server's id for each thing in the model's lists, at the same position.
pub data Campaign {
  model: Cellar,
  wine: Int,
  customers: List<Person>,
  lots: List<Int> = [],
  lines: List<LineIds> = [],
  instructions: List<Int> = [],
  deliveries: List<Int> = [],
  breakages: List<Int> = [],
}

// Every campaign opens with these two confirmed lots, of ten cases and of two.
pub const main_lot = 0
pub const small_lot = 1

pub fn Campaign.open(per_case: CaseSizes, priorities: [Few; 3]) -> Campaign {
  customers = ["ann", "bo", "cy"].map(name => scenes.add_customer(name))
  add_another_wine(customers[0])
  CaseSizes { half, bottle, magnum } = per_case
  model = Cellar { per_case: Counts { half, bottle, magnum } }
  var campaign = Campaign { model, wine: scenes.new_wine("Lune", per_case), customers }
  for customer, priority in priorities { campaign.rank(customer, priority + 1) }
  expect campaign.add_lot(10) == main_lot and campaign.add_lot(2) == small_lot
  campaign
}

// None of this other wine's lots, stock, breakages, sales or refunds may count toward the model's.
fn add_another_wine(customer: Person) {
  wine = scenes.new_wine("Soleil")
  lot = scenes.buy(wine, 36)
  _ = (scenes.paid_line(customer, wine, 24, :cases), scenes.order(customer, wine, 1, :loose))
  _ = scenes.deliver(lot, :bottle, sealed_cases: 1, broken_cases: 2, broken_bottles: 3)
  _ = scenes.find_broken(wine, :bottle, bottles: 2)
  expect scenes.settle(wine).int_at("refunds.size") == 1
}

// Takes the model's step, and expects the server's reply to be the same refusal, or else a success.
// Returns whether the step went through.
fn on_both(reply: Reply, model_step: fn() fails Refusal) -> Bool {
  model_step() catch refusal {
    expect scenes.conflict(reply) == refusal.name
    return false
  }

  expect reply.status() < 300
  true
}

pub fn as_json(bottling: Bottling) -> Text {
  json.object().put("halves", bottling.halves).put("magnums", bottling.magnums).finish()
}

pub fn Campaign.owner(self, at: Int) -> Person { @customers[@model.lines[at].customer] }

// Returns the lot's position.
pub fn Campaign.add_lot(edit self, cases: Int, is_confirmed: Bool = true) -> Int {
  bottles = cases * @model.per_case.bottle
  id = if is_confirmed {
    scenes.buy(@wine, bottles)
  } else {
    scenes.add_unconfirmed_lot(@wine, bottles).int_at("id")
  }

  @model.add_lot(bottles, is_confirmed)
  @lots.push(id)
  @lots.size - 1
}

pub fn Campaign.release(edit self, lot: Int, released_ml: Int) {
  _ = on_both(scenes.release_ml(@lots[lot], released_ml), () => @model.release(lot, released_ml))
}

// Places the order, and then does all else that it says.
pub fn Campaign.sell(edit self, order: NewOrder, price: Int) {
  expect scenes.change_price(@wine, price).status() < 300

  NewOrder { customer, is_cased, .. } = order
  bottles = (order.extra + 1) * if is_cased { @model.per_case.bottle } else { 4 }
  reply = scenes.order(@customers[customer], @wine, bottles, if is_cased { :cases } else { :loose })
  if not on_both(reply, () => @model.sell(customer, bottles, is_cased, price)) { return }

  expect reply.int_at("total_cents") == bottles * price
  at = @lines.size
  @lines.push(LineIds { id: reply.int_at("lines.0.id"), order_id: reply.int_at("id") })
  if order.pays_later < 2 { @pay(at) }
  if order.agrees { @agree(at, true) }
  @accept(at, order.accepts)
  if order.first_part != :bottle { @change_size(at, order.first_part, 0) }
}

fn Campaign.pay(edit self, at: Int) {
  _ = on_both(scenes.pay_order(@lines[at].order_id), () => @model.pay(at))
}

// Dropping an order's only line cancels it.
fn Campaign.cancel(edit self, at: Int, by_dropping_it: Bool) {
  path = if by_dropping_it { "/lines/{@lines[at].id}" } else { "/orders/{@lines[at].order_id}" }
  if on_both(@owner(at).delete(path), () => @model.cancel(at)) { _ = @lines.remove(at) }
}

// Standard bottles become halves or magnums, and the commoner of those become standard again.
pub fn Campaign.change_size(edit self, at: Int, to: BottleSize, extra: Few) {
  line = @model.lines[at]
  commoner: BottleSize = if line.ordered.half > line.ordered.magnum { :half } else { :magnum }
  from = if to == :bottle { commoner } else { BottleSize.bottle }
  count = if line.is_cased { @model.per_case.at(from) * (extra + 1) } else { 4 - extra }
  reply = scenes.resize(@owner(at), @lines[at].id, count, from, to)
  _ = on_both(reply, () => @model.change_size(at, count, from, to))
}

pub fn Campaign.agree(edit self, at: Int, agrees: Bool) {
  reply = scenes.agree_to_loose(@owner(at), @lines[at].id, agrees)
  _ = on_both(reply, () => @model.agree(at, agrees))
}

pub fn Campaign.accept(edit self, at: Int, choices: Choices) {
  sizes = Set.of(choices).keys()
  _ = on_both(scenes.accept(@owner(at), @lines[at].id, sizes), () => @model.accept(at, sizes))
}

fn Campaign.pass_on(edit self, at: Int, to: Few) {
  (old_owner, new_owner) = (@owner(at), @customers[to])
  reply = scenes.pass_order(@lines[at].order_id, new_owner.id)
  if on_both(reply, () => @model.pass_on(at, to)) and new_owner.id != old_owner.id {
    expect old_owner.get("/lines/{@lines[at].id}").status() == 404
  }
}

fn Campaign.rank(edit self, customer: Few, priority: Int) {
  scenes.set_priority(@customers[customer].id, priority)
  @model.priorities[customer] = priority
}

pub fn Campaign.instruct(edit self) {
  reply = scenes.instruct(@wine)
  if on_both(reply, () => @model.instruct()) {
    expect reply.json_at("bottling") == as_json(@model.instructions[@instructions.size].bottling)
    @instructions.push(reply.int_at("id"))
  }
}

fn Campaign.confirm_instruction(edit self, at: Int) {
  expect scenes.confirm_instruction(@instructions[at]).status() < 300
  @model.instructions[at].is_confirmed = true
}

pub fn shipment_of(arrival: Arrival) -> Shipment {
  Arrival { size, sealed, broken, loose, smashed, .. } = arrival
  Shipment {
    size: if arrival.is_standard { :bottle } else { size },
    sealed,
    broken,
    loose,
    smashed,
  }
}

// No more is smashed than there is, and an empty shipment isn't entered. `note` is the delivery's
// reference, which is otherwise a new one.
pub fn Campaign.receive(edit self, drawn: Shipment, lots: [Int], note: Text? = none) {
  Shipment { size, sealed, broken, loose, .. } = drawn
  if sealed + broken + loose == 0 { return }

  smashed = min(drawn.smashed, broken * @model.per_case.at(size) + loose)
  ids = lots.map(lot => @lots[lot])
  reply = scenes.deliver(ids[0], size, sealed, broken, loose, smashed, ids[1..], note)
  if on_both(reply, () => @model.receive(Shipment { ..drawn, smashed }, lots, note)) {
    @deliveries.push(reply.int_at("id"))
  }
}

fn Campaign.take_back_delivery(edit self, at: Int) {
  reply = scenes.admin().delete("/deliveries/{@deliveries[at]}")
  if on_both(reply, () => @model.take_back_delivery(at)) { _ = @deliveries.remove(at) }
}

pub fn Campaign.find_broken(edit self, damage: Damage) {
  Damage { cases, bottles } = damage
  size = @model.deliveries.last()?.size else BottleSize.bottle
  reply = scenes.find_broken(@wine, size, cases, bottles)
  if cases + bottles == 0 {
    expect reply.status() == 400
  } else if on_both(reply, () => @model.find_broken(Breakage { size, cases, bottles })) {
    @breakages.push(reply.int_at("id"))
  }
}

fn Campaign.take_back_breakage(edit self, at: Int) {
  reply = scenes.admin().delete("/breakages/{@breakages[at]}")
  if on_both(reply, () => @model.take_back_breakage(at)) { _ = @breakages.remove(at) }
}

pub fn Campaign.assign(edit self, holds_back: Bool) {
  plan = scenes.assignment_plan(@wine, holds_back)
  reply = scenes.assign(@wine, holds_back)
  expect reply.status() < 300 and reply.body == plan.body
  @model.assign(holds_back)
}

fn Campaign.settle(edit self) {
  plan = scenes.settlement_plan(@wine)
  reply = scenes.settle(@wine)
  var trial = copy @model, expected = Settlement {}
  _ = on_both(plan, () => _ = trial.settle())
  if not on_both(reply, () => expected = @model.settle()) { return }

  for part in ["assignments", "refunds"] { expect reply.json_at(part) == plan.json_at(part) }
  expect scenes.admin().get("/wines/{@wine}/stock").body == plan.json_at("stock_left")
  @expect_refunds(reply, expected.refunds)
  @expect_substitutes_last(reply, expected.substitutes)
}

fn Campaign.expect_refunds(self, settled: Reply, refunds: [(Int, Int)]) {
  expect settled.int_at("refunds.size") == refunds.size
  for at, (line, cents) in refunds {
    expect settled.int_at("refunds.{at}.line_id") == @lines[line].id
    expect settled.int_at("refunds.{at}.customer_id") == @owner(line).id
    expect settled.int_at("refunds.{at}.cents") == cents
  }
}

fn Campaign.expect_substitutes_last(self, settled: Reply, substitutes: [(Int, BottleSize)]) {
  first = settled.int_at("assignments.size") - substitutes.size
  for at in 0..first + substitutes.size {
    expect settled.json_at("assignments.{at}.substitute") == "{at >= first}"
  }

  for at, (line, size) in substitutes {
    expect settled.int_at("assignments.{first + at}.line_id") == @lines[line].id
    expect settled.text_at("assignments.{first + at}.size") == size.name
  }
}

// Cuts each lot to what has come. The wine can't be settled while any is still awaited.
pub fn Campaign.finish(edit self) {
  for lot in 0..@lots.size {
    @release(lot, @model.lots[lot].shipped_ml)
    @settle()
  }
}

pub fn Campaign.undergo(edit self, event: Event) {
  match event {
    :add_lot(cases, is_confirmed) => _ = @add_lot(cases + 1, is_confirmed)
    :cut(pick, quarters_left) => {
      lot = pick % @lots.size
      @release(lot, @model.lots[lot].bought_ml / 375 * (quarters_left + 1) / 4 * 375)
    }
    :pay(line) => {
      // An order that's waiting for its payment goes first.
      waiting = @model.lines.find_where(each => each.paid_turn is none)
      if not @lines.is_empty() { @pay(waiting else line % @lines.size) }
    }
    :cancel(line, by_dropping_it) => if not @lines.is_empty() {
      @cancel(line % @lines.size, by_dropping_it)
    }
    :change_size(line, to, extra) => if not @lines.is_empty() {
      @change_size(line % @lines.size, to, extra)
    }
    :agree(line, agrees) => if not @lines.is_empty() { @agree(line % @lines.size, agrees) }
    :accept(line, choices) => if not @lines.is_empty() { @accept(line % @lines.size, choices) }
    :pass_on(line, to) => if not @lines.is_empty() { @pass_on(line % @lines.size, to) }
    :rank(customer, priority) => @rank(customer, priority + 1)
    :confirm_instruction(pick) => if not @instructions.is_empty() {
      @confirm_instruction(pick % @instructions.size)
    }
    :take_back_delivery(pick) => if not @deliveries.is_empty() {
      @take_back_delivery(pick % @deliveries.size)
    }
    :take_back_breakage(pick) => if not @breakages.is_empty() {
      @take_back_breakage(pick % @breakages.size)
    }
    :settle => @settle()
  }
}
