// A model of one wine's campaign, which moves a bottle or a case at a time. Its sections follow the
// steps in README.md. It never calls the server, and shares only the names of the sizes with it.
//
// Customers, lots, lines, instructions, deliveries and breakages go by their positions in the
// cellar's lists. Each order has one line, and there are no deadlines. A step that the server
// should refuse fails with the code of its 409, and changes nothing.
import ../sizes { BottleSize }

pub type Refusal =
  | already_assigned
  | already_loose
  | already_paid
  | assign_first
  | awaiting_delivery
  | bottling_closed
  | less_than_delivered
  | more_than_released
  | not_covered
  | not_in_stock
  | not_whole_bottles
  | not_whole_cases
  | nothing_to_send
  | reference_taken
  | refunded
  | settled
  | too_few_bottles
  | unconfirmed
  | unpaid

table ml(size: BottleSize) -> Int {
  :half   => 375
  :bottle => 750
  :magnum => 1500
}

// A number for each size.
pub data Counts { half: Int = 0, bottle: Int = 0, magnum: Int = 0 }

pub fn Counts.at(self, size: BottleSize) -> edit Int {
  match size {
    :half => @half
    :bottle => @bottle
    :magnum => @magnum
  }
}

pub fn Counts.volume(self) -> Int { 375 * @half + 750 * @bottle + 1500 * @magnum }
fn Counts.is_zero(self) -> Bool { self == Counts {} }

pub data Cellar {
  per_case: Counts,
  priorities: [Int; 3] = [100; 3],  // of the three customers
  lots: List<Lot> = [],
  lines: List<Line> = [],
  instructions: List<Instruction> = [],
  deliveries: List<Delivery> = [],
  breakages: List<Breakage> = [],
  cases: Counts = Counts {},  // unopened, and in stock
  loose: Counts = Counts {},
}

// ## 1. Buy

pub data Lot { bought_ml: Int, released_ml: Int, is_confirmed: Bool, shipped_ml: Int = 0 }

pub fn Cellar.add_lot(edit self, bottles: Int, is_confirmed: Bool) {
  @lots.push(Lot { bought_ml: bottles * 750, released_ml: bottles * 750, is_confirmed })
}

pub fn Cellar.release(edit self, lot: Int, released_ml: Int) {
  if released_ml < @lots[lot].shipped_ml { fail Refusal.less_than_delivered }
  @lots[lot].released_ml = released_ml
}

pub fn Cellar.released_ml(self) -> Int {
  @lots.filter(lot => lot.is_confirmed).sum(lot => lot.released_ml)
}

pub fn Cellar.covered_ml(self) -> Int {
  @released_ml()
    - @deliveries.sum(each => each.broken_ml)
    - @breakages.sum(each => each.bottles * ml(each.size))
}

fn Cellar.awaits_more(self) -> Bool { @lots.any(lot => lot.shipped_ml < lot.released_ml) }

// ## 2. Sell

pub data Line {
  customer: Int,
  price: Int,
  is_cased: Bool,
  ordered: Counts,
  agrees: Bool = false,  // to loose bottles
  accepted: List<BottleSize> = [],
  paid_turn: Int? = none,
  owed: Counts = Counts {},
  cases: Counts = Counts {},
  loose: Counts = Counts {},
  substitutes: Counts = Counts {},  // in bottles, which `cases` and `loose` count too
  refunded_ml: Int = 0,
}

fn Line.takes_loose(self) -> Bool { @agrees or not @is_cased }
fn Line.sold_ml(self) -> Int { @ordered.volume() - @refunded_ml }
pub fn Cellar.sold_ml(self) -> Int { @lines.sum(line => line.sold_ml()) }

pub fn Cellar.sell(edit self, customer: Int, bottles: Int, is_cased: Bool, price: Int) {
  if @sold_ml() + bottles * 750 > @covered_ml() { fail Refusal.not_covered }
  @lines.push(Line { customer, price, is_cased, ordered: Counts { bottle: bottles } })
}

pub fn Cellar.pay(edit self, at: Int) {
  (line, paid) = (@lines[at], @lines.filter(each => each.paid_turn is not none))
  if line.paid_turn is not none { return }
  if paid.sum(each => each.sold_ml()) + line.sold_ml() > @covered_ml() { fail Refusal.not_covered }
  @lines[at] = Line { ..line, paid_turn: paid.size, owed: line.ordered }
}

pub fn Cellar.cancel(edit self, at: Int) {
  if @lines[at].paid_turn is not none { fail Refusal.already_paid }
  _ = @lines.remove(at)
}

// Returns the paid lines, by their customers' priorities and then by who paid first.
fn Cellar.ranked(self) -> List<Int> {
  var paid = List<(Int, Int, Int)>()
  for at, line in @lines {
    if line.paid_turn is some(turn) { paid.push((@priorities[line.customer], turn, at)) }
  }

  paid.sorted().map(((_, _, at)) => at)
}

// ## 3. Choose sizes

pub fn Cellar.change_size(edit self, at: Int, count: Int, from: BottleSize, to: BottleSize) {
  edit line = @lines[at]
  gained = count * ml(from) / ml(to)
  if line.paid_turn is none { fail Refusal.unpaid }
  if line.refunded_ml > 0 { fail Refusal.refunded }
  if not @deliveries.is_empty() { fail Refusal.bottling_closed }
  if count > line.ordered.at(from) { fail Refusal.too_few_bottles }
  if gained * ml(to) != count * ml(from) { fail Refusal.not_whole_bottles }
  if line.is_cased and gained % @per_case.at(to) != 0 { fail Refusal.not_whole_cases }

  line.ordered.at(from) -= count
  line.ordered.at(to) += gained
  line.owed = line.ordered
}

// ## 4. Instruct

pub data Bottling { halves: Int = 0, magnums: Int = 0 }
pub data Instruction { bottling: Bottling, is_confirmed: Bool = false }
pub type Status = assign_first | to_send | awaiting_estate

// Returns none if the wine needn't be listed as unconfirmed.
pub fn Cellar.status(self) -> Status? {
  if not @awaits_more() { return none }
  if @should_assign_first() { return :assign_first }

  // Until it's told otherwise, an estate fills only standard bottles.
  last = @instructions.last()
  if @bottling() != (last?.bottling else Bottling {}) { return :to_send }
  if last?.is_confirmed else true { none } else { :awaiting_estate }
}

pub fn Cellar.instruct(edit self) {
  status = @status()
  if status == :assign_first { fail Refusal.assign_first }
  if status != :to_send { fail Refusal.nothing_to_send }
  @instructions.push(Instruction { bottling: @bottling() })
}

// An instruction's totals count what has been shipped. The last one stands if it leaves the estate
// the right number to fill.
pub fn Cellar.bottling(self) -> Bottling {
  (last, filled) = (@instructions.last()?.bottling else Bottling {}, @to_fill())
  var totals = Counts { half: last.halves, magnum: last.magnums }
  for size in BottleSize.all {
    shipped = @deliveries.filter(each => each.size == size).sum(each => each.shipped_ml) / ml(size)
    if max(totals.at(size) - shipped, 0) != filled.at(size) {
      totals.at(size) = shipped + filled.at(size)
    }
  }

  Bottling { halves: totals.half, magnums: totals.magnum }
}

// In rank order, a line tries every way to bottle the wine that's left. It takes the one that
// leaves it short of the least volume, then of the fewest magnums, and then of the fewest bottles.
fn Cellar.to_fill(self) -> Counts {
  var left_ml = @released_ml() - @deliveries.sum(each => each.shipped_ml), filled = Counts {}
  for at in @ranked() {
    halves = @options(at, :half, filled.half, left_ml)
    bottles = @options(at, :bottle, filled.bottle, left_ml)
    magnums = @options(at, :magnum, filled.magnum, left_ml)
    var ways = List<Way>()
    for half in halves {
      for bottle in bottles {
        for magnum in magnums {
          more = Counts { half: half.more, bottle: bottle.more, magnum: magnum.more }
          short = Counts { half: half.short, bottle: bottle.short, magnum: magnum.short }
          if more.volume() <= left_ml { ways.push(Way { more, short }) }
        }
      }
    }

    best = ways.min_by(way => (way.short.volume(), way.short.magnum, way.short.bottle))
      else panic("filling nothing always fits")
    for size in BottleSize.all { filled.at(size) += best.more.at(size) }
    left_ml -= best.more.volume()
  }

  filled
}

// How many more bottles are filled for a line, and how many it's then short of. An option is for
// one size, and a way has an option for each.
data Option { more: Int, short: Int }
data Way { more: Counts, short: Counts }

// Each number of bottles that's worth filling for a line, on top of those filled for others.
fn Cellar.options(self, at: Int, size: BottleSize, filled: Int, left_ml: Int) -> List<Option> {
  if @lines[at].owed.at(size) == 0 { return [Option { more: 0, short: 0 }] }

  least = @shortage(at, size, filled + left_ml / ml(size))
  var options: List<Option> = [Option { more: 0, short: @shortage(at, size, filled) }], more = 0
  while options[options.size - 1].short > least {
    more += 1
    short = @shortage(at, size, filled + more)
    if short < options[options.size - 1].short { options.push(Option { more, short }) }
  }

  options
}

// What a line would never get of a size, if the estate sent this many more and that was all.
fn Cellar.shortage(self, at: Int, size: BottleSize, filled: Int) -> Int {
  var trial = copy self
  trial.suppose_shipped(size, filled)
  trial.assign_size(size, holds_back: false)
  trial.lines[at].owed.at(size)
}

// An estate packs as many full cases as it can.
fn Cellar.suppose_shipped(edit self, size: BottleSize, bottles: Int) {
  @cases.at(size) += bottles / @per_case.at(size)
  @loose.at(size) += bottles % @per_case.at(size)
}

// The first line in rank order that would end with another volume decides.
fn Cellar.should_assign_first(self) -> Bool {
  (waiting, assigned) = (@final_volumes(), @once_assigned().final_volumes())
  for at in 0..waiting.size {
    if assigned[at] != waiting[at] { return assigned[at] > waiting[at] }
  }

  false
}

// The volume that each paid line would end with, in rank order, if the estate did as it's asked.
fn Cellar.final_volumes(self) -> List<Int> {
  var trial = copy self
  filled = @to_fill()
  for size in BottleSize.all { trial.suppose_shipped(size, filled.at(size)) }
  trial.assign(holds_back: false)
  @ranked().map(at => trial.lines[at].ordered.volume() - trial.lines[at].owed.volume())
}

pub fn Cellar.once_assigned(self) -> Cellar {
  var trial = copy self
  trial.assign(holds_back: false)
  trial
}

// ## 5. Receive

// What staff count. The `smashed` bottles are among the loose ones and those in broken cases.
pub data Shipment {
  size: BottleSize,
  sealed: Int = 0,
  broken: Int = 0,
  loose: Int = 0,
  smashed: Int = 0,
}

pub data Delivery {
  note: Text?,  // none for a reference that's never used again
  entered_on: Int,
  halves_from: List<Int>,  // the lot that each half bottle's worth came from
  size: BottleSize,
  sealed: Int,
  sound: Int,  // whole bottles that aren't in a sealed case
  shipped_ml: Int,
  broken_ml: Int,
}

// The delivery is entered on the first of these lots, and uses up each before the next.
pub fn Cellar.receive(edit self, shipment: Shipment, lots: [Int], note: Text?) {
  Shipment { size, sealed, broken, loose, smashed } = shipment
  unsealed = broken * @per_case.at(size) + loose
  shipped_ml = (sealed * @per_case.at(size) + unsealed) * ml(size)
  if lots.any(lot => not @lots[lot].is_confirmed) { fail Refusal.unconfirmed }

  var halves_from = List<Int>()
  for lot in Set.of(lots) {
    halves_from.grow_by((@lots[lot].released_ml - @lots[lot].shipped_ml) / 375, lot)
  }

  if shipped_ml > 375 * halves_from.size { fail Refusal.more_than_released }
  halves_from.truncate(shipped_ml / 375)

  counted_on = @deliveries
    .filter(each => note is not none and each.note == note and each.size == size)
    .flat_map(each => each.halves_from + [each.entered_on])
  if counted_on.any(lot => lot == lots[0] or halves_from.has(lot)) { fail Refusal.reference_taken }

  (entered_on, sound, broken_ml) = (lots[0], unsealed - smashed, smashed * ml(size))
  for lot in halves_from { @lots[lot].shipped_ml += 375 }
  @cases.at(size) += sealed
  @loose.at(size) += sound
  @deliveries.push(Delivery {
    note,
    entered_on,
    halves_from,
    size,
    sealed,
    sound,
    shipped_ml,
    broken_ml,
  })
}

pub fn Cellar.take_back_delivery(edit self, at: Int) {
  Delivery { size, sealed, sound, .. } = @deliveries[at]
  if @cases.at(size) < sealed or @loose.at(size) < sound { fail Refusal.already_assigned }

  for lot in @deliveries.remove(at).halves_from { @lots[lot].shipped_ml -= 375 }
  @cases.at(size) -= sealed
  @loose.at(size) -= sound
}

pub data Breakage { size: BottleSize, cases: Int, bottles: Int }

pub fn Cellar.find_broken(edit self, breakage: Breakage) {
  var after = copy self
  for _ in 0..breakage.cases {
    if not after.open_case(breakage.size) { fail Refusal.not_in_stock }
  }

  for _ in 0..breakage.bottles {
    if after.loose.at(breakage.size) == 0 { fail Refusal.not_in_stock }
    after.loose.at(breakage.size) -= 1
  }

  after.breakages.push(breakage)
  self = after
}

// Its bottles are whole again, and its cases have to be filled from the loose stock.
pub fn Cellar.take_back_breakage(edit self, at: Int) {
  Breakage { size, cases, bottles } = @breakages[at]
  loose = @loose.at(size) + bottles - cases * @per_case.at(size)
  if loose < 0 { fail Refusal.already_assigned }

  _ = @breakages.remove(at)
  @cases.at(size) += cases
  @loose.at(size) = loose
}

// ## 6. Assign

pub fn Cellar.agree(edit self, at: Int, agrees: Bool) {
  if not @lines[at].is_cased { fail Refusal.already_loose }
  if not agrees and not @lines[at].loose.is_zero() { fail Refusal.already_assigned }
  @lines[at].agrees = agrees
}

pub fn Cellar.assign(edit self, holds_back: Bool) {
  for size in BottleSize.all { @assign_size(size, holds_back) }
}

// `trial` serves each line in turn. `cases_alone` is what holding back would give: only unopened
// cases, and only as far as the first line that takes a loose bottle.
fn Cellar.assign_size(edit self, size: BottleSize, holds_back: Bool) {
  var trial = copy self, cases_alone = copy self, is_case_missing = false, is_waiting = false
  for at in @ranked() {
    while @lines[at].is_cased and trial.lines[at].owed.at(size) >= @per_case.at(size) {
      if trial.cases.at(size) == 0 {
        is_case_missing = true
        break
      }

      trial.give_case(at, size)
      if not is_waiting { cases_alone.give_case(at, size) }
    }

    while @lines[at].takes_loose() and trial.lines[at].owed.at(size) > 0 {
      if not trial.give_bottle(at, size) { break }
      is_waiting = true
    }
  }

  self = if holds_back and @awaits_more() and is_case_missing { cases_alone } else { trial }
}

fn Cellar.give_case(edit self, at: Int, size: BottleSize) {
  @cases.at(size) -= 1
  @lines[at].owed.at(size) -= @per_case.at(size)
  @lines[at].cases.at(size) += 1
}

// Returns false if the stock has none left.
fn Cellar.give_bottle(edit self, at: Int, size: BottleSize) -> Bool {
  if @loose.at(size) == 0 and not @open_case(size) { return false }

  @loose.at(size) -= 1
  @lines[at].owed.at(size) -= 1
  @lines[at].loose.at(size) += 1
  true
}

fn Cellar.open_case(edit self, size: BottleSize) -> Bool {
  if @cases.at(size) == 0 { return false }
  @cases.at(size) -= 1
  @loose.at(size) += @per_case.at(size)
  true
}

// ## 7. Settle

pub fn Cellar.accept(edit self, at: Int, sizes: List<BottleSize>) {
  if @lines[at].refunded_ml > 0 or not @lines[at].substitutes.is_zero() { fail Refusal.settled }
  @lines[at].accepted = sizes
}

// Each substitute's line and size, and each refund's line and cents, in the order they're made.
pub data Settlement { substitutes: List<(Int, BottleSize)> = [], refunds: List<(Int, Int)> = [] }

pub fn Cellar.settle(edit self) -> Settlement {
  if @awaits_more() { fail Refusal.awaiting_delivery }
  @assign(holds_back: false)

  var settlement = Settlement {}
  for at in @ranked().filter(at => not @lines[at].owed.is_zero()) {
    short_ml = @substitute(at)
    edit line = @lines[at]
    for size in line.accepted {
      if line.substitutes.at(size) > 0 { settlement.substitutes.push((at, size)) }
    }

    if short_ml == 0 { continue }
    half_cents = short_ml / 375 * line.price
    settlement.refunds.push((at, (half_cents + 1) / 2))
    line.refunded_ml = short_ml
  }

  settlement
}

// Gives a line a case or a bottle at a time, of each size that it accepts, and closes it. Returns
// the volume that it's still short of.
fn Cellar.substitute(edit self, at: Int) -> Int {
  var short_ml = @lines[at].owed.volume()
  for size in copy @lines[at].accepted {
    case_ml = @per_case.at(size) * ml(size)
    while @lines[at].is_cased and @cases.at(size) > 0 and short_ml >= case_ml {
      @give_case(at, size)
      @lines[at].substitutes.at(size) += @per_case.at(size)
      short_ml -= case_ml
    }

    while @lines[at].takes_loose() and short_ml >= ml(size) and @give_bottle(at, size) {
      @lines[at].substitutes.at(size) += 1
      short_ml -= ml(size)
    }
  }

  @lines[at].owed = Counts {}
  short_ml
}

// ## Passing an order on

// The order keeps its turn, but what its old owner agreed to or accepted doesn't bind the new one.
pub fn Cellar.pass_on(edit self, at: Int, customer: Int) {
  line = @lines[at]
  if line.paid_turn is none { fail Refusal.unpaid }
  if customer == line.customer { return }
  if not line.cases.is_zero() or not line.loose.is_zero() or line.refunded_ml > 0 {
    fail Refusal.already_assigned
  }

  @lines[at] = Line { ..line, customer, agrees: false, accepted: [] }
}

test "the model plays README.md's example" {
  var cellar = Cellar { per_case: Counts { half: 24, bottle: 12, magnum: 6 } }
  cellar.add_lot(12, is_confirmed: true)
  cellar.sell(customer: 0, bottles: 12, is_cased: true, price: 5000)
  cellar.pay(0)
  cellar.change_size(0, 12, :bottle, :magnum)
  cellar.instruct()
  expect cellar.instructions[0].bottling == Bottling { magnums: 6 }
  expect cellar.settle() fails :awaiting_delivery

  cellar.receive(Shipment { size: :magnum, broken: 1, smashed: 1 }, [0], "BL 1")
  cellar.agree(0, true)
  expect cellar.settle() == Settlement { refunds: [(0, 10_000)] }
  expect cellar.lines[0].loose == Counts { magnum: 5 }
}
