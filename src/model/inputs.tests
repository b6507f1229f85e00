// What the tests draw at random for a campaign. The numbers are small, so that steps often meet.
import ../sizes { BottleSize }

pub type Few = Int where 0 <= it <= 2

// Names a line, a lot, an instruction, a delivery or a breakage, by counting around those that
// there are.
pub type Pick = Int where 0 <= it <= 5

// A size that's drawn twice is only sent once.
pub type Choices = List<BottleSize> where it.size <= 4

// An order is for one to three cases, or for 4, 8 or 12 loose bottles.
pub data NewOrder {
  customer: Few,
  extra: Few,
  is_cased: Bool,
  agrees: Bool,
  accepts: Choices,
  first_part: BottleSize,  // the size that its first case, or four bottles, is changed to
  pays_later: Few,         // if it's 2
}

// Most deliveries are of standard bottles, since most orders are.
pub data Arrival {
  is_standard: Bool,
  size: BottleSize,
  sealed: Few,
  broken: Few,
  loose: Few,
  smashed: Few,
}

// What's found broken later, in the size that was last delivered.
pub data Damage { cases: Few, bottles: Few }

pub type Event =
  | add_lot(cases: Few, is_confirmed: Bool)
  | cut(lot: Pick, quarters_left: Few)
  | pay(Pick)
  | cancel(line: Pick, by_dropping_it: Bool)
  | change_size(line: Pick, to: BottleSize, extra: Few)
  | agree(Pick, Bool)
  | accept(Pick, Choices)
  | pass_on(line: Pick, to: Few)
  | rank(customer: Few, priority: Few)
  | confirm_instruction(Pick)
  | take_back_delivery(Pick)
  | take_back_breakage(Pick)
  | settle

// Each order has a price of its own, and something else happens after each order and each delivery.
pub data Sale { price: Few, order: NewOrder, then_instruct: Bool, then: Event }

pub data Visit {
  lots: Picks,
  arrival: Arrival,
  then_assign: Bool,
  holds_back: Bool,
  damage: Damage?,
  then: Event,
}

pub type Picks = List<Pick> where 1 <= it.size <= 2
pub type Sales = List<Sale> where 3 <= it.size <= 6
pub type Visits = List<Visit> where 3 <= it.size <= 8
pub type Orders = List<NewOrder> where 4 <= it.size <= 6

// Two counts for each of half, bottle and magnum.
pub type Stocks = [(Few, Few); 3]

// An order for three cases, of which up to two are changed to halves, and then one to magnums.
pub data Mixed { customer: Few, to_halves: Few, to_magnums: Bool, agrees: Few }  // agrees if it's 2
pub type MixedOrders = List<Mixed> where 2 <= it.size <= 3

// An entry of a delivery note. Most are from the same note, and of standard bottles.
pub data Entry {
  other_note: Few,  // if it's 2
  in_halves: Few,   // if it's 2
  loose: Few,
  lots: [Few; 3],
  then_take_back: Pick,  // if it's 0 or 1
}

pub type Entries = List<Entry> where 6 <= it.size <= 10
