// Decides what a settlement gives each of a wine's paid lines, and what it refunds.
import ./sharing { Demand, Share, Stock, Wish }
import ./sizes { AcceptedSizes, BottleSize, Bottles, CaseSizes, PerCase }
import ./stock { BySize }

// What a line is still owed, and what its customer will take.
pub data Wanted { owed: Bottles, wish: Wish, accepted: AcceptedSizes }

fn Wanted.demand(self, size: BottleSize) -> Demand {
  Demand { bottles: @owed.at(size), wish: @wish }
}

pub data Shares { half: Share = Share {}, bottle: Share = Share {}, magnum: Share = Share {} }

pub fn Shares.at(self, size: BottleSize) -> edit Share {
  match size {
    :half => @half
    :bottle => @bottle
    :magnum => @magnum
  }
}

pub data Outcome { as_ordered: Shares, substitutes: Shares, refund_ml: Size }

// Returns an outcome for each line, and takes the wine out of the stock. The lines are in rank
// order.
pub fn settle(edit stocks: BySize, lines: [Wanted], per_case: CaseSizes) -> List<Outcome> {
  // Whoever ordered a size comes before anyone who only accepts it, whatever their ranks.
  halves = take_ordered(edit stocks.half, lines, :half, per_case.half)
  bottles = take_ordered(edit stocks.bottle, lines, :bottle, per_case.bottle)
  magnums = take_ordered(edit stocks.magnum, lines, :magnum, per_case.magnum)

  var outcomes = List<Outcome>()
  for at, line in lines {
    as_ordered = Shares { half: halves[at], bottle: bottles[at], magnum: magnums[at] }
    short_ml = shortage_ml(line.owed, as_ordered, per_case)
    (substitutes, refund_ml) = take_substitutes(edit stocks, line, short_ml, per_case)
    outcomes.push(Outcome { as_ordered, substitutes, refund_ml })
  }

  outcomes
}

// This is an ordinary assignment of one size, with nothing held back.
fn take_ordered(
  edit stock: Stock,
  lines: [Wanted],
  size: BottleSize,
  per_case: PerCase,
) -> List<Share> {
  shares =
    sharing.share_out(stock, lines.map(line => line.demand(size)), per_case, awaits_more: false)
  stock.cases -= shares.sum(share => share.cases + share.opened)
  stock.loose += shares.sum(share => share.opened * per_case - share.loose)
  shares
}

fn shortage_ml(owed: Bottles, given: Shares, per_case: CaseSizes) -> Size {
  BottleSize.all.sum(size => (owed.at(size) - given.at(size).bottles(per_case.at(size))) * size.ml)
}

// Takes as much as fits of each accepted size in turn. Also returns the volume that's still
// missing.
fn take_substitutes(
  edit stocks: BySize,
  line: Wanted,
  short_ml: Size,
  per_case: CaseSizes,
) -> (Shares, Size) {
  var taken = Shares {}, missing_ml = short_ml
  for size in line.accepted {
    demand = Demand { bottles: missing_ml / size.ml, wish: line.wish }
    share = stocks.at(size).take_share(demand, per_case.at(size))
    taken.at(size) = share
    missing_ml -= share.bottles(per_case.at(size)) * size.ml
  }

  (taken, missing_ml)
}
