// Decides what a settlement gives each of a wine's paid lines, and what it refunds.
import ./sharing { Demand, Share, Stock, Wish }
import ./sizes { BottleSize, Bottles, CaseSizes, PerCase }
import ./stock { BySize }

// What a line is still owed, and what its customer will take.
pub data Wanted { owed: Bottles, wish: Wish }

fn Wanted.demand(self, size: BottleSize) -> Demand {
  Demand { bottles: @owed.at(size), wish: @wish }
}

pub data Shares { half: Share = Share {}, bottle: Share = Share {}, magnum: Share = Share {} }

pub fn Shares.at(self, size: BottleSize) -> edit Share {
  match size {
    :half => @half
    :bottle => @bottle
    :magnum => @magnum
  }
}

pub data Outcome { as_ordered: Shares, refund_ml: Size }

// Returns an outcome for each line, and takes the wine out of the stock. The lines are in rank
// order.
pub fn settle(edit stocks: BySize, lines: [Wanted], per_case: CaseSizes) -> List<Outcome> {
  halves = take_ordered(edit stocks.half, lines, :half, per_case.half)
  bottles = take_ordered(edit stocks.bottle, lines, :bottle, per_case.bottle)
  magnums = take_ordered(edit stocks.magnum, lines, :magnum, per_case.magnum)

  var outcomes = List<Outcome>()
  for at, line in lines {
    as_ordered = Shares { half: halves[at], bottle: bottles[at], magnum: magnums[at] }
    outcomes.push(Outcome { as_ordered, refund_ml: shortage_ml(line.owed, as_ordered, per_case) })
  }

  outcomes
}

// This is an ordinary assignment of one size, with nothing held back.
fn take_ordered(
  edit stock: Stock,
  lines: [Wanted],
  size: BottleSize,
  per_case: PerCase,
) -> List<Share> {
  shares =
    sharing.share_out(stock, lines.map(line => line.demand(size)), per_case, awaits_more: false)
  stock.cases -= shares.sum(share => share.cases + share.opened)
  stock.loose += shares.sum(share => share.opened * per_case - share.loose)
  shares
}

fn shortage_ml(owed: Bottles, given: Shares, per_case: CaseSizes) -> Size {
  BottleSize.all.sum(size => (owed.at(size) - given.at(size).bottles(per_case.at(size))) * size.ml)
}
