// Decides what an assignment gives each of a wine's paid lines, in the sizes that they ordered.
// The assignment routes, a settlement and the advice to assign first all call `assign`, so that
// they can't disagree.
import ./sharing {
  Demand, Share, Stock, Wish, bottles_in, cases_left, could_use, loose_left, suits,
}
import ./sizes { AcceptedSizes, BottleSize, Bottles, CaseSizes, PerCase }
import ./stock { BySize }

// What a line is still owed, and what its customer will take. Only a settlement reads `accepted`.
pub data Wanted { owed: Bottles, wish: Wish, accepted: AcceptedSizes = [] }

pub data Shares { half: Share = Share {}, bottle: Share = Share {}, magnum: Share = Share {} }

pub fn Shares.at(self, size: BottleSize) -> edit Share {
  match size {
    :half => @half
    :bottle => @bottle
    :magnum => @magnum
  }
}

// Returns what the line is still owed once it has been given these shares of its own sizes.
pub fn Wanted.owed_after(self, given: Shares, per_case: CaseSizes) -> Bottles {
  claim every size: BottleSize {
    result.at(size) == @owed.at(size) - bottles_in(given.at(size), per_case.at(size))
  }

  Bottles {
    half: @owed.half - given.half.bottles(per_case.half),
    bottle: @owed.bottle - given.bottle.bottles(per_case.bottle),
    magnum: @owed.magnum - given.magnum.bottles(per_case.magnum),
  }
}

pub spec fn Wanted.demand(self, size: BottleSize) -> Demand {
  Demand { bottles: @owed.at(size), wish: @wish }
}

// Whether `left` is what remains of the stock once these shares are taken.
pub spec fn is_left(left: Stock, stock: Stock, shares: [Share], per_case: Int) -> Bool {
  left.cases == cases_left(stock, shares) and left.loose == loose_left(stock, shares, per_case)
}

// Returns each line's shares, and takes them out of the stock. The lines are in rank order. Wine
// may be held back while more is awaited, as `sharing.share_out` explains.
pub fn assign(
  edit stocks: BySize,
  lines: [Wanted],
  per_case: CaseSizes,
  awaits_more: Bool,
) -> List<Shares> {
  claim result.size == lines.size
  claim every size: BottleSize {
    shares = result.map(each => each.at(size))
    is_left(stocks.at(size), (old stocks).at(size), shares, per_case.at(size))
  }

  claim every i in 0..lines.size {
    every size: BottleSize {
      (demand, share, left) = (lines[i].demand(size), result[i].at(size), stocks.at(size))
      suits(share, demand, per_case.at(size))
        and (awaits_more or not could_use(demand, share, left.cases, left.loose, per_case.at(size)))
    }
  }

  halves = assign_size(edit stocks.half, lines, :half, per_case.half, awaits_more)
  bottles = assign_size(edit stocks.bottle, lines, :bottle, per_case.bottle, awaits_more)
  magnums = assign_size(edit stocks.magnum, lines, :magnum, per_case.magnum, awaits_more)
  List.filled_by(lines.size, at => Shares {
    half: halves[at],
    bottle: bottles[at],
    magnum: magnums[at],
  })
}

fn assign_size(
  edit stock: Stock,
  lines: [Wanted],
  size: BottleSize,
  per_case: PerCase,
  awaits_more: Bool,
) -> List<Share> {
  claim result.size == lines.size and is_left(stock, old stock, result, per_case)
  claim every i in 0..lines.size {
    demand = lines[i].demand(size)
    suits(result[i], demand, per_case)
      and (awaits_more or not could_use(demand, result[i], stock.cases, stock.loose, per_case))
  }

  demands = lines.map(line => Demand { bottles: line.owed.at(size), wish: line.wish })
  shares = sharing.share_out(stock, demands, per_case, awaits_more)
  stock.cases -= shares.sum(share => share.cases + share.opened)
  stock.loose += shares.sum(share => share.opened * per_case - share.loose)
  shares
}
