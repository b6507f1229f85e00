// Decides what a settlement gives each of a wine's paid lines, and what it refunds.
import ./assigning { Shares, Wanted, is_left }
import ./sharing { Demand, Share, Stock, bottles_in, could_use, suits }
import ./sizes { BottleSize, Bottles, CaseSizes }
import ./stock { BySize }

pub data Outcome { as_ordered: Shares, substitutes: Shares, refund_ml: Size }

// The sizes as the spec gives them, apart from the table that the code uses.
spec fn ml_in(shares: Shares, per_case: CaseSizes) -> Int {
  375 * bottles_in(shares.half, per_case.half)
    + 750 * bottles_in(shares.bottle, per_case.bottle)
    + 1500 * bottles_in(shares.magnum, per_case.magnum)
}

spec fn owed_ml(owed: Bottles) -> Int { 375 * owed.half + 750 * owed.bottle + 1500 * owed.magnum }

// A substitute is of an accepted size, and is only loose if its customer takes loose bottles.
spec fn is_accepted(share: Share, line: Wanted, size: BottleSize) -> Bool {
  (line.accepted.has(size) or share == Share {}) and (line.wish != :cases_only or share.loose == 0)
}

// Some wine of one size, such as what a share takes out of the stock, or what's left there.
spec data Portion { cases: Int, loose: Int }

spec fn wine_in(share: Share) -> Portion {
  Portion { cases: share.cases + share.opened, loose: share.loose }
}

spec fn wine_left(stock: Stock) -> Portion { Portion { cases: stock.cases, loose: stock.loose } }

// Whether this wine could have come out of that stock.
spec fn is_within(wine: Portion, stock: Stock) -> Bool {
  wine.cases <= stock.cases and (stock.cases > 0 or wine.loose <= stock.loose)
}

// Whether this wine could have filled more of what the line ordered in its size.
spec fn could_fill(
  wine: Portion,
  size: BottleSize,
  line: Wanted,
  given: Share,
  per_case: Int,
) -> Bool {
  could_use(line.demand(size), given, wine.cases, wine.loose, per_case)
}

// Whether the line could have taken any of this wine in place of some of its refund.
spec fn could_replace(
  wine: Portion,
  size: BottleSize,
  line: Wanted,
  refund_ml: Int,
  per_case: Int,
) -> Bool {
  line.accepted.has(size)
    and if line.wish == :cases_only {
      wine.cases > 0 and per_case * size.ml <= refund_ml
    } else {
      (wine.cases > 0 or wine.loose > 0) and size.ml <= refund_ml
    }
}

// Returns an outcome for each line, and takes the wine out of the stock. The lines are in rank
// order.
pub fn settle(edit stocks: BySize, lines: [Wanted], per_case: CaseSizes) -> List<Outcome> {
  claim result.size == lines.size

  // Nobody gets a size or a packing that they haven't ordered or accepted.
  claim every i in 0..lines.size {
    every size: BottleSize {
      suits(result[i].as_ordered.at(size), lines[i].demand(size), per_case.at(size))
        and is_accepted(result[i].substitutes.at(size), lines[i], size)
    }
  }

  // What's given and what's refunded come to exactly what was owed.
  claim every i in 0..lines.size {
    ml_in(result[i].as_ordered, per_case)
        + ml_in(result[i].substitutes, per_case)
        + result[i].refund_ml
      == owed_ml(lines[i].owed)
  }

  // The stock loses just what's given out, and it can't fall below zero.
  claim every size: BottleSize {
    shares =
      result.map(each => each.as_ordered.at(size)) + result.map(each => each.substitutes.at(size))
    is_left(stocks.at(size), (old stocks).at(size), shares, per_case.at(size))
  }

  // No substitute takes wine that could have filled an order in its own size, whatever their ranks.
  claim every i in 0..lines.size {
    every other in 0..lines.size {
      every size: BottleSize {
        wine = wine_in(result[other].substitutes.at(size))
        not could_fill(wine, size, lines[i], result[i].as_ordered.at(size), per_case.at(size))
      }
    }
  }

  // A substitute that a line could have taken never goes to one that's ranked behind it.
  claim every i in 0..lines.size {
    every later in i + 1..lines.size {
      every size: BottleSize {
        wine = wine_in(result[later].substitutes.at(size))
        not could_replace(wine, size, lines[i], result[i].refund_ml, per_case.at(size))
      }
    }
  }

  // Nobody is refunded while wine that they could have had stays in stock.
  claim every i in 0..lines.size {
    every size: BottleSize {
      wine = wine_left(stocks.at(size))
      not could_fill(wine, size, lines[i], result[i].as_ordered.at(size), per_case.at(size))
        and not could_replace(wine, size, lines[i], result[i].refund_ml, per_case.at(size))
    }
  }

  // Whoever ordered a size comes before anyone who only accepts it, whatever their ranks.
  as_ordered = assigning.assign(edit stocks, lines, per_case, awaits_more: false)

  spec offered = stocks
  var outcomes = List<Outcome>()
  for at, line in lines {
    invariant outcomes.size == at
    invariant every i in 0..at { outcomes[i].as_ordered == as_ordered[i] }

    invariant every size: BottleSize {
      is_left(
        stocks.at(size),
        offered.at(size),
        outcomes.map(each => each.substitutes.at(size)),
        per_case.at(size),
      )
    }

    // Cases only leave the stock, and loose bottles only come from cases. So wine that a line can't
    // use now is of no use to it later.
    invariant every size: BottleSize {
      is_within(wine_left(stocks.at(size)), offered.at(size)) and every i in 0..at {
        is_within(wine_in(outcomes[i].substitutes.at(size)), offered.at(size))
      }
    }

    invariant every i in 0..at {
      every size: BottleSize {
        not could_replace(
          wine_left(stocks.at(size)),
          size,
          lines[i],
          outcomes[i].refund_ml,
          per_case.at(size),
        )
      }
    }

    invariant every i in 0..at {
      every later in i + 1..at {
        every size: BottleSize {
          wine = wine_in(outcomes[later].substitutes.at(size))
          not could_replace(wine, size, lines[i], outcomes[i].refund_ml, per_case.at(size))
        }
      }
    }

    short_ml = line.owed_after(as_ordered[at], per_case).ml()
    (substitutes, refund_ml) = take_substitutes(edit stocks, line, short_ml, per_case)
    outcomes.push(Outcome { as_ordered: as_ordered[at], substitutes, refund_ml })
  }

  prove every size: BottleSize {
    outcomes.map(each => each.as_ordered.at(size)) == as_ordered.map(each => each.at(size))
  }

  outcomes
}

spec fn is_taken(share: Share, before: Stock, after: Stock, per_case: Int) -> Bool {
  after.cases == before.cases - share.cases - share.opened
    and after.loose == before.loose + share.opened * per_case - share.loose
}

// Takes as much as fits of each accepted size in turn. Also returns the volume that's still
// missing.
fn take_substitutes(
  edit stocks: BySize,
  line: Wanted,
  short_ml: Size,
  per_case: CaseSizes,
) -> (Shares, Size) {
  claim ml_in(result.0, per_case) + result.1 == short_ml
  claim every size: BottleSize { is_accepted(result.0.at(size), line, size) }
  claim every size: BottleSize {
    is_taken(result.0.at(size), (old stocks).at(size), stocks.at(size), per_case.at(size))
  }

  claim every size: BottleSize {
    not could_replace(wine_left(stocks.at(size)), size, line, result.1, per_case.at(size))
  }

  var taken = Shares {}, missing_ml = short_ml
  for at, size in line.accepted {
    invariant ml_in(taken, per_case) + missing_ml == short_ml
    invariant every each: BottleSize {
      is_taken(taken.at(each), (old stocks).at(each), stocks.at(each), per_case.at(each))
        and is_accepted(taken.at(each), line, each)
        and if line.accepted[..at].has(each) {
          not could_replace(wine_left(stocks.at(each)), each, line, missing_ml, per_case.at(each))
        } else {
          taken.at(each) == Share {}
        }
    }

    demand = Demand { bottles: missing_ml / size.ml, wish: line.wish }
    share = stocks.at(size).take_share(demand, per_case.at(size))
    taken.at(size) = share
    missing_ml -= share.bottles(per_case.at(size)) * size.ml
  }

  (taken, missing_ml)
}
