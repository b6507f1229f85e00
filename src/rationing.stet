// Decides how the wine that's still to come is bottled, when there may not be enough for everyone.
// Once it's in magnums it can't fill an order for halves, so priorities have to apply here too.
// Estates are taken to pack as many full cases as they can.
import ./assigning { Wanted }
import ./mixing { Offer, Offers, ml_of }
import ./sharing { Stock, Wish }
import ./sizes { BottleSize, Bottles, CaseSizes, PerCase }
import ./stock { BySize }

// The bottles that a line can count on. `cased` of them would come in unopened cases, and `filled`
// are the bottles that the estate has to add for that.
pub data Grant {
  count: Bottles,
  cased: Bottles,
  filled: Bottles,
  offers: ProofOnly<Offers>,  // what `count` was chosen from, which only the claims read
}

// ## The terms of the claims

spec fn filled_ml(grants: [Grant]) -> Int {
  grants.sum(each => ml_of(each.filled.half, each.filled.bottle, each.filled.magnum))
}

spec fn bottles_left(stock: Stock, per_case: Int, ahead: [Grant], size: BottleSize) -> Int {
  stock.cases * per_case
    + stock.loose
    + ahead.sum(each => each.filled.at(size) - each.count.at(size))
}

spec fn cased_left(stock: Stock, per_case: Int, ahead: [Grant], size: BottleSize) -> Int {
  stock.cases * per_case + ahead.sum(each => each.filled.at(size) - each.cased.at(size))
}

// How many bottles a wish can use, of the stock and what's filled, once those ahead have theirs.
spec fn usable(stock: Stock, per_case: Int, ahead: [Grant], size: BottleSize, wish: Wish) -> Int {
  bottles = bottles_left(stock, per_case, ahead, size)
  if wish == :cases_only { min(bottles, cased_left(stock, per_case, ahead, size)) } else { bottles }
}

// A line is offered single bottles, or whole cases if it takes nothing else.
spec fn is_offer_to(
  line: Wanted,
  offer: Offer,
  size: BottleSize,
  at_hand: Int,
  per_case: Int,
) -> Bool {
  offer.owed == line.owed.at(size)
    and offer.step == (if line.wish == :cases_only { per_case } else { 1 })
    and offer.at_hand == at_hand
}

// No more is filled for a grant than what's at hand lacks, and an order for cases takes as many
// whole ones as its count makes.
spec fn follows_from_count(grant: Grant, wish: Wish, per_case: CaseSizes) -> Bool {
  every size: BottleSize {
    (count, in_a_case) = (grant.count.at(size), per_case.at(size))
    grant.filled.at(size) == grant.offers.at(size).lack(count)
      and grant.cased.at(size) == (if wish == :loose { 0 } else { count / in_a_case * in_a_case })
  }
}

// ## The calculation

// Returns a grant for each line, from the stock and then from the wine to come. The lines are in
// rank order.
pub fn ration(
  lines: [Wanted],
  stocks: BySize,
  per_case: CaseSizes,
  to_come_ml: Size,
) -> List<Grant> {
  claim result.size == lines.size
  claim filled_ml(result) <= to_come_ml

  // Each line is offered all that those ahead of it leave.
  claim every i in 0..lines.size {
    every size: BottleSize {
      at_hand = usable(stocks.at(size), per_case.at(size), result[..i], size, lines[i].wish)
      is_offer_to(lines[i], result[i].offers.at(size), size, at_hand, per_case.at(size))
    }
  }

  // It gets the best mix of that, which is what makes the rationing fair.
  claim every i in 0..lines.size {
    result[i].offers.is_best(result[i].count, to_come_ml - filled_ml(result[..i]))
  }

  claim every i in 0..lines.size { follows_from_count(result[i], lines[i].wish, per_case) }

  var granted = List<Grant>(), left_ml = to_come_ml, spares = Spares.of(stocks, per_case)
  for at, line in lines {
    invariant granted.size == at and left_ml == to_come_ml - filled_ml(granted)
    invariant every size: BottleSize {
      spares.at(size).bottles == bottles_left(stocks.at(size), per_case.at(size), granted, size)
        and spares.at(size).cased == cased_left(stocks.at(size), per_case.at(size), granted, size)
    }

    grant = grant_best_mix(spares.offers(line, per_case), line.wish, per_case, left_ml)
    spares = spares.after(grant)
    left_ml -= grant.filled.ml()
    granted.push(grant)
  }

  granted
}

fn grant_best_mix(offers: Offers, wish: Wish, per_case: CaseSizes, left_ml: Size) -> Grant {
  claim result.offers == offers and offers.is_best(result.count, left_ml)
  claim follows_from_count(result, wish, per_case)

  count = offers.best_mix(left_ml)
  in_cases = Bottles {
    half: count.half - count.half % per_case.half,
    bottle: count.bottle - count.bottle % per_case.bottle,
    magnum: count.magnum - count.magnum % per_case.magnum,
  }

  Grant {
    count,
    cased: if wish == :loose { Bottles {} } else { in_cases },
    filled: offers.filled_for(count),
    offers: proof_only(offers),
  }
}

// The bottles that the estate has to add for all of these grants.
pub fn total_filled(granted: [Grant]) -> Bottles {
  Bottles {
    half: granted.sum(grant => grant.filled.half),
    bottle: granted.sum(grant => grant.filled.bottle),
    magnum: granted.sum(grant => grant.filled.magnum),
  }
}

// What the grants so far leave of one size, in bottles. `cased` is below zero if those who've
// agreed to loose bottles would take the next cases to arrive.
data Spare { bottles: Int, cased: Int }

fn Spare.of(stock: Stock, per_case: PerCase) -> Spare {
  Spare { bottles: stock.cases * per_case + stock.loose, cased: stock.cases * per_case }
}

fn Spare.offer(self, owed: Size, wish: Wish, per_case: PerCase) -> Offer {
  if wish == :cases_only {
    return Offer { owed, step: per_case, at_hand: min(@bottles, @cased) }
  }

  Offer { owed, step: 1, at_hand: @bottles }
}

fn Spare.after(self, grant: Grant, size: BottleSize) -> Spare {
  Spare {
    bottles: @bottles + grant.filled.at(size) - grant.count.at(size),
    cased: @cased + grant.filled.at(size) - grant.cased.at(size),
  }
}

data Spares { half: Spare, bottle: Spare, magnum: Spare }

spec fn Spares.at(self, size: BottleSize) -> Spare {
  match size {
    :half => @half
    :bottle => @bottle
    :magnum => @magnum
  }
}

fn Spares.of(stocks: BySize, per_case: CaseSizes) -> Spares {
  Spares {
    half: Spare.of(stocks.half, per_case.half),
    bottle: Spare.of(stocks.bottle, per_case.bottle),
    magnum: Spare.of(stocks.magnum, per_case.magnum),
  }
}

fn Spares.offers(self, line: Wanted, per_case: CaseSizes) -> Offers {
  Offers {
    half: @half.offer(line.owed.half, line.wish, per_case.half),
    bottle: @bottle.offer(line.owed.bottle, line.wish, per_case.bottle),
    magnum: @magnum.offer(line.owed.magnum, line.wish, per_case.magnum),
  }
}

fn Spares.after(self, grant: Grant) -> Spares {
  Spares {
    half: @half.after(grant, :half),
    bottle: @bottle.after(grant, :bottle),
    magnum: @magnum.after(grant, :magnum),
  }
}
