// Decides how the wine that's still to come is bottled, when there may not be enough for everyone.
// Once it's in magnums it can't fill an order for halves, so priorities have to apply here too.
// Estates are taken to pack as many full cases as they can.
import ./assigning { Wanted }
import ./mixing { Offer, Offers, ml_of }
import ./sharing { Stock, Wish }
import ./sizes { BottleSize, Bottles, CaseSizes, PerCase }
import ./stock { BySize }

// The bottles that a line can count on, of those that it was offered. `cased` of them would come
// in unopened cases, and `to_fill` are what the estate has to add for that.
pub data Grant { offers: Offers, count: Bottles, cased: Bottles, to_fill: Bottles }

// What the grants so far leave of one size, in bottles. `cased` is below zero if those who've
// agreed to loose bottles would take the next cases to arrive.
data Spare { bottles: Int, cased: Int }

spec fn filled_ml(grants: [Grant]) -> Int {
  grants.sum(each => ml_of(each.to_fill.half, each.to_fill.bottle, each.to_fill.magnum))
}

spec fn bottles_left(stock: Stock, per_case: Int, ahead: [Grant], size: BottleSize) -> Int {
  stock.cases * per_case
    + stock.loose
    + ahead.sum(each => each.to_fill.at(size) - each.count.at(size))
}

spec fn cased_left(stock: Stock, per_case: Int, ahead: [Grant], size: BottleSize) -> Int {
  stock.cases * per_case + ahead.sum(each => each.to_fill.at(size) - each.cased.at(size))
}

// How many bottles a wish can use, of the stock and what's filled, once those ahead have theirs.
spec fn usable(stock: Stock, per_case: Int, ahead: [Grant], size: BottleSize, wish: Wish) -> Int {
  bottles = bottles_left(stock, per_case, ahead, size)
  if wish == :cases_only { min(bottles, cased_left(stock, per_case, ahead, size)) } else { bottles }
}

// Meets each line from the stock, and then from the wine to come, serving the first one first.
pub fn ration(
  lines: [Wanted],
  stocks: BySize,
  per_case: CaseSizes,
  to_come_ml: Size,
) -> List<Grant> {
  claim result.size == lines.size
  claim filled_ml(result) <= to_come_ml

  // Each line is offered all that those ahead of it leave, and gets the best mix of that.
  claim every i in 0..lines.size {
    every size: BottleSize {
      at_hand = usable(stocks.at(size), per_case.at(size), result[..i], size, lines[i].wish)
      is_fair(lines[i], result[i], size, at_hand, per_case.at(size))
    }
  }

  claim every i in 0..lines.size {
    result[i].offers.is_best(result[i].count, to_come_ml - filled_ml(result[..i]))
  }

  var granted = List<Grant>(), left_ml = to_come_ml
  var spares = [
    spare_of(stocks.half, per_case.half),
    spare_of(stocks.bottle, per_case.bottle),
    spare_of(stocks.magnum, per_case.magnum),
  ]
  for at, line in lines {
    invariant granted.size == at and left_ml == to_come_ml - filled_ml(granted)
    invariant every size: BottleSize {
      spares[Int(size)].bottles == bottles_left(stocks.at(size), per_case.at(size), granted, size)
        and spares[Int(size)].cased == cased_left(stocks.at(size), per_case.at(size), granted, size)
    }

    grant = cut_to_fit(line, spares, per_case, left_ml)
    spares = [
      spares[0].after(grant, :half),
      spares[1].after(grant, :bottle),
      spares[2].after(grant, :magnum),
    ]
    left_ml -= grant.to_fill.ml()
    granted.push(grant)
  }

  granted
}

fn spare_of(stock: Stock, per_case: PerCase) -> Spare {
  Spare { bottles: stock.cases * per_case + stock.loose, cased: stock.cases * per_case }
}

fn Spare.after(self, grant: Grant, size: BottleSize) -> Spare {
  Spare {
    bottles: @bottles + grant.to_fill.at(size) - grant.count.at(size),
    cased: @cased + grant.to_fill.at(size) - grant.cased.at(size),
  }
}

fn Spare.offer(self, owed: Size, wish: Wish, per_case: PerCase) -> Offer {
  if wish == :cases_only {
    return Offer { owed, step: per_case, at_hand: min(@bottles, @cased) }
  }

  Offer { owed, step: 1, at_hand: @bottles }
}

// A line is offered single bottles, or whole cases if it takes nothing else. No more is filled
// for it than what's at hand lacks.
spec fn is_fair(line: Wanted, grant: Grant, size: BottleSize, at_hand: Int, per_case: Int) -> Bool {
  (offer, count) = (grant.offers.at(size), grant.count.at(size))
  offer.owed == line.owed.at(size)
    and offer.step == (if line.wish == :cases_only { per_case } else { 1 })
    and offer.at_hand == at_hand
    and grant.to_fill.at(size) == offer.lack(count)
    and grant.cased.at(size) == (if line.wish == :loose { 0 } else { count / per_case * per_case })
}

fn cut_to_fit(line: Wanted, spares: [Spare; 3], per_case: CaseSizes, left_ml: Size) -> Grant {
  claim result.offers.is_best(result.count, left_ml)
  claim every size: BottleSize {
    Spare { bottles, cased } = spares[Int(size)]
    at_hand = if line.wish == :cases_only { min(bottles, cased) } else { bottles }
    is_fair(line, result, size, at_hand, per_case.at(size))
  }

  Wanted { owed, wish, .. } = line
  offers = Offers {
    half: spares[0].offer(owed.half, wish, per_case.half),
    bottle: spares[1].offer(owed.bottle, wish, per_case.bottle),
    magnum: spares[2].offer(owed.magnum, wish, per_case.magnum),
  }

  count = offers.best_mix(left_ml)
  in_cases = Bottles {
    half: count.half - count.half % per_case.half,
    bottle: count.bottle - count.bottle % per_case.bottle,
    magnum: count.magnum - count.magnum % per_case.magnum,
  }

  Grant {
    offers,
    count,
    cased: if wish == :loose { Bottles {} } else { in_cases },
    to_fill: offers.to_fill(count),
  }
}

// How many bottles of one size the estate has to fill for these grants.
pub fn to_fill(granted: [Grant], size: BottleSize) -> Int {
  granted.sum(grant => grant.to_fill.at(size))
}
