// Decides how the wine that's still to come is bottled, when there may not be enough for everyone.
// Once it's in magnums it can't fill an order for halves, so priorities have to apply here too.
// Estates are taken to pack as many full cases as they can.
import ./sharing { Stock, Wish }
import ./sizes { BottleSize, CaseSizes, PerCase }
import ./stock { BySize }

// The bottles of one size that a line is still owed.
pub data Request { size: BottleSize, count: Size, wish: Wish }

// The bottles that a request can count on. `cased` of them would come in unopened cases, and
// `to_fill` are what the estate has to add for that.
pub data Grant { size: BottleSize, count: Size, cased: Size, to_fill: Size }

// What the grants so far leave of one size, in bottles. `cased` is below zero if those who've
// agreed to loose bottles would take the next cases to arrive.
data Spare { bottles: Int, cased: Int }

spec fn filled_ml(grants: [Grant]) -> Int { grants.sum(each => each.to_fill * each.size.ml) }

spec fn bottles_left(stock: Stock, per_case: Int, ahead: [Grant], size: BottleSize) -> Int {
  stock.cases * per_case
    + stock.loose
    + ahead.sum(each => if each.size == size { each.to_fill - each.count } else { 0 })
}

spec fn cased_left(stock: Stock, per_case: Int, ahead: [Grant], size: BottleSize) -> Int {
  stock.cases * per_case
    + ahead.sum(each => if each.size == size { each.to_fill - each.cased } else { 0 })
}

// How many bottles a wish can use, of the stock and what's filled, once those ahead have theirs.
spec fn usable(stock: Stock, per_case: Int, ahead: [Grant], size: BottleSize, wish: Wish) -> Int {
  bottles = bottles_left(stock, per_case, ahead, size)
  if wish == :cases_only { min(bottles, cased_left(stock, per_case, ahead, size)) } else { bottles }
}

// Meets each request from the stock, and then from the wine to come, serving the first one first.
pub fn ration(
  requests: [Request],
  stocks: BySize,
  per_case: CaseSizes,
  to_come_ml: Size,
) -> List<Grant> {
  claim result.size == requests.size
  claim filled_ml(result) <= to_come_ml
  claim every i in 0..requests.size {
    Request { size, wish, .. } = requests[i]
    is_fair(
      requests[i],
      result[i],
      usable(stocks.at(size), per_case.at(size), result[..i], size, wish),
      per_case.at(size),
      to_come_ml - filled_ml(result[..i]),
    )
  }

  var granted = List<Grant>(), left_ml = to_come_ml
  var spares = [
    spare_of(stocks.half, per_case.half),
    spare_of(stocks.bottle, per_case.bottle),
    spare_of(stocks.magnum, per_case.magnum),
  ]
  for at, request in requests {
    invariant granted.size == at and left_ml == to_come_ml - filled_ml(granted)
    invariant every size: BottleSize {
      spares[Int(size)].bottles == bottles_left(stocks.at(size), per_case.at(size), granted, size)
        and spares[Int(size)].cased == cased_left(stocks.at(size), per_case.at(size), granted, size)
    }

    edit spare = spares[Int(request.size)]
    at_hand = if request.wish == :cases_only {
      min(spare.bottles, spare.cased)
    } else {
      spare.bottles
    }

    grant = cut_to_fit(request, at_hand, per_case.at(request.size), left_ml)
    spare.bottles += grant.to_fill - grant.count
    spare.cased += grant.to_fill - grant.cased
    left_ml -= grant.to_fill * grant.size.ml
    granted.push(grant)
  }

  granted
}

fn spare_of(stock: Stock, per_case: PerCase) -> Spare {
  Spare { bottles: stock.cases * per_case + stock.loose, cased: stock.cases * per_case }
}

// A request is only left short of a bottle, or of a case if it takes nothing else, when too little
// wine is left to fill that. No more is filled for it than what's at hand lacks.
spec fn is_fair(request: Request, grant: Grant, at_hand: Int, per_case: Int, left_ml: Int) -> Bool {
  step = if request.wish == :cases_only { per_case } else { 1 }
  one_more = grant.count + step
  grant.size == request.size
    and grant.count <= request.count
    and grant.count % step == 0
    and (one_more > request.count or (one_more - at_hand) * request.size.ml > left_ml)
    and grant.to_fill == (if grant.count == 0 { 0 } else { max(grant.count - at_hand, 0) })
    and grant.cased == (if request.wish == :loose { 0 } else { grant.count / per_case * per_case })
}

fn cut_to_fit(request: Request, at_hand: Int, per_case: PerCase, left_ml: Size) -> Grant {
  claim is_fair(request, result, at_hand, per_case, left_ml)
  claim result.to_fill * result.size.ml <= left_ml

  fits = (at_hand + left_ml / request.size.ml).clamp(0, request.count)
  in_cases = fits - fits % per_case
  count = if request.wish == :cases_only { in_cases } else { fits }
  Grant {
    size: request.size,
    count,
    cased: if request.wish == :loose { 0 } else { in_cases },
    to_fill: if count == 0 { 0 } else { max(count - at_hand, 0) },
  }
}

// How many bottles of one size the estate has to fill for these grants.
pub fn to_fill(granted: [Grant], size: BottleSize) -> Int {
  granted.sum(grant => if grant.size == size { grant.to_fill } else { 0 })
}
