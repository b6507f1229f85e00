// Shares out the stock of one wine in one bottle size, among demands that are in rank order.
part rounds

import json { Json }
import ./sizes { PerCase }

pub data Stock is Json { cases: Size, loose: Size }

pub type Wish =
  | cases_only   // an order for cases
  | cases_first  // the same, once its customer has agreed to loose bottles
  | loose        // an order for loose bottles

pub data Demand { bottles: Size, wish: Wish }

// `opened` counts the cases that are opened to find the loose bottles. What's left of them goes
// back in stock.
pub data Share { cases: Size = 0, loose: Size = 0, opened: Size = 0 }

pub fn Share.bottles(self, per_case: PerCase) -> Int { @cases * per_case + @loose }

pub spec fn bottles_in(share: Share, per_case: Int) -> Int { share.cases * per_case + share.loose }

pub spec fn cases_left(stock: Stock, shares: [Share]) -> Int {
  stock.cases - shares.sum(share => share.cases + share.opened)
}

pub spec fn loose_left(stock: Stock, shares: [Share], per_case: Int) -> Int {
  stock.loose + shares.sum(share => share.opened * per_case - share.loose)
}

// Nobody gets more than they're owed, or loose bottles that they haven't agreed to.
pub spec fn suits(share: Share, demand: Demand, per_case: Int) -> Bool {
  bottles_in(share, per_case) <= demand.bottles
    and if demand.wish == :cases_only { share.loose == 0 and share.opened == 0 }
}

// Whether the demand could use any more, if this much were on offer.
pub spec fn could_use(demand: Demand, share: Share, cases: Int, loose: Int, per_case: Int) -> Bool {
  missing = demand.bottles - bottles_in(share, per_case)
  if demand.wish == :cases_only {
    missing >= per_case and cases > 0
  } else {
    missing > 0 and (cases > 0 or loose > 0)
  }
}

spec fn cases_wanted(demand: Demand, per_case: PerCase) -> Int {
  if demand.wish == :loose { 0 } else { demand.bottles / per_case }
}

spec fn loose_wanted(demand: Demand, per_case: PerCase) -> Int {
  match demand.wish {
    :cases_only => 0
    :cases_first => demand.bottles % per_case
    :loose => demand.bottles
  }
}

// What it takes to serve some demands in full.
spec data Need { cases: Int, loose: Int }

spec fn need_of(demands: [Demand], per_case: PerCase) -> Need {
  claim result.cases >= 0 and result.loose >= 0

  Need {
    cases: demands.sum(demand => cases_wanted(demand, per_case)),
    loose: demands.sum(demand => loose_wanted(demand, per_case)),
  }
}

spec fn cases_to_open(stock: Stock, need: Need, per_case: PerCase) -> Int {
  max(need.loose - stock.loose, 0).ceil_div(per_case)
}

// The unopened cases that would be left if all of these demands were served.
spec fn cases_after(stock: Stock, ahead: [Demand], per_case: PerCase) -> Int {
  need = need_of(ahead, per_case)
  max(stock.cases - need.cases - cases_to_open(stock, need, per_case), 0)
}

// Whether some order for cases wants more of them than those ahead of it would leave.
spec fn is_short_of_cases(stock: Stock, demands: [Demand], per_case: PerCase) -> Bool {
  any i in 0..demands.size {
    cases_wanted(demands[i], per_case) > cases_after(stock, demands[..i], per_case)
  }
}

// Returns a share for each demand.
//
// Opening a case can't be undone, and a later delivery may bring the loose bottles that would have
// spared it. So while more wine is awaited and an order for cases is still waiting, loose bottles
// are held back, and everyone ranked behind them waits too. Wine that's held back isn't reserved: a
// late payment or a new priority could take it, once those behind had been served for good.
pub fn share_out(
  stock: Stock,
  demands: [Demand],
  per_case: PerCase,
  awaits_more: Bool,
) -> List<Share> {
  claim result.size == demands.size
  claim every i in 0..demands.size { suits(result[i], demands[i], per_case) }

  // Only wine that's in stock is given out.
  claim cases_left(stock, result) >= 0 and loose_left(stock, result, per_case) >= 0

  // Unless wine is held back, nobody goes short while there's some in stock that they could use.
  spec holds_back = awaits_more and is_short_of_cases(stock, demands, per_case)
  claim every i in 0..demands.size {
    if not holds_back {
      not could_use(
        demands[i],
        result[i],
        cases_left(stock, result),
        loose_left(stock, result, per_case),
        per_case,
      )
    }
  }

  // Nobody ever goes short while someone ranked behind is given wine that they could use.
  claim every i in 0..demands.size {
    every later in i + 1..demands.size {
      not could_use(
        demands[i],
        result[i],
        result[later].cases + result[later].opened,
        result[later].loose,
        per_case,
      )
    }
  }

  // While it's held back, no case is opened, and no loose bottle is given out.
  claim every i in 0..demands.size {
    if holds_back { result[i].loose == 0 and result[i].opened == 0 }
  }

  // Even then, an order gets the cases that those ahead leave for it, unless one of them is waiting
  // for loose bottles.
  claim every i in 0..demands.size {
    if every ahead in 0..i { loose_wanted(demands[ahead], per_case) == 0 } or not holds_back {
      result[i].cases
        == min(cases_wanted(demands[i], per_case), cases_after(stock, demands[..i], per_case))
    }
  }

  // No more cases are opened than the loose bottles call for.
  claim cases_left(stock, result) >= cases_after(stock, demands, per_case)

  // While more is awaited, nobody gets more than they would if this were all.
  claim every i in 0..demands.size {
    result[i].cases <= in_turn(stock, demands, per_case)[i].cases
      and result[i].loose <= in_turn(stock, demands, per_case)[i].loose
  }

  shares = in_turn(stock, demands, per_case)
  if awaits_more and is_case_missing(demands, shares, per_case) {
    hold_back(shares)
  } else {
    shares
  }
}

// Keeps only the unopened cases that come before the first loose bottle.
fn hold_back(shares: [Share]) -> List<Share> {
  claim result.size == shares.size
  claim result.sum(share => share.cases + share.opened)
    <= shares.sum(share => share.cases + share.opened)
  claim every i in 0..shares.size {
    result[i]
      == if any ahead in 0..i { shares[ahead].loose > 0 } {
        Share {}
      } else {
        Share { cases: shares[i].cases }
      }
  }

  var kept = List<Share>(), is_waiting = false
  for at, share in shares {
    invariant is_waiting == any ahead in 0..at { shares[ahead].loose > 0 }

    kept.push(Share { cases: if is_waiting { 0 } else { share.cases } })
    if share.loose > 0 { is_waiting = true }
  }

  kept
}

fn is_case_missing(demands: [Demand], shares: [Share], per_case: PerCase) -> Bool {
  require shares.size == demands.size
  claim result == any i in 0..demands.size { shares[i].cases < cases_wanted(demands[i], per_case) }

  for at, demand in demands {
    if demand.wish != :loose and shares[at].cases < demand.bottles / per_case { return true }
  }

  false
}

fn in_turn(stock: Stock, demands: [Demand], per_case: PerCase) -> List<Share> {
  claim result.size == demands.size
  claim every i in 0..demands.size { suits(result[i], demands[i], per_case) }
  claim cases_left(stock, result) >= 0 and loose_left(stock, result, per_case) >= 0
  claim cases_left(stock, result) == cases_after(stock, demands, per_case)
  claim is_ranked(
    demands,
    result,
    cases_left(stock, result),
    loose_left(stock, result, per_case),
    per_case,
  )
  claim every i in 0..demands.size {
    result[i].cases
      == min(cases_wanted(demands[i], per_case), cases_after(stock, demands[..i], per_case))
  }

  claim every i in 0..demands.size {
    if loose_wanted(demands[i], per_case) == 0
        and result[i].cases == cases_wanted(demands[i], per_case) {
      result[i].loose == 0
    }
  }

  var shares = List<Share>(), left = stock
  for at, demand in demands {
    // Serving them one by one leaves the cases that serving them all at once would.
    invariant is_left_by(left, stock, need_of(demands[..at], per_case), per_case)
    invariant shares.size == at
    invariant left.cases == cases_left(stock, shares)
    invariant left.loose == loose_left(stock, shares, per_case)

    spec before = left
    shares.push(left.take_share(demand, per_case))
    proof needs_add_up(stock, before, left, need_of(demands[..at], per_case), demand, per_case)
  }

  shares
}

// Whether `left` is what remains of the stock once the need is met. After the last case has gone,
// it doesn't matter how many loose bottles remain.
spec fn is_left_by(left: Stock, stock: Stock, need: Need, per_case: PerCase) -> Bool {
  opened = cases_to_open(stock, need, per_case)
  left.cases == max(stock.cases - need.cases - opened, 0)
    and if left.cases > 0 { left.loose == stock.loose + opened * per_case - need.loose }
}

// Serving one demand after the others opens no more cases than serving them all together.
proof fn needs_add_up(
  stock: Stock,
  before: Stock,
  after: Stock,
  need: Need,
  next: Demand,
  per_case: PerCase,
) {
  spec alone = need_of([next], per_case)
  spec both = Need { cases: need.cases + alone.cases, loose: need.loose + alone.loose }

  require need.cases >= 0, need.loose >= 0
  require is_left_by(before, stock, need, per_case), is_left_by(after, before, alone, per_case)

  claim is_left_by(after, stock, both, per_case)

  prove cases_to_open(stock, both, per_case) >= cases_to_open(stock, need, per_case)
  prove if before.cases > 0 {
    cases_to_open(stock, both, per_case)
      == cases_to_open(stock, need, per_case) + cases_to_open(before, alone, per_case)
  }
}

spec fn is_ranked(
  demands: [Demand],
  shares: [Share],
  cases: Int,
  loose: Int,
  per_case: Int,
) -> Bool {
  shares.size <= demands.size and every i in 0..shares.size {
    not could_use(demands[i], shares[i], cases, loose, per_case)
      and every later in i + 1..shares.size {
        not could_use(
          demands[i],
          shares[i],
          shares[later].cases + shares[later].opened,
          shares[later].loose,
          per_case,
        )
      }
  }
}

pub fn Stock.take_share(edit self, demand: Demand, per_case: PerCase) -> Share {
  claim suits(result, demand, per_case)
  claim @cases == old @cases - result.cases - result.opened
  claim @loose == old @loose + result.opened * per_case - result.loose
  claim not could_use(demand, result, @cases, @loose, per_case)
  claim is_left_by(self, old self, need_of([demand], per_case), per_case)

  // Agreeing to loose bottles never costs a customer a case that's in stock.
  claim if demand.wish != :loose { result.cases == min(old @cases, demand.bottles / per_case) }

  // A case is only opened once the loose bottles have run out.
  claim if result.opened > 0 { @loose < per_case and result.loose > old @loose }

  cases = if demand.wish == :loose { 0 } else { min(@cases, demand.bottles / per_case) }
  @cases -= cases
  if demand.wish == :cases_only { return Share { cases } }

  missing = demand.bottles - cases * per_case
  opened = if missing > @loose { min(@cases, (missing - @loose).ceil_div(per_case)) } else { 0 }
  @cases -= opened
  @loose += opened * per_case

  loose = min(missing, @loose)
  @loose -= loose
  Share { cases, loose, opened }
}
