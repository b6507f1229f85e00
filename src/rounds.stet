// Follows one order through any number of assignments, to prove that rule 5 holds of them together.
// The server never calls this.
part of sharing

// Anything may change from one assignment to the next. Wine arrives, breaks or is taken off the
// books, others pay or get a new priority, and the customer agrees to loose bottles or withdraws
// that. Staff may hold wine back or not, since `awaits_more` is free too.
pub data Round {
  stock: Stock,
  ahead: List<Demand>,
  wish: Wish,
  behind: List<Demand>,
  awaits_more: Bool,
}

// What went to someone ranked behind the order, and what its customer would take at that time.
data Passed { share: Share, wish: Wish }

spec fn could_fill(passed: Passed, owed: Size, per_case: Int) -> Bool {
  (demand, share) = (Demand { bottles: owed, wish: passed.wish }, passed.share)
  could_use(demand, Share {}, share.cases + share.opened, share.loose, per_case)
}

// None of the wine that went to those behind, in any round, could have filled what's owed in the
// end.
pub fn is_never_passed_over(ordered: Size, rounds: [Round], per_case: PerCase) -> ProofOnly<Bool> {
  claim result

  var owed = ordered, passed = List<Passed>()
  for round in rounds {
    // No single round passes the order over, and what it's owed only falls.
    invariant every each in passed { not could_fill(each, owed, per_case) }

    demands = round.ahead + [Demand { bottles: owed, wish: round.wish }] + round.behind
    shares = share_out(round.stock, demands, per_case, round.awaits_more)
    at = round.ahead.size
    owed -= shares[at].cases * per_case + shares[at].loose
    passed.append(shares[at + 1..].map(share => Passed { share, wish: round.wish }))
  }

  proof_only(every each in passed { not could_fill(each, owed, per_case) })
}
