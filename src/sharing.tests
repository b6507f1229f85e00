fn wants(bottles: Size, wish: Wish) -> Demand { Demand { bottles, wish } }

fn shared(cases: Size, loose: Size, demands: [Demand], awaits_more: Bool = false) -> List<Share> {
  share_out(Stock { cases, loose }, demands, 12, awaits_more)
}

test "a broken case passes over an order for cases, unless its customer has agreed" {
  expect shared(1, 11, [wants(24, :cases_only), wants(6, :loose)])
    == [Share { cases: 1 }, Share { loose: 6 }]
  expect shared(1, 11, [wants(24, :cases_first), wants(6, :loose)])
    == [Share { cases: 1, loose: 11 }, Share {}]
}

test "a case is opened for a loose order that ranks first, and the rest of it is shared" {
  expect shared(1, 0, [wants(5, :loose), wants(12, :cases_only), wants(9, :loose)])
    == [Share { loose: 5, opened: 1 }, Share {}, Share { loose: 7 }]
}

test "a case that someone may need is neither opened nor given away while more is awaited" {
  demands = [wants(6, :loose), wants(12, :cases_only)]
  expect shared(1, 0, demands, awaits_more: true) == [Share {}, Share {}]
  expect shared(1, 6, demands) == [Share { loose: 6 }, Share { cases: 1 }]
  expect shared(2, 0, demands, awaits_more: true)
    == [Share { loose: 6, opened: 1 }, Share { cases: 1 }]
}

test "those behind an order that's held back wait with it, and those ahead don't" {
  a_case = wants(12, :cases_only)
  expect shared(3, 0, [a_case, wants(6, :loose), a_case, a_case], awaits_more: true)
    == [Share { cases: 1 }, Share {}, Share {}, Share {}]
}

test "there may be no stock, no demand, or nothing owed" {
  expect shared(0, 0, [wants(12, :cases_first)]) == [Share {}]
  expect shared(3, 3, []).is_empty()
  expect shared(3, 3, [wants(0, :loose)]) == [Share {}]
}

type Few = Int where 0 <= it <= 3
type Queue = List<(Few, Wish)> where 2 <= it.size <= 5
type Deliveries = List<(Few, Few)> where 2 <= it.size <= 4

// This is what holding wine back is for.
test "assigning after each delivery gives everyone what waiting for the last would have" (
  queue: Queue,
  deliveries: Deliveries,
) {
  per_case = 3
  ordered =
    queue.map(((count, wish)) => wants(count * if wish == :loose { 2 } else { per_case }, wish))
  var owed = copy ordered, got = ordered.map(_ => Share {}), stock = Stock { cases: 0, loose: 0 }
  for round, (cases, loose) in deliveries {
    stock = Stock { cases: stock.cases + cases, loose: stock.loose + loose }
    for at, share in share_out(stock, owed, per_case, awaits_more: round < deliveries.size - 1) {
      got[at].cases += share.cases
      got[at].loose += share.loose
      owed[at].bottles -= share.cases * per_case + share.loose
      stock.cases -= share.cases + share.opened
      stock.loose += share.opened * per_case - share.loose
    }
  }

  whole = Stock { cases: deliveries.sum(each => each.0), loose: deliveries.sum(each => each.1) }
  for at, share in share_out(whole, ordered, per_case, awaits_more: false) {
    expect got[at].cases == share.cases and got[at].loose == share.loose
  }
}
