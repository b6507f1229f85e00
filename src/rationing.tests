import ./sharing { Demand }

const none_in_stock = Stock { cases: 0, loose: 0 }

// Returns the bottles to fill for each line, with only standard bottles in stock.
fn filled(lines: [Wanted], bottles_to_come: Size, bottle: Stock = none_in_stock) -> List<Int> {
  stocks = BySize { half: none_in_stock, bottle, magnum: none_in_stock }
  ration(lines, stocks, CaseSizes {}, bottles_to_come * 750)
    .map(each => BottleSize.all.sum(size => each.filled.at(size)))
}

fn bottles(count: Size, wish: Wish) -> Wanted { Wanted { owed: Bottles { bottle: count }, wish } }

const magnums = Wanted { owed: Bottles { magnum: 6 }, wish: :loose }

test "a case that doesn't fit leaves its wine to the next line" {
  two_cases = bottles(24, :cases_only)
  expect filled([two_cases, magnums], 36) == [24, 6]
  expect filled([two_cases, magnums], 23) == [12, 5]
  expect filled([magnums, two_cases], 23) == [6, 0]
  expect filled([magnums], 0) == [0]
  expect filled([], 1).is_empty()
}

test "what's left of a broken case only counts for those who take loose bottles" {
  sound = Stock { cases: 0, loose: 11 }
  expect filled([bottles(12, :cases_only), magnums], 12, sound) == [12, 0]
  expect filled([bottles(12, :cases_first), magnums], 12, sound) == [1, 5]
}

test "loose bottles are filled to spare a case from being opened" {
  lines = [bottles(6, :loose), bottles(12, :cases_only), magnums]
  expect filled(lines, 6, Stock { cases: 1, loose: 0 }) == [0, 6, 0]
}

test "a case that goes to someone who would have taken loose bottles isn't counted on twice" {
  lines = [bottles(12, :cases_first), bottles(12, :cases_only), magnums]
  expect filled(lines, 12, Stock { cases: 1, loose: 12 }) == [0, 12, 0]
}

type Few = Int where 0 <= it <= 3
type Several = Int where 0 <= it <= 12
type Queue = List<([Several; 3], Wish)> where 2 <= it.size <= 8

// Rationing only helps if assigning, which happens much later, then keeps to it.
test "once the estate has shipped what's asked, sharing gives each line just its grant" (
  queue: Queue,
  in_stock: [(Few, Several); 3],
  halves_to_come: (Several, Several),
  is_plentiful: Bool,
) {
  per_case = CaseSizes { half: 4, bottle: 3, magnum: 2 }
  held = in_stock.map(((cases, loose)) => Stock { cases, loose })
  stocks = BySize { half: held[0], bottle: held[1], magnum: held[2] }
  lines = queue.map(((owed, wish)) => Wanted {
    owed: Bottles { half: owed[0], bottle: owed[1], magnum: owed[2] },
    wish,
  })

  to_come_ml = 375 * ((if is_plentiful { 16 } else { 4 }) * halves_to_come.0 + halves_to_come.1)
  granted = ration(lines, stocks, per_case, to_come_ml)
  total = total_filled(granted)

  for size in BottleSize.all {
    // All the rest of the wine goes in standard bottles.
    rest_ml = to_come_ml - 375 * total.half - 1500 * total.magnum
    shipped = if size == :bottle { rest_ml / 750 } else { Int(total.at(size)) }
    (stock, per) = (stocks.at(size), per_case.at(size))
    shares = sharing.share_out(
      Stock { cases: stock.cases + shipped / per, loose: stock.loose + shipped % per },
      lines.map(each => Demand { bottles: each.owed.at(size), wish: each.wish }),
      per,
      awaits_more: false,
    )
    expect shares.map(share => share.cases * per + share.loose)
      == granted.map(each => Int(each.count.at(size)))
  }
}
