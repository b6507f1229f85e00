// Plays drawn campaigns on the server and on the model in cellar.tests, and compares the two.
import server/scenarios
import ../scenes { admin, with_server }
import ../sizes { BottleSize, CaseSizes }
import ./cellar { Shipment }
import ./comparisons { expect_same_instructions, expect_server_agrees }
import ./inputs {
  Arrival, Entries, Few, Mixed, MixedOrders, NewOrder, Orders, Pick, Sales, Stocks, Visits,
}
import ./steps { Campaign, main_lot, shipment_of, small_lot }

with scenarios

const prices = [5001, 1, 19_999]

const case_sizes = [
  CaseSizes { half: 24, bottle: 12, magnum: 6 },
  CaseSizes { half: 2, bottle: 6, magnum: 3 },
  CaseSizes { half: 8, bottle: 4, magnum: 1 },
]

test "the server agrees with a model of the cellar" (
  cases: Few,
  priorities: [Few; 3],
  sales: Sales,
  visits: Visits,
  afterward: Arrival,
) {
  set_time_limit(2m)
  with_server(() => {
    var campaign = Campaign.open(case_sizes[cases], priorities)
    for sale in sales {
      campaign.sell(sale.order, prices[sale.price])
      if sale.then_instruct { campaign.instruct() }
      campaign.undergo(sale.then)
      expect_server_agrees(campaign)
    }

    try_short_releases(edit campaign)
    for visit in visits {
      lots = visit.lots.map(pick => pick % campaign.lots.size)
      campaign.receive(shipment_of(visit.arrival), lots)
      if visit.then_assign { campaign.assign(visit.holds_back) }
      if visit.damage is some(damage) { campaign.find_broken(damage) }
      campaign.undergo(visit.then)
      expect_server_agrees(campaign)
    }

    campaign.finish()
    for at in 0..campaign.lines.size { campaign.agree(at, false) }
    expect_server_agrees(campaign)

    // Wine that turns up after the settlement only goes to a line that's paid after it too.
    late_lot = campaign.add_lot(4)
    campaign.instruct()
    campaign.receive(shipment_of(afterward), [late_lot])
    campaign.undergo(:pay(0))
    campaign.finish()
    expect_server_agrees(campaign)
    expect admin().list_size("/owed/lines") == 0
  })
}

// Few runs would have a short release that ends inside an order. So this tries one that ends in
// each fifth of what's sold, and then puts the lot back as it was.
fn try_short_releases(edit campaign: Campaign) {
  (was_ml, sold_ml) = (campaign.model.lots[main_lot].released_ml, campaign.model.sold_ml())
  others_ml = campaign.model.released_ml() - was_ml
  for fifths in 1..5 {
    campaign.release(main_lot, (sold_ml / 375 * fifths / 5 * 375 - others_ml).clamp(0, was_ml))
    expect_same_instructions(campaign)
  }

  campaign.release(main_lot, was_ml)
}

// A whole campaign seldom ends with several lines short of one size, and other sizes to spare.
test "the server agrees with the model when the wrong sizes come" (
  cases: Few,
  priorities: [Few; 3],
  orders: Orders,
  stocks: Stocks,
  passed: (Pick, Few)?,
) {
  set_time_limit(2m)
  with_server(() => {
    var campaign = Campaign.open(case_sizes[cases], priorities)
    large_lot = campaign.add_lot(20)
    for at, order in orders {
      accepts = order.accepts.first_items(3) + [BottleSize.all[at % 3]]
      campaign.sell(NewOrder { ..order, accepts }, 5001)
    }

    for at, (sealed, loose) in stocks {
      campaign.receive(Shipment { size: BottleSize.all[at], sealed, loose }, [large_lot])
    }

    if passed is some((line, to)) { campaign.undergo(:pass_on(line, to)) }
    campaign.finish()
    for at in 0..campaign.lines.size { campaign.accept(at, []) }
    expect_server_agrees(campaign)
  })
}

// A whole campaign seldom has broken cases in stock, several lines waiting and just too little to
// come. This adds a case at a time to what's to come, and has each customer change their mind
// about loose bottles at each step.
test "the server agrees with the model when cases come broken and the rest is scarce" (
  cases: Few,
  priorities: [Few; 3],
  orders: Orders,
  stocks: Stocks,
) {
  set_time_limit(2m)
  with_server(() => {
    var campaign = Campaign.open(case_sizes[cases], priorities)
    large_lot = campaign.add_lot(20)
    for at, order in orders {
      campaign.sell(NewOrder { ..order, is_cased: order.is_cased or at % 3 != 1 }, 5001)
    }

    for at, (extra, smashed) in stocks {
      shipment = Shipment { size: BottleSize.all[at], broken: 1 + extra / 2, smashed }
      campaign.receive(shipment, [main_lot, large_lot])
    }

    campaign.release(main_lot, campaign.model.lots[main_lot].shipped_ml)
    campaign.release(small_lot, 0)
    for to_come_ml in 0..=campaign.model.sold_ml() by case_sizes[cases].bottle * 750 {
      lot = campaign.model.lots[large_lot]
      campaign.release(large_lot, min(lot.shipped_ml + to_come_ml, lot.bought_ml))
      for at in 0..campaign.lines.size {
        campaign.agree(at, not campaign.model.lines[at].agrees)
        expect_same_instructions(campaign)
      }

      campaign.instruct()
    }
  })
}

// A whole campaign seldom has a line of several sizes, in cases that hold different volumes.
test "the server agrees with the model on each short release of mixed sizes" (
  priorities: [Few; 3],
  orders: MixedOrders,
) {
  set_time_limit(2m)
  per_case = each(
    CaseSizes { half: 24, bottle: 6, magnum: 3 },
    CaseSizes { half: 6, bottle: 6, magnum: 1 },
    CaseSizes { half: 4, bottle: 8, magnum: 2 },
  )
  with_server(() => {
    var campaign = Campaign.open(per_case, priorities)
    for at, Mixed { customer, to_halves, to_magnums, agrees } in orders {
      order = NewOrder {
        customer,
        extra: 2,
        is_cased: true,
        agrees: agrees == 2,
        accepts: [],
        first_part: :bottle,
        pays_later: 0,
      }

      campaign.sell(order, 5001)
      if to_halves > 0 { campaign.change_size(at, :half, to_halves - 1) }
      if to_magnums { campaign.change_size(at, :magnum, 0) }
    }

    campaign.release(small_lot, 0)
    for released_ml in 0..=campaign.model.sold_ml() by 750 {
      campaign.release(main_lot, released_ml)
      expect_same_instructions(campaign)
    }
  })
}

test "the server agrees with the model when a note is entered again" (
  lot_sizes: [Few; 3],
  entries: Entries,
) {
  set_time_limit(2m)
  with_server(() => {
    var campaign = Campaign.open(CaseSizes { half: 2, bottle: 2, magnum: 1 }, [0; 3])
    short_lots = lot_sizes.map(cases => campaign.add_lot(cases + 1))
    for entry in entries {
      size: BottleSize = if entry.in_halves == 2 { :half } else { :bottle }
      note = if entry.other_note == 2 { "BL 1" } else { "BL 0" }

      // The main lot is large, so it's the last resort.
      lots = entry.lots.map(pick => short_lots[pick]) + [main_lot]
      campaign.receive(Shipment { size, sealed: 1, loose: entry.loose }, lots, note)
      if entry.then_take_back < 2 { campaign.undergo(:take_back_delivery(entry.then_take_back)) }
    }

    expect_server_agrees(campaign)
  })
}
