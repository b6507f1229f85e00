type Step = Int where 1 <= it <= 5
type Owed = Int where 0 <= it <= 60
type AtHand = Int where -8 <= it <= 12

// Each count that a line could take of one size, with the bottles that it would have filled.
fn choices(offer: Offer) -> List<(Size, Int)> {
  var counts: List<(Size, Int)> = [(0, 0)]
  for count in offer.step..=offer.owed by offer.step {
    counts.push((count, max(count - offer.at_hand, 0)))
  }

  counts
}

test "no mix of sizes is better than the one that's chosen" (
  drawn: [(Owed, Step, AtHand); 3],
  halves_left: u8,
) {
  all = drawn.map(((owed, step, at_hand)) => Offer { owed, step, at_hand })
  var best = (0, 0, 0)
  for (half, halves) in choices(all[0]) {
    for (bottle, bottles) in choices(all[1]) {
      for (magnum, magnums) in choices(all[2]) {
        if halves + 2 * bottles + 4 * magnums > halves_left { continue }
        best = max(best, (half + 2 * bottle + 4 * magnum, Int(magnum), Int(bottle)))
      }
    }
  }

  (volume, magnum, bottle) = best
  expect Offers { half: all[0], bottle: all[1], magnum: all[2] }.best_mix(375 * Int(halves_left))
    == Bottles { half: volume - 2 * bottle - 4 * magnum, bottle, magnum }
}

test "the best mix may leave out many cases of magnums" {
  // A thousand would fit, but the last bottle's worth is only used by giving up 46 of them.
  (bottle, magnum) =
    (Offer { owed: 47_000, step: 47, at_hand: 0 }, Offer { owed: 48_000, step: 24, at_hand: 0 })
  offers = Offers { half: Offer { owed: 0, step: 1, at_hand: 0 }, bottle, magnum }
  expect offers.best_mix(750 * (48 * 1000 + 1)) == Bottles { bottle: 47 * 47, magnum: 24 * 954 }
}
