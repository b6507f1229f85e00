// Proves that the best mix is among the few that are tried. Any other can swap smaller bottles for
// larger ones, without losing any volume or needing more wine than there is.
part of mixing

proof fn whole_steps(offer: Offer, count: Int, steps: Int) {
  require count % offer.step == 0, count >= 0, steps >= 0
  claim (count + steps * offer.step) % offer.step == 0
  claim max(count - steps * offer.step, 0) % offer.step == 0
}

// `gained` bottles hold as much as a whole number of steps of halves. Either giving those up pays
// for the bottles, or no half is left to fill, and then there's wine for up to `most` bottles.
proof fn fewer_bottles_lose(
  offers: Offers,
  left_ml: Int,
  magnum: Size,
  most: Size,
  best: Bottles,
  mix: Bottles,
) {
  spec gained = offers.half.step * offers.bottle.step

  require offers.can_give(Bottles { bottle: most, magnum }, left_ml)
  require every other: Bottles {
    if offers.can_give(other, left_ml)
        and other.magnum == magnum
        and is_near(other.bottle, most, gained) {
      not beats(other, best)
    }
  }

  claim if offers.can_give(mix, left_ml) and mix.magnum == magnum { not beats(mix, best) }

  decreases max(most - mix.bottle, 0)

  if offers.can_give(mix, left_ml) and not is_near(mix.bottle, most, gained) {
    whole_steps(offers.half, mix.half, 2 * offers.bottle.step)
    swapped = Bottles { ..mix, half: max(mix.half - 2 * gained, 0), bottle: mix.bottle + gained }
    fewer_bottles_lose(offers, left_ml, magnum, most, best, swapped)
  }
}

// The same for magnums, which may be paid for by bottles or by halves.
proof fn fewer_magnums_lose(offers: Offers, left_ml: Int, most: Size, best: Bottles, mix: Bottles) {
  spec for_bottles = offers.bottle.step * offers.magnum.step
  spec for_halves = offers.half.step * offers.magnum.step

  require offers.can_give(Bottles { magnum: most }, left_ml)
  require every other: Bottles {
    if offers.can_give(other, left_ml) and is_near(other.magnum, most, for_bottles + for_halves) {
      not beats(other, best)
    }
  }

  claim if offers.can_give(mix, left_ml) { not beats(mix, best) }

  decreases max(most - mix.magnum, 0)

  if offers.can_give(mix, left_ml) and not is_near(mix.magnum, most, for_bottles + for_halves) {
    whole_steps(offers.magnum, mix.magnum, offers.bottle.step)
    whole_steps(offers.magnum, mix.magnum + for_bottles, offers.half.step)
    whole_steps(offers.bottle, mix.bottle, 2 * offers.magnum.step)
    whole_steps(offers.half, mix.half, 4 * offers.magnum.step)
    (bottle, half) = (max(mix.bottle - 2 * for_bottles, 0), max(mix.half - 4 * for_halves, 0))
    swapped = if offers.bottle.lack(bottle) > 0 {
      Bottles { ..mix, bottle, magnum: mix.magnum + for_bottles }
    } else if offers.half.lack(half) > 0 {
      Bottles { ..mix, half, magnum: mix.magnum + for_halves }
    } else {
      Bottles { half, bottle, magnum: mix.magnum + for_bottles + for_halves }
    }

    fewer_magnums_lose(offers, left_ml, most, best, swapped)
  }
}
