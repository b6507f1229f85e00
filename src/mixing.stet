// Chooses how many bottles of each size one line gets, if there may be too little wine for them
// all.
part swaps

import ./sizes { BottleSize, Bottles, PerCase }

// What a line could have of one size. It takes `step` bottles at a time. `at_hand` of them need no
// filling, and that's below zero if the first to be filled would go to those ahead.
pub data Offer { owed: Size, step: PerCase, at_hand: Int }

pub data Offers { half: Offer, bottle: Offer, magnum: Offer }

pub spec fn Offers.at(self, size: BottleSize) -> Offer {
  match size {
    :half => @half
    :bottle => @bottle
    :magnum => @magnum
  }
}

// How many bottles have to be filled for the line to get this many.
pub spec fn Offer.lack(self, count: Int) -> Int {
  if count == 0 { 0 } else { max(count - @at_hand, 0) }
}

spec fn Offer.allows(self, count: Int) -> Bool { 0 <= count <= @owed and count % @step == 0 }

// The sizes as the spec gives them, apart from the table that the code uses.
pub spec fn ml_of(half: Int, bottle: Int, magnum: Int) -> Int {
  375 * half + 750 * bottle + 1500 * magnum
}

spec fn Offers.can_give(self, mix: Bottles, left_ml: Int) -> Bool {
  @half.allows(mix.half)
    and @bottle.allows(mix.bottle)
    and @magnum.allows(mix.magnum)
    and ml_of(@half.lack(mix.half), @bottle.lack(mix.bottle), @magnum.lack(mix.magnum)) <= left_ml
}

// More wine is better, then more magnums, and then more standard bottles.
spec fn beats(mix: Bottles, other: Bottles) -> Bool {
  gain = ml_of(mix.half - other.half, mix.bottle - other.bottle, mix.magnum - other.magnum)
  if gain != 0 { return gain > 0 }
  if mix.magnum != other.magnum { mix.magnum > other.magnum } else { mix.bottle > other.bottle }
}

pub spec fn Offers.is_best(self, mix: Bottles, left_ml: Int) -> Bool {
  @can_give(mix, left_ml) and every other: Bottles {
    if @can_give(other, left_ml) { not beats(other, mix) }
  }
}

pub fn Offers.best_mix(self, left_ml: Size) -> Bottles {
  claim @is_best(result, left_ml)

  // Usually the sizes don't compete for the wine.
  most = Bottles {
    half: @half.most(left_ml / BottleSize.half.ml),
    bottle: @bottle.most(left_ml / BottleSize.bottle.ml),
    magnum: @magnum.most(left_ml / BottleSize.magnum.ml),
  }

  if @filled_for(most).ml() <= left_ml { return most }

  // A line may hold a million bottles, so only the greatest counts are tried. With fewer magnums
  // than these, some cases of a smaller size could be swapped for magnums at no loss.
  var best = Bottles {}
  magnums = @magnum.greatest_counts(most.magnum, @bottle.step + @half.step)
  for at, magnum in magnums {
    invariant every other: Bottles {
      if @can_give(other, left_ml) and magnums[..at].has(other.magnum) { not beats(other, best) }
    }

    mix = @best_with(magnum, left_ml)
    if merit(mix) > merit(best) { best = mix }
  }

  prove every other: Bottles {
    if @can_give(other, left_ml) { not beats(other, best) }
  } by {
    fewer_magnums_lose(self, left_ml, most.magnum, best, other)
  }

  best
}

// The best mix that has this many magnums.
fn Offers.best_with(self, magnum: Size, left_ml: Size) -> Bottles {
  proved require @can_give(Bottles { magnum }, left_ml)
  claim @can_give(result, left_ml)
  claim every other: Bottles {
    if @can_give(other, left_ml) and other.magnum == magnum { not beats(other, result) }
  }

  rest_ml = left_ml - @magnum.to_fill(magnum) * BottleSize.magnum.ml
  most = @bottle.most(rest_ml / BottleSize.bottle.ml)
  bottles = @bottle.greatest_counts(most, @half.step)
  var best = Bottles { magnum }
  for at, bottle in bottles {
    invariant every other: Bottles {
      if @can_give(other, left_ml) and other.magnum == magnum and bottles[..at].has(other.bottle) {
        not beats(other, best)
      }
    }

    last_ml = rest_ml - @bottle.to_fill(bottle) * BottleSize.bottle.ml
    mix = Bottles { half: @half.most(last_ml / BottleSize.half.ml), bottle, magnum }
    if merit(mix) > merit(best) { best = mix }
  }

  prove every other: Bottles {
    if @can_give(other, left_ml) and other.magnum == magnum { not beats(other, best) }
  } by {
    fewer_bottles_lose(self, left_ml, magnum, most, best, other)
  }

  best
}

fn merit(mix: Bottles) -> (Int, Size, Size) { (mix.ml(), mix.magnum, mix.bottle) }

spec fn is_near(count: Int, most: Int, reach: Int) -> Bool { count == 0 or count + reach > most }

// The counts that are less than this many steps below `most`. It has 0 too, since getting any may
// mean filling more for those ahead.
fn Offer.greatest_counts(self, most: Size, steps: Size) -> List<Size> {
  proved require @allows(most)
  claim every count in result { @allows(count) and count <= most }
  claim every count: Size {
    if @allows(count) and count <= most and is_near(count, most, steps * @step) {
      result.has(count)
    }
  }

  var counts: List<Size> = [0]
  for count in max(most + 1 - steps * @step, 1)..most + 1 {
    invariant every each: Size {
      if @allows(each) and each < count and is_near(each, most, steps * @step) { counts.has(each) }
    }

    if count % @step == 0 { counts.push(count) }
  }

  counts
}

// The most that the line can get, if this many more bottles can be filled.
fn Offer.most(self, fillable: Size) -> Size {
  claim @allows(result) and @lack(result) <= fillable
  claim every count: Size {
    if @allows(count) and @lack(count) <= fillable { count <= result }
  }

  fits = (@at_hand + fillable).clamp(0, @owed)
  fits - fits % @step
}

// The bottles that the estate has to add for the line to get this mix.
pub fn Offers.filled_for(self, mix: Bottles) -> Bottles {
  Bottles {
    half: @half.to_fill(mix.half),
    bottle: @bottle.to_fill(mix.bottle),
    magnum: @magnum.to_fill(mix.magnum),
  }
}

// The claims check this against `lack`, so keep the two apart.
fn Offer.to_fill(self, count: Size) -> Size {
  if count == 0 { 0 } else { max(count - @at_hand, 0) }
}
