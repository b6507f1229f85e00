// The sizes of bottles, and of the cases that they come in, and how one size converts to another.
import json { Json }
import sql { Row }
import ./fields { Quantity }

// Wine is bought, sold and priced by the standard bottle. Volumes are in millilitres.
pub const standard_ml = 750

pub table BottleSize | ml: Int {
  half               | 375
  bottle             | 750
  magnum             | 1500
}

pub BottleSize is Json
pub BottleSize is Row

// The sizes that a customer would take in place of a refund, in order of preference.
pub type AcceptedSizes = List<BottleSize>
  where every i in 0..it.size { not it[..i].has(it[i]) }, "can't repeat a size"

// How a customer wants their wine: in unopened cases, or as loose bottles.
pub type Packing = cases | loose
pub Packing is Json
pub Packing is Row

pub type PerCase = Int where 1 <= it <= 48

// How many bottles of each size an estate packs in a case of one wine. The defaults all hold 9 L.
pub data CaseSizes is Json { half: PerCase = 24, bottle: PerCase = 12, magnum: PerCase = 6 }

pub CaseSizes is Row {
  half as "halves_per_case"
  bottle as "bottles_per_case"
  magnum as "magnums_per_case"
}

pub fn CaseSizes.at(self, size: BottleSize) -> PerCase {
  match size {
    :half => @half
    :bottle => @bottle
    :magnum => @magnum
  }
}

// A number of bottles of each size.
pub data Bottles is Json { half: Size = 0, bottle: Size = 0, magnum: Size = 0 }

pub Bottles is Row {
  half as "halves"
  bottle as "bottles"
  magnum as "magnums"
}

pub fn Bottles.at(self, size: BottleSize) -> Size {
  match size {
    :half => @half
    :bottle => @bottle
    :magnum => @magnum
  }
}

pub fn Bottles.ml(self) -> Int {
  @half * BottleSize.half.ml + @bottle * BottleSize.bottle.ml + @magnum * BottleSize.magnum.ml
}

pub fn Bottles.set(edit self, size: BottleSize, count: Size) {
  match size {
    :half => @half = count
    :bottle => @bottle = count
    :magnum => @magnum = count
  }
}

// Turns `count` bottles of one size into the same volume of another.
pub data SizeChange is Json { from: BottleSize, to: BottleSize, count: Quantity }

pub type Refusal = same_size | too_few_bottles | not_whole_bottles | not_whole_cases

// The sizes as the spec gives them, apart from the table that the code uses.
spec fn in_halves(bottles: Bottles) -> Int {
  bottles.half + 2 * bottles.bottle + 4 * bottles.magnum
}

spec fn is_whole_cases(bottles: Bottles, per_case: CaseSizes) -> Bool {
  bottles.half % per_case.half == 0
    and bottles.bottle % per_case.bottle == 0
    and bottles.magnum % per_case.magnum == 0
}

// Returns what a line holds after the change. Nothing is rounded: a change that doesn't come out
// exact is refused.
pub fn convert(
  held: Bottles,
  change: SizeChange,
  packing: Packing,
  per_case: CaseSizes,
) -> Bottles {
  claim if succeeds { in_halves(result) == in_halves(held) }

  // An order for cases never ends up with a part of one.
  claim if succeeds and packing == :cases and is_whole_cases(held, per_case) {
    is_whole_cases(result, per_case)
  }

  // Only the bottles that were named are changed, and only into the size that was named.
  claim if succeeds {
    result.at(change.from) == held.at(change.from) - change.count
  }

  claim every size: BottleSize {
    if succeeds and size != change.from and size != change.to { result.at(size) == held.at(size) }
  }

  // Any exact change of whole cases, or of loose bottles, is allowed.
  spec volume = change.count * change.from.ml
  claim succeeds
    == (change.from != change.to
      and change.count <= held.at(change.from)
      and volume % change.to.ml == 0
      and (packing == :loose
        or (change.count % per_case.at(change.from) == 0
          and volume / change.to.ml % per_case.at(change.to) == 0)))

  SizeChange { from, to, count } = change
  if from == to { fail Refusal.same_size }
  if count > held.at(from) { fail Refusal.too_few_bottles }
  if count * from.ml % to.ml != 0 { fail Refusal.not_whole_bottles }

  gained = count * from.ml / to.ml
  if packing == :cases and (count % per_case.at(from) != 0 or gained % per_case.at(to) != 0) {
    fail Refusal.not_whole_cases
  }

  var changed = held
  changed.set(from, held.at(from) - count)
  changed.set(to, held.at(to) + gained)
  changed
}
