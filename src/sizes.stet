// The sizes of bottles, and of the cases that they come in.
import json { Json }
import sql { Row }

// Wine is bought, sold and priced by the standard bottle. Volumes are in millilitres.
pub const standard_ml = 750

pub type PerCase = Int where 1 <= it <= 48

// How many bottles of each size an estate packs in a case of one wine. The defaults all hold 9 L.
pub data CaseSizes is Json { half: PerCase = 24, bottle: PerCase = 12, magnum: PerCase = 6 }

pub CaseSizes is Row {
  half as "halves_per_case"
  bottle as "bottles_per_case"
  magnum as "magnums_per_case"
}
