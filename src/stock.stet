// The wine that has arrived, is whole and isn't assigned yet. It's worked out each time from the
// deliveries, the breakages and the assignments, so that it can't drift from them.
import error
import json { Json }
import sql { Row }
import server/db { Tx }
import server/http { Staff }
import server/row
import server/verbs { Verbs }
import ./access { Reach }
import ./sharing { Stock }
import ./sizes { BottleSize }
import ./wines

pub fn add_routes(edit router: http.Router<Text>) {
  router.query("GET /wines/:id/stock", show_stock)
}

// A number is only below zero inside a change that's about to be refused.
data Balance is Row { cases: Int, loose: Int }

fn balance(edit tx: Tx, staff: Staff<Text>, wine_id: Int, size: BottleSize) -> Balance {
  row.required(tx.one<Balance>("""
    select coalesce(sum(cases), 0)::bigint as cases, coalesce(sum(loose), 0)::bigint as loose
    from (
      select sealed_cases as cases, sound_loose_bottles as loose
      from delivery where wine_id = {wine_id} and size = {size}
      union all
      select -broken_cases,
        broken_cases * case size when 'half' then halves_per_case
          when 'bottle' then bottles_per_case else magnums_per_case end - broken_bottles
      from breakage join wine on wine.id = wine_id where wine_id = {wine_id} and size = {size}
      union all
      select -cases - opened_cases, opened_cases * per_case - loose
      from {Reach.everyone(staff).assignments()} where wine_id = {wine_id} and size = {size}
    ) movement
    """))
}

// Whether the change so far has taken more cases or loose bottles than there are.
pub fn is_overdrawn(edit tx: Tx, staff: Staff<Text>, wine_id: Int, size: BottleSize) -> Bool {
  left = balance(edit tx, staff, wine_id, size)
  left.cases < 0 or left.loose < 0
}

// Fails with 409 if the stock can't do without the entry that has just been deleted.
pub fn check_not_needed(edit tx: Tx, staff: Staff<Text>, wine_id: Int, size: BottleSize) {
  if is_overdrawn(edit tx, staff, wine_id, size) {
    fail error.conflict("That wine has been assigned, or found broken.", code: "already_assigned")
  }
}

pub data BySize is Json { half: Stock, bottle: Stock, magnum: Stock }

pub fn BySize.at(self, size: BottleSize) -> edit Stock {
  match size {
    :half => @half
    :bottle => @bottle
    :magnum => @magnum
  }
}

pub fn of_wine(edit tx: Tx, staff: Staff<Text>, wine_id: Int) -> BySize {
  BySize {
    half: of_size(edit tx, staff, wine_id, :half),
    bottle: of_size(edit tx, staff, wine_id, :bottle),
    magnum: of_size(edit tx, staff, wine_id, :magnum),
  }
}

fn of_size(edit tx: Tx, staff: Staff<Text>, wine_id: Int, size: BottleSize) -> Stock {
  Balance { cases, loose } = balance(edit tx, staff, wine_id, size)
  Stock { cases, loose }
}

fn show_stock(staff: Staff<Text>, edit tx: Tx, id: Int) -> BySize {
  _ = wines.find(edit tx, id)
  of_wine(edit tx, staff, id)
}
