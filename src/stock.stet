// The wine that has arrived whole and isn't assigned yet. It's worked out each time from the
// deliveries and the assignments, so that it can't drift from them.
import json { Json }
import sql { Row }
import server/db { Tx }
import server/http { Staff }
import server/row
import server/verbs { Verbs }
import ./access { Reach }
import ./sharing { Stock }
import ./sizes { BottleSize }
import ./wines

pub fn add_routes(edit router: http.Router<Text>) {
  router.query("GET /wines/:id/stock", show_stock)
}

// A number is only below zero inside a change that's about to be refused.
pub data Balance is Row { cases: Int, loose: Int }

pub fn balance(edit tx: Tx, staff: Staff<Text>, wine_id: Int, size: BottleSize) -> Balance {
  row.required(tx.one<Balance>("""
    select coalesce(sum(cases), 0)::bigint as cases, coalesce(sum(loose), 0)::bigint as loose
    from (
      select sealed_cases as cases, sound_loose_bottles as loose
      from delivery where wine_id = {wine_id} and size = {size}
      union all
      select -cases - opened_cases, opened_cases * per_case - loose
      from {Reach.everyone(staff).assignments()} where wine_id = {wine_id} and size = {size}
    ) movement
    """))
}

pub data BySize is Json { half: Stock, bottle: Stock, magnum: Stock }

pub fn BySize.at(self, size: BottleSize) -> Stock {
  match size {
    :half => @half
    :bottle => @bottle
    :magnum => @magnum
  }
}

pub fn of_wine(edit tx: Tx, staff: Staff<Text>, wine_id: Int) -> BySize {
  BySize {
    half: of_size(edit tx, staff, wine_id, :half),
    bottle: of_size(edit tx, staff, wine_id, :bottle),
    magnum: of_size(edit tx, staff, wine_id, :magnum),
  }
}

fn of_size(edit tx: Tx, staff: Staff<Text>, wine_id: Int, size: BottleSize) -> Stock {
  Balance { cases, loose } = balance(edit tx, staff, wine_id, size)
  Stock { cases, loose }
}

fn show_stock(staff: Staff<Text>, edit tx: Tx, id: Int) -> BySize {
  _ = wines.find(edit tx, id)
  of_wine(edit tx, staff, id)
}
