// What's found broken in the stock after it has arrived. It counts as breakage on arrival does.
import error
import json { Json }
import sql { Row }
import server/db { Page, Tx }
import server/http { Created, Staff }
import server/row
import server/verbs { Verbs }
import ./fields { Count, Paging }
import ./sizes { BottleSize }
import ./stock
import ./wines

pub fn add_routes(edit router: http.Router<Text>) {
  router.query("GET /wines/:id/breakages", list_breakages)
  router.change("POST /wines/:id/breakages", record_breakage)
  router.change("DELETE /breakages/:id", delete_breakage)
}

data Breakage is Json, Row {
  id: Int,
  wine_id: Int,
  size: BottleSize,
  broken_cases: Int,
  broken_bottles: Int,
  recorded_at: Moment,
}

fn list_breakages(_: Staff<Text>, edit tx: Tx, id: Int, paging: Paging) -> Page<Breakage> {
  _ = wines.find(edit tx, id)
  breakages: sql.Rows<Breakage> = "select * from breakage where wine_id = {id}"
  tx.page<Breakage>(breakages, "id", paging.page())
}

data NewBreakage is Json {
  size: BottleSize,
  broken_cases: Count = 0,    // Their bottles become loose.
  broken_bottles: Count = 0,  // among the loose ones, including those
}

fn record_breakage(
  staff: Staff<Text>,
  edit tx: Tx,
  id: Int,
  new: NewBreakage,
) -> Created<Breakage> {
  _ = wines.find(edit tx, id)
  error.check(new.broken_cases > 0 or new.broken_bottles > 0, "Nothing is broken.")
  breakage = row.required(tx.execute_one<Breakage>("""
    insert into breakage (wine_id, size, broken_cases, broken_bottles)
    values ({id}, {new.size}, {new.broken_cases}, {new.broken_bottles}) returning *
    """))
  if stock.is_overdrawn(edit tx, staff, id, new.size) {
    fail error.conflict("The unassigned stock hasn't got that much.", code: "not_in_stock")
  }

  Created(breakage)
}

// For a breakage that was entered wrongly.
fn delete_breakage(staff: Staff<Text>, edit tx: Tx, id: Int) {
  removed =
    error.found(tx.execute_one<Breakage>("delete from breakage where id = {id} returning *"))
  stock.check_not_needed(edit tx, staff, removed.wine_id, removed.size)
}
