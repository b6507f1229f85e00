// Compares what has been sold of a wine with what its confirmed purchases cover.
import error
import json { Json }
import server/db { Tx }
import server/http { Staff }
import server/row
import server/verbs { Verbs }
import ./access
import ./wines

pub fn add_routes(edit router: http.Router<Text>) {
  router.query("GET /wines/:id/cover", show_cover)
}

// What the wine's confirmed lots hold.
pub fn covered_ml(edit tx: Tx, wine_id: Int) -> Int {
  row.required(tx.one<Int>("""
    select coalesce(sum(bought_ml), 0)::bigint from purchase
    where wine_id = {wine_id} and confirmed_at is not null
    """))
}

// Fails with 409 unless there's enough of the wine left to sell this much more.
pub fn check_can_sell(edit tx: Tx, wine_id: Int, volume_ml: Int) {
  if access.sold_ml(edit tx, wine_id) + volume_ml > covered_ml(edit tx, wine_id) {
    fail error.conflict("There isn't that much left of wine {wine_id}.", code: "not_covered")
  }
}

data Cover is Json { covered_ml: Int, sold_ml: Int, unsold_ml: Int }

fn show_cover(_: Staff<Text>, edit tx: Tx, id: Int) -> Cover {
  _ = wines.find(edit tx, id)
  (covered, sold) = (covered_ml(edit tx, id), access.sold_ml(edit tx, id))
  Cover { covered_ml: covered, sold_ml: sold, unsold_ml: covered - sold }
}
