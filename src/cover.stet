// Compares what has been sold of a wine with what its confirmed purchases cover.
import error
import json { Json }
import server/db { Tx }
import server/http { Staff }
import server/row
import server/verbs { Verbs }
import ./access { Reach }
import ./lines
import ./wines

pub fn add_routes(edit router: http.Router<Text>) {
  router.query("GET /wines/:id/cover", show_cover)
}

// What the wine's confirmed lots hold, after short releases.
pub fn released_ml(edit tx: Tx, wine_id: Int) -> Int {
  row.required(tx.one<Int>("""
    select coalesce(sum(released_ml), 0)::bigint from purchase
    where wine_id = {wine_id} and confirmed_at is not null
    """))
}

// What arrived broken, and what was found broken later.
fn broken_ml(edit tx: Tx, wine_id: Int) -> Int {
  row.required(tx.one<Int>("""
    select (
      (select coalesce(sum(broken_ml), 0) from delivery where wine_id = {wine_id})
      + (select coalesce(sum(broken_ml), 0) from breakage where wine_id = {wine_id})
    )::bigint
    """))
}

// What's left of a release for customers, once the bottles that broke are taken away.
fn covered_ml(edit tx: Tx, wine_id: Int) -> Int {
  claim if succeeds {
    any released_ml(_, released_wine) returned released {
      any broken_ml(_, broken_wine) returned broken {
        released_wine == wine_id and broken_wine == wine_id and result == released - broken
      }
    }
  }

  released_ml(edit tx, wine_id) - broken_ml(edit tx, wine_id)
}

// What customers have paid for, less what was refunded.
fn paid_ml(edit tx: Tx, staff: Staff<Text>, wine_id: Int) -> Int {
  row.required(tx.one<Int>("""
    select coalesce(sum(volume_ml - refunded_ml), 0)::bigint from {lines.within(Reach.everyone(staff))}
    where wine_id = {wine_id} and paid_at is not null
    """))
}

// Fails with 409 unless there's enough of the wine left to sell this much more.
pub fn check_can_sell(edit tx: Tx, wine_id: Int, volume_ml: Int) {
  claim succeeds == any access.sold_ml(_, sold_wine) returned sold {
    any covered_ml(_, covered_wine) returned covered {
      sold_wine == wine_id and covered_wine == wine_id and sold + volume_ml <= covered
    }
  }

  if access.sold_ml(edit tx, wine_id) + volume_ml > covered_ml(edit tx, wine_id) {
    fail error.conflict("There isn't that much left of wine {wine_id}.", code: "not_covered")
  }
}

// Fails with 409 if customers have paid for more of the wine than is covered. A short release can
// take away the cover of an order between its placing and its payment.
pub fn check_payments(edit tx: Tx, staff: Staff<Text>, wine_id: Int) {
  claim succeeds == any paid_ml(_, _, paid_wine) returned paid {
    any covered_ml(_, covered_wine) returned covered {
      paid_wine == wine_id and covered_wine == wine_id and paid <= covered
    }
  }

  if paid_ml(edit tx, staff, wine_id) > covered_ml(edit tx, wine_id) {
    fail error.conflict("Purchases of wine {wine_id} no longer cover this.", code: "not_covered")
  }
}

data Cover is Json { covered_ml: Int, sold_ml: Int, unsold_ml: Int, shortfall_ml: Int }

fn show_cover(_: Staff<Text>, edit tx: Tx, id: Int) -> Cover {
  _ = wines.find(edit tx, id)
  (covered, sold) = (covered_ml(edit tx, id), access.sold_ml(edit tx, id))
  Cover {
    covered_ml: covered,
    sold_ml: sold,
    unsold_ml: max(covered - sold, 0),
    shortfall_ml: max(sold - covered, 0),
  }
}
