// A wine merchant's service for wine that's sold before bottling. Any number of copies can share
// the database. database.stet has the tables, and access.stet says who may reach which rows.
//
// What must never happen, and what stops it. The names in quotes are in database.stet.
//
// ## Buying and selling
// - A sale isn't covered by confirmed purchases: `cover.check_can_sell` and "sale_is_covered_2",
//   and at its payment, `cover.check_payments` and "payment_is_covered_3".
// - A lot that sales rely on goes away: "confirmed_lot_is_fixed" and "confirmed_lot_is_kept".
// - An order is left with no lines: "order_has_a_line".
// - What was paid for is forgotten: "paid_order_is_kept" and "paid_line_is_kept".
// - Wine or money goes out for what wasn't paid for: "assignment_is_paid_for", "refund_is_paid_for"
//   and "paid_order_gains_no_line".
//
// ## Sizes and bottling
// - A size change alters a line's volume or price: `sizes.convert`, "sizes_add_up" and
//   "sale_is_fixed".
// - Wine is bottled for someone behind while a line ahead goes short: `rationing.ration`.
// - A line is planned less than another mix of its sizes would give it: `mixing.Offers.best_mix`.
// - An instruction leaves a line short that assigning first would serve: `advising.Outlook.advice`.
//
// ## Deliveries and stock
// - Bottles are miscounted: "delivery_adds_up", "case_size_is_real" and "wine_is_fixed".
// - More arrives than confirmed lots hold: "delivery_is_drawn" and "lot_holds_draws".
// - A lot counts the same size from one delivery note twice: "note_counts_once".
// - A broken bottle is assigned, or a broken case as an unopened one: `stock.balance` and
//   "stock_is_real_2", which count what broke on arrival and what was found later.
//
// ## Assigning
// - A bottle is assigned twice, or isn't there: `sharing.share_out`, "stock_is_real_2",
//   "assignment_is_fixed" and "assignment_is_kept".
// - An order for cases gets loose bottles that weren't agreed to: `sharing.share_out` and
//   "loose_is_agreed".
// - A shortage passes over someone who ranks ahead: `sharing.share_out`. rounds.stet follows that
//   through several assignments.
//
// ## Substitutes and refunds
// - A line gets a size that it neither ordered nor accepted: `settling.settle` and
//   "only_what_was_ordered_2".
// - A line with a substitute gets more or less than its volume: `settling.settle` and
//   "refund_is_exact_2".
// - A substitute takes wine that could have filled an order in its own size, or passes over
//   someone who ranks ahead: `settling.settle`.
// - A refund is wrong or repeated: "refund_is_exact_2", "refund_keeps_its_line", "refund_is_kept",
//   "paid_refund_is_fixed", and a line's one row in the refund table.
//
// ## Passing an order on
// - It changes what was sold, or when: "sale_is_fixed" and "paid_order_is_fixed_2".
// - An order passes unpaid, or to staff: "order_passes_paid_to_a_customer".
// - An order's lines, wine or refunds have another owner than it does: each one's foreign key has
//   the customer in it.
// - A new owner is held to what the old one agreed to or accepted: "consent_is_not_passed_on".
// - A retry shows an order to its old owner: `orders.hand_over` withholds their stored replies.
//
// ## Access
// - A customer reaches another's rows: `access.Reach`, which access.tests and privacy.tests try on
//   every route.
// - Anyone but its customer changes a line's sizes: `access.Customer`. access.tests tries every
//   route as staff.
// - A token that was replaced still works: an account's one row, and "admin_has_one_token".

import cores
import keys
import settings
import system
import server/config
import server/db { Db, Tx }
import server/http
import ./access { Role }
import ./accounts
import ./assignments
import ./breakages
import ./cover
import ./database
import ./deliveries
import ./estates
import ./instructions
import ./lines
import ./orders
import ./owed
import ./purchases
import ./refunds
import ./settlements
import ./stock
import ./wines

// A line is only saved once its own wine and volume have been checked, in the same transaction.
claim before orders.save_line(_, _, _, new, _) inside db.change {
  last cover.check_can_sell(_, new.wine_id, new.bottles * 750) returned _
}

fn add_routes(edit router: http.Router<Text>) {
  accounts.add_routes(edit router)
  estates.add_routes(edit router)
  wines.add_routes(edit router)
  purchases.add_routes(edit router)
  cover.add_routes(edit router)
  orders.add_routes(edit router)
  lines.add_routes(edit router)
  instructions.add_routes(edit router)
  deliveries.add_routes(edit router)
  breakages.add_routes(edit router)
  stock.add_routes(edit router)
  assignments.add_routes(edit router)
  settlements.add_routes(edit router)
  refunds.add_routes(edit router)
  owed.add_routes(edit router)
  router.health("/healthz", () => true)
}

// HOSTS lists the names that the server answers to, and DATABASE_URL names the database.
pub fn main() {
  system.private_file_modes()  // so that this machine's other users can't read what it saves
  host = settings.host("HOST") else "127.0.0.1"
  port = settings.port("PORT") else 8080
  admin_token = Keys.get("ADMIN_TOKEN") else fail config.invalid("ADMIN_TOKEN", "it isn't set")
  if not keys.has_min_size(admin_token, 16) {
    fail config.invalid("ADMIN_TOKEN", "it's under 16 bytes, so it could be guessed")
  }

  http_config = http.Config { max_body: 65_536, staff_role: Int(Role.staff) }

  // Check the settings first, since a migration can't be undone.
  http_config.validate(host)

  // Transactions behave as if they ran one at a time, across all copies of the server. So what a
  // handler has checked is still true when it commits.
  var opened = db.open_from_settings(db.all_serializable(), plain: db.plain_of<database.Migrations>)
  opened.migrate<database.Migrations>()

  // Up to four cores serve requests. They share what's created above, and the database's
  // connections. Each has its own copy of anything that's created inside this call.
  cores.each(config.core_count(port), _ => {
    with Db = opened {
      http.serve(
        host,
        port,
        http_config,
        request => access.sign_in(request, admin_token),
        http.json_errors,
        add_routes,
      )
    }
  })
}
