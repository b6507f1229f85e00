// Once all of a wine has arrived, staff settle it. The stock is assigned, and whatever is still
// owed becomes a substitute or a refund. settling.stet decides who gets what.
import error
import json { Json }
import server/db { Tx }
import server/http { Staff }
import server/verbs { Verbs }
import ./access { Reach }
import ./assignments { Assignment }
import ./lines
import ./refunds { Due }
import ./settling
import ./sizes { BottleSize }
import ./stock { BySize }
import ./wines { Wine }

pub fn add_routes(edit router: http.Router<Text>) {
  router.query("GET /wines/:id/settlement-plan", show_plan)
  router.change("POST /wines/:id/settlement", settle_wine)
}

data SettlementPlan is Json {
  assignments: List<Assignment> = [],
  refunds: List<Due> = [],
  stock_left: BySize,
}

// Lists the sizes that were ordered first, as an assignment does, and then each line's substitutes.
fn plan_settlement(edit tx: Tx, staff: Staff<Text>, wine: Wine) -> SettlementPlan {
  if wine.awaits_delivery {
    fail error.conflict("Some of this wine is still to come.", code: "awaiting_delivery")
  }

  ranked = lines.in_rank_order(edit tx, staff, wine.id.value)
  var plan = SettlementPlan { stock_left: stock.of_wine(edit tx, staff, wine.id.value) }
  outcomes = settling.settle(edit plan.stock_left, ranked.map(line => line.wanted()), wine.per_case)
  for size in BottleSize.all {
    for at, line in ranked {
      share = outcomes[at].as_ordered.at(size)
      given = Assignment.of(line, size, wine.per_case, share, substitute: false) else continue
      plan.assignments.push(given)
    }
  }

  for at, line in ranked {
    for size in line.accepted_sizes {
      share = outcomes[at].substitutes.at(size)
      given = Assignment.of(line, size, wine.per_case, share, substitute: true) else continue
      plan.assignments.push(given)
    }

    if Due.of(line, outcomes[at].refund_ml) is some(due) { plan.refunds.push(due) }
  }

  plan
}

// Saves nothing, so that staff can first ask those who'd be refunded what else they'll take.
fn show_plan(staff: Staff<Text>, edit tx: Tx, id: Int) -> SettlementPlan {
  plan_settlement(edit tx, staff, wines.find(edit tx, id))
}

data Settlement is Json { assignments: List<Assignment>, refunds: List<Due> }

fn settle_wine(staff: Staff<Text>, edit tx: Tx, id: Int) -> Settlement {
  plan = plan_settlement(edit tx, staff, wines.find(edit tx, id))
  _ = tx.insert_all(Reach.everyone(staff).assignments(), plan.assignments)
  _ = tx.insert_all(Reach.everyone(staff).refunds(), plan.refunds)
  Settlement { assignments: plan.assignments, refunds: plan.refunds }
}
