// Assigns the wine in stock to paid lines. An assignment is final. assigning.stet decides who gets
// what.
import format
import json { Json }
import sql { Row }
import server/db { Page, Tx }
import server/http { MaybeStaff, Staff }
import server/verbs { Verbs }
import ./access { Reach }
import ./assigning
import ./fields { Paging, WineFilter }
import ./lines { Line }
import ./sharing { Share }
import ./sizes { BottleSize, CaseSizes }
import ./stock
import ./wines { Wine }

pub fn add_routes(edit router: http.Router<Text>) {
  router.query("GET /wines/:id/assignment-plan", show_plan)
  router.change("POST /wines/:id/assignments", assign_wine)
  router.read("GET /assignments", list_assignments)
}

pub data Assignment is Json, Row {
  line_id: Int,
  customer_id: Int,
  wine_id: Int,
  size: BottleSize,
  per_case: Int,
  cases: Int,
  loose: Int,
  opened_cases: Int,
  substitute: Bool = false,  // in place of a size that the line is short of
}

// Returns none if the share is empty.
pub fn Assignment.of(
  line: Line,
  size: BottleSize,
  case_sizes: CaseSizes,
  share: Share,
  substitute: Bool,
) -> Assignment? {
  per_case = case_sizes.at(size)
  if share.bottles(per_case) == 0 { return none }

  Assignment {
    line_id: line.id,
    customer_id: line.customer_id,
    wine_id: line.wine_id,
    size,
    per_case,
    cases: share.cases,
    loose: share.loose,
    opened_cases: share.opened,
    substitute,
  }
}

// Bottles that a line is still owed once a plan has been carried out.
data Unfilled is Json {
  line_id: Int,
  customer_id: Int,
  size: BottleSize,
  bottles: Int,
  takes_loose: Bool,
}

data AssignmentPlan is Json { assignments: List<Assignment> = [], unfilled: List<Unfilled> = [] }

// Without `hold_back`, the stock is shared as if no more wine were awaited.
fn plan_assignment(edit tx: Tx, staff: Staff<Text>, wine: Wine, hold_back: Bool) -> AssignmentPlan {
  ranked = lines.in_rank_order(edit tx, staff, wine.id.value)
  wanted = ranked.map(line => line.wanted())
  var stocks = stock.of_wine(edit tx, staff, wine.id.value), plan = AssignmentPlan {}
  given = assigning.assign(edit stocks, wanted, wine.per_case, hold_back and wine.awaits_delivery)
  for size in BottleSize.all {
    for at, line in ranked { plan.add(line, size, wine.per_case, given[at].at(size)) }
  }

  plan
}

fn AssignmentPlan.add(edit self, line: Line, size: BottleSize, per_case: CaseSizes, share: Share) {
  if Assignment.of(line, size, per_case, share, substitute: false) is some(given) {
    @assignments.push(given)
  }

  bottles = line.owed.value.at(size) - share.bottles(per_case.at(size))
  if bottles > 0 {
    @unfilled.push(Unfilled {
      line_id: line.id,
      customer_id: line.customer_id,
      size,
      bottles,
      takes_loose: line.takes_loose(),
    })
  }
}

// A Bool in a query would also take "0", "no" and "off".
type TrueOrFalse = Text where it == "true" or it == "false", "must be true or false"

data Choice is http.Query { hold_back: TrueOrFalse = "true" }

// Saves nothing, so that staff can first ask those who'd go short whether they'll take loose
// bottles.
fn show_plan(staff: Staff<Text>, edit tx: Tx, id: Int, choice: Choice) -> AssignmentPlan {
  plan_assignment(edit tx, staff, wines.find(edit tx, id), hold_back: choice.hold_back == "true")
}

fn assign_wine(staff: Staff<Text>, edit tx: Tx, id: Int, choice: Choice) -> AssignmentPlan {
  plan =
    plan_assignment(edit tx, staff, wines.find(edit tx, id), hold_back: choice.hold_back == "true")
  _ = tx.insert_all(Reach.everyone(staff).assignments(), plan.assignments)
  plan
}

data Listed is Json, Row { id: Int, assignment: format.Flat<Assignment>, assigned_at: Moment }

fn list_assignments(user: MaybeStaff<Text>, filter: WineFilter, paging: Paging) -> Page<Listed> {
  var rows = Reach.of(user).assignments()
  if filter.wine_id is some(wine_id) { rows = rows.where("wine_id = {wine_id}") }
  db.page<Listed>(rows, "id", paging.page())
}
