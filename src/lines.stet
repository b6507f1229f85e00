// A line is the part of an order that's for one wine. Its customer chooses its bottle sizes.
import error
import json { Json }
import sql { Row }
import server/db { Tx }
import server/http { MaybeStaff, Staff }
import server/verbs { Verbs }
import ./access { Customer, Reach }
import ./assigning { Wanted }
import ./fields { Price }
import ./sharing { Wish }
import ./sizes { AcceptedSizes, Bottles, Packing, SizeChange }
import ./wines

pub fn add_routes(edit router: http.Router<Text>) {
  router.query("GET /lines/:id", show_line)
  router.change("POST /lines/:id/size-changes", change_size)
  router.change("PUT /lines/:id/loose-agreement", set_agreement)
  router.change("PUT /lines/:id/accepted-sizes", set_accepted_sizes)
}

pub data Line is Row {
  id: Int,
  order_id: Int,
  customer_id: Int,
  wine_id: Int,
  packing: Packing,
  volume_ml: Int,
  ordered: Bottles,
  assigned: json.AsText<Bottles>,
  owed: json.AsText<Bottles>,  // none before the order is paid, or once the line is settled
  owed_ml: Int,
  substituted_ml: Int,
  refunded_ml: Int,
  bottle_price_cents: Price,  // the wine's price when it was ordered
  total_cents: Int,
  paid_at: Moment?,
  agreed_to_loose_at: Moment?,
  accepted_sizes: AcceptedSizes,
}

pub Line is Json { writes_null = true }

pub fn Line.takes_loose(self) -> Bool { @packing == :loose or @agreed_to_loose_at is not none }

pub fn Line.wish(self) -> Wish {
  claim (result == :cases_only) == (@packing == :cases and @agreed_to_loose_at is none)

  match @packing {
    :cases => if @takes_loose() { :cases_first } else { :cases_only }
    :loose => :loose
  }
}

pub fn Line.wanted(self) -> Wanted {
  Wanted { owed: @owed.value, wish: @wish(), accepted: @accepted_sizes }
}

pub fn within(reach: Reach) -> sql.Rows<Line> {
  """
    select line.*, customer_order.paid_at,
      to_jsonb(assigned) - 'substituted_ml' as assigned,
      to_jsonb(owed) as owed,
      (375 * owed.half + 750 * owed.bottle + 1500 * owed.magnum)::bigint as owed_ml,
      assigned.substituted_ml::bigint,
      coalesce(refund.short_ml, 0) as refunded_ml
    from {reach.lines()}
    join {reach.orders()} on customer_order.id = line.order_id
    left join {reach.refunds()} on refund.line_id = line.id
    cross join lateral (
      select coalesce(sum(assignment.bottles) filter (where size = 'half'), 0) as half,
        coalesce(sum(assignment.bottles) filter (where size = 'bottle'), 0) as bottle,
        coalesce(sum(assignment.bottles) filter (where size = 'magnum'), 0) as magnum,
        coalesce(sum(assignment.bottles * case size when 'half' then 375 when 'bottle' then 750
          else 1500 end) filter (where substitute), 0) as substituted_ml
      from {reach.assignments()} where assignment.line_id = line.id
    ) assigned
    cross join lateral (
      select customer_order.paid_at is not null and refund.id is null
        and assigned.substituted_ml = 0 as is_open
    ) state
    cross join lateral (
      select case when state.is_open then line.halves - assigned.half else 0 end as half,
        case when state.is_open then line.bottles - assigned.bottle else 0 end as bottle,
        case when state.is_open then line.magnums - assigned.magnum else 0 end as magnum
    ) owed
    """
}

// A wine's paid lines, in the order that they're served: by priority, and then by who paid first.
pub fn in_rank_order(edit tx: Tx, staff: Staff<Text>, wine_id: Int) -> List<Line> {
  tx.all<Line>("""
    select paid.* from (select * from {within(Reach.everyone(staff))}) paid
    join {access.accounts_for_staff(staff)} on account.id = paid.customer_id
    where paid.wine_id = {wine_id} and paid.paid_at is not null
    order by account.priority, paid.paid_at, paid.id
    """)
}

// Someone else's line gets 404, as if it didn't exist.
pub fn find(edit tx: Tx, reach: Reach, id: Int) -> Line {
  error.found(tx.find<Line>(within(reach), id))
}

fn show_line(user: MaybeStaff<Text>, edit tx: Tx, id: Int) -> Line {
  find(edit tx, Reach.of(user), id)
}

// Only the customer can change the sizes that they ordered.
fn change_size(customer: Customer, edit tx: Tx, id: Int, change: SizeChange) -> Line {
  reach = customer.reach()
  line = find(edit tx, reach, id)
  if line.paid_at is none {
    fail error.conflict("Sizes are chosen once the order is paid.", code: "unpaid")
  }

  if line.refunded_ml > 0 {
    fail error.conflict("This line has been refunded.", code: "refunded")
  }

  wine = wines.find(edit tx, line.wine_id)
  wine.check_in_barrel()
  changed = sizes.convert(line.ordered, change, line.packing, wine.per_case) catch refusal {
    fail explain(refusal)
  }

  tx.must_change("""
    update {reach.lines()}
    set halves = {changed.half}, bottles = {changed.bottle}, magnums = {changed.magnum}
    where id = {id}
    """)
  find(edit tx, reach, id)
}

fn explain(refusal: sizes.Refusal) -> error.Error {
  match refusal {
    :same_size => error.bad_request("The two sizes are the same.", code: "same_size")
    :too_few_bottles =>
      error.conflict("The line has fewer bottles of that size.", code: "too_few_bottles")
    :not_whole_bottles =>
      error.conflict("That wouldn't fill the new bottles exactly.", code: "not_whole_bottles")
    :not_whole_cases =>
      error.conflict("That would leave a part of a case.", code: "not_whole_cases")
  }
}

data Agreement is Json { agrees: Bool }

// Only the customer can agree to take loose bottles in place of the cases that they ordered.
fn set_agreement(customer: Customer, edit tx: Tx, id: Int, agreement: Agreement) -> Line {
  reach = customer.reach()
  if find(edit tx, reach, id).packing == :loose {
    fail error.conflict("This line is already for loose bottles.", code: "already_loose")
  }

  if not agreement.agrees and has_loose_bottles(edit tx, reach, id) {
    fail error.conflict("Loose bottles have already been assigned.", code: "already_assigned")
  }

  tx.must_change("""
    update {reach.lines()}
    set agreed_to_loose_at = case when {agreement.agrees} then coalesce(agreed_to_loose_at, now()) end
    where id = {id}
    """)
  find(edit tx, reach, id)
}

fn has_loose_bottles(edit tx: Tx, reach: Reach, id: Int) -> Bool {
  tx.one<Int>("select id from {reach.assignments()} where line_id = {id} and loose > 0 limit 1")
    is not none
}

data Acceptance is Json { sizes: AcceptedSizes }

// Only the customer can accept other sizes in place of a refund.
fn set_accepted_sizes(customer: Customer, edit tx: Tx, id: Int, acceptance: Acceptance) -> Line {
  reach = customer.reach()
  line = find(edit tx, reach, id)
  if line.refunded_ml > 0 or line.substituted_ml > 0 {
    fail error.conflict("This line has been settled.", code: "settled")
  }

  tx.must_change(
    "update {reach.lines()} set accepted_sizes = {acceptance.sizes}::text[] where id = {id}"
  )
  find(edit tx, reach, id)
}
