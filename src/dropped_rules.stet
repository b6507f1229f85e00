// Rules that are no longer in force. A step can't be changed or left out once it has run, so
// database.stet still adds each of these in its turn, and drops it later.
import server/db_rules

// Replaced by "paid_order_is_fixed_2", which lets the order's customer change.
pub const paid_order_is_fixed =
  db_rules.on_update("paid_order_is_fixed", "customer_order", "old.paid_at is null")

// Replaced by "lot_holds_draws", since a delivery may draw on several lots.
pub const lot_holds_deliveries = db_rules.always(
  "lot_holds_deliveries",
  "purchase",
  """
    released_ml
      >= (select coalesce(sum(shipped_ml), 0) from delivery where purchase_id = purchase.id)
    """,
)

// Replaced by "only_what_was_ordered_2", which allows for substitutes.
pub const only_what_was_ordered = db_rules.always(
  "only_what_was_ordered",
  "line",
  """
    not exists (
      select 1 from assignment where line_id = line.id group by size
      having sum(assignment.bottles) > case size
        when 'half' then line.halves when 'bottle' then line.bottles else line.magnums end)
    """,
)

// Replaced by "stock_is_real_2", which counts breakages.
pub const stock_is_real = db_rules.always(
  "stock_is_real",
  "wine",
  """
    not exists (
      select 1 from assignment where wine_id = wine.id group by size
      having sum(cases + opened_cases) > (
          select coalesce(sum(sealed_cases), 0) from delivery
          where delivery.wine_id = wine.id and delivery.size = assignment.size)
        or sum(loose - opened_cases * per_case) > (
          select coalesce(sum(sound_loose_bottles), 0) from delivery
          where delivery.wine_id = wine.id and delivery.size = assignment.size))
    """,
)

// Replaced by "refund_is_exact_2", which allows for substitutes.
pub const refund_is_exact = db_rules.always(
  "refund_is_exact",
  "line",
  """
    not exists (
      select 1 from refund where refund.line_id = line.id and (
        refund.cents <> (refund.short_ml * line.bottle_price_cents + 749) / 750
        or refund.short_ml <> line.volume_ml - (
          select coalesce(sum(assignment.bottles * case assignment.size
            when 'half' then 375 when 'bottle' then 750 else 1500 end), 0)
          from assignment where assignment.line_id = line.id)))
    """,
)

// Replaced by "sale_is_covered_2", which counts breakages.
pub const sale_is_covered = db_rules.on_insert(
  "sale_is_covered",
  "line",
  """
    (select sum(volume_ml) from line where wine_id = new.wine_id)
      - (select coalesce(sum(short_ml), 0) from refund where wine_id = new.wine_id)
    <= (select sum(released_ml) from purchase
        where wine_id = new.wine_id and confirmed_at is not null)
      - (select coalesce(sum(broken_ml), 0) from delivery where wine_id = new.wine_id)
    """,
)

// Replaced by "payment_is_covered_2", which counted breakages.
pub const payment_is_covered = db_rules.on_update(
  "payment_is_covered",
  "customer_order",
  """
    new.paid_at is null or not exists (
      select 1 from wine
      where wine.id in (select wine_id from line where order_id = new.id)
        and (select sum(line.volume_ml)
             from line join customer_order on customer_order.id = line.order_id
             where line.wine_id = wine.id and customer_order.paid_at is not null)
          - (select coalesce(sum(short_ml), 0) from refund where wine_id = wine.id)
        > (select coalesce(sum(released_ml), 0) from purchase
           where wine_id = wine.id and confirmed_at is not null)
          - (select coalesce(sum(broken_ml), 0) from delivery where wine_id = wine.id))
    """,
)

// Replaced by "payment_is_covered_3", which doesn't take a change of customer for a payment.
pub const payment_is_covered_2 = db_rules.on_update(
  "payment_is_covered_2",
  "customer_order",
  """
    new.paid_at is null or not exists (
      select 1 from wine
      where wine.id in (select wine_id from line where order_id = new.id)
        and (select sum(line.volume_ml)
             from line join customer_order on customer_order.id = line.order_id
             where line.wine_id = wine.id and customer_order.paid_at is not null)
          - (select coalesce(sum(short_ml), 0) from refund where wine_id = wine.id)
        > (select coalesce(sum(released_ml), 0) from purchase
           where wine_id = wine.id and confirmed_at is not null)
          - (select coalesce(sum(broken_ml), 0) from delivery where wine_id = wine.id)
          - (select coalesce(sum(broken_ml), 0) from breakage where wine_id = wine.id))
    """,
)
