// The tables, and the rules that the database keeps for every route. Each rule that's written out
// here is in force. One whose name ends in a number took over from an earlier version, and those
// are in dropped_rules.stet.
import server/db
import server/db_rules
import server/idempotency_sql
import server/tables
import ./dropped_rules

pub type Migrations {}

// At startup the server runs any of these that it hasn't run before. To change a table, add a step
// at the end, and never edit one that has run. For a rule that spans rows, such as a total, add a
// step from server/db_rules. To change a rule, add it under a new name, drop the old one, and move
// the old one's text to dropped_rules.stet.
pub Migrations is db.Schema {
  steps = [
    // Another app has another id, so neither starts on the other's database. Only change it if you
    // copy this project to begin a new app.
    db.app_id("d125ea25a117caa6"),
    idempotency_sql.create_table,
    db.step(
      "create_account",
      """
        create table account (
          id bigserial primary key,
          name text not null,
          role text not null,
          token_hash bytea unique);
        insert into account (name, role) values ('admin', 'staff')
        """,
    ),
    db.step(
      "create_estate",
      "create table estate (id bigserial primary key, name text not null unique)",
    ),
    db.step(
      "create_wine",
      """
        create table deadline (
          estate_id bigint not null references estate,
          vintage integer not null,
          last_day date not null,
          primary key (estate_id, vintage));
        create table wine (
          id bigserial primary key,
          estate_id bigint not null references estate,
          name text not null,
          vintage integer not null,
          bottle_price_cents bigint not null check (bottle_price_cents > 0),
          halves_per_case integer not null check (halves_per_case > 0),
          bottles_per_case integer not null check (bottles_per_case > 0),
          magnums_per_case integer not null check (magnums_per_case > 0),
          unique (estate_id, name, vintage))
        """,
    ),
    db.step(
      "create_purchase",
      """
        create table purchase (
          id bigserial primary key,
          wine_id bigint not null references wine,
          reference text not null,
          bought_ml bigint not null check (bought_ml > 0),
          released_ml bigint not null check (released_ml between 0 and bought_ml),
          confirmed_at timestamptz,
          unique (wine_id, reference))
        """,
    ),
    db.step(
      "create_order",
      """
        create table customer_order (
          id bigserial primary key,
          customer_id bigint not null references account,
          placed_at timestamptz not null default now(),
          unique (customer_id, id));
        create table line (
          id bigserial primary key,
          order_id bigint not null,
          customer_id bigint not null,
          wine_id bigint not null references wine,
          packing text not null check (packing in ('cases', 'loose')),
          volume_ml bigint not null check (volume_ml > 0 and volume_ml % 750 = 0),
          bottle_price_cents bigint not null check (bottle_price_cents > 0),
          total_cents bigint not null
            generated always as (volume_ml / 750 * bottle_price_cents) stored,
          foreign key (customer_id, order_id) references customer_order (customer_id, id)
            on delete cascade);
        create index line_by_order on line (order_id);
        create index line_by_customer on line (customer_id, id);
        create index line_by_wine on line (wine_id, id)
        """,
    ),
    db_rules.on_update(
      "sale_is_fixed",
      "line",
      """
        new.order_id = old.order_id and new.wine_id = old.wine_id and new.packing = old.packing
          and new.volume_ml = old.volume_ml and new.bottle_price_cents = old.bottle_price_cents
        """,
    ),
    db.step("add_payment", "alter table customer_order add column paid_at timestamptz"),
    dropped_rules.paid_order_is_fixed,
    db_rules.on_delete("paid_order_is_kept", "customer_order", "old.paid_at is null"),
    db.step(
      "add_sizes",
      """
        alter table line
          add column halves bigint not null default 0 check (halves >= 0),
          add column bottles bigint not null default 0 check (bottles >= 0),
          add column magnums bigint not null default 0 check (magnums >= 0);
        update line set bottles = volume_ml / 750;
        alter table line add constraint sizes_add_up
          check (375 * halves + 750 * bottles + 1500 * magnums = volume_ml)
        """,
    ),
    db.step("add_priority", "alter table account add column priority integer not null default 100"),
    db.step("add_agreement", "alter table line add column agreed_to_loose_at timestamptz"),
    db.step(
      "create_instruction",
      """
        create table instruction (
          id bigserial primary key,
          wine_id bigint not null references wine,
          halves bigint not null check (halves >= 0),
          magnums bigint not null check (magnums >= 0),
          sent_at timestamptz not null default now(),
          confirmed_at timestamptz);
        create index instruction_by_wine on instruction (wine_id, id)
        """,
    ),
    db.step(
      "create_delivery",
      """
        alter table purchase add unique (wine_id, id);
        create table delivery (
          id bigserial primary key,
          purchase_id bigint not null,
          wine_id bigint not null,
          reference text not null,
          size text not null check (size in ('half', 'bottle', 'magnum')),
          sealed_cases bigint not null check (sealed_cases >= 0),
          broken_cases bigint not null check (broken_cases >= 0),
          loose_bottles bigint not null check (loose_bottles >= 0),
          broken_bottles bigint not null check (broken_bottles >= 0),
          sound_loose_bottles bigint not null check (sound_loose_bottles >= 0),
          shipped_ml bigint not null check (shipped_ml > 0),
          broken_ml bigint not null check (broken_ml between 0 and shipped_ml),
          received_at timestamptz not null default now(),
          foreign key (wine_id, purchase_id) references purchase (wine_id, id),
          unique (purchase_id, reference, size));
        create index delivery_by_wine on delivery (wine_id, id)
        """,
    ),
    dropped_rules.lot_holds_deliveries,
    db.step(
      "create_assignment",
      """
        alter table line add unique (id, customer_id, wine_id);
        create table assignment (
          id bigserial primary key,
          line_id bigint not null,
          customer_id bigint not null,
          wine_id bigint not null,
          size text not null check (size in ('half', 'bottle', 'magnum')),
          per_case bigint not null check (per_case > 0),
          cases bigint not null check (cases >= 0),
          loose bigint not null check (loose >= 0),
          opened_cases bigint not null check (opened_cases >= 0),
          bottles bigint not null generated always as (cases * per_case + loose) stored,
          assigned_at timestamptz not null default now(),
          foreign key (line_id, customer_id, wine_id) references line (id, customer_id, wine_id));
        create index assignment_by_line on assignment (line_id);
        create index assignment_by_customer on assignment (customer_id, id);
        create index assignment_by_wine on assignment (wine_id, id)
        """,
    ),
    db_rules.always(
      "loose_is_agreed",
      "line",
      """
        packing = 'loose' or agreed_to_loose_at is not null
          or not exists (select 1 from assignment where line_id = line.id and loose > 0)
        """,
    ),
    dropped_rules.only_what_was_ordered,
    dropped_rules.stock_is_real,
    db.step(
      "create_refund",
      """
        create table refund (
          id bigserial primary key,
          line_id bigint not null unique,
          customer_id bigint not null,
          wine_id bigint not null,
          short_ml bigint not null check (short_ml > 0),
          cents bigint not null check (cents > 0),
          due_at timestamptz not null default now(),
          paid_at timestamptz,
          foreign key (line_id, customer_id, wine_id) references line (id, customer_id, wine_id));
        create index refund_by_customer on refund (customer_id, id);
        create index refund_by_wine on refund (wine_id)
        """,
    ),
    dropped_rules.refund_is_exact,
    db_rules.on_update("paid_refund_is_fixed", "refund", "old.paid_at is null"),
    dropped_rules.sale_is_covered,
    dropped_rules.payment_is_covered,
    db_rules.on_update(
      "confirmed_lot_is_fixed",
      "purchase",
      """
        old.confirmed_at is null or (new.confirmed_at = old.confirmed_at
          and new.wine_id = old.wine_id and new.bought_ml = old.bought_ml)
        """,
    ),
    db_rules.on_delete("confirmed_lot_is_kept", "purchase", "old.confirmed_at is null"),
    db_rules.on_insert(
      "paid_order_gains_no_line",
      "line",
      "exists (select 1 from customer_order where id = new.order_id and paid_at is null)",
    ),
    db_rules.on_delete(
      "paid_line_is_kept",
      "line",
      "not exists (select 1 from customer_order where id = old.order_id and paid_at is not null)",
    ),
    db_rules.on_insert(
      "assignment_is_paid_for",
      "assignment",
      """
        exists (
          select 1 from line join customer_order on customer_order.id = line.order_id
          where line.id = new.line_id and customer_order.paid_at is not null)
        """,
    ),
    db_rules.on_update("assignment_is_fixed", "assignment", "false"),
    db_rules.on_delete("assignment_is_kept", "assignment", "false"),
    db_rules.on_insert(
      "refund_is_paid_for",
      "refund",
      """
        exists (
          select 1 from line join customer_order on customer_order.id = line.order_id
          where line.id = new.line_id and customer_order.paid_at is not null)
        """,
    ),
    db_rules.on_update("refund_keeps_its_line", "refund", "new.line_id = old.line_id"),
    db_rules.on_delete("refund_is_kept", "refund", "false"),
    db_rules.on_update(
      "wine_is_fixed",
      "wine",
      """
        new.estate_id = old.estate_id and new.vintage = old.vintage
          and new.halves_per_case = old.halves_per_case
          and new.bottles_per_case = old.bottles_per_case
          and new.magnums_per_case = old.magnums_per_case
        """,
    ),
    // With any other case size, loose bottles could pass for cases, or a case hold more than it
    // does.
    db_rules.on_insert(
      "case_size_is_real",
      "assignment",
      """
        new.per_case = (
          select case new.size when 'half' then halves_per_case
            when 'bottle' then bottles_per_case else magnums_per_case end
          from wine where wine.id = new.wine_id)
        """,
    ),
    // The other rules read these totals, so they have to follow from what was counted.
    db_rules.always(
      "delivery_adds_up",
      "delivery",
      """
        exists (
          select 1 from wine where wine.id = delivery.wine_id
            and delivery.sound_loose_bottles + delivery.broken_bottles
              = delivery.loose_bottles + delivery.broken_cases * case delivery.size
                when 'half' then halves_per_case
                when 'bottle' then bottles_per_case else magnums_per_case end
            and delivery.shipped_ml
              = case delivery.size when 'half' then 375 when 'bottle' then 750 else 1500 end
                * (delivery.sound_loose_bottles + delivery.broken_bottles
                  + delivery.sealed_cases * case delivery.size
                    when 'half' then halves_per_case
                    when 'bottle' then bottles_per_case else magnums_per_case end)
            and delivery.broken_ml = delivery.broken_bottles
              * case delivery.size when 'half' then 375 when 'bottle' then 750 else 1500 end)
        """,
    ),
    // A draw is the part of a delivery that came from one lot. An older build doesn't record them.
    db.step(
      "create_draw",
      """
        alter table delivery add unique (wine_id, id);
        create table draw (
          delivery_id bigint not null,
          purchase_id bigint not null,
          wine_id bigint not null,
          volume_ml bigint not null check (volume_ml > 0),
          primary key (delivery_id, purchase_id),
          foreign key (wine_id, delivery_id) references delivery (wine_id, id) on delete cascade,
          foreign key (wine_id, purchase_id) references purchase (wine_id, id));
        create index draw_by_purchase on draw (purchase_id);
        insert into draw select id, purchase_id, wine_id, shipped_ml from delivery
        """,
    ).block_rollback(),
    db_rules.always(
      "delivery_is_drawn",
      "delivery",
      "shipped_ml = (select coalesce(sum(volume_ml), 0) from draw where delivery_id = delivery.id)",
    ),
    db_rules.always(
      "lot_holds_draws",
      "purchase",
      """
        case when confirmed_at is null then 0 else released_ml end
          >= (select coalesce(sum(volume_ml), 0) from draw where purchase_id = purchase.id)
        """,
    ),
    db_rules.drop("lot_holds_deliveries"),
    // The admin's one token is the setting ADMIN_TOKEN.
    db.step(
      "admin_has_one_token",
      """
        update account set token_hash = null where id = 1;
        alter table account add constraint admin_has_one_token check (id <> 1 or token_hash is null)
        """,
    ),
    // What's found broken after it has arrived. An older build would take that for whole.
    db.step(
      "create_breakage",
      """
        create table breakage (
          id bigserial primary key,
          wine_id bigint not null references wine,
          size text not null check (size in ('half', 'bottle', 'magnum')),
          broken_cases bigint not null check (broken_cases >= 0),
          broken_bottles bigint not null check (broken_bottles >= 0),
          broken_ml bigint not null generated always as (
            broken_bottles * case size when 'half' then 375 when 'bottle' then 750 else 1500 end
          ) stored,
          recorded_at timestamptz not null default now(),
          check (broken_cases > 0 or broken_bottles > 0));
        create index breakage_by_wine on breakage (wine_id, id)
        """,
    ).block_rollback(),
    db_rules.always(
      "stock_is_real_2",
      "wine",
      """
        not exists (
          select 1 from (
            select size, sealed_cases as cases, sound_loose_bottles as loose
            from delivery where wine_id = wine.id
            union all
            select size, -broken_cases,
              broken_cases * case size when 'half' then wine.halves_per_case
                when 'bottle' then wine.bottles_per_case else wine.magnums_per_case end
                - broken_bottles
            from breakage where wine_id = wine.id
            union all
            select size, -cases - opened_cases, opened_cases * per_case - loose
            from assignment where wine_id = wine.id
          ) movement
          group by movement.size having sum(movement.cases) < 0 or sum(movement.loose) < 0)
        """,
    ),
    db_rules.on_insert(
      "sale_is_covered_2",
      "line",
      """
        (select sum(volume_ml) from line where wine_id = new.wine_id)
          - (select coalesce(sum(short_ml), 0) from refund where wine_id = new.wine_id)
        <= (select sum(released_ml) from purchase
            where wine_id = new.wine_id and confirmed_at is not null)
          - (select coalesce(sum(broken_ml), 0) from delivery where wine_id = new.wine_id)
          - (select coalesce(sum(broken_ml), 0) from breakage where wine_id = new.wine_id)
        """,
    ),
    dropped_rules.payment_is_covered_2,
    db_rules.drop("stock_is_real"),
    db_rules.drop("sale_is_covered"),
    db_rules.drop("payment_is_covered"),
    db_rules.always(
      "order_has_a_line",
      "customer_order",
      "exists (select 1 from line where order_id = customer_order.id)",
    ),
    db.step(
      "add_accepted_sizes",
      """
        alter table line add column accepted_sizes text[] not null default array[]::text[]
          check (accepted_sizes <@ array['half', 'bottle', 'magnum'])
        """,
    ),
    // An older build would take a line that has a substitute to be still owed its own size.
    db.step(
      "add_substitute",
      "alter table assignment add column substitute boolean not null default false",
    ).block_rollback(),
    // Each further rule about a line's assignments would slow every assignment by about a quarter.
    db_rules.always(
      "only_what_was_ordered_2",
      "line",
      """
        not exists (
          select 1 from assignment where line_id = line.id group by size, substitute
          having case when substitute then size <> all (line.accepted_sizes)
            else sum(assignment.bottles) > case size
              when 'half' then line.halves when 'bottle' then line.bottles else line.magnums end
            end)
        """,
    ),
    // Once a line has a refund or a substitute, the refund is for just what it didn't get, and none
    // counts as 0. So it can't be given anything later.
    db_rules.always(
      "refund_is_exact_2",
      "line",
      """
        not exists (
          select 1 from (
            select short_ml as volume_ml, true as closes,
              cents <> (short_ml * line.bottle_price_cents + 749) / 750 as is_mispriced
            from refund where refund.line_id = line.id
            union all
            select assignment.bottles * case assignment.size
                when 'half' then 375 when 'bottle' then 750 else 1500 end,
              substitute, false
            from assignment where assignment.line_id = line.id
          ) part
          having bool_or(part.is_mispriced)
            or (bool_or(part.closes) and sum(part.volume_ml) <> line.volume_ml))
        """,
    ),
    db_rules.drop("refund_is_exact"),
    db_rules.drop("only_what_was_ordered"),
    // An assignment or a refund doesn't follow its line, so its own key stops the order passing.
    db.step(
      "lines_follow_their_order",
      """
        alter table line
          drop constraint line_customer_id_order_id_fkey,
          add constraint line_customer_id_order_id_fkey
            foreign key (customer_id, order_id) references customer_order (customer_id, id)
            on update cascade on delete cascade
        """,
    ),
    db_rules.on_update(
      "order_passes_paid_to_a_customer",
      "customer_order",
      """
        new.customer_id = old.customer_id or (old.paid_at is not null
          and exists (select 1 from account where id = new.customer_id and role = 'customer'))
        """,
    ),
    db_rules.on_update(
      "consent_is_not_passed_on",
      "line",
      """
        new.customer_id = old.customer_id
          or (new.agreed_to_loose_at is null and cardinality(new.accepted_sizes) = 0)
        """,
    ),
    // Only a paid order's customer may change.
    db_rules.on_update(
      "paid_order_is_fixed_2",
      "customer_order",
      """
        old.paid_at is null
          or (new.id = old.id and new.placed_at = old.placed_at and new.paid_at = old.paid_at)
        """,
    ),
    // A short release can take an order's cover away, so its payment is checked as a sale is. A
    // change of customer isn't a payment.
    db_rules.on_update(
      "payment_is_covered_3",
      "customer_order",
      """
        old.paid_at is not null or new.paid_at is null or not exists (
          select 1 from wine
          where wine.id in (select wine_id from line where order_id = new.id)
            and (select sum(line.volume_ml)
                 from line join customer_order on customer_order.id = line.order_id
                 where line.wine_id = wine.id and customer_order.paid_at is not null)
              - (select coalesce(sum(short_ml), 0) from refund where wine_id = wine.id)
            > (select coalesce(sum(released_ml), 0) from purchase
               where wine_id = wine.id and confirmed_at is not null)
              - (select coalesce(sum(broken_ml), 0) from delivery where wine_id = wine.id)
              - (select coalesce(sum(broken_ml), 0) from breakage where wine_id = wine.id))
        """,
    ),
    db_rules.drop("paid_order_is_fixed"),
    db_rules.drop("payment_is_covered_2"),
    // An entry's lots are the one that it's entered on, and those that it draws on. Only new
    // entries are checked, since older ones may share a lot.
    db_rules.on_insert(
      "note_counts_once",
      "delivery",
      """
        not exists (
          select 1 from delivery other join draw on draw.delivery_id = other.id
          where other.wine_id = new.wine_id and other.reference = new.reference
            and other.size = new.size and other.id <> new.id
            and array[other.purchase_id, draw.purchase_id]
              && (new.purchase_id || array(select purchase_id from draw where delivery_id = new.id)))
        """,
    ),
  ]

  plain = tables.plain([
    "estate", "deadline", "wine", "purchase", "instruction", "delivery", "draw", "breakage",
  ])
}
