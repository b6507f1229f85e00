// The tables. `stet test` checks every statement in the program against them.
import server/db
import server/idempotency_sql
import server/tables

pub type Migrations {}

// At startup the server runs any of these that it hasn't run before. To change a table, add a step
// at the end, and never edit one that has run. For a rule that spans rows, such as a total, add a
// step from server/db_rules (`stet doc SQL-RULES.checked`).
pub Migrations is db.Schema {
  steps = [
    // Another app has another id, so neither starts on the other's database. Only change it if you
    // copy this project to begin a new app.
    db.app_id("d125ea25a117caa6"),
    idempotency_sql.create_table,
    db.step(
      "create_account",
      """
        create table account (
          id bigserial primary key,
          name text not null,
          role text not null,
          token_hash bytea unique);
        insert into account (name, role) values ('admin', 'staff')
        """,
    ),
    db.step(
      "create_estate",
      "create table estate (id bigserial primary key, name text not null unique)",
    ),
    db.step(
      "create_wine",
      """
        create table deadline (
          estate_id bigint not null references estate,
          vintage integer not null,
          last_day date not null,
          primary key (estate_id, vintage));
        create table wine (
          id bigserial primary key,
          estate_id bigint not null references estate,
          name text not null,
          vintage integer not null,
          bottle_price_cents bigint not null check (bottle_price_cents > 0),
          halves_per_case integer not null check (halves_per_case > 0),
          bottles_per_case integer not null check (bottles_per_case > 0),
          magnums_per_case integer not null check (magnums_per_case > 0),
          unique (estate_id, name, vintage))
        """,
    ),
    db.step(
      "create_purchase",
      """
        create table purchase (
          id bigserial primary key,
          wine_id bigint not null references wine,
          reference text not null,
          bought_ml bigint not null check (bought_ml > 0),
          confirmed_at timestamptz,
          unique (wine_id, reference))
        """,
    ),
  ]

  plain = tables.plain(["estate", "deadline", "wine", "purchase"])
}
