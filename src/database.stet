// The tables. `stet test` checks every statement in the program against them.
import server/db
import server/db_rules
import server/idempotency_sql

pub type Migrations {}

// At startup the server runs any of these that it hasn't run before. To change a table, add a step
// at the end, and never edit one that has run. For a rule that spans rows, such as a total, add a
// step from server/db_rules (`stet doc SQL-RULES.checked`).
pub Migrations is db.Schema {
  steps = [
    // Another app has another id, so neither starts on the other's database. Only change it if you
    // copy this project to begin a new app.
    db.app_id("8aadada271bdb7f7"),
    idempotency_sql.create_table,
    db.step(
      "create_account",
      """
        create table account (
          id bigserial primary key,
          name text not null,
          role text not null check (role in ('keeper', 'inspector', 'coordinator')),
          token_hash bytea unique);
        insert into account (name, role) values ('admin', 'coordinator')
        """,
    ),
    db.step(
      "create_supply",
      "create table supply (id bigserial primary key, name text not null unique)",
    ),
    db.step(
      "create_kit",
      """
        create table kit (
          id bigserial primary key,
          name text not null unique,
          keeper_id bigint references account,
          added_at timestamptz not null default now());
        create table requirement (
          kit_id bigint not null references kit on delete cascade,
          supply_id bigint not null references supply,
          packs bigint not null check (packs > 0),
          primary key (kit_id, supply_id))
        """,
    ),
    db.step(
      "create_lot",
      """
        create table lot (
          kit_id bigint references kit on delete cascade, -- Null for the inspector's bag.
          supply_id bigint not null references supply,
          expires date, -- Null for undated packs.
          packs bigint not null check (packs > 0));
        create unique index one_lot_per_date
          on lot (coalesce(kit_id, 0), supply_id, coalesce(expires, 'infinity'))
        """,
    ),
    db.step(
      "create_usage",
      """
        create table usage (
          id bigserial primary key,
          kit_id bigint not null references kit on delete cascade,
          supply_id bigint not null references supply,
          packs bigint not null check (packs > 0),
          used_on date not null,
          logged_by bigint not null references account);
        create index usage_by_kit on usage (kit_id, id);
        create index usage_by_day on usage (used_on)
        """,
    ),
    db.step(
      "create_round",
      """
        create table round (
          is_only boolean primary key default true check (is_only),
          every_days integer not null check (every_days > 0),
          horizon_days integer not null check (horizon_days >= every_days));
        insert into round (every_days, horizon_days) values (30, 180);
        create table round_stop (
          position integer primary key,
          kit_id bigint not null unique references kit on delete cascade)
        """,
    ),
    db.step(
      "create_plan",
      """
        create table plan (
          id bigserial primary key,
          stops_done integer not null default 0,
          content jsonb not null)
        """,
    ),

    // A stop that was recorded twice would move its packs twice.
    db_rules.on_update("stops_are_done_one_by_one", "plan", "new.stops_done = old.stops_done + 1"),

    // An account has one token, so that replacing it shuts out whoever had it. The admin's is a
    // setting.
    db.step(
      "admin_has_no_stored_token",
      """
        update account set token_hash = null where id = 1;
        alter table account add constraint admin_has_no_stored_token
          check (id <> 1 or token_hash is null)
        """,
    ),
    db.step("kits_may_share_a_name", "alter table kit drop constraint kit_name_key"),
    db.step(
      "create_hold",
      """
        create table hold (
          kit_id bigint not null references kit on delete cascade,
          supply_id bigint not null references supply,
          expires date not null,
          due date not null,
          packs bigint not null check (packs > 0),
          primary key (due, kit_id, supply_id, expires))
        """,
    ),
    db.step("add_carry_over", "alter table round add carry_over boolean not null default false"),
    db.step(
      "create_discard",
      """
        create table discard (
          plan_id bigint not null references plan on delete cascade,
          stop_number integer not null,
          supply_id bigint not null references supply,
          expires date not null,
          packs bigint not null check (packs >= 0), -- 0 if the keeper had already thrown them away.
          primary key (plan_id, stop_number, supply_id, expires))
        """,
    ),

    // A stop can now be undone, but one that was undone twice would also move its packs twice.
    db_rules.on_update(
      "stops_are_done_or_undone_one_by_one",
      "plan",
      "abs(new.stops_done - old.stops_done) = 1 and new.stops_done >= 0",
    ),
    db_rules.drop("stops_are_done_one_by_one"),
    db.step(
      "create_recount",
      """
        create sequence recount_order;
        create table recount (
          position bigint primary key default nextval('recount_order'),
          kit_id bigint references kit on delete cascade, -- Null for the inspector's bag.
          supply_id bigint not null references supply,
          expires date); -- Null for undated packs.
        create table recording (
          plan_id bigint not null references plan on delete cascade,
          stop_number integer not null,
          position bigint not null default nextval('recount_order'),
          primary key (plan_id, stop_number))
        """,
    ),
  ]
}
