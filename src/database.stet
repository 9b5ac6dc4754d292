// The tables.
import server/db
import server/db_rules
import server/idempotency_sql

pub type Migrations {}

// At startup the server runs any of these that it hasn't run before. To change a table, add a step
// at the end, and never edit one that has run.
pub Migrations is db.Schema {
  steps = [
    // Another app has another id, so neither starts on the other's database.
    db.app_id("afbddd2cd57464a7"),
    idempotency_sql.create_table,
    db.step(
      "create_account",
      """
        create table account (
          id bigserial primary key,
          name text not null,
          role text not null,
          token_hash bytea unique);
        insert into account (name, role) values ('admin', 'manager')
        """,
    ),
    db.step(
      "create_cage",
      """
        create table cage (id bigserial primary key, name text not null unique);
        create table fish_count (
          id bigserial primary key,
          cage_id bigint not null references cage,
          counted_on date not null,
          fish bigint not null check (fish >= 0),
          recorded_by bigint not null references account);
        create index fish_count_by_cage on fish_count (cage_id, counted_on, id)
        """,
    ),
    db.step(
      "create_sample",
      """
        create table sample (
          id bigserial primary key,
          cage_id bigint not null references cage,
          taken_on date not null,
          grams integer[] not null check (cardinality(grams) > 0),
          recorded_by bigint not null references account);
        create index sample_by_cage on sample (cage_id, taken_on, id)
        """,
    ),
    db.step(
      "create_hold",
      """
        create table hold (
          id bigserial primary key,
          cage_id bigint not null references cage,
          reason text not null,
          starts_on date not null,
          ends_on date check (ends_on >= starts_on),
          placed_by bigint not null references account,
          lifted_on date,
          lifted_by bigint references account,
          check ((lifted_on is null) = (lifted_by is null)));
        create index hold_by_cage on hold (cage_id, id)
        """,
    ),
    db.step(
      "create_buyer_order",
      """
        create table buyer_order (
          id bigserial primary key,
          buyer text not null,
          day date not null,
          band text not null,
          fish bigint not null check (fish > 0));
        create index buyer_order_by_day on buyer_order (day, id)
        """,
    ),
    // Harvests and counts share their ids, which put those of one day in order.
    db.step(
      "create_harvest",
      """
        create table harvest (
          id bigint primary key default nextval('fish_count_id_seq'),
          cage_id bigint not null references cage,
          day date not null,
          fish bigint not null check (fish > 0),
          estimate jsonb not null,
          recorded_by bigint not null references account);
        create index harvest_by_cage on harvest (cage_id, day, id);
        create index harvest_by_day on harvest (day)
        """,
    ),
    db_rules.always(
      "harvests_fit_their_count",
      "cage",
      """
        not exists (
          select 1 from harvest
          cross join lateral (
            select counted.id, counted.fish from fish_count counted
            where counted.cage_id = cage.id
              and (counted.counted_on, counted.id) < (harvest.day, harvest.id)
            order by counted.counted_on desc, counted.id desc limit 1) latest
          where harvest.cage_id = cage.id
          group by latest.id, latest.fish having sum(harvest.fish) > latest.fish)
        """,
      message: "that would make the harvests since a count more than the fish counted",
    ),
    // A day's shortages and surplus are worked out from its harvests' estimates.
    db_rules.always(
      "estimate_adds_up",
      "harvest",
      """
        (select sum(part.value::bigint) = harvest.fish and min(part.value::bigint) >= 0
          from jsonb_each_text(harvest.estimate) part)
        """,
    ),
    db_rules.on_update("harvest_is_final", "harvest", "false"),
    // The admin's only token is ADMIN_TOKEN, so that changing it shuts everyone else out.
    db.step(
      "admin_has_no_stored_token",
      """
        update account set token_hash = null where id = 1;
        alter table account add constraint admin_has_no_stored_token
          check (id <> 1 or token_hash is null)
        """,
    ),
    db.step(
      "create_limits",
      """
        create table standing_limits (
          is_only_row boolean primary key default true check (is_only_row),
          smallest_haul bigint check (smallest_haul > 0),
          most_cages bigint check (most_cages > 0),
          most_fish bigint check (most_fish >= 0));
        insert into standing_limits default values;
        create table day_limits (
          day date primary key,
          smallest_haul bigint check (smallest_haul > 0),
          most_cages bigint check (most_cages > 0),
          most_fish bigint check (most_fish >= 0))
        """,
    ),
    // It's null if the account has no token, or one from before this step.
    db.step(
      "add_token_made_by",
      "alter table account add column token_made_by bigint references account",
    ),
  ]
}
