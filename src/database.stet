// The tables, and the rules about their rows. Every statement in the program is checked against the
// tables, and the database checks the rules at each commit, whichever route or program makes it.
import server/db
import server/db_rules
import server/idempotency_sql

pub type Migrations {}

// At startup the server runs any of these that it hasn't run before. To change a table, add a step
// at the end, and never edit one that has run.
pub Migrations is db.Schema {
  steps = [
    // Another app has another id, so neither starts on the other's database.
    db.app_id("9e5988a7b3db17ee"),
    idempotency_sql.create_table,
    db.step(
      "create_account",
      """
        create table account (
          id bigserial primary key,
          name text not null,
          access text not null,
          token_hash bytea unique);
        insert into account (name, access) values ('admin', 'manager')
        """,
    ),
    db.step(
      "create_place",
      """
        create table place (
          id bigserial primary key,
          name text not null unique,
          kind text not null check (kind in ('stand', 'kitchen')))
        """,
    ),
    // The constraint compares stands as ranges of one id, so that it needs no extension.
    db.step(
      "create_supply",
      """
        create table supply (
          id bigserial primary key,
          stand_id bigint not null references place,
          kitchen_id bigint not null references place,
          starts_at timestamptz not null,
          ends_at timestamptz,
          during tstzrange not null generated always as (tstzrange(starts_at, ends_at)) stored,
          constraint one_kitchen_at_a_time
            exclude using gist (int8range(stand_id, stand_id, '[]') with =, during with &&));
        create index supply_by_stand on supply (stand_id);
        create index supply_by_kitchen on supply (kitchen_id)
        """,
    ),
    db.step(
      "create_agreement",
      """
        create table agreement (
          id bigserial primary key,
          starts_at timestamptz not null,
          cashier int not null,
          runner int not null,
          cook int not null,
          prep int not null,
          recorded_by bigint not null references account,
          recorded_at timestamptz not null default now())
        """,
    ),
    db.step(
      "create_assignment",
      """
        create table assignment (
          id bigserial primary key,
          worker_id bigint not null references account,
          place_id bigint not null references place,
          role text not null,
          starts_at timestamptz not null,
          ends_at timestamptz,
          during tstzrange not null generated always as (tstzrange(starts_at, ends_at)) stored);
        create index assignment_by_worker on assignment (worker_id, id);
        create index assignment_by_place on assignment (place_id, id)
        """,
    ),
    db.step(
      "create_assignment_version",
      """
        create table assignment_version (
          id bigserial primary key,
          assignment_id bigint not null references assignment,
          starts_at timestamptz not null,
          ends_at timestamptz,
          reason text not null,
          recorded_by bigint not null references account,
          recorded_at timestamptz not null default now());
        create index version_by_assignment on assignment_version (assignment_id, id)
        """,
    ),
    db.step(
      "give_registers_a_stand",
      """
        alter table account
          add stand_id bigint references place,
          add constraint register_has_stand check ((access = 'register') = (stand_id is not null))
        """,
    ),
    db.step(
      "create_tip",
      """
        create table tip (
          id bigserial primary key,
          register_id bigint not null references account,
          order_id text not null,
          stand_id bigint not null references place,
          ordered_at timestamptz not null,
          cents bigint not null check (cents > 0),
          received_at timestamptz not null default now(),
          constraint tipped_once unique (register_id, order_id));
        create index tip_by_stand on tip (stand_id, ordered_at, id) include (cents)
        """,
    ),
    // Any manager may have handed out an older token. An older build would ignore the issuers.
    db.step(
      "record_token_issuers",
      """
        alter table account add token_issuers bigint[] not null default array[]::bigint[];
        update account
          set token_issuers = array(select id from account where access = 'manager' order by id)
          where token_hash is not null
        """,
    ).block_rollback(),
    db.step(
      "name_token_issuers_in_history",
      "alter table assignment_version add token_issuers bigint[] not null default array[]::bigint[]",
    ),
    db_rules.on_update("tip_is_never_changed", "tip", "false"),
    db_rules.on_delete("tip_is_never_removed", "tip", "false"),
    db_rules.on_update("agreement_is_never_changed", "agreement", "false"),
    db_rules.on_delete("agreement_is_never_removed", "agreement", "false"),
    db_rules.on_update("history_is_never_changed", "assignment_version", "false"),
    db_rules.on_delete("history_is_never_removed", "assignment_version", "false"),
    // A history records only times, so nothing else may change.
    db_rules.on_update(
      "assignment_changes_only_in_times",
      "assignment",
      "new.worker_id = old.worker_id and new.place_id = old.place_id and new.role = old.role",
    ),
    // So every assignment has a history, whose foreign key keeps it from being removed.
    db_rules.always(
      "history_ends_with_current_times",
      "assignment",
      """
        (select line.starts_at = assignment.starts_at
            and line.ends_at is not distinct from assignment.ends_at
          from assignment_version line where line.assignment_id = assignment.id
          order by line.id desc limit 1)
        """,
    ),
    db_rules.on_insert(
      "nobody_records_their_own_hours",
      "assignment_version",
      """
        (select worker_id <> all(new.token_issuers || new.recorded_by)
          from assignment where id = new.assignment_id)
        """,
    ),
    // A statement reads a roster for each stand at each match, so that mustn't scan other matches.
    db.step(
      "index_assignment_by_place_and_time",
      """
        create index concurrently if not exists assignment_by_place_and_time
          on assignment using gist (int8range(place_id, place_id, '[]'), during)
        """,
    ),
    db.step(
      "index_supervising_by_worker",
      """
        create index concurrently if not exists supervising_by_worker
          on assignment (worker_id) where role = 'supervisor'
        """,
    ),
    // Nobody knows who recorded an older supply. An older build would add no lines.
    db.step(
      "create_supply_version",
      """
        create table supply_version (
          id bigserial primary key,
          supply_id bigint not null references supply,
          starts_at timestamptz not null,
          ends_at timestamptz,
          recorded_by bigint references account,
          token_issuers bigint[],
          recorded_at timestamptz default now());
        create index version_by_supply on supply_version (supply_id, id);
        insert into supply_version (supply_id, starts_at, ends_at, recorded_at)
          select id, starts_at, ends_at, null from supply order by id
        """,
    ).block_rollback(),
    db_rules.on_update("supply_history_is_never_changed", "supply_version", "false"),
    db_rules.on_delete("supply_history_is_never_removed", "supply_version", "false"),
    db_rules.on_insert(
      "supply_history_is_signed",
      "supply_version",
      "new.recorded_by is not null and new.token_issuers is not null and new.recorded_at is not null",
    ),
    db_rules.on_update(
      "supply_changes_only_in_times",
      "supply",
      "new.stand_id = old.stand_id and new.kitchen_id = old.kitchen_id",
    ),
    db_rules.always(
      "supply_history_ends_with_current_times",
      "supply",
      """
        (select line.starts_at = supply.starts_at and line.ends_at is not distinct from supply.ends_at
          from supply_version line where line.supply_id = supply.id
          order by line.id desc limit 1)
        """,
    ),
    // Runs are numbered from 1, and each starts where the last one ended.
    db.step(
      "create_pay_run",
      """
        create table pay_run (
          id bigint primary key,
          starts_at timestamptz unique references pay_run (through),
          through timestamptz not null unique,
          tipped_cents bigint not null,
          pooled_cents bigint not null,
          pay_cents bigint not null,
          line_count bigint not null,
          recorded_by bigint not null references account,
          token_issuers bigint[] not null,
          recorded_at timestamptz not null default now(),
          constraint runs_are_in_order check ((id = 1) = (starts_at is null) and starts_at < through));
        create table pay_line (
          pay_run_id bigint not null references pay_run,
          worker_id bigint not null references account,
          name text not null,
          new_cents bigint not null,
          adjustment_cents bigint not null,
          overpaid_before_cents bigint not null,
          pay_cents bigint not null,
          overpaid_after_cents bigint not null,
          primary key (pay_run_id, worker_id),
          constraint pay_is_never_negative check (pay_cents >= 0));
        create index pay_line_by_worker on pay_line (worker_id, pay_run_id)
        """,
    ),
    db_rules.on_update("pay_run_is_never_changed", "pay_run", "false"),
    db_rules.on_delete("pay_run_is_never_removed", "pay_run", "false"),
    db_rules.on_update("pay_line_is_never_changed", "pay_line", "false"),
    db_rules.on_delete("pay_line_is_never_removed", "pay_line", "false"),
    // The count keeps a line that pays nothing from being left out, or added later.
    db_rules.always(
      "pay_run_is_whole",
      "pay_run",
      """
        (select count(*) = pay_run.line_count and coalesce(sum(line.pay_cents), 0) = pay_run.pay_cents
          from pay_line line where line.pay_run_id = pay_run.id)
        """,
    ),
    db_rules.on_insert(
      "every_cent_is_paid_or_pooled",
      "pay_run",
      """
        (select sum(pay_cents) from pay_run where id <= new.id)
          - (select coalesce(sum(overpaid_after_cents), 0) from pay_line where pay_run_id = new.id)
          = new.tipped_cents - new.pooled_cents
        """,
    ),
  ]
}
