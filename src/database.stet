// The tables.
import server/db
import server/db_rules
import server/idempotency_sql

// This is part of the steps that use it, so never edit it.
const only_voids: Literal = """
  old.voided_at is null and new.voided_at is not null
  and (new.id, new.at, new.stage, new.entry, new.event, new.pond_ids)
    = (old.id, old.at, old.stage, old.entry, old.event, old.pond_ids)
  and (new.note, new.recorded_by, new.recorded_at)
    is not distinct from (old.note, old.recorded_by, old.recorded_at)
  """

pub type Migrations {}

// At startup the server runs any of these that it hasn't run before. To change a table, add a step
// at the end, and never edit one that has run.
pub Migrations is db.Schema {
  steps = [
    // Another app has another id, so neither starts on the other's database. Only change it if you
    // copy this project to begin a new app.
    db.app_id("be2b4c529f3be11f"),
    idempotency_sql.create_table,
    db.step(
      "create_account",
      """
        create table account (
          id bigserial primary key,
          name text not null,
          role text not null,
          token_hash bytea unique);
        insert into account (name, role) values ('admin', 'staff')
        """,
    ),
    db.step(
      "create_pond",
      """
        create table pond (
          id bigserial primary key,
          name text not null unique,
          surface_m2 bigint not null,
          catchment_m2 bigint not null,
          storage jsonb not null)
        """,
    ),
    db.step(
      "create_outlet_pipe_plant",
      """
        create table outlet (
          id bigserial primary key,
          name text not null unique,
          salinity_limit_mg_l integer not null);
        create table pipe (
          id bigserial primary key,
          name text not null unique,
          pond_id bigint not null references pond,
          to_pond_id bigint references pond,
          outlet_id bigint references outlet,
          kl_per_hour numeric(12, 3) not null);
        create table plant (
          id bigserial primary key,
          name text not null unique,
          feed_pond_id bigint not null references pond,
          clean_pond_id bigint not null references pond,
          brine_pond_id bigint not null references pond,
          kl_per_hour numeric(12, 3) not null,
          recovery_percent numeric(5, 2) not null,
          rejection_percent numeric(5, 2) not null)
        """,
    ),

    // These bound the work of planning.
    db_rules.on_insert(
      "pond_quota",
      "pond",
      "(select count(*) from pond) <= 200",
      message: "A field has at most 200 ponds.",
    ),
    db_rules.on_insert(
      "outlet_quota",
      "outlet",
      "(select count(*) from outlet) <= 200",
      message: "A field has at most 200 outlets.",
    ),
    db_rules.on_insert(
      "pipe_quota",
      "pipe",
      "(select count(*) from pipe) <= 500",
      message: "A field has at most 500 pipes.",
    ),
    db_rules.on_insert(
      "plant_quota",
      "plant",
      "(select count(*) from plant) <= 50",
      message: "A field has at most 50 plants.",
    ),
    db.step(
      "create_record",
      """
        create table record (
          id bigserial primary key,
          at timestamptz not null,
          stage integer not null,
          entry jsonb not null,
          event jsonb not null,
          pond_ids bigint[] not null,
          note text,
          recorded_by bigint not null references account,
          recorded_at timestamptz not null default now(),
          void_reason text,
          voided_by bigint references account,
          voided_at timestamptz);
        create unique index record_in_order on record (at, stage, id);
        create index record_by_pond on record using gin (pond_ids);
        create unique index opened_once on record (pond_ids)
          where entry ->> 'kind' = 'opening' and voided_at is null
        """,
    ),
    db_rules.on_delete("record_is_kept", "record", "false"),
    db_rules.on_update("record_is_only_voided", "record", only_voids),
    db.step(
      "create_checkpoint",
      """
        create table checkpoint (
          at timestamptz not null,
          stage integer not null,
          id bigint not null references record,
          books jsonb not null,
          primary key (at, stage, id));
        create table journal_lock (id integer primary key);
        insert into journal_lock values (1)
        """,
    ),

    // Openings get a stage of their own, so the rule against changing a record is lifted for one
    // step. The check comes first, since an older build may still be adding openings.
    db.step(
      "check_opening_stage",
      """
        alter table record add constraint opening_comes_first
          check (stage = -1 or entry ->> 'kind' <> 'opening') not valid
        """,
    ).block_rollback(),
    db_rules.drop("record_is_only_voided"),
    db.step(
      "put_openings_first",
      "update record set stage = -1 where entry ->> 'kind' = 'opening'",
    ),
    db_rules.on_update("record_is_only_voided_2", "record", only_voids),

    // The edition keeps an older build that's still serving from saving its own checkpoints again.
    db.step(
      "checkpoint_edition_2",
      """
        lock table checkpoint;
        delete from checkpoint;
        alter table checkpoint
          add column edition integer not null constraint current_edition check (edition = 2)
        """,
    ).block_rollback(),
    db.step(
      "checkpoint_edition_3",
      """
        lock table checkpoint;
        delete from checkpoint;
        alter table checkpoint
          drop constraint current_edition, add constraint current_edition check (edition = 3)
        """,
    ).block_rollback(),

    // The first account signs in by ADMIN_TOKEN alone.
    db.step(
      "mend_first_account",
      "update account set role = 'admin', token_hash = null where id = 1",
    ),
    db.step(
      "checkpoint_edition_4",
      """
        lock table checkpoint;
        delete from checkpoint;
        alter table checkpoint
          drop constraint current_edition, add constraint current_edition check (edition = 4)
        """,
    ).block_rollback(),
    db.step(
      "add_pond_accuracy",
      """
        alter table pond
          add column level_mm integer not null default 10,
          add column meter_percent integer not null default 2,
          add column rain_percent integer not null default 10,
          add column evaporation_percent integer not null default 20,
          add column sample_percent integer not null default 5
        """,
    ),
    db.step(
      "checkpoint_edition_5",
      """
        lock table checkpoint;
        delete from checkpoint;
        alter table checkpoint
          add column logbook bytea not null,
          alter column logbook set storage external,
          drop constraint current_edition, add constraint current_edition check (edition = 5)
        """,
    ).block_rollback(),

    // An older build can't read a haul, and would save checkpoints that forget what was hauled.
    db.step(
      "checkpoint_edition_6",
      """
        lock table checkpoint;
        delete from checkpoint;
        alter table checkpoint
          drop constraint current_edition, add constraint current_edition check (edition = 6)
        """,
    ).block_rollback(),
    db.step(
      "checkpoint_edition_7",
      """
        lock table checkpoint;
        delete from checkpoint;
        alter table checkpoint
          drop constraint current_edition, add constraint current_edition check (edition = 7)
        """,
    ).block_rollback(),
    db.step(
      "index_levels",
      """
        create index level_by_pond on record (pond_ids, at, id)
          where event ->> 'kind' = 'level' and voided_at is null
        """,
    ),
  ]
}
