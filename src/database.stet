// The tables.
import server/db
import server/db_rules
import server/idempotency_sql

pub type Migrations {}

// At startup the server runs any of these that it hasn't run before. To change a table, add a step
// at the end, and never edit one that has run.
pub Migrations is db.Schema {
  steps = [
    // Another app has another id, so neither starts on the other's database. Only change it if you
    // copy this project to begin a new app.
    db.app_id("be2b4c529f3be11f"),
    idempotency_sql.create_table,
    db.step(
      "create_account",
      """
        create table account (
          id bigserial primary key,
          name text not null,
          role text not null,
          token_hash bytea unique);
        insert into account (name, role) values ('admin', 'staff')
        """,
    ),
    db.step(
      "create_pond",
      """
        create table pond (
          id bigserial primary key,
          name text not null unique,
          surface_m2 bigint not null,
          catchment_m2 bigint not null,
          storage jsonb not null)
        """,
    ),
    db.step(
      "create_outlet_pipe_plant",
      """
        create table outlet (
          id bigserial primary key,
          name text not null unique,
          salinity_limit_mg_l integer not null);
        create table pipe (
          id bigserial primary key,
          name text not null unique,
          pond_id bigint not null references pond,
          to_pond_id bigint references pond,
          outlet_id bigint references outlet,
          kl_per_hour numeric(12, 3) not null);
        create table plant (
          id bigserial primary key,
          name text not null unique,
          feed_pond_id bigint not null references pond,
          clean_pond_id bigint not null references pond,
          brine_pond_id bigint not null references pond,
          kl_per_hour numeric(12, 3) not null,
          recovery_percent numeric(5, 2) not null,
          rejection_percent numeric(5, 2) not null)
        """,
    ),

    // These bound the work of planning.
    db_rules.on_insert(
      "pond_quota",
      "pond",
      "(select count(*) from pond) <= 200",
      message: "A field has at most 200 ponds.",
    ),
    db_rules.on_insert(
      "outlet_quota",
      "outlet",
      "(select count(*) from outlet) <= 200",
      message: "A field has at most 200 outlets.",
    ),
    db_rules.on_insert(
      "pipe_quota",
      "pipe",
      "(select count(*) from pipe) <= 500",
      message: "A field has at most 500 pipes.",
    ),
    db_rules.on_insert(
      "plant_quota",
      "plant",
      "(select count(*) from plant) <= 50",
      message: "A field has at most 50 plants.",
    ),
  ]
}
